<svg xmlns="http://www.w3.org/2000/svg" width="1040" height="678"
  viewBox="0 0 1040 678" font-family="sans-serif" font-size="14">
<pattern id="hatch" width="7" height="7" patternUnits="userSpaceOnUse">
<rect width="7" height="1" fill="#39424c" fill-opacity="0.55"/>
</pattern>
<rect width="100%" height="100%" fill="white"/>
<text font-size="22" font-weight="bold" x="40" y="34">Plan plan.csv</text>
<text x="40" y="58">Worst served: 1,250 people at (18, 5), 8 from Harbor</text>
<polygon stroke='#39424c' stroke-width='1.5' stroke-linejoin='round' fill='#cfe3f5'
  points='40,570 304,570 304,330 208,234 208,90 40,90'><title>West</title></polygon>
<polygon stroke='#39424c' stroke-width='1.5' stroke-linejoin='round' fill='#fbe3c0'
  points='304,570 784,570 784,90 208,90 208,234 304,330'><title>Center</title></polygon>
<polygon stroke='#39424c' stroke-width='1.5' stroke-linejoin='round' fill='#e6d9f0'
  points='784,570 1000,570 1000,90 784,90'><title>Harbor</title></polygon>
<polygon points='232,570 616,570 616,90 232,90' fill='none' stroke='#d1352b' stroke-width='2' stroke-dasharray='7 5'/>
<polygon points='616,570 1000,570 1000,90 616,90' fill='none' stroke='#d1352b' stroke-width='2' stroke-dasharray='7 5'/>
<circle cx='136' cy='330' r='6.5' fill='#5b6570' fill-opacity='0.7'><title>1,250 people at (2, 5), 0 from West</title></circle>
<circle cx='376' cy='330' r='13' fill='#d1352b' fill-opacity='0.7'><title>5,000 people at (7, 5), 2 from Center</title></circle>
<circle cx='904' cy='330' r='6.5' fill='#d1352b' fill-opacity='0.7'><title>1,250 people at (18, 5), 8 from Harbor</title></circle>
<circle cx='904' cy='330' r='16' fill='none' stroke='#7a1fa2' stroke-width='3'/>
<text x="328" y="316" text-anchor="middle" font-weight="bold"
  stroke="white" stroke-width="3" stroke-linejoin="round" paint-order="stroke">Center (moved)</text>
<text x="904" y="316" text-anchor="middle" font-weight="bold"
  stroke="white" stroke-width="3" stroke-linejoin="round" paint-order="stroke">East (closed)</text>
<text x="376" y="220" text-anchor="middle" font-weight="bold"
  stroke="white" stroke-width="3" stroke-linejoin="round" paint-order="stroke">Center</text>
<text x="1038" y="220" text-anchor="end" font-weight="bold"
  stroke="white" stroke-width="3" stroke-linejoin="round" paint-order="stroke">Harbor, outside at (24, 7)</text>
<text x="136" y="316" text-anchor="middle" font-weight="bold"
  stroke="white" stroke-width="3" stroke-linejoin="round" paint-order="stroke">West</text>
<g transform="translate(328 330)"><title>Center (moved)</title><rect x='-8' y='-8' width='16' height='16' fill='white' stroke='#d1352b' stroke-width='2'/></g>
<g transform="translate(904 330)"><title>East (closed)</title><rect x='-8' y='-8' width='16' height='16' fill='white' stroke='#d1352b' stroke-width='2'/></g>
<g transform="translate(136 330)"><title>West</title><rect x='-8' y='-8' width='16' height='16' fill='#1d232a' stroke='white' stroke-width='2'/></g>
<g transform="translate(376 234)"><title>Center</title><rect x='-8' y='-8' width='16' height='16' fill='#1d232a' stroke='white' stroke-width='2'/></g>
<g transform="translate(1000 234)"><title>Harbor, outside at (24, 7)</title><rect x='-8' y='-8' width='16' height='16' fill='#1d232a' stroke='white' stroke-width='2'/></g>
<circle cx='136' cy='330' r='4.5' fill='#5b6570' stroke='white' stroke-width='1' pointer-events='none'/>
<circle cx='904' cy='330' r='4.5' fill='#d1352b' stroke='white' stroke-width='1' pointer-events='none'/>
<g transform='translate(49 610)'><rect x='-8' y='-8' width='16' height='16' fill='#1d232a' stroke='white' stroke-width='2'/><text x='16' y='5'>office</text></g>
<g transform='translate(154 610)'><polygon points="-9,-9 9,-9 9,9 -9,9" fill="url(#hatch)" stroke="#39424c" stroke-width="0.5">
<title>area of ties</title></polygon>
<text x='16' y='5'>area of ties</text></g>
<g transform='translate(322 610)'><g stroke-linecap="round"><title>line of ties</title>
<line x1="-7" y1="0" x2="7" y2="0" stroke="#39424c" stroke-width="6"/>
<line x1="-7" y1="0" x2="7" y2="0" stroke="white" stroke-width="4"/></g>
<text x='16' y='5'>line of ties</text></g>
<g transform='translate(490 610)'><circle cx='0' cy='0' r='8' fill='none' stroke='#7a1fa2' stroke-width='3'/>
<text x='16' y='5'>worst served</text></g>
<g transform='translate(665 610)'><circle r='6' fill='#5b6570' fill-opacity='0.7'/><text x='16' y='5'>people</text></g>
<g transform='translate(770 610)'><circle r='6' fill='#d1352b' fill-opacity='0.7'/><text x='16' y='5'>travel farther</text></g>
<g transform='translate(49 638)'><polygon points='-9,-9 9,-9 9,9 -9,9' fill='none' stroke='#d1352b' stroke-width='2' stroke-dasharray='7 5'/>
<text x='16' y='5'>former region</text></g>
</svg>
