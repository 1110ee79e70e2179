# Notes

## Open questions
SPEC.md is silent on these. Each says what the program does for now.

- **Are proposals weighed together?** No. Each is compared, by itself, with today's offices.
- **Where is a new office listed?** Last, so it wins no ties.
- **May an office stand outside the service area?** Yes, and it serves whatever is nearest to it
  inside. A population point outside the area is refused, since dropping it would change the total.

## Rules that must always hold
1. Every population point belongs to one nearest open office, and a tie goes to the one listed first.
2. The regions' populations add up to the total.
3. Closing an office never reassigns anyone who was using a different one.
4. Opening an office moves people only to it, and only if their trip gets shorter.
5. A proposal's report leaves out nobody who moves, and its extra travel is the real change in
   everyone's travel.
6. Nobody travels farther than the people at the point that's called worst served.
7. The regions are exact: they cover the service area without gap or overlap, each holds just the
   ground that its office serves, and every whole area of ties is shown.
