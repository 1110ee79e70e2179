// The regions on the map, with their ties and spurs.
import markup
import ../names
import ../network { Network }
import ../regions { Region }
import ./page { Pixel, View }

pub const region_colors: List<Text> = [
  "#cfe3f5", "#fbe3c0", "#d5ecd0", "#e6d9f0", "#fbf3bd", "#c9ebe7",
  "#f6d8e2", "#e3e0d2", "#d6dcf7", "#e6f0bf", "#f3dccb",
]

fn color_of(region: Region) -> Str { region_colors[region.office % region_colors.size] }

// Spurs come last, since they run along other regions' borders.
pub fn draw_regions(network: Network, view: View) -> List<Html> {
  all = regions.regions(network, view.area)
  var layers = all.map(region => draw_region(region, network, view))
  layers += all.flat_map(region => draw_spurs(region, network, view))
  layers
}

// The region, with its areas of ties hatched.
fn draw_region(region: Region, network: Network, view: View) -> Html {
  outline = region.outline else return ""
  name = network.offices[region.office].name
  var ties = List<Html>()
  for tie in region.ties {
    others = names.list(tie.others.map(other => network.offices[other].name))
    ties.push(hatching(view.points(tie.outline), "{name}, tied with {others}"))
  }

  """
    <polygon stroke='#39424c' stroke-width='1.5' stroke-linejoin='round' fill='{color_of(region)}'
      points='{view.points(outline)}'><title>{name}</title></polygon>
    {ties}
    """
}

fn draw_spurs(region: Region, network: Network, view: View) -> List<Html> {
  name = network.offices[region.office].name
  region.spurs.map(
    spur => ribbon(view.pixel(spur.from), view.pixel(spur.to), color_of(region), name)
  )
}

// Outlines the regions that these offices have today.
pub fn draw_former_regions(today: Network, offices: [Size], view: View) -> List<Html> {
  outlines = offices.filter_map(office => regions.region(today, office, view.area).outline)
  outlines.map(outline => former_outline(view.points(outline)))
}

// The legend uses these symbols too.

pub fn hatching(points: Str, title: Str) -> Html {
  """
    <polygon points="{points}" fill="url(#hatch)" stroke="#39424c" stroke-width="0.5">
    <title>{title}</title></polygon>

    """
}

// A spur has no width, so it's drawn as a thin ribbon in its region's color.
pub fn ribbon(from: Pixel, to: Pixel, color: Str, title: Str) -> Html {
  ((x1, y1), (x2, y2)) = (from, to)
  """
    <g stroke-linecap="round"><title>{title}</title>
    <line x1="{x1}" y1="{y1}" x2="{x2}" y2="{y2}" stroke="#39424c" stroke-width="6"/>
    <line x1="{x1}" y1="{y1}" x2="{x2}" y2="{y2}" stroke="{color}" stroke-width="4"/></g>

    """
}

pub fn former_outline(points: Str) -> Html {
  "<polygon points='{points}' fill='none' stroke='#d1352b' stroke-width='2' stroke-dasharray='7 5'/>\n"
}
