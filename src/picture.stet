// The map, as SVG.
import markup
import ./coverage { Coverage, Place }
import ./grid { Area, Point }
import ./impact { Impact, Move, Proposal }
import ./picture/labels { Label, Layout }
import ./picture/lettering
import ./names { Phrase }
import ./network { Network, Office }
import ./picture/page { View, font_size, map_size, margin, rounded, whole }
import ./regions { Region }
import ./report { describe_people, describe_worst_served }

// These are in pixels.
const legend_height = 80.0  // This is with one line.
const legend_line_height = 28.0
const legend_gap = 17.0
const largest_dot = 13.0
const smallest_dot = 1.5
const short_leader = 60
const label_overhang = 28  // How far labels may go above and below the map.

// With more offices than this today, marks are small, and only a proposal's offices are labeled.
const most_labeled_offices = 60

const region_colors: List<Text> = [
  "#cfe3f5", "#fbe3c0", "#d5ecd0", "#e6d9f0", "#fbf3bd", "#c9ebe7",
  "#f6d8e2", "#e3e0d2", "#d6dcf7", "#e6f0bf", "#f3dccb",
]

// What the map shows happening to a place's people. A dot is drawn over those of lower layers.
pub table Fate | color: Str | label: Str        | layer: Size {
  stays        | "#5b6570"  | "people"          | 0
  farther      | "#d1352b"  | "travel farther"  | 2
  as_far       | "#9a6a00"  | "move, same trip" | 1
  nearer       | "#1568c4"  | "travel less"     | 1
}

pub fn fate(move: Move) -> Fate {
  extra = move.extra_length()
  if extra > 0 { :farther } else if extra == 0 { :as_far } else { :nearer }
}

pub fn draw_today(today: Coverage, area: Area) -> Text {
  draw(
    Phrase { before: "Today" },
    today.network,
    Impact { after: today, moves: [] },
    [],
    View(area),
  )
}

// Draws the regions as they would be, and marks the people who would be affected.
pub fn draw_proposal(today: Coverage, proposal: Proposal, area: Area) -> Text {
  changed: List<Size> = match proposal {
    :close(office) => [office]
    :open(_) => []
    :plan(_, plan) => plan.closed_or_moved()
  }

  outcome = impact.assess(today, proposal)
  draw(proposal.title(today.network), today.network, outcome, changed, View(area))
}

// `changed` has the offices that are closed or moved.
fn draw(title: Phrase, today: Network, impact: Impact, changed: [Size], view: View) -> Text {
  network = impact.after.network
  all = regions.regions(network, view.area)
  var layers = all.map(region => draw_ground(region, network, view))
  layers += all.flat_map(region => draw_spurs(region, network, view))
  former = changed.filter_map(office => regions.region(today, office, view.area).outline)
  layers += former.map(outline => former_outline(view.points(outline)))

  fates = Map.of(impact.moves, move => (move.before.place.at, fate(move)))
  layers += draw_people(impact.after, fates, view)

  // Marks go over labels, so that no label can hide whether a site is open.
  marks = office_marks(today, network, changed, view.area)
  layers += place_labels(marks, view).labels.map(draw_label)
  layers += draw_marks(marks, view)
  layers += draw_residents(marks, impact.after, fates, view)
  lines = wrap(legend_keys(impact, has_former: not changed.is_empty()))
  for i, keys in lines {
    y = view.bottom() + 40.0 + F64(i) * legend_line_height
    layers += draw_keys(keys, rounded(y))
  }

  extra_lines = F64(lines.size - 1) * legend_line_height
  page.svg(
    title,
    describe_worst_served(impact.after),
    layers,
    view.bottom() + legend_height + extra_lines,
  )
}

fn color_of(region: Region) -> Str { region_colors[region.office % region_colors.size] }

// The region, with its areas of ties hatched.
fn draw_ground(region: Region, network: Network, view: View) -> Html {
  outline = region.outline else return ""
  name = network.offices[region.office].name
  var ties = List<Html>()
  for tie in region.ties {
    others = names.list(tie.others.map(other => network.offices[other].name))
    ties.push(hatching(view.points(tie.outline), "{name}, tied with {others}"))
  }

  """
    <polygon stroke='#39424c' stroke-width='1.5' stroke-linejoin='round' fill='{color_of(region)}'
      points='{view.points(outline)}'><title>{name}</title></polygon>
    {ties}
    """
}

fn draw_spurs(region: Region, network: Network, view: View) -> List<Html> {
  name = network.offices[region.office].name
  region.spurs.map(
    spur => ribbon(view.pixel(spur.from), view.pixel(spur.to), color_of(region), name)
  )
}

// A dot's area shows its population, down to a least size. Dots shrink as they crowd.
fn draw_people(after: Coverage, fates: Map<Point, Fate>, view: View) -> List<Html> {
  trips = after.trips
  worst = after.worst_served() else return []
  most = trips.map(trip => trip.place.people).max() else panic("the worst trip is one of them")
  count = F64(trips.size)

  // In a thin area, the dots are spread along a line.
  spacing = max((view.width() * view.height() / count).sqrt(), map_size / count)
  largest = min(0.45 * spacing, largest_dot)

  var layers = List.filled(Fate.all.size, List<Html>())
  for trip in trips {
    Place { at, people } = trip.place
    (x, y) = view.point(at)
    radius = max(largest * (F64(people) / F64(most)).sqrt(), min(smallest_dot, largest / 2.0))
    shown = fates.get(at) else Fate.stays
    office = after.network.offices[trip.office].name
    layers[shown.layer].push(
      "<circle cx='{x}' cy='{y}' r='{rounded(radius)}' fill='{shown.color}' fill-opacity='0.7'><title>{describe_people(people)} at {at.text()}, {trip.length} from {office}</title></circle>\n"
    )
  }

  var dots = List<Html>()
  for layer in take layers { dots.append(layer) }
  (x, y) = view.point(worst.place.at)
  dots.push(worst_ring(x, y, largest_dot + 3.0))
  dots
}

// A mark can cover the whole dot of the people at its site, so they get a small one on top of it.
fn draw_residents(
  marks: [Mark],
  after: Coverage,
  fates: Map<Point, Fate>,
  view: View,
) -> List<Html> {
  marked = Set.of(marks.map(mark => mark.at))

  // The dot fits in any mark, since it may land on a neighbor's too.
  smallest = marks.min_by(mark => mark.size.half) else panic("there's an office")
  (radius, rim) = (smallest.size.dot, smallest.size.outline / 2.0)
  homes = after.trips.filter(trip => marked.has(trip.place.at)).map(trip => trip.place.at)
  residents = homes.map(at => (view.point(at), fates.get(at) else Fate.stays))
  residents.sorted_by(((_, shown)) => shown.layer).map((((x, y), shown)) => {
    "<circle cx='{x}' cy='{y}' r='{radius}' fill='{shown.color}' stroke='white' stroke-width='{rim}' pointer-events='none'/>\n"
  })
}

// Half of a mark's side, the width of its outline, and the radius of a dot that fits inside it.
table MarkSize | half: F64 | outline: F64 | dot: F64 {
  small        | 3.0       | 1.0          | 1.6
  medium       | 4.0       | 1.5          | 2.2
  full         | 8.0       | 2.0          | 4.5
}

fn MarkSize.radius(self) -> F64 { @half + @outline / 2.0 }

// An office at one site, so a moved office has two. It looks open if any office there is.
data Mark { at: Point, label: Phrase, size: MarkSize, looks_open: Bool, is_changed: Bool }

fn office_marks(today: Network, after: Network, changed: [Size], area: Area) -> List<Mark> {
  var offices = List<(Office, Text, Bool)>()
  for i, office in today.offices {
    note = if after.is_unchanged(i, since: today) {
      ""
    } else if after.is_open(i) {
      " (moved)"
    } else {
      " (closed)"
    }

    offices.push((office, note, changed.has(i)))
  }

  for site in after.arrivals(since: today) { offices.push((after.offices[site.office], "", true)) }

  // An office outside the area is marked at the nearest point of the edge, and its label has its
  // real position.
  open = Set.of(after.sites().map(site => area.closest_point(site.at)))
  is_crowded = today.offices.size > most_labeled_offices
  offices.map(((office, note, is_changed)) => {
    at = area.closest_point(office.at)
    position = if at == office.at { "" } else { ", outside at {office.at}" }
    Mark {
      at,
      label: Phrase { name: office.name, after: "{position}{note}" },
      size: if not is_crowded { :full } else if is_changed { :medium } else { :small },
      looks_open: open.has(at),
      is_changed,
    }
  })
}

// Open sites are on top, so that one that's been left never hides them.
fn draw_marks(marks: [Mark], view: View) -> List<Html> {
  stack = marks.sorted_by(mark => (mark.looks_open, mark.size.half))
  squares = stack.map(mark => (view.point(mark.at), mark.size.radius()))

  // The pointer only finds the top mark, so that one also names the offices that it covers.
  var hovers = stack.map(mark => mark.label.text())
  for i, ((x, y), _) in squares {
    top = squares.find_last_where(
      ((center, radius)) => max((center.0 - x).abs(), (center.1 - y).abs()) < radius
    ) else panic("a mark covers its own center")
    if top != i { hovers[top].add("\n{stack[i].label}") }
  }

  List.filled_by(stack.size, i => {
    (x, y) = view.point(stack[i].at)
    symbol = office_mark(stack[i].looks_open, stack[i].size)
    "<g transform=\"translate({x} {y})\"><title>{hovers[i]}</title>{symbol}</g>\n"
  })
}

fn Mark.center(self, view: View) -> (Int, Int) {
  (x, y) = view.point(@at)
  (whole(x), whole(y))
}

// The offices that a proposal changes have first choice. A small mark has no label.
fn place_labels(marks: [Mark], view: View) -> Layout {
  // Labels have all of the picture between the heading and the legend.
  room = labels.Box {
    left: 0,
    top: whole(page.map_top) - label_overhang,
    right: page.width,
    bottom: whole(view.bottom()) + label_overhang,
  }

  boxes = marks.map(mark => labels.square(mark.center(view), whole(mark.size.radius()) + 1))
  var layout = Layout(room)
  labeled = marks.filter(mark => mark.size is not :small)
  for mark in labeled.sorted_by(mark => not mark.is_changed) {
    text = lettering.fit(mark.label, font_size, room: page.width - 2 * labels.padding)
    width = lettering.width(text, font_size) + 2 * labels.padding

    // One or two labels can go as far as the margin to be clear of every mark. Many would tangle.
    max_leader = max(whole(map_size) / labeled.size, short_leader)
    layout.add(text, labels.spots_around(mark.center(view), width, max_leader, room), boxes)
  }

  layout
}

fn draw_label(label: Label) -> Html {
  labels.Spot { box, anchor, leader } = label.spot
  x = match anchor {
    :start => box.left + labels.padding
    :middle => (box.left + box.right) / 2
    :end => box.right - labels.padding
  }

  leader_x = (leader.left + leader.right) / 2
  line: Html = if leader.top < leader.bottom {
    course = "M{leader_x} {leader.top}V{leader.bottom}"
    "<path d='{course}' stroke='white' stroke-width='4'/><path d='{course}' stroke='black' stroke-width='2'/>"
  } else {
    ""
  }

  """
    {line}<text x="{x}" y="{box.top + font_size}" text-anchor="{anchor.name}" font-weight="bold"
      stroke="white" stroke-width="3" stroke-linejoin="round" paint-order="stroke">{label.text}</text>

    """
}

// An entry of the legend: a symbol and its label.
type Entry = (Html, Text)

// From the left of the symbol to the end of the label.
fn entry_width(entry: Entry) -> F64 { 25.0 + F64(lettering.width(entry.1, font_size)) }

fn legend_keys(impact: Impact, has_former: Bool) -> List<Entry> {
  swatch = "-9,-9 9,-9 9,9 -9,9"
  var keys: List<Entry> = [
    (office_mark(is_open: true), "office"),
    (hatching(swatch, "area of ties"), "area of ties"),
    (ribbon((-7.0, 0.0), (7.0, 0.0), "white", "line of ties"), "line of ties"),
    (worst_ring(0.0, 0.0, 8.0), "worst served"),
  ]

  for shown in Fate.all {
    if shown is :stays or impact.moves.any(move => fate(move) == shown) {
      keys.push(("<circle r='6' fill='{shown.color}' fill-opacity='0.7'/>", shown.label))
    }
  }

  if has_former { keys.push((former_outline(swatch), "former region")) }

  keys
}

// Breaks the legend into lines that are no wider than the largest map.
fn wrap(keys: [Entry]) -> List<List<Entry>> {
  var lines: List<List<Entry>> = [[]], used = 0.0
  for key in keys {
    if used + entry_width(key) > map_size {
      lines.push([])
      used = 0.0
    }

    lines[lines.size - 1].push(key)
    used += entry_width(key) + legend_gap
  }

  lines
}

fn draw_keys(keys: [Entry], y: F64) -> List<Html> {
  var entries = List<Html>(), x = margin + 9.0
  for key in keys {
    (symbol, label) = key
    entries.push(
      "<g transform='translate({x} {y})'>{symbol}<text x='16' y='5'>{label}</text></g>\n"
    )
    x += entry_width(key) + legend_gap
  }

  entries
}

// The map and its legend share these symbols.

fn office_mark(is_open: Bool, size: MarkSize = :full) -> Html {
  (fill, stroke) = if is_open { ("#1d232a", "white") } else { ("white", "#d1352b") }
  (corner, side) = (-size.half, 2.0 * size.half)
  "<rect x='{corner}' y='{corner}' width='{side}' height='{side}' fill='{fill}' stroke='{stroke}' stroke-width='{size.outline}'/>"
}

fn hatching(points: Str, title: Str) -> Html {
  """
    <polygon points="{points}" fill="url(#hatch)" stroke="#39424c" stroke-width="0.5">
    <title>{title}</title></polygon>

    """
}

// A spur has no width, so it's drawn as a thin ribbon in its region's color.
fn ribbon(from: (F64, F64), to: (F64, F64), color: Str, title: Str) -> Html {
  ((x1, y1), (x2, y2)) = (from, to)
  """
    <g stroke-linecap="round"><title>{title}</title>
    <line x1="{x1}" y1="{y1}" x2="{x2}" y2="{y2}" stroke="#39424c" stroke-width="6"/>
    <line x1="{x1}" y1="{y1}" x2="{x2}" y2="{y2}" stroke="{color}" stroke-width="4"/></g>

    """
}

fn former_outline(points: Str) -> Html {
  "<polygon points='{points}' fill='none' stroke='#d1352b' stroke-width='2' stroke-dasharray='7 5'/>\n"
}

fn worst_ring(x: F64, y: F64, radius: F64) -> Html {
  "<circle cx='{x}' cy='{y}' r='{radius}' fill='none' stroke='#7a1fa2' stroke-width='3'/>\n"
}
