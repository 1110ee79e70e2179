// The map, as SVG.
import markup
import ./coverage { Coverage }
import ./grid { Area }
import ./impact { Impact, Proposal }
import ./names { Phrase }
import ./network { Network }
import ./picture/dots { Fate, Fates, draw_people, draw_residents, fate, worst_ring }
import ./picture/ground { draw_former_regions, draw_regions, former_outline, hatching, ribbon }
import ./picture/labels { Label, Layout }
import ./picture/lettering
import ./picture/marks { OfficeMark, draw_marks, mark_symbol, office_marks }
import ./picture/page { View, font_size, map_size, margin, rounded, whole }
import ./report { describe_worst_served }

// These are in pixels.
const legend_height = 80.0  // This is with one line.
const legend_line_height = 28.0
const legend_gap = 17.0
const short_leader = 60
const label_overhang = 28  // How far labels may go above and below the map.

pub fn draw_today(today: Coverage, area: Area) -> Text {
  draw(
    Phrase { before: "Today" },
    today.network,
    Impact { after: today, moves: [] },
    [],
    View(area),
  )
}

// Draws the regions as they would be, and marks the people who would be affected.
pub fn draw_proposal(today: Coverage, proposal: Proposal, area: Area) -> Text {
  closed_or_moved: List<Size> = match proposal {
    :close(office) => [office]
    :open(_) => []
    :plan(_, plan) => plan.closed_or_moved()
  }

  outcome = impact.assess(today, proposal)
  draw(proposal.title(today.network), today.network, outcome, closed_or_moved, View(area))
}

fn draw(
  title: Phrase,
  today: Network,
  impact: Impact,
  closed_or_moved: [Size],
  view: View,
) -> Text {
  network = impact.after.network
  var layers = draw_regions(network, view)
  layers += draw_former_regions(today, closed_or_moved, view)
  fates = Fates(impact)
  layers += draw_people(impact.after, fates, view)

  // Marks go over labels, so that no label can hide whether a site is open.
  marks = office_marks(today, network, closed_or_moved, view.area)
  layers += place_labels(marks, view).labels.map(draw_label)
  layers += draw_marks(marks, view)
  layers += draw_residents(marks, impact.after, fates, view)
  lines = wrap(legend_keys(impact, has_former: not closed_or_moved.is_empty()))
  for i, keys in lines {
    y = view.bottom() + 40.0 + F64(i) * legend_line_height
    layers += draw_keys(keys, rounded(y))
  }

  extra_lines = F64(lines.size - 1) * legend_line_height
  page.svg(
    title,
    describe_worst_served(impact.after),
    layers,
    view.bottom() + legend_height + extra_lines,
  )
}

fn center(mark: OfficeMark, view: View) -> (Int, Int) {
  (x, y) = view.point(mark.at)
  (whole(x), whole(y))
}

// The offices that a proposal changes have first choice.
fn place_labels(marks: [OfficeMark], view: View) -> Layout {
  // Labels have all of the picture between the heading and the legend.
  room = labels.Box {
    left: 0,
    top: whole(page.map_top) - label_overhang,
    right: page.width,
    bottom: whole(view.bottom()) + label_overhang,
  }

  boxes = marks.map(mark => labels.square(center(mark, view), whole(mark.size.radius()) + 1))
  var layout = Layout(room)
  labeled = marks.filter(mark => mark.is_labeled)
  for mark in labeled.sorted_by(mark => not mark.is_in_proposal) {
    text = lettering.fit(mark.label, font_size, room: page.width - 2 * labels.padding)
    width = lettering.width(text, font_size) + 2 * labels.padding

    // One or two labels can go as far as the margin to be clear of every mark. Many would tangle.
    max_leader = max(whole(map_size) / labeled.size, short_leader)
    layout.add(text, labels.spots_around(center(mark, view), width, max_leader, room), boxes)
  }

  layout
}

fn draw_label(label: Label) -> Html {
  labels.Spot { box, anchor, leader } = label.spot
  x = match anchor {
    :start => box.left + labels.padding
    :middle => (box.left + box.right) / 2
    :end => box.right - labels.padding
  }

  leader_x = (leader.left + leader.right) / 2
  line: Html = if leader.top < leader.bottom {
    course = "M{leader_x} {leader.top}V{leader.bottom}"
    "<path d='{course}' stroke='white' stroke-width='4'/><path d='{course}' stroke='black' stroke-width='2'/>"
  } else {
    ""
  }

  """
    {line}<text x="{x}" y="{box.top + font_size}" text-anchor="{anchor.name}" font-weight="bold"
      stroke="white" stroke-width="3" stroke-linejoin="round" paint-order="stroke">{label.text}</text>

    """
}

// An entry of the legend: a symbol and its label.
type Entry = (Html, Text)

// From the left of the symbol to the end of the label.
fn entry_width(entry: Entry) -> F64 { 25.0 + F64(lettering.width(entry.1, font_size)) }

fn legend_keys(impact: Impact, has_former: Bool) -> List<Entry> {
  swatch = "-9,-9 9,-9 9,9 -9,9"
  var keys: List<Entry> = [
    (mark_symbol(is_open: true), "office"),
    (hatching(swatch, "area of ties"), "area of ties"),
    (ribbon((-7.0, 0.0), (7.0, 0.0), "white", "line of ties"), "line of ties"),
    (worst_ring(0.0, 0.0, 8.0), "worst served"),
  ]

  for shown in Fate.all {
    if shown is :stays or impact.moves.any(move => fate(move) == shown) {
      keys.push(("<circle r='6' fill='{shown.color}' fill-opacity='0.7'/>", shown.label))
    }
  }

  if has_former { keys.push((former_outline(swatch), "former region")) }

  keys
}

// Breaks the legend into lines that are no wider than the largest map.
fn wrap(keys: [Entry]) -> List<List<Entry>> {
  var lines: List<List<Entry>> = [[]], used = 0.0
  for key in keys {
    if used + entry_width(key) > map_size {
      lines.push([])
      used = 0.0
    }

    lines[lines.size - 1].push(key)
    used += entry_width(key) + legend_gap
  }

  lines
}

fn draw_keys(keys: [Entry], y: F64) -> List<Html> {
  var entries = List<Html>(), x = margin + 9.0
  for key in keys {
    (symbol, label) = key
    entries.push(
      "<g transform='translate({x} {y})'>{symbol}<text x='16' y='5'>{label}</text></g>\n"
    )
    x += entry_width(key) + legend_gap
  }

  entries
}
