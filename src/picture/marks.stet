// The offices on the map, as a square mark at each one's site. Sizes are in pixels.
import markup
import ../grid { Area, Point }
import ../names { Phrase }
import ../network { Network, Office }
import ./page { View }

// With more offices than this today, marks are small, and only a proposal's offices are labeled.
const most_labeled_offices = 60

// Half of a mark's side, the width of its outline, and the radius of a dot that fits inside it.
pub table MarkSize | half: F64 | outline: F64 | dot: F64 {
  small            | 3.0       | 1.0          | 1.6
  medium           | 4.0       | 1.5          | 2.2
  full             | 8.0       | 2.0          | 4.5
}

pub fn MarkSize.radius(self) -> F64 { @half + @outline / 2.0 }

// What a label says has become of an office at its site.
table Status | note: Str {
  open       | ""
  moved      | " (moved)"
  closed     | " (closed)"
}

// An office at one site, so a moved office has two. It's in the proposal if that closes, moves or
// opens it.
data OfficeSite { office: Office, status: Status, is_in_proposal: Bool }

// Today's sites, and then the new ones.
fn office_sites(today: Network, after: Network, closed_or_moved: [Size]) -> List<OfficeSite> {
  var sites = List<OfficeSite>()
  for i, office in today.offices {
    status: Status = if after.is_unchanged(i, since: today) {
      :open
    } else if after.is_open(i) {
      :moved
    } else {
      :closed
    }

    sites.push(OfficeSite { office, status, is_in_proposal: closed_or_moved.has(i) })
  }

  for arrival in after.arrivals(since: today) {
    sites.push(OfficeSite {
      office: after.offices[arrival.office],
      status: :open,
      is_in_proposal: true,
    })
  }

  sites
}

// How an OfficeSite is shown.
pub data OfficeMark {
  at: Point,
  size: MarkSize,
  looks_open: Bool,  // It does if any office there is open.
  label: Phrase,     // It shows on hover, even if the mark isn't labeled.
  is_labeled: Bool,
  is_in_proposal: Bool,
}

// An office outside the area is marked at the nearest point of the edge, and its label has its real
// position.
pub fn office_marks(
  today: Network,
  after: Network,
  closed_or_moved: [Size],
  area: Area,
) -> List<OfficeMark> {
  open = Set.of(after.sites().map(site => area.closest_point(site.at)))
  is_crowded = today.offices.size > most_labeled_offices
  office_sites(today, after, closed_or_moved).map(site => {
    OfficeSite { office, status, is_in_proposal } = site
    at = area.closest_point(office.at)
    position = if at == office.at { "" } else { ", outside at {office.at}" }
    OfficeMark {
      at,
      size: if not is_crowded { :full } else if is_in_proposal { :medium } else { :small },
      looks_open: open.has(at),
      label: Phrase { name: office.name, after: "{position}{status.note}" },
      is_labeled: is_in_proposal or not is_crowded,
      is_in_proposal,
    }
  })
}

// Open sites are on top, so that one that's been left never hides them.
pub fn draw_marks(marks: [OfficeMark], view: View) -> List<Html> {
  stack = marks.sorted_by(mark => (mark.looks_open, mark.size.half))
  squares = stack.map(mark => (view.point(mark.at), mark.size.radius()))

  // The pointer only finds the top mark, so that one also names the offices that it covers.
  var hovers = stack.map(mark => mark.label.text())
  for i, ((x, y), _) in squares {
    top = squares.find_last_where(
      ((center, radius)) => max((center.0 - x).abs(), (center.1 - y).abs()) < radius
    ) else panic("a mark covers its own center")
    if top != i { hovers[top].add("\n{stack[i].label}") }
  }

  List.filled_by(stack.size, i => {
    (x, y) = view.point(stack[i].at)
    symbol = mark_symbol(stack[i].looks_open, stack[i].size)
    "<g transform=\"translate({x} {y})\"><title>{hovers[i]}</title>{symbol}</g>\n"
  })
}

// The legend uses this symbol too.
pub fn mark_symbol(is_open: Bool, size: MarkSize = :full) -> Html {
  (fill, stroke) = if is_open { ("#1d232a", "white") } else { ("white", "#d1352b") }
  (corner, side) = (-size.half, 2.0 * size.half)
  "<rect x='{corner}' y='{corner}' width='{side}' height='{side}' fill='{fill}' stroke='{stroke}' stroke-width='{size.outline}'/>"
}
