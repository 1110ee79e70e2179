// The people on the map, as a dot for each place. Sizes are in pixels.
import markup
import ../coverage { Coverage, Place }
import ../grid { Point }
import ../impact { Effect, Impact }
import ../report { describe_people }
import ./marks { OfficeMark }
import ./page { View, map_size, rounded }

const largest_dot = 13.0
const smallest_dot = 1.5

// What the map shows happening to a place's people. A dot is drawn over those of lower layers.
pub table Fate | color: Str | caption: Str      | layer: Size {
  stays        | "#5b6570"  | "people"          | 0
  farther      | "#d1352b"  | "travel farther"  | 2
  as_far       | "#9a6a00"  | "move, same trip" | 1
  nearer       | "#1568c4"  | "travel less"     | 1
}

pub fn fate(effect: Effect) -> Fate {
  extra = effect.extra_length()
  if extra > 0 { :farther } else if extra == 0 { :as_far } else { :nearer }
}

// It holds only the places that are affected.
pub type Fates { by_point: Map<Point, Fate> }

pub fn Fates.new(impact: Impact) -> Fates {
  Fates { by_point: Map.of(impact.effects, effect => (effect.before.place.at, fate(effect))) }
}

fn Fates.at(self, point: Point) -> Fate { @by_point.get(point) else Fate.stays }

// A dot's area shows its population, down to a least size. Dots shrink as they crowd.
pub fn draw_people(after: Coverage, fates: Fates, view: View) -> List<Html> {
  trips = after.trips
  worst = after.worst_served() else return []
  most = trips.map(trip => trip.place.people).max() else panic("the worst trip is one of them")
  count = F64(trips.size)

  // In a thin area, the dots are spread along a line.
  spacing = max((view.width() * view.height() / count).sqrt(), map_size / count)
  largest = min(0.45 * spacing, largest_dot)

  var layers = List.filled(Fate.all.size, List<Html>())
  for trip in trips {
    Place { at, people } = trip.place
    (x, y) = view.point(at)
    radius = max(largest * (F64(people) / F64(most)).sqrt(), min(smallest_dot, largest / 2.0))
    shown = fates.at(at)
    office = after.network.offices[trip.office].name
    layers[shown.layer].push(
      "<circle cx='{x}' cy='{y}' r='{rounded(radius)}' fill='{shown.color}' fill-opacity='0.7'><title>{describe_people(people)} at {at.text()}, {trip.length} from {office}</title></circle>\n"
    )
  }

  var dots = List<Html>()
  for layer in take layers { dots.append(layer) }
  (x, y) = view.point(worst.place.at)
  dots.push(worst_ring(x, y, largest_dot + 3.0))
  dots
}

// A mark can cover the whole dot of the people at its site, so they get a small one on top of it.
pub fn draw_residents(
  marks: [OfficeMark],
  after: Coverage,
  fates: Fates,
  view: View,
) -> List<Html> {
  marked = Set.of(marks.map(mark => mark.at))

  // The dot fits in any mark, since it may land on a neighbor's too.
  smallest = marks.min_by(mark => mark.size.half) else panic("there's an office")
  (radius, rim) = (smallest.size.dot, smallest.size.outline / 2.0)
  homes = after.trips.filter(trip => marked.has(trip.place.at)).map(trip => trip.place.at)
  residents = homes.map(at => (view.point(at), fates.at(at)))
  residents.sorted_by(((_, shown)) => shown.layer).map((((x, y), shown)) => {
    "<circle cx='{x}' cy='{y}' r='{radius}' fill='{shown.color}' stroke='white' stroke-width='{rim}' pointer-events='none'/>\n"
  })
}

// The legend uses this symbol too.
pub fn worst_ring(x: F64, y: F64, radius: F64) -> Html {
  "<circle cx='{x}' cy='{y}' r='{radius}' fill='none' stroke='#7a1fa2' stroke-width='3'/>\n"
}
