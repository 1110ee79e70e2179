// Maps of chosen layouts, part by part. The rules for generated maps are in picture/any_map.tests.
import ./fixtures { network_at, places_at }
import ./coverage { Place }
import ./grid { Point }
import ./network { Change, Office, Plan }
import ./picture/dots { Fate, fate }
import ./picture/ground { region_colors }
import ./picture/samples { county, county_with, office_at }
import ./viewer { Shape, Sight, look_at }

// One unit is 96 pixels, and the north-west corner is at (40, 90).
const field = Area { west: 0, south: 0, east: 10, north: 5 }

fn today() -> Coverage {
  Coverage(network_at([(1, 1), (3, 3)]), places_at([(0, 0, 400), (9, 0, 100), (5, 5, 25)]))
}

fn draw_plan(plan: Plan) -> Text { draw_proposal(today(), :plan("p", plan), field) }

// The first office's region today.
const first_region = "40,570 1000,570 1000,474 328,474 136,282 136,90 40,90"

// Where the county has its offices.
const center_pixel = (328.0, 330.0)
const east_pixel = (904.0, 330.0)

fn has_dot(sight: Sight, position: Str, radius: F64, fate: Fate) -> Bool {
  sight.find(:dot, position) is some(dot) and dot.radius == radius and dot.color == fate.color
}

// Today, and each kind of proposal.

test "today's map has the regions, their ties and the worst-served point, with north at the top" {
  sight = look_at(draw_today(today(), field))
  expect sight.find(:region, "328,474 1000,474 1000,90 136,90 136,282")?.hover == "3,3"
  expect sight.find(:tie, "328,570 1000,570 1000,474 328,474")?.hover == "1,1, tied with 3,3"
  expect sight.find(:ring, "904,570")?.radius == 17.5
  expect has_dot(sight, "40,570", 13.0, :stays)
  expect not sight.captions().has("former region")
}

test "a closure's map shows the former region, and who travels farther" {
  sight = look_at(draw_proposal(today(), :close(0), field))
  expect sight.find(:former_region, first_region) is not none
  expect sight.find(:region, "40,570 1000,570 1000,90 40,90")?.hover == "3,3"
  hovers = sight.shapes.map(shape => shape.hover)
  expect hovers.filter(hover => hover.starts_with("1,1")) == ["1,1 (closed)"]
  expect sight.label_texts().has("1,1 (closed)")
  expect sight.mark_at((136.0, 474.0)) == :closed
  expect sight.captions().has(each("former region", "travel farther", "move, same trip"))
  expect not sight.captions().has("travel less")
  expect has_dot(sight, "40,570", 13.0, :farther)
  expect has_dot(sight, "904,570", 6.5, :as_far)
  expect has_dot(sight, "520,90", 3.25, :stays)
}

test "an opening's map shows who travels less, and escapes the name" {
  svg = draw_proposal(today(), :open(Office { name: "<A&B>", at: Point { x: 12, y: 0 } }), field)
  sight = look_at(svg)
  expect has_dot(sight, "904,570", 6.5, :nearer)
  expect sight.find(:mark, "1000,570")?.hover == "<A&B>, outside at (12, 0)"

  // The viewer undoes escapes, so these look at the file itself.
  expect svg.contains("&lt;A&amp;B&gt;, outside at (12, 0)")
  expect not svg.contains("<A&B>")
}

test "a move's map marks the site that's left, and colors those who keep their office" {
  sight = look_at(draw_plan(Plan { changes: [:move(Point { x: 0, y: 0 }), :keep], openings: [] }))
  expect sight.find(:former_region, first_region) is not none
  expect sight.mark_at((136.0, 474.0)) == :closed
  expect sight.mark_at((40.0, 570.0)) == :open
  expect sight.label_texts() == ["1,1", "1,1 (moved)", "3,3"]
  expect sight.captions().has("former region")
  expect has_dot(sight, "40,570", 13.0, :nearer)
}

test "an office that's moved to where it stands is outlined, but leaves no site" {
  sight = look_at(draw_plan(Plan { changes: [:keep, :move(Point { x: 3, y: 3 })], openings: [] }))
  expect sight.find(:former_region, "328,474 1000,474 1000,90 136,90 136,282") is not none
  expect sight.label_texts() == ["1,1", "3,3"]
  expect sight.all(:mark).map(mark => mark.hover) == ["1,1", "3,3"]
}

// The ground.

test "a spur is drawn, even where nobody lives" {
  sight = look_at(draw_today(Coverage(network_at([(1, 2), (2, 3), (2, 1)]), []), field))
  spur = sight.find(:spur, "232,378 1000,378") else panic("the spur is drawn")
  expect spur.hover == "1,2" and spur.color == region_colors[0]
}

test "a tall area is scaled to fit its height" {
  tall = Area { west: 0, south: 0, east: 5, north: 10 }
  sight = look_at(draw_today(Coverage(network_at([(1, 1)]), []), tall))
  expect sight.find(:region, "40,1050 520,1050 520,90 40,90") is not none
}

// People.

// Each point's own dot, from the bottom to the top. The small ones inside marks have no hover.
fn own_dots(sight: Sight) -> List<Shape> { sight.all(:dot).filter(dot => not dot.hover.is_empty()) }

test "people who travel farther aren't painted over by their neighbors who stay" {
  country = Area { west: 0, south: 0, east: 9600, north: 9600 }
  town = places_at([(4800, 4800, 100), (4810, 4800, 400), (4810, 4801, 400), (4811, 4800, 400)])
  before = Coverage(network_at([(4000, 4800), (5610, 4800)]), town)
  top = own_dots(look_at(draw_proposal(before, :close(0), country))).last()
    else panic("there are dots")
  expect (top.position(), top.radius) == ("520,570", 6.5) and top.color == Fate.farther.color
}

test "people can be seen in a long, thin area" {
  strip = Area { west: 0, south: 0, east: 1_000_000_000, north: 1 }
  people = places_at([(0, 0, 5), (900_000_000, 0, 700)])
  svg = draw_proposal(Coverage(network_at([(0, 0), (1_000_000_000, 0)]), people), :close(1), strip)
  expect has_dot(look_at(svg), "904,90", 13.0, :farther)
}

type Population = List<(Point, coverage.People)> where it.size <= 100

test "in any area, everyone can be seen, with movers on top and those worse off above all" (
  area: Area,
  sites: (Point, Point, Point),
  population: Population,
  is_closure: Bool,
) {
  places = Map
    .of(population, ((at, people)) => (area.closest_point(at), people))
    .map((at, people) => Place { at, people })
  before = Coverage(network_at([sites.0, sites.1].map(at => (at.x, at.y))), places)
  proposal: Proposal = if is_closure { :close(0) } else { :open(Office { name: "N", at: sites.2 }) }
  dots = own_dots(look_at(draw_proposal(before, proposal, area)))
  expect dots.size == places.size
  expect dots.all(dot => dot.radius >= 1.5 and Fate.all.any(shown => shown.color == dot.color))
  expect dots
    .map(dot => (dot.color != Fate.stays.color, dot.color == Fate.farther.color))
    .is_sorted()
}

// Marks.

test "people at an office's site show in their color, and so does its mark" {
  closure = look_at(draw_proposal(county_with([]), :close(2), county))
  expect (closure.dot_at(east_pixel), closure.mark_at(east_pixel)) == (Fate.farther.color, :closed)
  as_it_is = look_at(draw_today(county_with([]), county))
  expect (as_it_is.dot_at(east_pixel), as_it_is.mark_at(east_pixel)) == (Fate.stays.color, :open)
}

test "a shared site looks open while either office stays, and has both labels" {
  before = county_with([office_at("Annex", 6, 5)])
  away = Change.move(Point { x: 12, y: 8 })
  (center, annex, labels): (Change, Change, List<Text>) = each(
    (:keep, :close, ["Center", "Annex (closed)"]),
    (:close, :keep, ["Center (closed)", "Annex"]),
    (:keep, away, ["Center", "Annex (moved)", "Annex"]),
    (away, :keep, ["Center (moved)", "Center", "Annex"]),
    (:keep, :keep, ["Center", "Annex"]),
  )
  var maps: List<Text> = [
    draw_proposal(
      before,
      :plan("p", Plan { changes: [:keep, center, :keep, annex], openings: [] }),
      county,
    ),
  ]
  if center is :close { maps.push(draw_proposal(before, :close(1), county)) }
  if annex is :close { maps.push(draw_proposal(before, :close(3), county)) }
  if center == annex { maps.push(draw_today(before, county)) }

  for sight in maps.map(svg => look_at(svg)) {
    expect sight.mark_at(center_pixel) == :open
    expect sight.overprinted() == []
    expect sight.label_texts() == (labels + ["West", "East"]).sorted()
  }
}

test "a map of 1,200 offices shows the regions, the closed office and who travels farther" {
  set_time_limit(120s)
  offices = List.filled_by(1200, i => office_at("Office {i}", i * i % 997, 37 * i % 991))
  places =
    List.filled_by(40_000, i => Place { at: Point { x: i / 200 * 5, y: i % 200 * 5 }, people: 3 })
  before = Coverage(Network.of(offices) else panic("there are offices"), places)
  view = View(Area { west: 0, south: 0, east: 1000, north: 1000 })
  sight = look_at(draw_proposal(before, :close(20), view.area))

  expect sight.labels.size == 1 and sight.labels[0].text == "Office 20 (closed)"
  expect sight.mark_at(view.point(offices[20].at)) == :closed

  // The marks take up less than a tenth of the map, and none of them is on the label.
  marks = sight.all(:mark)
  expect marks.size == 1200
  expect marks.sum(mark => 4.0 * mark.radius * mark.radius) < 0.1 * view.width() * view.height()
  expect not marks.any(mark => sight.labels[0].is_near(mark.points[0], mark.radius, mark.radius))

  farther = impact.assess(before, :close(20)).effects.filter(effect => fate(effect) == :farther)
  seen =
    farther.count(effect => sight.dot_at(view.point(effect.before.place.at)) == Fate.farther.color)
  expect farther.size > 0 and seen * 10 >= farther.size * 9
}

// Labels, headings and the legend.

test "a label goes below its mark just if another is in the way above" {
  (change, openings, below): (Change, List<Office>, List<Text>) = each(
    (:move(Point { x: 2, y: 1 }), [], []),
    (:close, [Office { name: "New", at: Point { x: 1, y: 1 } }], ["New"]),
    (:move(Point { x: 1, y: 2 }), [], []),
    (:move(Point { x: 9, y: 1 }), [], []),
  )
  sight = look_at(draw_plan(Plan { changes: [change, :keep], openings }))
  expect sight.labels.size == 3 and sight.overprinted() == []
  expect sight.labels.filter(label => label.bottom > 474.0).map(label => label.text) == below
}

test "a label keeps off a mark, and four offices at a site are all labeled" {
  more = [office_at("Annex", 6, 5), office_at("Depot", 6, 5), office_at("Desk", 6, 5)]
  sight = look_at(draw_today(county_with(more), county))
  expect sight.labels.size == 6 and sight.overprinted() == []

  // So are four that close on a crowded map, where their marks are smaller.
  crowded = county_with(more + List.filled_by(55, i => office_at("Office {i}", 20, 0)))
  changes =
    crowded.network.offices.map(office => if office.at.x == 6 { Change.close } else { Change.keep })
  closures = look_at(draw_proposal(crowded, :plan("p", Plan { changes, openings: [] }), county))
  expect closures.labels.size == 4 and closures.overprinted() == []

  // Here a unit is 24 pixels, so North's mark is where Center's label would be.
  wide = Area { ..county, east: 40 }
  stacked = look_at(draw_today(county_with([office_at("North", 6, 6)]), wide))
  expect stacked.labels.filter(label => label.top > 210.0).map(label => label.text) == ["Center"]
}

test "a long label by the picture's side is shown whole" {
  far = office_at("Springfield Northeast", 18, -1500)
  sight = look_at(draw_today(county_with([far]), county))
  expect sight.cut_off() == []
  expect sight.label_texts().has("Springfield Northeast, outside at (18, -1500)")
}

test "a long plan name is shortened in the title" {
  plan = Plan { changes: [:keep, :keep, :close], openings: [] }
  sight = look_at(draw_proposal(county_with([]), :plan("spring-review/".repeat(9), plan), county))
  expect sight.cut_off() == []
  expect sight.headings[0].text.starts_with("Plan spring-review/spring-review/")
  expect sight.headings[0].text.ends_with("…")
}

test "the whole legend fits in the picture, whichever items it has" {
  // If the first office moves east, these three travel farther, as far and less.
  places = places_at([(0, 0, 1), (6, 0, 1), (4, 0, 1)]).filter(_ => each(true, false))
  before = Coverage(network_at([(2, 0), (8, 0)]), places)
  plan = Plan { changes: [:move(Point { x: 4, y: 0 }), :keep], openings: [] }
  area = Area { ..field, north: each(1, 10, 1000) }
  sight = look_at(draw_proposal(before, :plan("p", plan), area))

  expect sight.legend.size == 6 + places.size
  expect sight.cut_off() == [] and sight.overprinted() == []

  // Lines are 28 pixels apart, and the last has its half of that too.
  expect sight.legend.all(item => item.at.1 + 14.0 <= sight.height)
}
