import ./fixtures { network_at, places_at }
import ./network { Change, Office, Plan }
import ./viewer { Shape, Sight, Writing, look_at }

// One unit is 96 pixels, and the north-west corner is at (40, 90).
const field = Area { west: 0, south: 0, east: 10, north: 5 }

fn today() -> Coverage {
  Coverage(network_at([(1, 1), (3, 3)]), places_at([(0, 0, 400), (9, 0, 100), (5, 5, 25)]))
}

fn has_dot(sight: Sight, position: Str, radius: F64, fate: Fate) -> Bool {
  sight.find(:dot, position) is some(dot) and dot.radius == radius and dot.color == fate.color
}

test "today's map has the regions, their ties and the worst-served point, with north at the top" {
  sight = look_at(draw_today(today(), field))
  expect sight.find(:region, "328,474 1000,474 1000,90 136,90 136,282")?.hover == "3,3"
  expect sight.find(:tie, "328,570 1000,570 1000,474 328,474")?.hover == "1,1, tied with 3,3"
  expect sight.find(:ring, "904,570")?.radius == 17.5
  expect has_dot(sight, "40,570", 13.0, :stays)
  expect not sight.captions().has("former region")
}

const first_region = "40,570 1000,570 1000,474 328,474 136,282 136,90 40,90"

test "a closure's map shows the former region, and who travels farther" {
  sight = look_at(draw_proposal(today(), :close(0), field))
  expect sight.find(:former_region, first_region) is not none
  expect sight.find(:region, "40,570 1000,570 1000,90 40,90")?.hover == "3,3"
  hovers = sight.shapes.map(shape => shape.hover)
  expect hovers.filter(hover => hover.starts_with("1,1")) == ["1,1 (closed)"]
  expect sight.label_texts().has("1,1 (closed)")
  expect sight.mark_at((136.0, 474.0)) == :closed
  expect sight.captions().has(each("former region", "travel farther", "move, same trip"))
  expect not sight.captions().has("travel less")
  expect has_dot(sight, "40,570", 13.0, :farther)
  expect has_dot(sight, "904,570", 6.5, :as_far)
  expect has_dot(sight, "520,90", 3.25, :stays)
}

test "an opening's map shows who travels less, and escapes the name" {
  svg = draw_proposal(today(), :open(Office { name: "<A&B>", at: Point { x: 12, y: 0 } }), field)
  sight = look_at(svg)
  expect has_dot(sight, "904,570", 6.5, :nearer)
  expect sight.find(:mark, "1000,570")?.hover == "<A&B>, outside at (12, 0)"

  // The viewer undoes escapes, so these look at the file itself.
  expect svg.contains("&lt;A&amp;B&gt;, outside at (12, 0)")
  expect not svg.contains("<A&B>")
}

fn draw_plan(plan: Plan) -> Text { draw_proposal(today(), :plan("p", plan), field) }

test "a move's map marks the site that's left, and colors those who keep their office" {
  sight = look_at(draw_plan(Plan { changes: [:move(Point { x: 0, y: 0 }), :keep], openings: [] }))
  expect sight.find(:former_region, first_region) is not none
  expect sight.mark_at((136.0, 474.0)) == :closed
  expect sight.mark_at((40.0, 570.0)) == :open
  expect sight.label_texts() == ["1,1", "1,1 (moved)", "3,3"]
  expect sight.captions().has("former region")
  expect has_dot(sight, "40,570", 13.0, :nearer)
}

test "an office that's moved to where it stands is outlined, but leaves no site" {
  sight = look_at(draw_plan(Plan { changes: [:keep, :move(Point { x: 3, y: 3 })], openings: [] }))
  expect sight.find(:former_region, "328,474 1000,474 1000,90 136,90 136,282") is not none
  expect sight.label_texts() == ["1,1", "3,3"]
  expect sight.all(:mark).map(mark => mark.hover) == ["1,1", "3,3"]
}

test "a label goes below its mark just if another is in the way above" {
  (change, openings, below): (Change, List<Office>, List<Text>) = each(
    (:move(Point { x: 2, y: 1 }), [], []),
    (:close, [Office { name: "New", at: Point { x: 1, y: 1 } }], ["New"]),
    (:move(Point { x: 1, y: 2 }), [], []),
    (:move(Point { x: 9, y: 1 }), [], []),
  )
  sight = look_at(draw_plan(Plan { changes: [change, :keep], openings }))
  expect sight.labels.size == 3 and sight.overprinted() == []
  expect sight.labels.filter(label => label.bottom > 474.0).map(label => label.text) == below
}

test "a label keeps off a mark, and four offices at a site are all labeled" {
  more = [office_at("Annex", 6, 5), office_at("Depot", 6, 5), office_at("Desk", 6, 5)]
  sight = look_at(draw_today(review(more), review_area))
  expect sight.labels.size == 6 and sight.overprinted() == []

  // So are four that close on a crowded map, where their marks are smaller.
  crowded = review(more + List.filled_by(55, i => office_at("Office {i}", 20, 0)))
  changes =
    crowded.network.offices.map(office => if office.at.x == 6 { Change.close } else { Change.keep })
  closures =
    look_at(draw_proposal(crowded, :plan("p", Plan { changes, openings: [] }), review_area))
  expect closures.labels.size == 4 and closures.overprinted() == []

  // Here a unit is 24 pixels, so North's mark is where Center's label would be.
  wide = Area { ..review_area, east: 40 }
  stacked = look_at(draw_today(review([office_at("North", 6, 6)]), wide))
  expect stacked.labels.filter(label => label.top > 210.0).map(label => label.text) == ["Center"]
}

test "the whole legend fits in the picture, whichever items it has" {
  // If the first office moves east, these three travel farther, as far and less.
  places = places_at([(0, 0, 1), (6, 0, 1), (4, 0, 1)]).filter(_ => each(true, false))
  before = Coverage(network_at([(2, 0), (8, 0)]), places)
  plan = Plan { changes: [:move(Point { x: 4, y: 0 }), :keep], openings: [] }
  area = Area { ..field, north: each(1, 10, 1000) }
  sight = look_at(draw_proposal(before, :plan("p", plan), area))

  expect sight.legend.size == 6 + places.size
  expect sight.cut_off() == [] and sight.overprinted() == []

  // Lines are 28 pixels apart, and the last has its half of that too.
  expect sight.legend.all(item => item.at.1 + 14.0 <= sight.height)
}

test "a spur is drawn, even where nobody lives" {
  sight = look_at(draw_today(Coverage(network_at([(1, 2), (2, 3), (2, 1)]), []), field))
  spur = sight.find(:spur, "232,378 1000,378") else panic("the spur is drawn")
  expect spur.hover == "1,2" and spur.color == region_colors[0]
}

test "a tall area is scaled to fit its height" {
  tall = Area { west: 0, south: 0, east: 5, north: 10 }
  sight = look_at(draw_today(Coverage(network_at([(1, 1)]), []), tall))
  expect sight.find(:region, "40,1050 520,1050 520,90 40,90") is not none
}

test "people who travel farther aren't painted over by their neighbors who stay" {
  country = Area { west: 0, south: 0, east: 9600, north: 9600 }
  town = places_at([(4800, 4800, 100), (4810, 4800, 400), (4810, 4801, 400), (4811, 4800, 400)])
  before = Coverage(network_at([(4000, 4800), (5610, 4800)]), town)
  top = own_dots(look_at(draw_proposal(before, :close(0), country))).last()
    else panic("there are dots")
  expect (top.position(), top.radius) == ("520,570", 6.5) and top.color == Fate.farther.color
}

test "people can be seen in a long, thin area" {
  strip = Area { west: 0, south: 0, east: 1_000_000_000, north: 1 }
  people = places_at([(0, 0, 5), (900_000_000, 0, 700)])
  svg = draw_proposal(Coverage(network_at([(0, 0), (1_000_000_000, 0)]), people), :close(1), strip)
  expect has_dot(look_at(svg), "904,90", 13.0, :farther)
}

// Each point's own dot, from the bottom to the top. The small ones inside marks have no hover.
fn own_dots(sight: Sight) -> List<Shape> { sight.all(:dot).filter(dot => not dot.hover.is_empty()) }

type Crowd = List<(Point, coverage.People)> where it.size <= 100

test "in any area, everyone can be seen, with movers on top and those worse off above all" (
  area: Area,
  sites: (Point, Point, Point),
  crowd: Crowd,
  is_closure: Bool,
) {
  places = Map
    .of(crowd, ((at, people)) => (area.closest_point(at), people))
    .map((at, people) => Place { at, people })
  before = Coverage(network_at([sites.0, sites.1].map(at => (at.x, at.y))), places)
  proposal: Proposal = if is_closure { :close(0) } else { :open(Office { name: "N", at: sites.2 }) }
  dots = own_dots(look_at(draw_proposal(before, proposal, area)))
  expect dots.size == places.size
  expect dots.all(dot => dot.radius >= 1.5 and Fate.all.any(shown => shown.color == dot.color))
  expect dots
    .map(dot => (dot.color != Fate.stays.color, dot.color == Fate.farther.color))
    .is_sorted()
}

// The cases from the ticket on maps that hide what matters.
const review_area = Area { west: 0, south: 0, east: 20, north: 10 }

fn office_at(name: Str, x: grid.Coordinate, y: grid.Coordinate) -> Office {
  Office { name, at: Point { x, y } }
}

fn review(more: [Office]) -> Coverage {
  offices = [office_at("West", 2, 5), office_at("Center", 6, 5), office_at("East", 18, 5)] + more
  network = Network.of(offices) else panic("there are offices")
  Coverage(network, places_at([(7, 5, 5000), (18, 5, 1000)]))
}

test "a long label by the picture's side is shown whole" {
  far = office_at("Springfield Northeast", 18, -1500)
  sight = look_at(draw_today(review([far]), review_area))
  expect sight.cut_off() == []
  expect sight.label_texts().has("Springfield Northeast, outside at (18, -1500)")
}

test "a long plan name is shortened in the title" {
  plan = Plan { changes: [:keep, :keep, :close], openings: [] }
  sight = look_at(draw_proposal(review([]), :plan("spring-review/".repeat(9), plan), review_area))
  expect sight.cut_off() == []
  expect sight.headings[0].text.starts_with("Plan spring-review/spring-review/")
  expect sight.headings[0].text.ends_with("…")
}

// In this area, one unit is 48 pixels.
const center_pixel = (328.0, 330.0)
const east_pixel = (904.0, 330.0)

test "people at an office's site show in their color, and so does its mark" {
  closure = look_at(draw_proposal(review([]), :close(2), review_area))
  expect (closure.dot_at(east_pixel), closure.mark_at(east_pixel)) == (Fate.farther.color, :closed)
  as_it_is = look_at(draw_today(review([]), review_area))
  expect (as_it_is.dot_at(east_pixel), as_it_is.mark_at(east_pixel)) == (Fate.stays.color, :open)
}

test "a shared site looks open while either office stays, and has both labels" {
  before = review([office_at("Annex", 6, 5)])
  away = Change.move(Point { x: 12, y: 8 })
  (center, annex, labels): (Change, Change, List<Text>) = each(
    (:keep, :close, ["Center", "Annex (closed)"]),
    (:close, :keep, ["Center (closed)", "Annex"]),
    (:keep, away, ["Center", "Annex (moved)", "Annex"]),
    (away, :keep, ["Center (moved)", "Center", "Annex"]),
    (:keep, :keep, ["Center", "Annex"]),
  )
  var maps: List<Text> = [
    draw_proposal(
      before,
      :plan("p", Plan { changes: [:keep, center, :keep, annex], openings: [] }),
      review_area,
    ),
  ]
  if center is :close { maps.push(draw_proposal(before, :close(1), review_area)) }
  if annex is :close { maps.push(draw_proposal(before, :close(3), review_area)) }
  if center == annex { maps.push(draw_today(before, review_area)) }

  for sight in maps.map(svg => look_at(svg)) {
    expect sight.mark_at(center_pixel) == :open
    expect sight.overprinted() == []
    expect sight.label_texts() == (labels + ["West", "East"]).sorted()
  }
}

test "a map of 1,200 offices shows the regions, the closed office and who travels farther" {
  set_time_limit(120s)
  offices = List.filled_by(1200, i => office_at("Office {i}", i * i % 997, 37 * i % 991))
  places =
    List.filled_by(40_000, i => Place { at: Point { x: i / 200 * 5, y: i % 200 * 5 }, people: 3 })
  before = Coverage(Network.of(offices) else panic("there are offices"), places)
  view = View(Area { west: 0, south: 0, east: 1000, north: 1000 })
  sight = look_at(draw_proposal(before, :close(20), view.area))

  expect sight.labels.size == 1 and sight.labels[0].text == "Office 20 (closed)"
  expect sight.mark_at(view.point(offices[20].at)) == :closed

  // The marks take up less than a tenth of the map, and none of them is on the label.
  marks = sight.all(:mark)
  expect marks.size == 1200
  expect marks.sum(mark => 4.0 * mark.radius * mark.radius) < 0.1 * map_size * map_size
  expect not marks.any(mark => is_near(sight.labels[0], mark.points[0], mark.radius, mark.radius))

  farther = impact.assess(before, :close(20)).moves.filter(move => fate(move) == :farther)
  seen = farther.count(move => sight.dot_at(view.point(move.before.place.at)) == Fate.farther.color)
  expect farther.size > 0 and seen * 10 >= farther.size * 9
}

// Generated maps. Their offices are often on one site, close together or outside the area.
table Frame | area: Area {
  plain     | review_area
  tall      | Area { west: 0, south: 0, east: 2, north: 10 }
  distant   | Area { west: -1000, south: -500, east: 1000, north: 500 }
  strip     | Area { west: 0, south: 0, east: 1_000_000_000, north: 1 }
}

table Spelling | letters: Str {
  ordinary     | "Mill Road "
  narrow       | "il"
  round        | "bdg0"
  wide         | "mw"
  widest       | "W"
  cyrillic     | "Ж"
}

type Repeats = Int where 0 <= it <= 60
data Name { spelling: Spelling, repeats: Repeats }

fn Name.text(self, first: Str) -> Text { "{first}{@spelling.letters.repeat(@repeats)}." }

type Across = Int where -1 <= it <= 21
type Up = Int where -1 <= it <= 11
type Spot = near(Across, Up) | anywhere(Point) | center

fn Spot.point(self) -> Point {
  match self {
    :near(x, y) => Point { x, y }
    :anywhere(at) => at
    :center => Point { x: 6, y: 5 }
  }
}

// An office, and what a plan does to it.
type Future = keep | close | move(Spot) | open
data Actor { name: Name, spot: Spot, future: Future }
type Cast = List<Actor> where it.size <= 10

// The first office is there so that the plan always leaves one. More that it leaves alone may be
// added, to make just 60 today or just 61.
data Scene { frame: Frame, plan_name: Name, first: (Name, Spot), others: Cast, fill_to: Threshold? }
type Threshold = Int where 60 <= it <= 61

fn Scene.offices(self) -> List<(Office, Future)> {
  var actors = [Actor { name: @first.0, spot: @first.1, future: :keep }] + @others
  for i in actors.count(actor => actor.future is not :open)..(@fill_to else 0) {
    name = Name { spelling: :ordinary, repeats: 0 }
    actors.insert(0, Actor { name, spot: :near(i * 5 % 21, i % 11), future: :keep })
  }

  List.filled_by(actors.size, i => {
    (Office { name: actors[i].name.text("#{i}#"), at: actors[i].spot.point() }, actors[i].future)
  })
}

// Every office has people at its site, or at the nearest point of the area.
fn Scene.today(self) -> Coverage {
  offices = @offices().filter(((_, future)) => future is not :open).map(((office, _)) => office)
  homes = Set.of(@roles().map(role => @frame.area.closest_point(role.at))).keys()
  network = Network.of(offices) else panic("the first office is listed")
  Coverage(network, homes.map(at => Place { at, people: 1 + at.x.abs() % 7 * 1000 }))
}

fn Scene.proposal(self) -> Proposal {
  var plan = Plan { changes: [], openings: [] }
  for (office, future) in @offices() {
    match future {
      :keep => plan.changes.push(:keep)
      :close => plan.changes.push(:close)
      :move(spot) => plan.changes.push(:move(spot.point()))
      :open => plan.openings.push(office)
    }
  }

  :plan(@plan_name.text(""), plan)
}

fn Scene.look(self) -> Sight { look_at(draw_proposal(@today(), @proposal(), @frame.area)) }

// What the map should say of an office at one site. Its label is `name` and then `rest`.
data Role { name: Text, rest: Text, at: Point, is_open: Bool, is_changed: Bool }

fn Scene.roles(self) -> List<Role> {
  @offices().flat_map(((office, future)) => {
    sites: List<(Point, Text)> = match future {
      :close => [(office.at, " (closed)")]
      :move(spot) if spot.point() != office.at => [(office.at, " (moved)"), (spot.point(), "")]
      else => [(office.at, "")]
    }

    sites.map(((at, note)) => Role {
      name: office.name,
      rest: if @frame.area.has(at) { note } else { ", outside at ({at.x}, {at.y}){note}" },
      at,
      is_open: note == "",
      is_changed: future is not :keep,
    })
  })
}

// The text has all that's around the name. The name is whole, or else it's too long for 1,040
// pixels by a very generous measure, and its end is replaced by "…".
fn says(text: Str, before: Str, name: Str, after: Str, font_size: Int) -> Bool {
  shown = text.strip_prefix(before)?.strip_suffix(after) else return false
  if shown == name { return true }
  start = shown.strip_suffix("…") else return false
  name.starts_with(start) and (text.char_count() + 1) * font_size * 5 / 4 > 1000
}

test "on any map, all text is inside the picture, and only a long name is shortened" (
  scene: Scene,
) {
  sight = scene.look()
  expect sight.cut_off() == []
  expect says(sight.headings[0].text, "Plan ", scene.plan_name.text(""), "", 22)

  after = impact.assess(scene.today(), scene.proposal()).after
  worst = after.worst_served() else panic("the area has people")
  people = "{describe_people(worst.place.people)} at {worst.place.at}"
  start = "Worst served: {people}, {worst.length.with_commas()} from "
  expect says(sight.headings[1].text, start, after.network.offices[worst.office].name, "", 14)

  roles = scene.roles()
  expect not sight.labels.is_empty() or scene.fill_to == 61
  for label in sight.labels { expect roles.any(role => role.is_named_by(label)) }
}

test "the title of any opening keeps the position" (name: Name, at: Point) {
  office = Office { name: name.text(""), at }
  sight = look_at(draw_proposal(review([]), :open(office), review_area))
  expect sight.cut_off() == []
  expect says(sight.headings[0].text, "Open ", office.name, " at ({at.x}, {at.y})", 22)
}

fn Scene.pixel(self, site: Point) -> (F64, F64) {
  View(@frame.area).point(@frame.area.closest_point(site))
}

fn are_within(pixels: F64, a: (F64, F64), b: (F64, F64)) -> Bool {
  max((a.0 - b.0).abs(), (a.1 - b.1).abs()) < pixels
}

// Where two sites are a few pixels apart, their dots overlap as any others do.
test "on any map, the people at each office's site show in their color" (scene: Scene) {
  sight = scene.look()
  before = scene.today()
  after = impact.assess(before, scene.proposal()).after
  crowds = List.filled_by(after.trips.size, i => {
    move = Move { before: before.trips[i], after: after.trips[i] }
    (
      scene.pixel(move.before.place.at),
      if move.before == move.after { Fate.stays } else { fate(move) },
    )
  })

  for (pixel, own) in crowds {
    expect crowds.any(((other_pixel, other)) => {
      are_within(5.0, pixel, other_pixel)
        and other.layer >= own.layer
        and sight.dot_at(pixel) == other.color
    })

    expect sight.mark_at(pixel) != :unclear
  }
}

test "on any map, a site with an open office looks open, and one with none nearby looks closed" (
  scene: Scene,
) {
  sight = scene.look()
  roles = scene.roles()
  for role in roles {
    pixel = scene.pixel(role.at)
    if role.is_open {
      expect sight.mark_at(pixel) == :open
    } else if not roles.any(
      other => other.is_open and are_within(10.0, pixel, scene.pixel(other.at))
    ) {
      expect sight.mark_at(pixel) == :closed
    }
  }
}

fn Role.is_named_by(self, label: Writing) -> Bool { says(label.text, "", @name, @rest, 14) }

fn is_near(label: Writing, pixel: (F64, F64), across: F64, down: F64) -> Bool {
  label.left - across < pixel.0 < label.right + across
    and label.top - down < pixel.1 < label.bottom + down
}

test "on any map, no text is printed over other text" (scene: Scene) {
  expect scene.look().overprinted() == []
}

// The label is beside the mark, or at the end of a line from it. One that has slid inward from the
// picture's side may be much narrower than its estimate, and so stop short.
fn points_to(label: Writing, pixel: (F64, F64), sight: Sight) -> Bool {
  slack = if label.left < 3.0 or label.right > sight.width - 3.0 { 300.0 } else { 13.0 }
  is_near(label, pixel, slack, 13.0) or sight.leaders.any(line => {
    [(line.top, line.bottom), (line.bottom, line.top)].any(((from, to)) => {
      are_within(11.0, pixel, (line.x, from)) and is_near(label, (line.x, to), slack, 2.0)
    })
  })
}

test "a label is left out only for others around it, and a changed office's only for its like" (
  scene: Scene,
) {
  sight = scene.look()
  roles = scene.roles()
  for role in roles {
    pixel = scene.pixel(role.at)
    is_shown = sight.labels.any(label => role.is_named_by(label) and points_to(label, pixel, sight))
    if scene.fill_to == 61 and not role.is_changed {
      expect not sight.labels.any(label => role.is_named_by(label))
    } else if not is_shown {
      // Its rivals have a label or a line just above its mark, and just below.
      rivals = roles.filter(other => other != role and (other.is_changed or not role.is_changed))
      rival_labels = sight.labels.filter(label => rivals.any(rival => rival.is_named_by(label)))
      for y in [pixel.1 - 18.0, pixel.1 + 18.0] {
        expect rival_labels.any(label => is_near(label, (pixel.0, y), 1040.0, 13.0))
          or sight.leaders.any(line => {
            line.top - 13.0 < y < line.bottom + 13.0
              and rivals.any(rival => (scene.pixel(rival.at).0 - line.x).abs() < 1.0)
          })
      }
    }
  }
}

test "every office has a mark with its whole label, and marks are smaller past 60 offices" (
  scene: Scene,
) {
  sight = scene.look()
  roles = scene.roles()
  marks = sight.all(:mark)
  expect marks.size == roles.size
  expect marks.all(mark => if scene.fill_to == 61 { mark.radius < 7.0 } else { mark.radius == 9.0 })
  expect roles.all(role => sight.hover_at(scene.pixel(role.at)).has(role.name + role.rest))
}
