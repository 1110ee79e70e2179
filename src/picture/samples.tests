// The maps that the picture's tests look at: one county, and generated ones.
import ../coverage { Coverage, Place }
import ../fixtures { places_at }
import ../grid { Area, Coordinate, Point }
import ../impact { Proposal }
import ../network { Network, Office, Plan }
import ../picture { draw_proposal }
import ../viewer { Pixel, Sight, look_at }
import ./page { View }

// One unit is 48 pixels.
pub const county = Area { west: 0, south: 0, east: 20, north: 10 }

pub fn office_at(name: Str, x: Coordinate, y: Coordinate) -> Office {
  Office { name, at: Point { x, y } }
}

// West, Center and East, and then any more offices.
pub fn county_with(more: [Office]) -> Coverage {
  offices = [office_at("West", 2, 5), office_at("Center", 6, 5), office_at("East", 18, 5)] + more
  network = Network.of(offices) else panic("there are offices")
  Coverage(network, places_at([(7, 5, 5000), (18, 5, 1000)]))
}

// A map of a plan. Its offices are often on one site, close together or outside the area. The plan
// keeps the first, so that it always leaves one.
pub data GeneratedMap {
  proportions: Proportions,
  crowding: Crowding,
  plan_name: GeneratedName,
  first: (GeneratedName, Position),
  others: FewOffices,
}

pub table Proportions | area: Area {
  plain               | county
  tall                | Area { west: 0, south: 0, east: 2, north: 10 }
  distant             | Area { west: -1000, south: -500, east: 1000, north: 500 }
  strip               | Area { west: 0, south: 0, east: 1_000_000_000, north: 1 }
}

// Offices that the plan leaves alone are added until there are this many today. A map is crowded
// with more than 60.
pub table Crowding | fewest_offices: Size {
  sparse           | 0
  nearly_crowded   | 60
  crowded          | 61
}

pub type FewOffices = List<GeneratedOffice> where it.size <= 10
pub data GeneratedOffice { name: GeneratedName, position: Position, action: Action }

// What the plan does to an office.
pub type Action = keep | close | move(Position) | open

pub type Position = near_county(Across, Up) | anywhere(Point) | shared_site
pub type Across = Int where -1 <= it <= 21
pub type Up = Int where -1 <= it <= 11

fn Position.point(self) -> Point {
  match self {
    :near_county(x, y) => Point { x, y }
    :anywhere(at) => at
    :shared_site => Point { x: 6, y: 5 }
  }
}

// A name of narrow or wide letters, which may be too long for the picture.
pub data GeneratedName { spelling: Spelling, repeats: Repeats }
pub type Repeats = Int where 0 <= it <= 60

pub table Spelling | letters: Str {
  ordinary         | "Mill Road "
  narrow           | "il"
  round            | "bdg0"
  wide             | "mw"
  widest           | "W"
  cyrillic         | "Ж"
}

pub fn GeneratedName.text(self) -> Text { "{@spelling.letters.repeat(@repeats)}." }

// Today's offices and the new ones. Each name starts with a number, so that no two are the same.
fn GeneratedMap.offices(self) -> List<(Office, Action)> {
  var all = [GeneratedOffice { name: @first.0, position: @first.1, action: :keep }] + @others
  for i in all.count(office => office.action is not :open)..@crowding.fewest_offices {
    name = GeneratedName { spelling: :ordinary, repeats: 0 }
    all.insert(0, GeneratedOffice {
      name,
      position: :near_county(i * 5 % 21, i % 11),
      action: :keep,
    })
  }

  List.filled_by(all.size, i => {
    (Office { name: "#{i}#{all[i].name.text()}", at: all[i].position.point() }, all[i].action)
  })
}

// What the map should say of an office at one site. Its label is `name` and then `rest`.
pub data ExpectedMark { name: Text, rest: Text, at: Point, is_open: Bool, is_in_proposal: Bool }

pub fn GeneratedMap.expected_marks(self) -> List<ExpectedMark> {
  @offices().flat_map(((office, action)) => {
    sites: List<(Point, Text)> = match action {
      :close => [(office.at, " (closed)")]
      :move(to) if to.point() != office.at => [(office.at, " (moved)"), (to.point(), "")]
      else => [(office.at, "")]
    }

    sites.map(((at, note)) => ExpectedMark {
      name: office.name,
      rest: if @proportions.area.has(at) { note } else { ", outside at ({at.x}, {at.y}){note}" },
      at,
      is_open: note == "",
      is_in_proposal: action is not :keep,
    })
  })
}

// Every office has people at its site, or at the nearest point of the area.
pub fn GeneratedMap.today(self) -> Coverage {
  offices = @offices().filter(((_, action)) => action is not :open).map(((office, _)) => office)
  homes = Set.of(@expected_marks().map(mark => @proportions.area.closest_point(mark.at))).keys()
  network = Network.of(offices) else panic("the first office is listed")
  Coverage(network, homes.map(at => Place { at, people: 1 + at.x.abs() % 7 * 1000 }))
}

pub fn GeneratedMap.proposal(self) -> Proposal {
  var plan = Plan { changes: [], openings: [] }
  for (office, action) in @offices() {
    match action {
      :keep => plan.changes.push(:keep)
      :close => plan.changes.push(:close)
      :move(to) => plan.changes.push(:move(to.point()))
      :open => plan.openings.push(office)
    }
  }

  :plan(@plan_name.text(), plan)
}

pub fn GeneratedMap.look(self) -> Sight {
  look_at(draw_proposal(@today(), @proposal(), @proportions.area))
}

// Where a site is marked.
pub fn GeneratedMap.pixel(self, site: Point) -> Pixel {
  View(@proportions.area).point(@proportions.area.closest_point(site))
}
