// Builds each office's region as an exact polygon.
//
// An office that serves a point also serves every shortest route to it. So a region is four
// staircases around the office, or around the nearest point of the area if the office is outside.
import ./grid { Area, Point, distance }
import ./network { Network }
import ./quadrant { Rival, Spot, Window, reach, staircase, tied_windows }
import ./shapes { Corner, Polygon }

pub data Region {
  office: Size,
  outline: Polygon?,  // It's none if the office serves no area.
  ties: List<Tie> = [],
}

// A part of a region in which exactly these later offices are as near as the region's own.
pub data Tie { others: List<Size>, outline: Polygon }

// The regions of the open offices, in order.
pub fn regions(network: Network, area: Area) -> List<Region> {
  var all = List<Region>()
  for office in 0..network.offices.size {
    if network.is_open(office) { all.push(region(network, office, area)) }
  }

  all
}

type Sign = Int where -1 <= it <= 1

// The quadrants in counterclockwise order, with the signs of x and y in each.
table Direction | x: Sign | y: Sign {
  north_east    | 1       | 1
  north_west    | -1      | 1
  south_west    | -1      | -1
  south_east    | 1       | -1
}

// A quadrant's place on the map.
data Frame { origin: Point, direction: Direction }

fn Frame.corner(self, spot: Spot) -> Corner {
  Corner { x: 2 * @origin.x + @direction.x * spot.u, y: 2 * @origin.y + @direction.y * spot.v }
}

// How far out a point lies along each axis, or 0 if it's behind the origin.
fn Frame.ahead(self, point: Point) -> Spot {
  Spot {
    u: 2 * max(@direction.x * (point.x - @origin.x), 0),
    v: 2 * max(@direction.y * (point.y - @origin.y), 0),
  }
}

// Where the quadrant meets the corner of the area.
fn Frame.limit(self, area: Area) -> Spot {
  x = if @direction.x > 0 { area.east } else { area.west }
  y = if @direction.y > 0 { area.north } else { area.south }
  @ahead(Point { x, y })
}

// Puts a staircase on the map, running counterclockwise.
fn Frame.path(self, stairs: [Spot]) -> List<Corner> {
  corners = stairs.map(spot => @corner(spot))
  if @direction.x == @direction.y { corners.reversed() } else { corners }
}

fn Frame.rival(self, network: Network, office: Size, other: Size) -> Rival {
  site = network.offices[other].at
  lead = distance(site, @origin) - distance(network.offices[office].at, @origin)
  Rival { office: other, is_earlier: other < office, lead, ahead: @ahead(site) }
}

// What an office holds of one quadrant.
data Quarter {
  frame: Frame,
  reach: Spot,
  takers: List<Rival>,  // These take some of the ground within reach.
  losers: List<Rival>,  // These tie over an area, and are listed later.
}

fn Quarter.new(network: Network, office: Size, frame: Frame, area: Area) -> Quarter {
  var rivals = List<Rival>()
  for other in 0..network.offices.size {
    if other != office and network.is_open(other) {
      rivals.push(frame.rival(network, office, other))
    }
  }

  far = reach(rivals, frame.limit(area))
  Quarter {
    frame,
    reach: far,
    takers: rivals.filter(rival => rival.takes(far)),
    losers: rivals.filter(rival => rival.loses_ties()),
  }
}

const center = Spot { u: 0, v: 0 }

// This quarter's stretch of the region's outline, which goes through the origin if it has no area.
fn Quarter.border(self) -> List<Corner> {
  stairs = staircase(@takers, Window { near: center, far: @reach })
  if stairs.is_empty() { [@frame.corner(center)] } else { @frame.path(stairs) }
}

fn Quarter.ties(self) -> List<Tie> {
  tied_windows(@losers, @reach).filter_map(tied => {
    path = @frame.path([tied.window.near] + staircase(@takers, tied.window))
    Tie { others: tied.rivals, outline: try Polygon.of(path) }
  })
}

fn region(network: Network, office: Size, area: Area) -> Region {
  origin = area.closest_point(network.offices[office].at)
  if network.nearest(origin) != office { return Region { office, outline: none } }

  quarters =
    Direction.all.map(direction => Quarter(network, office, Frame { origin, direction }, area))
  Region {
    office,
    outline: Polygon.of(quarters.flat_map(quarter => quarter.border())),
    ties: quarters.flat_map(quarter => quarter.ties()),
  }
}
