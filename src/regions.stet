// Builds each office's region as an exact polygon.
//
// An office that serves a point also serves every shortest route to it. So a region is four
// staircases around the office, or around the nearest point of the area if the office is outside.
import ./grid { Area, Point, distance }
import ./network { Network }
import ./quadrant {
  Mark, Rival, Spot, TiedWindow, Window, are_losers, are_takers, center, reach, staircase,
  tied_windows,
}
import ./shapes { Corner, Polygon, Sample, corners_of, half_turns, is_ring }

part proofs/regions, proofs/ties

pub data Region {
  office: Size,
  outline: Polygon?,  // It's none if the office serves no area.
  ties: List<Tie> = [],
  spurs: List<Spur> = [],
}

// A line with no width that an office serves beyond its outline. It runs along a border between
// later offices, where all of them tie. It's a single point if that's all that the office serves.
pub data Spur { from: Corner, to: Corner }

// A part of a region in which exactly these later offices are as near as the region's own.
pub data Tie { others: List<Size>, outline: Polygon }

// The claims measure each trip directly, in eighths of a unit.
pub spec fn trip_from(site: Point, at: Sample) -> Int {
  (8 * site.x - at.x).abs() + (8 * site.y - at.y).abs()
}

pub spec fn is_inside(area: Area, at: Sample) -> Bool {
  8 * area.west <= at.x <= 8 * area.east and 8 * area.south <= at.y <= 8 * area.north
}

// The sample is in the area, and this is the first listed of the open offices nearest to it.
pub spec fn is_served(network: Network, office: Int, area: Area, at: Sample) -> Bool {
  is_inside(area, at) and network.is_open(office) and every other in 0..network.offices.size {
    if network.is_open(other) {
      trip = trip_from(network.offices[office].at, at)
      other_trip = trip_from(network.offices[other].at, at)
      if other < office { trip < other_trip } else { trip <= other_trip }
    }
  }
}

// The outline goes once around all the ground that the office serves, and around nothing else.
pub spec fn Region.has_exact_outline(self, network: Network, area: Area) -> Bool {
  is_ring(corners_of(@outline)) and every at: Sample {
    if at.is_clear() {
      half_turns(corners_of(@outline), at)
        == if is_served(network, @office, area, at) { 2 } else { 0 }
    }
  }
}

pub spec fn is_as_near(network: Network, other: Int, office: Int, at: Sample) -> Bool {
  network.is_open(other)
    and network.is_open(office)
    and other != office
    and trip_from(network.offices[other].at, at) == trip_from(network.offices[office].at, at)
}

pub spec fn is_tied(network: Network, office: Int, area: Area, at: Sample) -> Bool {
  is_served(network, office, area, at)
    and any other in 0..network.offices.size { is_as_near(network, other, office, at) }
}

pub spec fn Tie.encloses(self, at: Sample) -> Bool { half_turns(@outline.corners, at) != 0 }

// The office serves all that the piece goes around, and just the offices that it names are as near.
pub spec fn Tie.is_exact(self, network: Network, office: Int, area: Area) -> Bool {
  is_ring(@outline.corners) and every at: Sample {
    if at.is_clear() and @encloses(at) {
      half_turns(@outline.corners, at) == 2
        and is_served(network, office, area, at)
        and every other: Size { @others.has(other) == is_as_near(network, other, office, at) }
    }
  }
}

// Each bit of the region that has a tie is in one piece, and no other ground is in any.
pub spec fn Region.has_exact_ties(self, network: Network, area: Area) -> Bool {
  (every tie in @ties { tie.is_exact(network, @office, area) }) and every at: Sample {
    if at.is_clear() {
      @ties.count(tie => tie.encloses(at))
        == if is_tied(network, @office, area, at) { 1 } else { 0 }
    }
  }
}

pub spec fn Region.encloses(self, at: Sample) -> Bool { half_turns(corners_of(@outline), at) != 0 }

// There's no gap and no overlap, and nothing outside the area is enclosed.
pub spec fn covers_once(all: [Region], area: Area) -> Bool {
  every at: Sample {
    if at.is_clear() {
      all.count(each => each.encloses(at)) == if is_inside(area, at) { 1 } else { 0 }
    }
  }
}

// The regions of the open offices, in order.
pub fn regions(network: Network, area: Area) -> List<Region> {
  claim result.map(each => Int(each.office))
    == range_list(0, network.offices.size).filter(office => network.is_open(office))
  claim every each in result {
    each.has_exact_outline(network, area) and each.has_exact_ties(network, area)
  }

  claim covers_once(result, area)

  var all = List<Region>()
  for office in 0..network.offices.size {
    if network.is_open(office) { all.push(region(network, office, area)) }
  }

  proof exact_regions_cover_once(all, network, area)
  all
}

type Sign = Int where -1 <= it <= 1

// The quadrants in counterclockwise order, with the signs of x and y in each.
table Direction | x: Sign | y: Sign {
  north_east    | 1       | 1
  north_west    | -1      | 1
  south_west    | -1      | -1
  south_east    | 1       | -1
}

// A quadrant's place on the map.
data Frame { origin: Point, direction: Direction }

fn Frame.corner(self, spot: Spot) -> Corner {
  Corner { x: 2 * @origin.x + @direction.x * spot.u, y: 2 * @origin.y + @direction.y * spot.v }
}

// How far out a point lies along each axis, or 0 if it's behind the origin.
fn Frame.ahead(self, point: Point) -> Spot {
  Spot {
    u: 2 * max(@direction.x * (point.x - @origin.x), 0),
    v: 2 * max(@direction.y * (point.y - @origin.y), 0),
  }
}

// Where the quadrant meets the corner of the area.
fn Frame.limit(self, area: Area) -> Spot {
  x = if @direction.x > 0 { area.east } else { area.west }
  y = if @direction.y > 0 { area.north } else { area.south }
  @ahead(Point { x, y })
}

// Puts a staircase on the map, running counterclockwise.
fn Frame.path(self, stairs: [Spot]) -> List<Corner> {
  claim @traces(result, stairs)

  corners = stairs.map(spot => @corner(spot))
  proof corners_trace_stairs(self, corners, stairs)
  if @direction.x == @direction.y { corners.reversed() } else { corners }
}

fn Frame.rival(self, network: Network, office: Size, other: Size) -> Rival {
  site = network.offices[other].at
  lead = distance(site, @origin) - distance(network.offices[office].at, @origin)
  Rival { office: other, is_earlier: other < office, lead, ahead: @ahead(site) }
}

// What an office holds of one quadrant.
type Quarter {
  frame: Frame,
  reach: Spot,
  stairs: List<Spot>,
  takers: List<Rival>,  // These take some of the ground within reach.
  losers: List<Rival>,  // These tie over an area, and are listed later.
}
  claim @reach.u >= 0 and @reach.v >= 0 and are_takers(@takers) and are_losers(@losers)

fn Quarter.new(network: Network, office: Size, frame: Frame, area: Area) -> Quarter {
  proved require network.serves(office, frame.origin),
    frame.starts_nearest(network.offices[office].at, area)
  claim result.frame == frame and result.is_exact(network, office, area)

  var rivals = List<Rival>()
  for other in 0..network.offices.size {
    if other != office and network.is_open(other) {
      rivals.push(frame.rival(network, office, other))
    }
  }

  far = reach(rivals, frame.limit(area))
  takers = rivals.filter(rival => rival.takes(far))
  proof takers_bound_the_ground(frame, rivals, takers, far, network, office, area)
  stairs = staircase(takers, Window { near: center, far })
  losers = rivals.filter(rival => rival.loses_ties())
  proof losers_make_the_ties(frame, rivals, losers, network, office, area)
  Quarter { frame, reach: far, stairs, takers, losers }
}

// This quarter's stretch of the region's outline, which goes through the origin if it has no area.
fn Quarter.border(self) -> List<Corner> {
  claim @frame.traces(result, if @stairs.is_empty() { [center] } else { @stairs })

  if @stairs.is_empty() { [@frame.corner(center)] } else { @frame.path(@stairs) }
}

// How far along each axis this quarter has area beside it.
fn Quarter.extent(self) -> Spot {
  Spot { u: @stairs.last()?.u else 0, v: @stairs.first()?.v else 0 }
}

fn Quarter.ties(self) -> List<Tie> {
  claim @shows_ties(result)

  windows = tied_windows(@losers, @reach)
  var pieces = List<Tie>()
  for i, tied in windows {
    // The pieces so far go around just our ground in the windows so far.
    invariant @shows_windows(pieces, windows[..i])

    stairs = staircase(@takers, tied.window)
    spec edge = stairs
    path = @frame.path([tied.window.near] + stairs)
    proof path_goes_around_window(@frame, path, edge, @takers, tied.window)
    outline = Polygon.of(path)
    proof piece_shows_window(self, pieces, windows[..i], tied, outline)
    if outline is some(shape) { pieces.push(Tie { others: tied.rivals, outline: shape }) }
  }

  pieces
}

// Two neighboring quarters share half an axis. It has a spur if the office reaches farther along it
// than the area of either quarter does.
fn spur_between(a: Quarter, b: Quarter) -> Spur? {
  (from, to) = if a.frame.direction.x == b.frame.direction.x {
    (Spot { u: max(a.extent().u, b.extent().u), v: 0 }, Spot { u: a.reach.u, v: 0 })
  } else {
    (Spot { u: 0, v: max(a.extent().v, b.extent().v) }, Spot { u: 0, v: a.reach.v })
  }

  if from == to { none } else { Spur { from: a.frame.corner(from), to: a.frame.corner(to) } }
}

pub fn region(network: Network, office: Size, area: Area) -> Region {
  claim result.office == office and result.has_exact_outline(network, area)
  claim result.has_exact_ties(network, area)

  origin = area.closest_point(network.offices[office].at)
  proof no_ground_without_the_origin(network, office, area, network.nearest(origin), origin)
  if network.nearest(origin) != office { return Region { office, outline: none } }

  quarters =
    Direction.all.map(direction => Quarter(network, office, Frame { origin, direction }, area))
  border = quarters.flat_map(quarter => quarter.border())
  spec borders = [
    quarters[0].border(),
    quarters[1].border(),
    quarters[2].border(),
    quarters[3].border(),
  ]
  prove border == borders[0] + borders[1] + borders[2] + borders[3]
  proof borders_make_the_outline(quarters, borders, origin, network, office, area)
  outline = Polygon.of(border)
  var spurs = List<Spur>()
  for i, quarter in quarters {
    if spur_between(quarter, quarters[(i + 1) % quarters.size]) is some(spur) { spurs.push(spur) }
  }

  if outline is none and spurs.is_empty() {
    spurs.push(Spur { from: Corner.of(origin), to: Corner.of(origin) })
  }

  ties = quarters.flat_map(quarter => quarter.ties())
  spec pieces = [quarters[0].ties(), quarters[1].ties(), quarters[2].ties(), quarters[3].ties()]
  prove ties == pieces[0] + pieces[1] + pieces[2] + pieces[3]
  proof quarters_have_the_ties(
    Region { office, outline, ties, spurs },
    quarters,
    pieces,
    origin,
    network,
    area,
  )
  Region { office, outline, ties, spurs }
}
