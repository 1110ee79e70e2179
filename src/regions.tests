import random
import ./fixtures { Small, network_at }
import ./network { Change, Plan }
import ./grid { Coordinate, max_coordinate }

const field = Area { west: 0, south: 0, east: 10, north: 10 }

// The corners in whole units.
fn sketch(polygon: Polygon?) -> Text {
  corners = polygon?.corners else return "nothing"
  corners.map(corner => "{F64(corner.x) / 2.0},{F64(corner.y) / 2.0}").join(" ")
}

fn outlines(positions: [(Coordinate, Coordinate)]) -> List<Text> {
  regions(network_at(positions), field).map(region => sketch(region.outline))
}

test "a lone office has the whole area, wherever it stands" {
  expect outlines([(each(-3, 0, 4, 10), each(0, 7, 12))]) == ["0,0 10,0 10,10 0,10"]
}

test "a border is straight, then diagonal, then straight" {
  expect outlines([(2, 3), (7, 5)])
    == ["0,0 5.5,0 5.5,3 3.5,5 3.5,10 0,10", "5.5,0 10,0 10,10 3.5,10 3.5,5 5.5,3"]
}

test "the first office on a diagonal takes both areas of ties" {
  expect outlines([(3, 3), (6, 6)])
    == ["0,0 10,0 10,3 6,3 3,6 3,10 0,10", "6,3 10,3 10,10 3,10 3,6"]
}

fn ties(positions: [(Coordinate, Coordinate)]) -> List<Text> {
  regions(network_at(positions), field).flat_map(region => {
    region.ties.map(tie => "{region.office} with {tie.others}: {sketch(tie.outline)}")
  })
}

test "offices tie over an area only if they're on a diagonal" {
  expect ties([(3, 3), (6, 6)])
    == ["0 with [1]: 0,6 3,6 3,10 0,10", "0 with [1]: 6,0 10,0 10,3 6,3"]
  expect ties([(3, 3), each((6, 7), (7, 3))]) == []
}

test "three offices can tie over an area" {
  expect ties([(3, 3), (6, 6), (5, 5)]).has("0 with [1, 2]: 6,0 10,0 10,3 6,3")
}

test "an office that's never the nearest has no outline" {
  expect outlines([(5, 5), each((5, 5), (5, 30))])[1] == "nothing"
}

test "the first office keeps the border between two that tie with it" {
  expect regions(network_at([(2, 5), (4, 7), (4, 3)]), field)[0].spurs
    == [Spur { from: Corner { x: 8, y: 10 }, to: Corner { x: 20, y: 10 } }]
}

// Turns the position about (0, 0), so that east becomes `heading`.
fn turned(at: (Int, Int), heading: (Int, Int)) -> Point {
  Point { x: heading.0 * at.0 - heading.1 * at.1, y: heading.1 * at.0 + heading.0 * at.1 }
}

// The office is on the edge, so it also ties with each of the others along that.
test "spurs can cross the largest area, in any direction" {
  edge = max_coordinate
  heading = each((1, 0), (0, 1), (-1, 0), (0, -1))
  offices = [(-edge, 0), (1 - edge, 1), (1 - edge, -1)].map(at => turned(at, heading))
  network = network_at(offices.map(at => (at.x, at.y)))
  spurs = region(network, 0, Area { west: -edge, south: -edge, east: edge, north: edge }).spurs
  expect spurs.size == 3
  for (from, to) in [
    ((1 - edge, 0), (edge, 0)),
    ((-edge, 1), (-edge, edge)),
    ((-edge, -1), (-edge, -edge)),
  ] {
    expect spurs.has(Spur {
      from: Corner.of(turned(from, heading)),
      to: Corner.of(turned(to, heading)),
    })
  }
}

test "an office outside the area may serve just one point" {
  region = regions(network_at([(-1, 0), (1, 0), (0, 1)]), field)[0]
  expect region.outline is none
  expect region.spurs == [Spur { from: Corner { x: 0, y: 0 }, to: Corner { x: 0, y: 0 } }]
}

// The model works in eighths of a unit, and measures every distance directly.
data Probe { x: Int, y: Int }

// Every open office that's nearest to the probe, in order.
fn nearest_offices(network: Network, probe: Probe) -> List<Size> {
  var nearest = List<Size>(), shortest = Int.max_value()
  for i, office in network.offices {
    blocks = (8 * office.at.x - probe.x).abs() + (8 * office.at.y - probe.y).abs()
    if network.closed[i] or blocks > shortest { continue }
    if blocks < shortest { nearest.clear() }
    nearest.push(i)
    shortest = blocks
  }

  nearest
}

// The two diagonals cut each half-unit square into four triangles, and no side of a polygon can
// cross one. So a probe in each triangle tests every point of the area that isn't on a border.
fn probes(area: Area) -> List<Probe> {
  var all = List<Probe>()
  for x in 8 * area.west..8 * area.east by 4 {
    for y in 8 * area.south..8 * area.north by 4 {
      for (dx, dy) in [(1, 2), (3, 2), (2, 1), (2, 3)] { all.push(Probe { x: x + dx, y: y + dy }) }
    }
  }

  all
}

fn probe_at(corner: Corner) -> Probe { Probe { x: 4 * corner.x, y: 4 * corner.y } }

fn sides(polygon: Polygon) -> List<(Probe, Probe)> {
  corners = polygon.corners.map(probe_at)
  List.filled_by(corners.size, i => (corners[i], corners[(i + 1) % corners.size]))
}

// Counts the sides that cross the line going east from the probe.
fn encloses(sides: [(Probe, Probe)], probe: Probe) -> Bool {
  crossings = sides.count(((a, b)) => {
    (a.y > probe.y) != (b.y > probe.y)
      and a.x + (b.x - a.x).sign() * (probe.y - a.y).abs() > probe.x
  })

  crossings % 2 == 1
}

// The polygon is well formed, and holds just the given probes, each of which stands for a sixteenth
// of a square unit.
fn expect_shape(polygon: Polygon?, inside: [Probe]) {
  expect (polygon is none) == inside.is_empty()
  shape = polygon else return
  edges = sides(shape)
  expect edges.all(((a, b)) => a.x == b.x or a.y == b.y or (a.x - b.x).abs() == (a.y - b.y).abs())
  expect Set.of(shape.corners).size == shape.corners.size
  expect inside.all(probe => encloses(edges, probe))
  expect 2 * shape.eighths() == inside.size
}

// Each probe with a tie is in one piece that names just its nearest offices, and no piece has more.
fn expect_ties(region: Region, nearest: Map<List<Size>, List<Probe>>) {
  expect region.ties.all(tie => nearest.has([region.office] + tie.others))
  for offices, inside in nearest {
    if offices[0] != region.office or offices.size == 1 { continue }
    var left = copy inside
    for tie in region.ties.filter(tie => tie.others == offices[1..]) {
      edges = sides(tie.outline)
      expect_shape(tie.outline, left.filter(probe => encloses(edges, probe)))
      left.retain(probe => not encloses(edges, probe))
    }

    expect left == []
  }
}

fn is_on(side: (Probe, Probe), probe: Probe) -> Bool {
  (a, b) = side
  i128(b.x - a.x) * (probe.y - a.y) == i128(b.y - a.y) * (probe.x - a.x)
    and min(a.x, b.x) <= probe.x <= max(a.x, b.x)
    and min(a.y, b.y) <= probe.y <= max(a.y, b.y)
}

// Each point, even on a border, is drawn as part of its office's region. Between its ends, a spur
// has only points that its office serves and that the outline leaves out.
fn expect_borders(region: Region, network: Network, points: [Probe]) {
  edges = region.outline.map(sides) else []
  spurs = region.spurs.map(spur => (probe_at(spur.from), probe_at(spur.to)))
  for probe in points {
    is_served = nearest_offices(network, probe)[0] == region.office
    is_in_outline = encloses(edges, probe) or edges.any(edge => is_on(edge, probe))
    if is_served {
      expect is_in_outline or spurs.any(spur => is_on(spur, probe))
    }

    for (from, to) in spurs {
      if is_on((from, to), probe) and (from == to or (probe != from and probe != to)) {
        expect is_served and not is_in_outline
      }
    }
  }
}

// Every point of the quarter-unit grid.
fn grid_points(area: Area) -> List<Probe> {
  var all = List<Probe>()
  for x in 8 * area.west..=8 * area.east by 2 {
    for y in 8 * area.south..=8 * area.north by 2 { all.push(Probe { x, y }) }
  }

  all
}

fn expect_exact(network: Network, area: Area) {
  all = regions(network, area)
  nearest = probes(area).group_by(probe => nearest_offices(network, probe))
  points = grid_points(area)
  expect all.size == network.closed.count(is_closed => not is_closed)
  for region in all {
    served = nearest.filter_map((offices, inside) => if offices[0] == region.office {
      inside
    } else {
      none
    })

    expect_shape(region.outline, served.flat_map(inside => inside))
    expect_ties(region, nearest)
    expect_borders(region, network, points)
  }
}

test "every layout of three offices in and around a small area is exact" {
  set_time_limit(120s)
  area = Area { west: 0, south: 0, east: 3, north: 2 }
  var sites = List<(Coordinate, Coordinate)>()
  for x in -1..=3 {
    for y in -1..=3 { sites.push((x, y)) }
  }

  for a in sites {
    for b in sites {
      for c in sites { expect_exact(network_at([a, b, c]), area) }
    }
  }
}

type Positions = List<(Small, Small)> where it.size >= 1

test "generated layouts are exact, with or without a closure" (positions: Positions, closed: u8?) {
  var network = network_at(positions.map(((x, y)) => (Coordinate(x), Coordinate(y))))
  if closed is some(choice) and positions.size > 1 {
    network = network.closing(Int(choice) % positions.size)
  }

  expect_exact(network, Area { west: -3, south: -4, east: 5, north: 3 })
}

test "generated layouts are exact with any number of offices closed" (
  offices: List<(Small, Small, Bool)>,
  opened: (Small, Small),
) {
  today = network_at([(0, 0)] + offices.map(((x, y, _)) => (Coordinate(x), Coordinate(y))))
  var changes: List<Change> = [:close]
  for (_, _, is_closed) in offices {
    changes.push(if is_closed { :close } else { :keep })
  }

  plan = Plan { changes, openings: network_at([(opened.0, opened.1)]).offices }
  expect_exact(today.following(plan), Area { west: -3, south: -4, east: 5, north: 3 })
}

test "wider layouts, whose regions have many sides, are exact" (seed: u64) {
  var rng = random.new(seed)
  positions = List.filled_by(
    2 + rng.below(14),
    _ => (Coordinate(rng.below(24) - 2), Coordinate(rng.below(24) - 2)),
  )
  expect_exact(network_at(positions), Area { west: 0, south: 0, east: 20, north: 20 })
}

test "regions fill the largest area" (first: Point, others: List<Point>) {
  limit = max_coordinate
  network = network_at(([first] + others).map(at => (at.x, at.y)))
  all = regions(network, Area { west: -limit, south: -limit, east: limit, north: limit })
  expect all.sum(region => region.outline?.eighths() else 0) == 32 * i128(limit) * limit
}

// The corners of every shape, and the middle of every side.
fn landmarks(all: [Region]) -> List<Probe> {
  var lines = List<(Probe, Probe)>()
  for region in all {
    lines += region.outline.map(sides) else []
    lines += region.ties.flat_map(tie => sides(tie.outline))
    lines += region.spurs.map(spur => (probe_at(spur.from), probe_at(spur.to)))
  }

  Set.of(lines.flat_map(((a, b)) => [a, b, Probe { x: (a.x + b.x) / 2, y: (a.y + b.y) / 2 }]))
    .keys()
}

// A large area can't be probed all over, so this probes the unit square at each landmark, where a
// border that's out by half a unit would show, and at each of the other points.
fn expect_exact_at_landmarks(network: Network, area: Area, others: [Point]) {
  all = regions(network, area)
  marks = landmarks(all)
  expect marks.all(mark => {
    8 * area.west <= mark.x <= 8 * area.east and 8 * area.south <= mark.y <= 8 * area.north
  })

  corners = marks.map(mark => (mark.x.floor_div(8), mark.y.floor_div(8)))
    + others.map(at => (Int(at.x), Int(at.y)))
  squares = Set.of(corners).map(((x, y)) => Area {
    west: (x - 1).clamp(area.west, area.east - 1),
    south: (y - 1).clamp(area.south, area.north - 1),
    east: (x + 1).clamp(area.west + 1, area.east),
    north: (y + 1).clamp(area.south + 1, area.north),
  })

  nearest = squares.flat_map(probes).group_by(probe => nearest_offices(network, probe))
  points = squares.flat_map(grid_points)
  for region in all {
    edges = region.outline.map(sides) else []
    pieces = region.ties.map(tie => (tie.others, sides(tie.outline)))
    for offices, inside in nearest {
      is_served = offices[0] == region.office
      tied: List<List<Size>> = if is_served and offices.size > 1 { [offices[1..]] } else { [] }
      for probe in inside {
        expect encloses(edges, probe) == is_served
        expect pieces.filter(piece => encloses(piece.1, probe)).map(piece => piece.0) == tied
      }
    }

    expect_borders(region, network, points)
  }

  expect all.sum(region => region.outline?.eighths() else 0)
    == 8 * i128(area.east - area.west) * (area.north - area.south)
}

// On a coarse grid that spans the whole range, or a unit off it, so that offices far apart often
// tie or only just fail to.
fn far_coordinate(edit rng: random.Rng) -> Coordinate {
  nudge = [-1, 0, 0, 0, 1][rng.below(5)]
  ((rng.below(9) - 4) * (max_coordinate / 4) + nudge).clamp(-max_coordinate, max_coordinate)
}

test "far-flung layouts that nearly tie are exact at every corner and side" (seed: u64) {
  var rng = random.new(seed)
  positions =
    List.filled_by(2 + rng.below(6), _ => (far_coordinate(edit rng), far_coordinate(edit rng)))
  area = Area {
    west: -max_coordinate,
    south: -750_000_001,
    east: 500_000_000,
    north: max_coordinate,
  }

  expect_exact_at_landmarks(network_at(positions), area, [])
}

type FewPoints = List<Point> where 1 <= it.size <= 6

test "any layout in any area is exact at every corner and side" (
  sites: FewPoints,
  area: Area,
  others: FewPoints,
) {
  expect_exact_at_landmarks(network_at(sites.map(at => (at.x, at.y))), area, others)
}

type Scale = Int where 1 <= it <= 100_000_000
type Shift = Int where -500_000_000 <= it <= 500_000_000

// Every shape's corners, with the offices that it's for, after `place` has moved them.
fn corner_lists(all: [Region], place: fn(Corner) -> Corner) -> List<(Text, List<Corner>)> {
  var lists = List<(Text, List<Corner>)>()
  for region in all {
    lists.push(("region {region.office}", region.outline?.corners.map(place) else []))
    for tie in region.ties {
      lists.push(("tie {tie.others}", tie.outline.corners.map(place)))
    }

    for spur in region.spurs { lists.push(("spur", [place(spur.from), place(spur.to)])) }
  }

  lists
}

// The small layouts are probed all over, and this carries that to the largest coordinates.
test "enlarging and moving a layout does just that to its regions, ties and spurs" (
  positions: Positions,
  scale: Scale,
  east: Shift,
  north: Shift,
) {
  small = regions(network_at(positions.map(((x, y)) => (Coordinate(x), Coordinate(y)))), Area {
    west: -3,
    south: -4,
    east: 5,
    north: 3,
  })

  large = regions(
    network_at(
      positions.map(((x, y)) => (Coordinate(scale * x + east), Coordinate(scale * y + north)))
    ),
    Area {
      west: east - 3 * scale,
      south: north - 4 * scale,
      east: east + 5 * scale,
      north: north + 3 * scale,
    },
  )

  expect corner_lists(large, corner => corner) == corner_lists(small, corner => Corner {
    x: scale * corner.x + 2 * east,
    y: scale * corner.y + 2 * north,
  })
}
