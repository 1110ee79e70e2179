// Exact polygons. A border lies halfway between offices on the grid, so every corner of a region is
// on a grid of half units, and all the geometry is done in whole numbers of those.
import ./grid { Point }

part proofs/shapes

// A position in half units.
pub data Corner { x: Int, y: Int }

pub fn Corner.of(point: Point) -> Corner { Corner { x: 2 * point.x, y: 2 * point.y } }

// A position in eighths of a unit, at which a claim looks at the ground.
pub spec data Sample { x: Int, y: Int }

// Borders run along the lines of the half-unit grid and along its diagonals, which cut each of its
// squares into four triangles. Each triangle has one clear sample, which stands for all of it.
pub spec fn Sample.is_clear(self) -> Bool {
  @x % 4 != 0 and @y % 4 != 0 and (@x + @y) % 4 != 0 and (@x - @y) % 4 != 0
}

// The line is level, upright or at 45 degrees.
pub spec fn is_side(a: Corner, b: Corner) -> Bool {
  a.x == b.x or a.y == b.y or a.x - b.x == a.y - b.y or a.x - b.x == b.y - a.y
}

pub spec fn has_sides(path: [Corner]) -> Bool {
  every i in 1..path.size { is_side(path[i - 1], path[i]) }
}

// The same, with a last side back to the start.
pub spec fn is_ring(path: [Corner]) -> Bool {
  has_sides(path) and (path.size == 0 or is_side(path[path.size - 1], path[0]))
}

// It's 1 if the side passes due north or south of the sample going counterclockwise about it, -1 if
// it does so going clockwise, and otherwise 0.
pub spec fn passing(a: Corner, b: Corner, at: Sample) -> Int {
  if (4 * a.x < at.x) == (4 * b.x < at.x) { return 0 }
  run = (at.x - 4 * a.x).abs()
  y = if b.y > a.y { 4 * a.y + run } else if b.y < a.y { 4 * a.y - run } else { 4 * a.y }
  if (y > at.y) == (b.x < a.x) { 1 } else { -1 }
}

pub spec fn passings(path: [Corner], at: Sample) -> Int {
  last = path.size - 1
  if last < 1 {
    0
  } else {
    passings(path[..last], at) + passing(path[last - 1], path[last], at)
  }
}

// How many half turns the closed path makes about the sample: 2 if it goes once around it
// counterclockwise, and 0 if the sample is outside.
pub spec fn half_turns(path: [Corner], at: Sample) -> Int {
  if path.size == 0 {
    0
  } else {
    passings(path, at) + passing(path[path.size - 1], path[0], at)
  }
}

// The corners go counterclockwise, and each side is level, upright or at 45 degrees.
pub type Polygon { pub readonly corners: List<Corner> }

pub spec fn corners_of(polygon: Polygon?) -> [Corner] {
  if polygon is some(shape) { shape.corners } else { [] }
}

// Both rings go around the same ground.
pub spec fn enclose_alike(a: [Corner], b: [Corner]) -> Bool {
  is_ring(a) and is_ring(b) and every at: Sample { half_turns(a, at) == half_turns(b, at) }
}

// Keeps only the corners at which the closed path turns, starting from the lowest and then the
// westernmost. Returns none if there are too few to enclose anything.
pub fn Polygon.of(take path: List<Corner>) -> Polygon? {
  claim if is_ring(old path) { enclose_alike(old path, corners_of(result)) }

  proof repeats_enclose_nothing(path)
  path.dedup()
  proof closing_corner_encloses_nothing(path)
  if path.size > 1 and path.first() == path.last() { _ = path.pop() }

  var turns = List<Corner>()
  for i, corner in path {
    invariant turns == turns_among(path, i)

    previous = path[(i + path.size - 1) % path.size]
    next = path[(i + 1) % path.size]
    if heading(previous, corner) != heading(corner, next) { turns.push(corner) }
  }

  proof turns_enclose_the_same(path)
  proof a_line_encloses_nothing(turns)
  if turns.size < 3 { return none }
  start = try turns.find_min_by(corner => (corner.y, corner.x))
  proof any_start_encloses_the_same(turns, start)
  Polygon { corners: turns[start..] + turns[..start] }
}

fn heading(from: Corner, to: Corner) -> (Int, Int) {
  ((to.x - from.x).sign(), (to.y - from.y).sign())
}

// The area in eighths of a square unit, which is always whole, by the shoelace formula.
pub fn Polygon.eighths(self) -> i128 {
  var sum = i128(0)
  for i, corner in @corners {
    next = @corners[(i + 1) % @corners.size]
    sum += i128(corner.x) * next.y - i128(next.x) * corner.y
  }

  sum
}
