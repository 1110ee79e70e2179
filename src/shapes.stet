// Exact polygons. A border lies halfway between offices on the grid, so every corner of a region is
// on a grid of half units, and all the geometry is done in whole numbers of those.
import ./grid { Point }

// A position in half units.
pub data Corner { x: Int, y: Int }

pub fn Corner.of(point: Point) -> Corner { Corner { x: 2 * point.x, y: 2 * point.y } }

// The corners go counterclockwise, and each side is level, upright or at 45 degrees.
pub type Polygon { pub readonly corners: List<Corner> }

// Keeps only the corners at which the closed path turns, starting from the lowest and then the
// westernmost. Returns none if there are too few to enclose anything.
pub fn Polygon.of(take path: List<Corner>) -> Polygon? {
  path.dedup()
  if path.size > 1 and path.first() == path.last() { _ = path.pop() }

  var turns = List<Corner>()
  for i, corner in path {
    previous = path[(i + path.size - 1) % path.size]
    next = path[(i + 1) % path.size]
    if heading(previous, corner) != heading(corner, next) { turns.push(corner) }
  }

  if turns.size < 3 { return none }
  start = try turns.find_min_by(corner => (corner.y, corner.x))
  Polygon { corners: turns[start..] + turns[..start] }
}

fn heading(from: Corner, to: Corner) -> (Int, Int) {
  ((to.x - from.x).sign(), (to.y - from.y).sign())
}

// The area in eighths of a square unit, which is always whole, by the shoelace formula.
pub fn Polygon.eighths(self) -> i128 {
  var sum = i128(0)
  for i, corner in @corners {
    next = @corners[(i + 1) % @corners.size]
    sum += i128(corner.x) * next.y - i128(next.x) * corner.y
  }

  sum
}
