// Positions on the grid, and travel between them. x grows to the east, and y to the north.

// The range keeps all arithmetic exact, and still fits any place on Earth in meters.
pub const max_coordinate = 1_000_000_000

pub type Coordinate = Int where -max_coordinate <= it <= max_coordinate
pub type Distance = Int where 0 <= it <= 4 * max_coordinate

pub data Point { x: Coordinate, y: Coordinate }

// The east-west distance plus the north-south distance.
pub fn distance(a: Point, b: Point) -> Distance {
  claim result == max(a.x, b.x) - min(a.x, b.x) + max(a.y, b.y) - min(a.y, b.y)

  (a.x - b.x).abs() + (a.y - b.y).abs()
}

expect distance(Point { x: -1, y: 5 }, Point { x: 2, y: 1 }) == 7
