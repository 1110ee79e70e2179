// Positions on the grid, and travel between them. x grows to the east, and y to the north.

// The range keeps all arithmetic exact, and still fits any place on Earth in meters.
pub const max_coordinate = 1_000_000_000

pub type Coordinate = Int where -max_coordinate <= it <= max_coordinate
pub type Distance = Int where 0 <= it <= 4 * max_coordinate

pub data Point { x: Coordinate, y: Coordinate }

// The east-west distance plus the north-south distance.
pub fn distance(a: Point, b: Point) -> Distance {
  claim result == max(a.x, b.x) - min(a.x, b.x) + max(a.y, b.y) - min(a.y, b.y)

  (a.x - b.x).abs() + (a.y - b.y).abs()
}

expect distance(Point { x: -1, y: 5 }, Point { x: 2, y: 1 }) == 7

// The service area, which includes its edges.
pub data Area { west: Coordinate, south: Coordinate, east: Coordinate, north: Coordinate }
  where west < east and south < north

pub fn Area.has(self, point: Point) -> Bool {
  @west <= point.x <= @east and @south <= point.y <= @north
}

pub fn Area.closest_point(self, point: Point) -> Point {
  Point { x: point.x.clamp(@west, @east), y: point.y.clamp(@south, @north) }
}

pub fn read_coordinate(text: Str) -> Coordinate? { Coordinate.of(try text.trim().to_int()) }

pub Point is Shown {
  fn text(self) -> Text { "({@x}, {@y})" }
}

pub Area is Shown {
  fn text(self) -> Text { "{@west},{@south},{@east},{@north}" }
}

pub Area is FromText {
  misfit = "must be WEST,SOUTH,EAST,NORTH: whole numbers within a billion of 0, with WEST below EAST and SOUTH below NORTH"

  fn read(text: Str) -> Area? {
    [some(west), some(south), some(east), some(north)] =
      text.split(',').map(read_coordinate) else return none
    if west < east and south < north { Area { west, south, east, north } } else { none }
  }
}

expect Area.read("-1, 2,3,4") == Area { west: -1, south: 2, east: 3, north: 4 }
expect Area.read(each("", "0,0,1", "0,0,1,1,1", "0,0,0,1", "0,2,1,1", "0,0,1.5,2")) is none
expect Area.read("0,0,1,1000000001") is none
