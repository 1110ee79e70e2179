fn path(pairs: [(Int, Int)]) -> List<Corner> { pairs.map(((x, y)) => Corner { x, y }) }

test "repeated corners, and corners along a side, are dropped" {
  triangle = Polygon.of(path([(2, 2), (0, 4), (0, 4), (0, 0), (1, 0), (4, 0), (2, 2)]))
  expect triangle?.corners == path([(0, 0), (4, 0), (0, 4)])
  expect triangle?.eighths() == 16
}

test "a point or a line is no polygon" {
  expect Polygon.of([]) is none
  expect Polygon.of(path([(1, 1), (1, 1)])) is none
  expect Polygon.of(path([(0, 0), (2, 0), (4, 0)])) is none
}
