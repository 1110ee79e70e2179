import ./fixtures { network_at }

test "nearest is by city blocks, and not as the crow flies" {
  expect network_at([(3, 3), (5, 0)]).nearest(Point { x: 0, y: 0 }) == 1
}

test "a tie goes to the office listed first" {
  far_corner = Point { x: 9, y: 9 }
  expect network_at([(0, 2), (2, 0)]).nearest(far_corner) == 0
  expect network_at([(2, 0), (0, 2)]).nearest(far_corner) == 0
  expect network_at([(0, 0), (4, 4), (4, 4)]).nearest(far_corner) == 1
}

test "there is no network without an office" { expect Network.of([]) is none }
