import ./fixtures { network_at }

test "nearest is by city blocks, and not as the crow flies" {
  expect network_at([(3, 3), (5, 0)]).nearest(Point { x: 0, y: 0 }) == 1
}

test "a tie goes to the office listed first" {
  far_corner = Point { x: 9, y: 9 }
  expect network_at([(0, 2), (2, 0)]).nearest(far_corner) == 0
  expect network_at([(2, 0), (0, 2)]).nearest(far_corner) == 0
  expect network_at([(0, 0), (4, 4), (4, 4)]).nearest(far_corner) == 1
}

test "there is no network without an office" { expect Network.of([]) is none }

test "a moved office keeps its place in the list, and new ones come last" {
  site = Point { x: 7, y: 7 }
  plan = Plan {
    changes: [:close, :move(site), :keep],
    openings: [Office { name: "New", at: site }],
  }

  after = network_at([(0, 0), (1, 1), (7, 7)]).following(plan)
  expect after.offices.map(office => "{office.name} at {office.at}")
    == ["0,0 at (0, 0)", "1,1 at (7, 7)", "7,7 at (7, 7)", "New at (7, 7)"]
  expect after.nearest(Point { x: 0, y: 0 }) == 1
}

test "a plan can close every office only if it opens one" {
  today = network_at([(0, 0), (1, 1)])
  expect not today.can_follow(Plan { changes: [:close, :close], openings: [] })

  plan = Plan { changes: [:close, :close], openings: network_at([(9, 9)]).offices }
  expect today.following(plan).nearest(Point { x: 0, y: 0 }) == 2
}
