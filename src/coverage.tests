import ./fixtures { network_at, places_at }
import ./grid { Coordinate }
import ./network { Change }

test "people in an area of ties count once, for the first office" {
  places = places_at([(5, 5, 100), (-1, -1, 20), (3, 0, 3)])
  expect Coverage(network_at([(0, 2), (2, 0), (9, -9)]), places).populations() == [120, 3, 0]
}

test "the worst-served point is the farthest, or the first of several" {
  places = places_at([(1, 0, 900), (-3, 4, 1), (7, 0, 50)])
  expect Coverage(network_at([(0, 0)]), places).worst_served()
    == Trip { place: places[1], office: 0, length: 7 }
}

test "nobody is worst served in an empty area" {
  expect Coverage(network_at([(0, 0)]), []).worst_served() is none
}

test "a moved office wins a tie with a later one, and a new office wins none" {
  today = Coverage(network_at([(0, 9), (6, 0)]), places_at([(5, 0, 1), (7, 0, 1)]))
  plan = Plan {
    changes: [:move(Point { x: 4, y: 0 }), :keep],
    openings: network_at([(8, 0)]).offices,
  }

  expect today.after_plan(plan).trips.map(trip => (trip.office, trip.length)) == [(0, 1), (1, 1)]
}

test "offices that close together don't take each other's people" {
  today = Coverage(network_at([(0, 0), (1, 0), (9, 0)]), places_at([(0, 0, 5), (1, 0, 7)]))
  plan = Plan { changes: [:close, :close, :keep], openings: [] }
  expect today.after_plan(plan).populations() == [0, 0, 12]
}

test "an office at the very edge of a shortlist's reach can still win a tie" {
  today = Coverage(network_at([(-9, -9), (0, 0), (-3, 0)]), places_at([(5, 0, 1)]))
  (change, edge): (Change, Coordinate) = each((:keep, 10), (:close, 13))
  plan = Plan { changes: [:move(Point { x: edge, y: 0 }), change, :keep], openings: [] }
  expect today.after_plan(plan).trips[0].office == 0
}

test "a plan that crowds in too many offices for a shortlist still finds the nearest" {
  today = Coverage(network_at([(0, 0)]), places_at([(500, 0, 1), (123, 0, 1), (-1, 0, 1)]))
  openings = network_at(List.filled_by(400, i => (Coordinate(i + 1), Coordinate(0)))).offices
  plan = Plan { changes: [each(:keep, :move(Point { x: -1, y: 0 }))], openings }
  expect today.after_plan(plan).trips.map(trip => trip.office) == [400, 123, 0]
}
