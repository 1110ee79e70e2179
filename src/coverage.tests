import ./fixtures { network_at, places_at }

test "people in an area of ties count once, for the first office" {
  places = places_at([(5, 5, 100), (-1, -1, 20), (3, 0, 3)])
  expect Coverage(network_at([(0, 2), (2, 0), (9, -9)]), places).populations() == [120, 3, 0]
}

test "the worst-served point is the farthest, or the first of several" {
  places = places_at([(1, 0, 900), (-3, 4, 1), (7, 0, 50)])
  expect Coverage(network_at([(0, 0)]), places).worst_served()
    == Trip { place: places[1], office: 0, length: 7 }
}

test "nobody is worst served in an empty area" {
  expect Coverage(network_at([(0, 0)]), []).worst_served() is none
}
