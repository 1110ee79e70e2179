import ./fixtures { network_at, places_at }
import ./grid { Point }

fn today() -> Coverage {
  places = places_at([(1, 0, 10), (5, 0, 20), (9, 0, 30), (14, 0, 40), (20, 7, 1)])
  Coverage(network_at([(0, 0), (10, 0), (20, 0)]), places)
}

test "a closure sends its people to the next nearest offices" {
  impact = assess(today(), :close(1))
  expect impact.effects.map(effect => (effect.after.office, effect.extra_length()))
    == [(0, 8), (2, 2)]
  expect people_affected(impact.effects) == 70
  expect extra_travel(impact.effects) == 30 * 8 + 40 * 2
  expect impact.after.populations() == [60, 0, 41]
  expect impact.after.worst_served()?.place.at == Point { x: 9, y: 0 }
}

test "people in a tie are reassigned by a closure, but travel no farther" {
  impact = assess(today(), :close(0))
  expect impact.effects.map(effect => effect.extra_length()) == [8, 0]
}

test "an opening takes those who are nearer to it, and not those who tie" {
  impact = assess(today(), :open(Office { name: "New", at: Point { x: 4, y: 0 } }))
  expect people_affected(impact.effects) == 20
  expect extra_travel(impact.effects) == -80
  expect assess(today(), :open(Office { name: "Twin", at: Point { x: 10, y: 0 } })).effects == []
}

test "the hardest hit have the longest trip of those that grow, and are the first of equals" {
  // The first place's trip grows most, and the second's is longest but doesn't grow.
  places = places_at([(0, 0, 900), (5, 30, 1), (0, 4, 1), (-4, 0, 50)])
  before = Coverage(network_at([(0, 0), (10, 0)]), places)
  expect hardest_hit(assess(before, :close(0)).effects)?.after.place == places[2]
}

test "nobody is hardest hit by a closure that lengthens no trip" {
  before = Coverage(network_at([(0, 0), (10, 0)]), places_at([(5, 0, 20)]))
  expect hardest_hit(assess(before, :close(0)).effects) is none
}
