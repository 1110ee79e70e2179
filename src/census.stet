// Turns the rows of the population file into populated points, and loses nobody.
import ./coverage { People, Place, max_people }
import ./grid { Area, Point }

pub type Count = Int where 0 <= it <= max_people

// One row of the file. Its point may be empty, or have other rows.
pub data Entry { at: Point, people: Count }

pub type Refusal = outside_area | too_many_people

pub spec fn people_at(point: Point, entries: [Entry]) -> Int {
  entries.sum(entry => if entry.at == point { entry.people } else { 0 })
}

// The claims don't call Area.has, so that a slip in it can't change them too.
pub spec fn is_within(area: Area, point: Point) -> Bool {
  not (point.x < area.west or point.x > area.east or point.y < area.south or point.y > area.north)
}

pub type Census {
  pub readonly area: Area,
  counts: Map<Point, People>,
  pub readonly entries: ProofOnly<List<Entry>>,  // All that have been added.
}
  claim every point: Point { (@counts.get(point) else 0) == people_at(point, @entries) }
  claim @counts.values().sum() == @entries.sum(entry => entry.people)
  claim every point, _ in @counts { is_within(@area, point) }

pub fn Census.new(area: Area) -> Census {
  claim result.area == area and result.entries == []

  Census { area, counts: Map(), entries: proof_only([]) }
}

pub fn Census.add(edit self, entry: Entry) {
  claim @area == old @area
  claim @entries == if succeeds { old @entries + [entry] } else { old @entries }
  claim succeeds
    == (is_within(@area, entry.at)
      and people_at(entry.at, old @entries) + entry.people <= max_people)

  if not @area.has(entry.at) { fail Refusal.outside_area }
  if entry.people > 0 {
    @counts[entry.at] =
      People.of(entry.people + (@counts.get(entry.at) else 0)) else fail Refusal.too_many_people
  }

  @entries = proof_only(@entries + [entry])
}

// The populated points, in the order that they first had people.
pub fn Census.places(self) -> List<Place> {
  claim result.sum(place => place.people) == @entries.sum(entry => entry.people)

  // Each populated point is listed once, with the people of all its rows.
  claim every point: Point {
    (people_at(point, @entries) > 0) == any place in result { place.at == point }
  }

  claim every i, place in result {
    place.people == people_at(place.at, @entries)
      and is_within(@area, place.at)
      and every earlier in 0..i { result[earlier].at != place.at }
  }

  @counts.map((at, people) => Place { at, people })
}
