// Who uses which office, and how far they travel.
import ./grid { Distance, Point, distance }
import ./network { Change, Network, Office, Plan }
import ./shortlist { Shortlist, shortlists }

part proofs/coverage

// More than live on Earth. The range keeps totals exact.
pub const max_people = 10_000_000_000

pub type People = Int where 1 <= it <= max_people

// A populated point.
pub data Place { at: Point, people: People }

// The people of one place, and the office that they use.
pub data Trip { place: Place, office: Size, length: Distance }

// The distance that all the people of the place travel between them.
pub fn Trip.travel(self) -> i128 { i128(@place.people) * @length }

// The trip goes to the office that serves its place, and has the right length.
pub spec fn is_right(trip: Trip, network: Network) -> Bool {
  network.serves(trip.office, trip.place.at)
    and trip.length == distance(network.offices[trip.office].at, trip.place.at)
}

pub type Coverage { pub readonly network: Network, pub readonly trips: List<Trip> }
  claim every trip in @trips { is_right(trip, @network) }

fn shortest_trip(network: Network, place: Place) -> Trip {
  claim result.place == place and is_right(result, network)

  office = network.nearest(place.at)
  Trip { place, office, length: distance(network.offices[office].at, place.at) }
}

pub fn Coverage.new(network: Network, places: [Place]) -> Coverage {
  // Each place makes exactly one trip.
  claim result.network == network and result.trips.size == places.size
  claim every i in 0..places.size { result.trips[i].place == places[i] }

  Coverage { network, trips: places.map(place => shortest_trip(network, place)) }
}

pub spec fn have_same_places(a: [Trip], b: [Trip]) -> Bool {
  a.size == b.size and every i in 0..a.size { a[i].place == b[i].place }
}

// The longest trip that's made to each office, or 0 if there's none.
fn Coverage.longest_trips(self) -> List<Distance> {
  claim result.size == @network.offices.size
  claim every trip in @trips { trip.length <= result[trip.office] }

  var longest = List.filled(@network.offices.size, Distance(0))
  for trip in @trips {
    longest[trip.office] = max(longest[trip.office], trip.length)
  }

  longest
}

fn shortlisted_trip(list: Shortlist, place: Place) -> Trip {
  claim result.place == place
  claim every network: Network {
    if list.is_enough(network, place.at) { is_right(result, network) }
  }

  site = list.nearest(place.at)
  Trip { place, office: site.office, length: distance(site.at, place.at) }
}

// Each place searches only its present office's shortlist, if it has one. Coverage's claim shows
// that a fresh start would give the same offices.
fn Coverage.under(self, network: Network) -> Coverage {
  claim result.network == network and have_same_places(@trips, result.trips)

  lists = shortlists(@network, @longest_trips(), network)
  trips = @trips.map(trip => {
    list = lists[trip.office] else return shortest_trip(network, trip.place)
    shortlisted_trip(list, trip.place)
  })

  Coverage { network, trips }
}

pub fn Coverage.after_closing(self, office: Size) -> Coverage {
  require @network.can_close(office)
  claim result.network == @network.closing(office) and have_same_places(@trips, result.trips)

  // Nobody who used a different office is reassigned, and nobody is sent to the closed one.
  claim every i, trip in @trips { (result.trips[i] == trip) == (trip.office != office) }
  claim every trip in result.trips { trip.office != office }

  // A closure never looks like a saving.
  claim every i, trip in @trips { result.trips[i].length >= trip.length }

  @under(@network.closing(office))
}

pub fn Coverage.after_opening(self, office: Office) -> Coverage {
  claim result.network == @network.opening(office) and have_same_places(@trips, result.trips)

  // People move only to the new office, and only for a shorter trip.
  claim every i, trip in result.trips {
    trip == @trips[i] or (trip.office == @network.offices.size and trip.length < @trips[i].length)
  }

  @under(@network.opening(office))
}

// The list as someone would edit it by hand, deleting each closed office and retyping each moved
// one.
pub spec fn edited(offices: [Office], changes: [Change]) -> [Office] {
  last = min(offices.size, changes.size) - 1
  if last < 0 { return [] }
  earlier = edited(offices[..last], changes[..last])
  match changes[last] {
    :keep => earlier + [offices[last]]
    :close => earlier
    :move(at) => earlier + [Office { name: offices[last].name, at }]
  }
}

pub spec fn first_nearest(offices: [Office], point: Point) -> Office? {
  last = offices.last() else return none
  earlier = first_nearest(offices[..offices.size - 1], point) else return last
  if distance(last.at, point) < distance(earlier.at, point) { last } else { earlier }
}

// Everyone has the office and the trip that this plain list would give them.
pub spec fn Coverage.is_as_listed(self, offices: [Office]) -> Bool {
  every trip in @trips {
    first_nearest(offices, trip.place.at) is some(office)
      and office == @network.offices[trip.office]
      and trip.length == distance(office.at, trip.place.at)
  }
}

pub fn Coverage.after_plan(self, plan: Plan) -> Coverage {
  require @network.can_follow(plan)
  claim result.network == @network.following(plan) and have_same_places(@trips, result.trips)
  claim result.is_as_listed(edited(@network.offices, plan.changes) + plan.openings)

  // People whose office is left alone never travel farther, and go only to a new or moved office.
  claim every i, trip in @trips {
    if plan.changes[trip.office] is :keep {
      after = result.trips[i]
      after.length <= trip.length
        and (after == trip
          or after.office >= plan.changes.size
          or plan.changes[after.office] is :move(_))
    }
  }

  planned = @under(@network.following(plan))
  proof plan_is_as_by_hand(@network, plan, planned)
  planned
}

// The population of each office's region, in the order of the offices.
pub fn Coverage.populations(self) -> List<i128> {
  claim result.size == @network.offices.size
  claim every office in 0..result.size {
    result[office] == @trips.sum(trip => if trip.office == office { trip.place.people } else { 0 })
  }

  claim result.sum() == @trips.sum(trip => trip.place.people)

  var populations = List.filled(@network.offices.size, i128(0))
  for trip in @trips { populations[trip.office] += trip.place.people }
  populations
}

// The longest trip, or the first listed of several. It's none if nobody lives in the area.
pub fn Coverage.worst_served(self) -> Trip? {
  claim (result is none) == @trips.is_empty()
  claim if result is some(worst) {
    @trips.has(worst) and every trip in @trips { trip.length <= worst.length }
  }

  @trips.min_by(trip => -trip.length)
}
