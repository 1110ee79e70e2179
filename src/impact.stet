// What a proposed closure or opening does to the people in the area.
import ./coverage { Coverage, Trip, have_same_places }
import ./network { Network, Office }

pub type Proposal = close(Size) | open(Office)

pub fn Proposal.title(self, today: Network) -> Text {
  match self {
    :close(office) => "Close {today.offices[office].name}"
    :open(office) => "Open {office.name} at {office.at}"
  }
}

// The offices as they would be.
pub fn Proposal.applied_to(self, today: Network) -> Network {
  match self {
    :close(office) => today.closing(office)
    :open(office) => today.opening(office)
  }
}

// One place's trip today, and its trip to another office under a proposal.
pub data Move { before: Trip, after: Trip }

// How much farther each person travels. It's negative for a shorter trip.
pub fn Move.extra_length(self) -> Int { @after.length - @before.length }

pub data Impact { after: Coverage, moves: List<Move> }

// Compares a proposal, by itself, with today's offices.
pub fn assess(today: Coverage, proposal: Proposal) -> Impact {
  require if proposal is :close(office) { today.network.can_close(office) }
  claim result.after.network == proposal.applied_to(today.network)
  claim have_same_places(today.trips, result.after.trips)
  claim result.moves == changed_trips(today.trips, result.after.trips)

  // The extra travel is the real change in everyone's travel.
  claim extra_travel(result.moves) == total_travel(result.after.trips) - total_travel(today.trips)
  claim if proposal is :close(office) {
    every move in result.moves { move.before.office == office }
  }

  after = match proposal {
    :close(office) => today.after_closing(office)
    :open(office) => today.after_opening(office)
  }

  Impact { moves: moves_between(today.trips, after.trips), after }
}

// Each place whose office differs, once and in order.
pub spec fn changed_trips(before: [Trip], after: [Trip]) -> [Move] {
  last = min(before.size, after.size) - 1
  if last < 0 { return [] }
  earlier = changed_trips(before[..last], after[..last])
  if before[last].office == after[last].office { return earlier }
  earlier + [Move { before: before[last], after: after[last] }]
}

pub spec fn total_travel(trips: [Trip]) -> Int {
  trips.sum(trip => trip.place.people * trip.length)
}

fn moves_between(before: [Trip], after: [Trip]) -> List<Move> {
  proved require have_same_places(before, after)
  proved require every i in 0..before.size {
    if before[i].office == after[i].office { before[i].length == after[i].length }
  }

  claim result == changed_trips(before, after)
  claim extra_travel(result) == total_travel(after) - total_travel(before)

  var moves = List<Move>()
  for i, trip in before {
    invariant extra_travel(moves) == total_travel(after[..i]) - total_travel(before[..i])

    if after[i].office != trip.office { moves.push(Move { before: trip, after: after[i] }) }
  }

  moves
}

// The longest new trip among those that grow, or the first listed of several.
pub fn hardest_hit(moves: [Move]) -> Move? {
  claim (result is none) == every move in moves { move.after.length <= move.before.length }
  claim if result is some(hardest) {
    moves.has(hardest) and hardest.after.length > hardest.before.length and every move in moves {
      if move.after.length > move.before.length { move.after.length <= hardest.after.length }
    }
  }

  moves.filter(move => move.extra_length() > 0).min_by(move => -move.after.length)
}

pub fn people_moved(moves: [Move]) -> i128 { moves.sum(move => i128(move.before.place.people)) }

// The extra distance that these people travel between them.
pub fn extra_travel(moves: [Move]) -> i128 {
  moves.sum(move => move.after.travel() - move.before.travel())
}
