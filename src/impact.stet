// What a proposed closure, opening or plan does to the people in the area.
import ./coverage { Coverage, Trip, have_same_places }
import ./names { Phrase }
import ./network { Network, Office, Plan }

pub type Proposal = close(Size) | open(Office) | plan(file: Text, Plan)

pub fn Proposal.title(self, today: Network) -> Phrase {
  match self {
    :close(office) => Phrase { before: "Close ", name: today.offices[office].name }
    :open(office) => Phrase { before: "Open ", name: office.name, after: " at {office.at}" }
    :plan(file, _) => Phrase { before: "Plan ", name: file }
  }
}

// The offices as they would be.
pub fn Proposal.applied_to(self, today: Network) -> Network {
  match self {
    :close(office) => today.closing(office)
    :open(office) => today.opening(office)
    :plan(_, plan) => today.following(plan)
  }
}

// One place's trip today, and its trip under a proposal, which has another office or length.
pub data Move { before: Trip, after: Trip }

// How much farther each person travels. It's negative for a shorter trip.
pub fn Move.extra_length(self) -> Int { @after.length - @before.length }

pub fn Move.is_reassignment(self) -> Bool { @after.office != @before.office }

pub data Impact { after: Coverage, moves: List<Move> }

// It has today's offices and places, and lists just the places that are affected.
pub spec fn Impact.starts_from(self, today: Coverage) -> Bool {
  @after.network.offices.size >= today.network.offices.size
    and have_same_places(today.trips, @after.trips)
    and @moves == changed_trips(today.trips, @after.trips)
}

// Compares a proposal, by itself, with today's offices.
pub fn assess(today: Coverage, proposal: Proposal) -> Impact {
  require if proposal is :close(office) { today.network.can_close(office) }
  require if proposal is :plan(_, plan) { today.network.can_follow(plan) }
  claim result.after.network == proposal.applied_to(today.network)
  claim result.starts_from(today)

  // The extra travel is the real change in everyone's travel.
  claim extra_travel(result.moves) == total_travel(result.after.trips) - total_travel(today.trips)
  claim if proposal is :close(office) {
    every move in result.moves { move.before.office == office }
  }

  // Only a plan can change a trip without changing its office.
  claim if proposal is not :plan(_, _) {
    every move in result.moves { move.is_reassignment() }
  }

  after = match proposal {
    :close(office) => today.after_closing(office)
    :open(office) => today.after_opening(office)
    :plan(_, plan) => today.after_plan(plan)
  }

  Impact { moves: moves_between(today.trips, after.trips), after }
}

// Each place whose office or trip's length differs, once and in order.
pub spec fn changed_trips(before: [Trip], after: [Trip]) -> [Move] {
  last = min(before.size, after.size) - 1
  if last < 0 { return [] }
  earlier = changed_trips(before[..last], after[..last])
  if before[last].office == after[last].office and before[last].length == after[last].length {
    return earlier
  }

  earlier + [Move { before: before[last], after: after[last] }]
}

pub spec fn total_travel(trips: [Trip]) -> Int {
  trips.sum(trip => trip.place.people * trip.length)
}

fn moves_between(before: [Trip], after: [Trip]) -> List<Move> {
  proved require have_same_places(before, after)
  claim result == changed_trips(before, after)
  claim extra_travel(result) == total_travel(after) - total_travel(before)

  var moves = List<Move>()
  for i, trip in before {
    invariant extra_travel(moves) == total_travel(after[..i]) - total_travel(before[..i])

    if after[i].office != trip.office or after[i].length != trip.length {
      moves.push(Move { before: trip, after: after[i] })
    }
  }

  moves
}

// The longest new trip among those that grow, or the first listed of several.
pub fn hardest_hit(moves: [Move]) -> Move? {
  claim (result is none) == every move in moves { move.after.length <= move.before.length }
  claim if result is some(hardest) {
    moves.has(hardest) and hardest.after.length > hardest.before.length and every move in moves {
      if move.after.length > move.before.length { move.after.length <= hardest.after.length }
    }
  }

  moves.filter(move => move.extra_length() > 0).min_by(move => -move.after.length)
}

pub fn people_moved(moves: [Move]) -> i128 { moves.sum(move => i128(move.before.place.people)) }

// The extra distance that these people travel between them.
pub fn extra_travel(moves: [Move]) -> i128 {
  moves.sum(move => move.after.travel() - move.before.travel())
}

// An office's people today, those reassigned to it and from it, and its people afterward.
pub data Tally { today: i128, gains: i128, losses: i128, after: i128 }

pub spec fn people_using(office: Int, trips: [Trip]) -> Int {
  trips.sum(trip => if trip.office == office { trip.place.people } else { 0 })
}

pub spec fn people_joining(office: Int, moves: [Move]) -> Int {
  moves.sum(move => if move.before.office != office and office == move.after.office {
    move.before.place.people
  } else {
    0
  })
}

pub spec fn people_leaving(office: Int, moves: [Move]) -> Int {
  moves.sum(move => if move.before.office == office and office != move.after.office {
    move.before.place.people
  } else {
    0
  })
}

// There's one for each office, including any that's closed or new.
pub fn tallies(today: Coverage, impact: Impact) -> List<Tally> {
  proved require impact.starts_from(today)
  claim result.size == impact.after.network.offices.size
  claim every office, tally in result {
    tally.today == people_using(office, today.trips)
      and tally.gains == people_joining(office, impact.moves)
      and tally.losses == people_leaving(office, impact.moves)
      and tally.after == people_using(office, impact.after.trips)
  }

  // Nobody is lost or counted twice.
  claim every tally in result { tally.today + tally.gains - tally.losses == tally.after }
  claim result.sum(tally => tally.today) == today.trips.sum(trip => trip.place.people)
  claim result.sum(tally => tally.after) == today.trips.sum(trip => trip.place.people)

  proof moves_account_for_everyone(today.trips, impact.after.trips)
  after = impact.after.populations()
  new_offices = List.filled(after.size - today.network.offices.size, i128(0))
  before = today.populations() + new_offices
  prove before.sum() == today.trips.sum(trip => trip.place.people)
  (gains, losses) = gains_and_losses(impact.moves, after.size)
  all = List.filled_by(after.size, i => {
    Tally { today: before[i], gains: gains[i], losses: losses[i], after: after[i] }
  })

  prove all.map(tally => tally.today) == before and all.map(tally => tally.after) == after
  prove all.sum(tally => tally.today) == before.sum()
  all
}

fn gains_and_losses(moves: [Move], offices: Size) -> (List<i128>, List<i128>) {
  claim result.0.size == offices and result.1.size == offices
  claim every office in 0..offices {
    result.0[office] == people_joining(office, moves)
      and result.1[office] == people_leaving(office, moves)
  }

  var gains = List.filled(offices, i128(0)), losses = List.filled(offices, i128(0))
  for move in moves {
    if move.is_reassignment() {
      gains[move.after.office] += move.before.place.people
      losses[move.before.office] += move.before.place.people
    }
  }

  (gains, losses)
}

proof fn moves_account_for_everyone(before: [Trip], after: [Trip]) {
  require have_same_places(before, after)
  claim after.sum(trip => trip.place.people) == before.sum(trip => trip.place.people)

  moves = changed_trips(before, after)
  claim every office: Int {
    people_using(office, before) + people_joining(office, moves) - people_leaving(office, moves)
      == people_using(office, after)
  }

  decreases before.size

  last = before.size - 1
  if last >= 0 { moves_account_for_everyone(before[..last], after[..last]) }
}
