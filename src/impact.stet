// What a proposed closure, opening or plan does to the people in the area.
import ./coverage { Coverage, Trip, have_same_places }
import ./names { Phrase }
import ./network { Network, Office, Plan }

pub type Proposal = close(Size) | open(Office) | plan(file: Text, Plan)

pub fn Proposal.title(self, today: Network) -> Phrase {
  match self {
    :close(office) => Phrase { before: "Close ", name: today.offices[office].name }
    :open(office) => Phrase { before: "Open ", name: office.name, after: " at {office.at}" }
    :plan(file, _) => Phrase { before: "Plan ", name: file }
  }
}

// The offices as they would be.
pub fn Proposal.applied_to(self, today: Network) -> Network {
  match self {
    :close(office) => today.closing(office)
    :open(office) => today.opening(office)
    :plan(_, plan) => today.following(plan)
  }
}

// What a proposal does to a place that it affects: the new trip has another office or length.
pub data Effect { before: Trip, after: Trip }

pub fn Effect.people(self) -> i128 { i128(@before.place.people) }

// How much farther each person travels. It's negative for a shorter trip.
pub fn Effect.extra_length(self) -> Int { @after.length - @before.length }

pub fn Effect.is_reassignment(self) -> Bool { @after.office != @before.office }

pub data Impact { after: Coverage, effects: List<Effect> }

// It has today's offices and places, and lists just the places that are affected.
pub spec fn Impact.starts_from(self, today: Coverage) -> Bool {
  @after.network.offices.size >= today.network.offices.size
    and have_same_places(today.trips, @after.trips)
    and @effects == changed_trips(today.trips, @after.trips)
}

// Compares a proposal, by itself, with today's offices.
pub fn assess(today: Coverage, proposal: Proposal) -> Impact {
  require if proposal is :close(office) { today.network.can_close(office) }
  require if proposal is :plan(_, plan) { today.network.can_follow(plan) }
  claim result.after.network == proposal.applied_to(today.network)
  claim result.starts_from(today)

  // The extra travel is the real change in everyone's travel.
  claim extra_travel(result.effects) == total_travel(result.after.trips) - total_travel(today.trips)
  claim if proposal is :close(office) {
    every effect in result.effects { effect.before.office == office }
  }

  // Only a plan can change a trip without changing its office.
  claim if proposal is not :plan(_, _) {
    every effect in result.effects { effect.is_reassignment() }
  }

  after = match proposal {
    :close(office) => today.after_closing(office)
    :open(office) => today.after_opening(office)
    :plan(_, plan) => today.after_plan(plan)
  }

  Impact { effects: effects_between(today.trips, after.trips), after }
}

// Each place whose office or trip's length differs, once and in order.
pub spec fn changed_trips(before: [Trip], after: [Trip]) -> [Effect] {
  last = min(before.size, after.size) - 1
  if last < 0 { return [] }
  earlier = changed_trips(before[..last], after[..last])
  if before[last].office == after[last].office and before[last].length == after[last].length {
    return earlier
  }

  earlier + [Effect { before: before[last], after: after[last] }]
}

pub spec fn total_travel(trips: [Trip]) -> Int {
  trips.sum(trip => trip.place.people * trip.length)
}

fn effects_between(before: [Trip], after: [Trip]) -> List<Effect> {
  proved require have_same_places(before, after)
  claim result == changed_trips(before, after)
  claim extra_travel(result) == total_travel(after) - total_travel(before)

  var effects = List<Effect>()
  for i, trip in before {
    invariant extra_travel(effects) == total_travel(after[..i]) - total_travel(before[..i])

    if after[i].office != trip.office or after[i].length != trip.length {
      effects.push(Effect { before: trip, after: after[i] })
    }
  }

  effects
}

// The longest new trip among those that grow, or the first listed of several.
pub fn hardest_hit(effects: [Effect]) -> Effect? {
  claim (result is none) == every effect in effects { effect.after.length <= effect.before.length }
  claim if result is some(hardest) {
    effects.has(hardest)
      and hardest.after.length > hardest.before.length
      and every effect in effects {
        if effect.after.length > effect.before.length {
          effect.after.length <= hardest.after.length
        }
      }
  }

  effects.filter(effect => effect.extra_length() > 0).min_by(effect => -effect.after.length)
}

pub fn people_affected(effects: [Effect]) -> i128 { effects.sum(effect => effect.people()) }

// The extra distance that these people travel between them.
pub fn extra_travel(effects: [Effect]) -> i128 {
  effects.sum(effect => effect.after.travel() - effect.before.travel())
}

// An office's people today, those reassigned to it and from it, and its people afterward.
pub data Tally { today: i128, gains: i128, losses: i128, after: i128 }

pub spec fn people_using(office: Int, trips: [Trip]) -> Int {
  trips.sum(trip => if trip.office == office { trip.place.people } else { 0 })
}

pub spec fn people_joining(office: Int, effects: [Effect]) -> Int {
  effects.sum(effect => if effect.before.office != office and office == effect.after.office {
    effect.before.place.people
  } else {
    0
  })
}

pub spec fn people_leaving(office: Int, effects: [Effect]) -> Int {
  effects.sum(effect => if effect.before.office == office and office != effect.after.office {
    effect.before.place.people
  } else {
    0
  })
}

// There's one for each office, including any that's closed or new.
pub fn tallies(today: Coverage, impact: Impact) -> List<Tally> {
  proved require impact.starts_from(today)
  claim result.size == impact.after.network.offices.size
  claim every office, tally in result {
    tally.today == people_using(office, today.trips)
      and tally.gains == people_joining(office, impact.effects)
      and tally.losses == people_leaving(office, impact.effects)
      and tally.after == people_using(office, impact.after.trips)
  }

  // Nobody is lost or counted twice.
  claim every tally in result { tally.today + tally.gains - tally.losses == tally.after }
  claim result.sum(tally => tally.today) == today.trips.sum(trip => trip.place.people)
  claim result.sum(tally => tally.after) == today.trips.sum(trip => trip.place.people)

  proof effects_account_for_everyone(today.trips, impact.after.trips)
  after = impact.after.populations()
  new_offices = List.filled(after.size - today.network.offices.size, i128(0))
  before = today.populations() + new_offices
  prove before.sum() == today.trips.sum(trip => trip.place.people)
  (gains, losses) = gains_and_losses(impact.effects, after.size)
  all = List.filled_by(after.size, i => {
    Tally { today: before[i], gains: gains[i], losses: losses[i], after: after[i] }
  })

  prove all.map(tally => tally.today) == before and all.map(tally => tally.after) == after
  prove all.sum(tally => tally.today) == before.sum()
  all
}

fn gains_and_losses(effects: [Effect], offices: Size) -> (List<i128>, List<i128>) {
  claim result.0.size == offices and result.1.size == offices
  claim every office in 0..offices {
    result.0[office] == people_joining(office, effects)
      and result.1[office] == people_leaving(office, effects)
  }

  var gains = List.filled(offices, i128(0)), losses = List.filled(offices, i128(0))
  for effect in effects {
    if effect.is_reassignment() {
      gains[effect.after.office] += effect.before.place.people
      losses[effect.before.office] += effect.before.place.people
    }
  }

  (gains, losses)
}

proof fn effects_account_for_everyone(before: [Trip], after: [Trip]) {
  require have_same_places(before, after)
  claim after.sum(trip => trip.place.people) == before.sum(trip => trip.place.people)

  effects = changed_trips(before, after)
  claim every office: Int {
    people_using(office, before) + people_joining(office, effects) - people_leaving(office, effects)
      == people_using(office, after)
  }

  decreases before.size

  last = before.size - 1
  if last >= 0 { effects_account_for_everyone(before[..last], after[..last]) }
}
