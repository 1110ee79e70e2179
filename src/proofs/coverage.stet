// Why a plan gives the same trips as editing the list of offices by hand.
part of coverage

// The open offices among the first `count`.
spec fn open_offices(network: Network, count: Int) -> [Office] {
  if count <= 0 { return [] }
  earlier = open_offices(network, count - 1)
  if network.is_open(count - 1) { earlier + [network.offices[count - 1]] } else { earlier }
}

// Leaving the closed offices in the list changes nobody's choice.
proof fn closed_offices_do_not_count(network: Network, office: Int, point: Point, count: Int) {
  require network.serves(office, point), 0 <= count <= network.offices.size

  chosen = first_nearest(open_offices(network, count), point)
  claim if office < count { chosen == network.offices[office] }
  claim if count <= office and chosen is some(other) {
    distance(other.at, point) > distance(network.offices[office].at, point)
  }

  decreases count

  if count > 0 {
    closed_offices_do_not_count(network, office, point, count - 1)
  }
}

proof fn changes_are_edits(today: Network, plan: Plan, after: Network, count: Int) {
  require after.follows(today, plan), 0 <= count <= today.offices.size
  claim open_offices(after, count) == edited(today.offices[..count], plan.changes[..count])
  decreases count

  if count > 0 { changes_are_edits(today, plan, after, count - 1) }
}

proof fn openings_come_last(today: Network, plan: Plan, after: Network, count: Int) {
  require after.follows(today, plan), 0 <= count <= plan.openings.size
  claim open_offices(after, today.offices.size + count)
    == open_offices(after, today.offices.size) + plan.openings[..count]
  decreases count

  if count > 0 { openings_come_last(today, plan, after, count - 1) }
}

proof fn plan_is_as_by_hand(today: Network, plan: Plan, after: Coverage) {
  require after.network.follows(today, plan)
  claim after.is_as_listed(edited(today.offices, plan.changes) + plan.openings)

  network = after.network
  changes_are_edits(today, plan, network, today.offices.size)
  openings_come_last(today, plan, network, plan.openings.size)
  prove every trip in after.trips {
    first_nearest(open_offices(network, network.offices.size), trip.place.at)
      == network.offices[trip.office]
  } by {
    closed_offices_do_not_count(network, trip.office, trip.place.at, network.offices.size)
  }
}
