// The report for people to read: today's regions, and then each proposal.
import unicode
import ./coverage { Coverage, Trip }
import ./impact { Impact, Move, Proposal, extra_travel, hardest_hit, people_moved }
import ./numbers { average, with_commas }

pub fn describe_today(today: Coverage) -> Text {
  populations = today.populations()
  var travel = List.filled(populations.size, i128(0))
  for trip in today.trips { travel[trip.office] += trip.travel() }

  var rows: List<List<Text>> = [["Office", "Position", "People", "Average trip"]]
  for i, office in today.network.offices {
    people = populations[i]
    rows.push([office.name, "{office.at}", with_commas(people), average(travel[i], people)])
  }

  total = populations.sum()
  rows.push(["Total", "", with_commas(total), average(travel.sum(), total)])
  offices = unicode.format_table(rows, [:left, :left, :right, :right])
  "Today\n{describe_worst_served(today)}\n\n{offices}"
}

pub fn describe_proposal(today: Coverage, proposal: Proposal, impact: Impact) -> Text {
  title = proposal.title(today.network)
  if impact.moves.is_empty() {
    return "{title}\nReassigned: nobody\n{describe_travel(impact)}\n"
  }

  """
    {title}
    Reassigned: {describe_people(people_moved(impact.moves))}
    Traveling farther: {describe_those(impact, move => move.extra_length() > 0)}
    {describe_travel(impact)}

    {transfer_table(today, proposal, impact)}
    """
}

fn describe_those(impact: Impact, is_counted: fn(Move) -> Bool) -> Text {
  describe_people(people_moved(impact.moves.filter(is_counted)))
}

// The lines on extra travel and the hardest hit, where there are any, and on the worst served.
fn describe_travel(impact: Impact) -> Text {
  var lines = List<Text>()
  extra_lengths = impact.moves.map(move => move.extra_length())
  if (extra_lengths.min(), extra_lengths.max()) is (some(least), some(most)) {
    extra = extra_travel(impact.moves)
    mean = average(extra, people_moved(impact.moves))
    range = "{with_commas(least)} to {with_commas(most)}"
    lines.push("Extra travel: {with_commas(extra)} in all, {mean} on average, {range} each")
  }

  if hardest_hit(impact.moves) is some(move) {
    trip = describe_trip(move.after, impact.after)
    lines.push("Hardest hit: {trip}, up from {move.before.length.with_commas()}")
  }

  lines.push(describe_worst_served(impact.after))
  lines.join("\n")
}

// One row for each office that takes people from the closed office, or loses them to the new one.
fn transfer_table(today: Coverage, proposal: Proposal, impact: Impact) -> Text {
  heading = match proposal {
    :close(_) => "To"
    :open(_) => "From"
  }

  transfers = impact.moves.group_by(move => other_office(move, proposal))
  before = today.populations()
  after = impact.after.populations()
  var rows: List<List<Text>> = [[heading, "People", "Extra travel", "Serves today", "Would serve"]]
  for i, office in today.network.offices {
    moves = transfers.get(i) else continue
    figures = [people_moved(moves), extra_travel(moves), before[i], after[i]]
    rows.push([office.name] + figures.map(with_commas))
  }

  unicode.format_table(rows, [:left, :right, :right, :right, :right])
}

fn other_office(move: Move, proposal: Proposal) -> Size {
  match proposal {
    :close(_) => move.after.office
    :open(_) => move.before.office
  }
}

pub fn describe_worst_served(coverage: Coverage) -> Text {
  trip = coverage.worst_served() else return "Worst served: nobody lives in the area"
  "Worst served: {describe_trip(trip, coverage)}"
}

fn describe_trip(trip: Trip, coverage: Coverage) -> Text {
  office = coverage.network.offices[trip.office]
  people = describe_people(trip.place.people)
  "{people} at {trip.place.at}, {trip.length.with_commas()} from {office.name}"
}

pub fn describe_people(count: i128) -> Text {
  if count == 0 {
    "nobody"
  } else if count == 1 {
    "1 person"
  } else {
    "{with_commas(count)} people"
  }
}
