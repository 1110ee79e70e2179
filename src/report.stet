// The report for people to read: today's regions, and then each proposal.
import unicode
import ./coverage { Coverage }
import ./impact { Impact, Move, Proposal, extra_travel, people_moved }
import ./numbers { average, with_commas }

pub fn describe_today(today: Coverage) -> Text {
  populations = today.populations()
  var travel = List.filled(populations.size, i128(0))
  for trip in today.trips { travel[trip.office] += trip.travel() }

  var rows: List<List<Text>> = [["Office", "Position", "People", "Average trip"]]
  for i, office in today.network.offices {
    people = populations[i]
    rows.push([office.name, "{office.at}", with_commas(people), average(travel[i], people)])
  }

  total = populations.sum()
  rows.push(["Total", "", with_commas(total), average(travel.sum(), total)])
  offices = unicode.format_table(rows, [:left, :left, :right, :right])
  "Today\n{describe_worst_served(today)}\n\n{offices}"
}

pub fn describe_proposal(today: Coverage, proposal: Proposal, impact: Impact) -> Text {
  title = proposal.title(today.network)
  worst_served = describe_worst_served(impact.after)
  extra_lengths = impact.moves.map(move => move.extra_length())
  (some(least), some(most)) = (extra_lengths.min(), extra_lengths.max())
    else return "{title}\nReassigned: nobody\n{worst_served}\n"

  moved = people_moved(impact.moves)
  extra = extra_travel(impact.moves)
  range = "{with_commas(least)} to {with_commas(most)}"
  farther = people_moved(impact.moves.filter(move => move.extra_length() > 0))
  """
    {title}
    Reassigned: {describe_people(moved)}
    Traveling farther: {describe_people(farther)}
    Extra travel: {with_commas(extra)} in all, {average(extra, moved)} on average, {range} each
    {worst_served}

    {transfer_table(today, proposal, impact)}
    """
}

// One row for each office that takes people from the closed office, or loses them to the new one.
fn transfer_table(today: Coverage, proposal: Proposal, impact: Impact) -> Text {
  heading = match proposal {
    :close(_) => "To"
    :open(_) => "From"
  }

  transfers = impact.moves.group_by(move => other_office(move, proposal))
  before = today.populations()
  after = impact.after.populations()
  var rows: List<List<Text>> = [[heading, "People", "Extra travel", "Serves today", "Would serve"]]
  for i, office in today.network.offices {
    moves = transfers.get(i) else continue
    figures = [people_moved(moves), extra_travel(moves), before[i], after[i]]
    rows.push([office.name] + figures.map(with_commas))
  }

  unicode.format_table(rows, [:left, :right, :right, :right, :right])
}

fn other_office(move: Move, proposal: Proposal) -> Size {
  match proposal {
    :close(_) => move.after.office
    :open(_) => move.before.office
  }
}

pub fn describe_worst_served(coverage: Coverage) -> Text {
  trip = coverage.worst_served() else return "Worst served: nobody lives in the area"
  office = coverage.network.offices[trip.office]
  people = describe_people(trip.place.people)
  "Worst served: {people} at {trip.place.at}, {trip.length.with_commas()} from {office.name}"
}

pub fn describe_people(count: i128) -> Text {
  if count == 0 {
    "nobody"
  } else if count == 1 {
    "1 person"
  } else {
    "{with_commas(count)} people"
  }
}
