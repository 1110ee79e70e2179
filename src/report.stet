// The report for people to read: today's regions, and then each proposal.
import unicode
import ./coverage { Coverage, Trip }
import ./impact { Effect, Impact, Proposal, extra_travel, hardest_hit, people_affected, tallies }
import ./names { Phrase }
import ./network { Plan }
import ./numbers { average, with_commas }
import ./rounding { Column, Multiple, round_column }

pub fn describe_today(today: Coverage, round: Multiple?) -> Text {
  populations = today.populations()
  people = match round {
    some(multiple) => round_column(populations, multiple)
    none => Column { rows: populations, total: populations.sum() }
  }

  var travel = List.filled(populations.size, i128(0))
  for trip in today.trips { travel[trip.office] += trip.travel() }

  var rows: List<List<Text>> = [["Office", "Position", "People", "Average trip"]]
  for i, office in today.network.offices {
    mean = average(travel[i], populations[i])
    rows.push([office.name, "{office.at}", with_commas(people.rows[i]), mean])
  }

  rows.push(["Total", "", with_commas(people.total), average(travel.sum(), populations.sum())])
  var offices = unicode.format_table(rows, [:left, :left, :right, :right])
  if round is some(multiple) {
    offices.add("People are rounded to multiples of {with_commas(multiple)}.\n")
  }

  "Today\n{describe_worst_served(today)}\n\n{offices}"
}

pub fn describe_proposal(today: Coverage, proposal: Proposal, impact: Impact) -> Text {
  proved require impact.starts_from(today)

  details = match proposal {
    :close(_) => describe_closure_or_opening(today, impact, "To", effect => effect.after.office)
    :open(_) => describe_closure_or_opening(today, impact, "From", effect => effect.before.office)
    :plan(_, plan) => describe_plan(today, impact, plan)
  }

  "{proposal.title(today.network)}\n{details}"
}

// The heading is that of its table's column of other offices.
fn describe_closure_or_opening(
  today: Coverage,
  impact: Impact,
  heading: Str,
  other_office: fn(Effect) -> Size,
) -> Text {
  proved require impact.starts_from(today)

  if impact.effects.is_empty() {
    return "{reassigned_line(impact)}\n{describe_travel(impact)}\n"
  }

  """
    {reassigned_line(impact)}
    {farther_line(impact)}
    {describe_travel(impact)}

    {transfer_table(today, impact, heading, other_office)}
    """
}

fn describe_plan(today: Coverage, impact: Impact, plan: Plan) -> Text {
  proved require impact.starts_from(today)

  """
    {reassigned_line(impact)}
    Same office, different trip: {describe_those(impact, effect => not effect.is_reassignment())}
    {farther_line(impact)}
    Traveling less: {describe_those(impact, effect => effect.extra_length() < 0)}
    {describe_travel(impact)}

    {plan_table(today, impact, plan)}
    """
}

fn reassigned_line(impact: Impact) -> Text {
  "Reassigned: {describe_those(impact, effect => effect.is_reassignment())}"
}

fn farther_line(impact: Impact) -> Text {
  "Traveling farther: {describe_those(impact, effect => effect.extra_length() > 0)}"
}

fn describe_those(impact: Impact, is_counted: fn(Effect) -> Bool) -> Text {
  describe_people(impact.effects.sum(effect => if is_counted(effect) {
    effect.people()
  } else {
    0
  }))
}

// The lines on extra travel and the hardest hit, where there are any, and on the worst served.
fn describe_travel(impact: Impact) -> Text {
  var lines = List<Text>()
  extra_lengths = impact.effects.map(effect => effect.extra_length())
  if (extra_lengths.min(), extra_lengths.max()) is (some(least), some(most)) {
    extra = extra_travel(impact.effects)
    mean = average(extra, people_affected(impact.effects))
    range = "{with_commas(least)} to {with_commas(most)}"
    lines.push("Extra travel: {with_commas(extra)} in all, {mean} on average, {range} each")
  }

  if hardest_hit(impact.effects) is some(effect) {
    trip = describe_trip("Hardest hit", effect.after, impact.after)
    lines.push("{trip}, up from {effect.before.length.with_commas()}")
  }

  lines.push(describe_worst_served(impact.after).text())
  lines.join("\n")
}

// One row for each office that takes people from the closed office, or loses them to the new one.
fn transfer_table(
  today: Coverage,
  impact: Impact,
  heading: Str,
  other_office: fn(Effect) -> Size,
) -> Text {
  proved require impact.starts_from(today)

  transfers = impact.effects.group_by(other_office)
  var rows: List<List<Text>> = [[heading, "People", "Extra travel", "Serves today", "Would serve"]]
  for i, tally in tallies(today, impact) {
    effects = transfers.get(i) else continue
    figures = [people_affected(effects), extra_travel(effects), tally.today, tally.after]
    rows.push([impact.after.network.offices[i].name] + figures.map(with_commas))
  }

  unicode.format_table(rows, [:left, :right, :right, :right, :right])
}

// One row for each office that the plan names, or that gains or loses people.
fn plan_table(today: Coverage, impact: Impact, plan: Plan) -> Text {
  proved require impact.starts_from(today)

  var rows: List<List<Text>> = [
    ["Office", "Change", "Serves today", "Gains", "Loses", "Would serve"],
  ]
  for i, tally in tallies(today, impact) {
    office = impact.after.network.offices[i]
    change: Text = match plan.changes.get(i) {
      some(:keep) => ""
      some(:close) => "closes"
      some(:move(site)) => "moves to {site}"
      none => "opens at {office.at}"
    }

    if change.is_empty() and tally.gains == 0 and tally.losses == 0 { continue }
    figures = [tally.today, tally.gains, tally.losses, tally.after]
    rows.push([office.name, change] + figures.map(with_commas))
  }

  unicode.format_table(rows, [:left, :left, :right, :right, :right, :right])
}

pub fn describe_worst_served(coverage: Coverage) -> Phrase {
  trip = coverage.worst_served()
    else return Phrase { before: "Worst served: nobody lives in the area" }
  describe_trip("Worst served", trip, coverage)
}

fn describe_trip(heading: Str, trip: Trip, coverage: Coverage) -> Phrase {
  people = describe_people(trip.place.people)
  Phrase {
    before: "{heading}: {people} at {trip.place.at}, {trip.length.with_commas()} from ",
    name: coverage.network.offices[trip.office].name,
  }
}

pub fn describe_people(count: i128) -> Text {
  if count == 0 {
    "nobody"
  } else if count == 1 {
    "1 person"
  } else {
    "{with_commas(count)} people"
  }
}
