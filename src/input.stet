// Reads the CSV files of offices, population and plans, and the other proposals.
import csv
import unicode
import ./census { Census, Count, Entry }
import ./coverage { Place, max_people }
import ./directory { Directory }
import ./grid { Area, Coordinate, Point, read_coordinate }
import ./impact { Proposal }
import ./names
import ./network { Change, Network, Office, Plan }

pub data BadInput { message: Text }

data OfficeRow { name: Text, x: Coordinate, y: Coordinate }
data PopulationRow { x: Coordinate, y: Coordinate, people: Count }
data PlanRow { action: Text, name: Text, x: Coordinate?, y: Coordinate? }

OfficeRow is csv.Csv
PopulationRow is csv.Csv
PlanRow is csv.Csv

fn column_name(heading: Str) -> Text { unicode.trim(heading).lower_ascii() }

// The CSV reader refuses any repeated heading, so this puts a number before each that isn't wanted.
fn number_other_columns(text: Str, wanted: [Text]) -> Text fails csv.ParseError {
  var header = csv.reader(text, ','), changes = List<csv.Change>()
  if header.next() {
    for i, heading in header.row {
      if not wanted.has(column_name(heading)) {
        changes.push(:set(header.row_number, i, "{i} {heading}"))
      }
    }
  }

  if changes.is_empty() { return text }
  csv.with_changes(text, csv.Writer.for_programs(','), changes) catch csv.MissingRow(_) {
    panic("the header was just read")
  }
}

// CSV lets a quoted cell run over several lines, so two ditto marks would swallow a row. This looks
// for a cell that's still open at the end of its line.
fn refuse_line_breaks(text: Str) {
  var number = 0
  for line in text.split('\n') {
    number += 1

    // A CR in a cell is a line break too. A CR outside one either ends the line, or is refused when
    // the file is read, so nothing after it matters here.
    row = line.cut('\r').0

    // Quotes come in pairs unless a cell is left open, so nearly every line can skip being parsed
    // twice. An odd one may also be a stray quote, which only the parser can tell.
    if row.count("\"") % 2 == 0 { continue }

    // Any other fault in the row is reported when the file is read.
    _ = csv.rows(row, ',') catch problem {
      if problem.kind is :unclosed_quote {
        fail BadInput {
          message: "a quote isn't closed, on line {number} (a cell can't have a line break)",
        }
      }
    }
  }
}

// Passes on each row with its line number.
fn each_row<Row: csv.Csv + Owned>(text: Str, handle: fn(Row, Int) fails BadInput) fails BadInput {
  refuse_line_breaks(text)
  {
    wanted = csv.column_names<Row>()
    numbered = number_other_columns(text, wanted)
    var reader = csv.named_reader(numbered, ',')
    reader.rename_columns(column_name)
    for column in wanted {
      if not reader.names.has(column) { fail BadInput { message: "there's no column {column}" } }
    }

    while reader.next() {
      handle(reader.decode<Row>(csv.RecordOptions { trim_cells: true }), reader.line)
    }
  } catch e {
    match e {
      csv.ParseError(problem) => fail BadInput { message: "{problem}" }
      csv.RecordError(problem) => fail BadInput { message: "{problem}" }
      BadInput(problem) => fail problem
    }
  }
}

fn bad_line(line: Int, problem: Str) -> BadInput {
  BadInput { message: "{problem}, on line {line}" }
}

fn read_name(text: Str, line: Int) -> Text {
  names.read(text) else fail bad_line(line, names.unfit_message)
}

pub fn read_offices(text: Str) -> Network {
  var offices = List<Office>(), keys = Set<Text>()
  each_row<OfficeRow>(text, (row, line) => {
    name = read_name(row.name, line)
    if not keys.add(names.key(name)) { fail bad_line(line, "{name} is listed twice") }
    offices.push(Office { name, at: Point { x: row.x, y: row.y } })
  })

  Network.of(offices) else fail BadInput { message: "there are no offices" }
}

// Returns the populated points, in the order that they first appear. Rows for one point are added.
pub fn read_population(text: Str, area: Area) -> List<Place> {
  var census = Census(area)
  each_row<PopulationRow>(text, (row, line) => {
    at = Point { x: row.x, y: row.y }
    census.add(Entry { at, people: row.people }) catch refusal {
      fail bad_line(line, match refusal {
        :outside_area => "{at} is outside the service area"
        :too_many_people => "{at} has more than {max_people.with_commas()} people"
      })
    }
  })

  census.places()
}

pub fn read_closure(name: Str, today: Directory) -> Proposal {
  claim if succeeds {
    result is :close(closed)
      and today.network.can_close(closed)
      and names.key(today.network.offices[closed].name) == names.key(name)
  }

  // Any office can be closed, unless it's the only one.
  claim if today.network.is_all_open() and today.network.offices.size >= 2 {
    succeeds == any office in today.network.offices { names.key(office.name) == names.key(name) }
  }

  office = today.find(name) else fail BadInput { message: "no office has that name" }
  if not today.network.can_close(office) { fail BadInput { message: "it's the only office" } }
  :close(office)
}

pub fn read_opening(text: Str, today: Directory) -> Proposal {
  office = read_site(text)
    else fail BadInput { message: "expected NAME,X,Y, with whole numbers within a billion of 0" }
  if today.find(office.name) is not none {
    fail BadInput { message: "an office already has that name" }
  }

  :open(office)
}

// Reads NAME,X,Y from the end, since a name may have commas.
fn read_site(text: Str) -> Office? {
  (rest, y) = text.cut_last(',')
  (name, x) = rest.cut_last(',')
  at = Point { x: try read_coordinate(try x), y: try read_coordinate(try y) }
  Office { name: try names.read(name), at }
}

type Action = close | move | open

fn PlanRow.site(self, line: Int) -> Point {
  (some(x), some(y)) = (@x, @y) else fail bad_line(line, "a move or an opening needs an x and a y")
  Point { x, y }
}

pub fn read_plan(text: Str, today: Directory) -> Plan {
  claim if succeeds { today.network.can_follow(result) }

  var plan = Plan { changes: List.filled(today.network.offices.size, Change.keep), openings: [] }
  var named = Set<Text>()
  each_row<PlanRow>(text, (row, line) => {
    action = Action.from_name(unicode.trim(row.action).lower_ascii())
      else fail bad_line(line, "the action must be close, move or open")
    name = read_name(row.name, line)
    match (action, today.find(name)) {
      (:close, some(office)) => {
        if (row.x, row.y) != (none, none) {
          fail bad_line(line, "a closure's x and y must be blank")
        }

        plan.changes[office] = :close
      }
      (:move, some(office)) => plan.changes[office] = :move(row.site(line))
      (:open, none) => plan.openings.push(Office { name, at: row.site(line) })
      (:close | :move, none) => fail bad_line(line, "no office is named {name} today")
      (:open, some(_)) => fail bad_line(line, "an office is already named {name}")
    }

    if not named.add(names.key(name)) { fail bad_line(line, "{name} is in the plan twice") }
  })

  if named.is_empty() { fail BadInput { message: "the plan is empty" } }
  if not today.network.can_follow(plan) { fail BadInput { message: "the plan leaves no office" } }
  plan
}
