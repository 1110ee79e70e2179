import random
import tasks
import ./coverage { People }
import ./fixtures { places_at }

const area = Area { west: -5, south: 0, east: 5, north: 9 }

fn two_offices() -> Network { read_offices("name,x,y\nMill Road,0,0\nEast,9,0\n") }

table FileKind | header: Str {
  offices      | "name,x,y"
  population   | "x,y,people"
  plan         | "action,name,x,y"
}

// Reads the file, and counts its offices, its people or its openings.
fn FileKind.count_rows(self, text: Str) -> Int {
  match self {
    :offices => read_offices(text).offices.size
    :population => read_population(text, area).sum(place => Int(place.people))
    :plan => read_plan(text, Directory(two_offices())).openings.size
  }
}

// Why the file is refused, or "none".
fn problem_in(kind: FileKind, text: Str) -> Text {
  _ = kind.count_rows(text) catch e { return e.message }
  "none"
}

// The same, for these rows below the usual header.
fn problem_in_rows(kind: FileKind, rows: Str) -> Text { problem_in(kind, "{kind.header}\n{rows}") }

test "offices keep their order, and columns are found by name" {
  network = read_offices("Y, Name ,x,staff\r\n2,\"Mill, East\", -1,9\r\n0,Élan,7,3\r\n")
  expect network.offices == [
    Office { name: "Mill, East", at: Point { x: -1, y: 2 } },
    Office { name: "Élan", at: Point { x: 7, y: 0 } },
  ]
}

test "other columns are ignored, even if they share a name" {
  header = "{each("id", "ID")},x,y,people,id"
  expect read_population("{header}\n7,1,2,30,8\n", area) == places_at([(1, 2, 30)])
}

// Any headings, in any places, except for the names of the columns that are read.
test "other columns change neither what's read nor where a fault is" (
  others: List<(u8, Text)>,
  starts_with_mark: Bool,
) {
  var columns: List<(Text, Text)> = [("x", "1"), (" Y", "2"), ("People", "30")]
  for (place, heading) in others + others.first_items(1) {
    if ["x", "y", "people"].has(unicode.trim(heading).lower_ascii()) { continue }
    columns.insert(Int(place) % (columns.size + 1), (heading, "9"))
  }

  var sheet = csv.Writer.for_programs(',')
  sheet.write_row(columns.map(column => column.0))
  sheet.write_row(columns.map(column => column.1))
  text = "{if starts_with_mark { "\u{feff}" } else { "" }}{sheet.take_text()}"
  if columns.any(((heading, _)) => heading.has('\n') or heading.has('\r')) {
    expect read_population(text, area) fails line_break_on(1)
    return
  }

  expect read_population(text, area) == places_at([(1, 2, 30)])

  line = text.count("\n") + 1
  expect read_population("{text}0,0", area) fails BadInput {
    message: "a row has a different number of cells than the header, on line {line}",
  }
}

test "a stray quote that doesn't start a cell isn't called a line break" {
  expect problem_in_rows(:offices, "5\" Pipe,0,0\nB,1,1\n")
    .starts_with("an unquoted cell contains a quote, on line 2")
}

test "a column that's read can't be given twice" {
  expect problem_in(:offices, "name,x,y,id,id,{each("x", " X")}\nA,0,0,1,2,3")
    == "two columns have the same name, on line 1"
}

test "a bad list of offices is refused" {
  expect problem_in(:offices, "") == "there's no column name"
  expect problem_in_rows(:offices, "") == "there are no offices"
  expect problem_in_rows(:offices, "A,0,0\nA ,1,1") == "A is listed twice, on line 3"
  expect problem_in_rows(:offices, "{each(" ", "a\u{1b}b")},0,0")
    == "the name is blank or has a control character, on line 2"
  expect read_offices("name,x,y\n\"a\nb\",0,0") fails line_break_on(2)
  expect problem_in_rows(:offices, "A,1000000001,0")
    == "x: must be -1000000000 to 1000000000, on line 2"
}

test "a closure is of the office with just that name" {
  today = read_offices("name,x,y\nMill Road,0,0\nOld Mill,1,0\nmill,2,0\nMill,3,0\n")
  expect read_closure(each("Mill", " Mill "), Directory(today)) == :close(3)
  expect read_closure(each("Mil", "Road", "MILL", ""), Directory(today)) fails BadInput { .. }
}

test "a new office's name follows the same rules as the others" {
  today = read_offices("name,x,y\nMill,0,0\n")
  expect read_opening(" New , 1 , -2 ", Directory(today))
    == :open(Office { name: "New", at: Point { x: 1, y: -2 } })
  expect read_opening(
    "{each(" Mill ", " ", "a\u{1b}b", "a\u{ffff}")},1,1",
    Directory(today),
  ) fails BadInput { .. }
}

test "an office can be closed by the name that the report shows" {
  (listed, typed) = each(
    ("Mill Road\u{a0}", "Mill Road"),
    ("Mill\u{a0}Road", "Mill Road"),
    ("Mill\u{200b}", "Mill"),
    ("Cafe\u{301}", "Caf\u{e9}"),
  )
  today = read_offices("name,x,y\nOther,0,0\n{listed},1,1\n")
  expect read_closure(typed, Directory(today)) == :close(1)
}

test "a name can't pass for another, or for none" {
  expect problem_in_rows(:offices, "Mill\u{a0},0,0\nMill,9,9") == "Mill is listed twice, on line 3"
  expect problem_in_rows(:offices, "\u{ad},0,0")
    == "the name is blank or has a control character, on line 2"
}

test "a no-break space around a name is dropped, as any other is" {
  today = read_offices("name,x,y\u{a0}\n\u{a0}Mill,0,0\n")
  expect today.offices[0].name == "Mill"
  expect read_opening("New\u{a0},1,2", Directory(today))
    == :open(Office { name: "New", at: Point { x: 1, y: 2 } })
}

// A name as a person sees it, each of whose parts can be typed in several ways.
type Word = mill | big_mill | cafe | accented_cafe
type Words = List<Word> where 1 <= it.size <= 2

table spellings(word: Word) -> List<Text> {
  :mill          => ["mill", "mi\u{ad}ll", "mill\u{200b}"]
  :big_mill      => ["Mill", "\u{feff}Mill"]
  :cafe          => ["Cafe", "Ca\u{2060}fe"]
  :accented_cafe => ["Caf\u{e9}", "Cafe\u{301}", "Cafe\u{200d}\u{301}"]
}

fn spelled(words: [Word], edit rng: random.Rng) -> Text {
  spaces = [" ", "  ", "\u{a0}", "\u{202f}", "\u{3000}", " \u{200b} "]
  var text = spaces[rng.below(spaces.size)].repeat(rng.below(2))
  for i, word in words {
    ways = spellings(word)
    text.add(ways[rng.below(ways.size)])
    if i + 1 < words.size or rng.below(2) == 0 { text.add(spaces[rng.below(spaces.size)]) }
  }

  text
}

test "two names are the same just if they read the same" (a: Words, b: Words, seed: u64) {
  var rng = random.new(seed)
  (listed, again, other) = (spelled(a, edit rng), spelled(a, edit rng), spelled(b, edit rng))
  file = "name,x,y\nFirst,0,0\n{listed},1,1\n"
  today = read_offices(file)
  for (typed, is_same) in [(again, true), (other, a == b)] {
    if is_same {
      expect read_closure(typed, Directory(today)) == :close(1)
      expect read_opening("{typed},2,2", Directory(today)) fails BadInput { .. }
      expect problem_in(:offices, "{file}{typed},2,2").ends_with("is listed twice, on line 4")
    } else {
      expect read_closure(typed, Directory(today)) fails BadInput { .. }
      expect read_opening("{typed},2,2", Directory(today)) is :open(_)
      expect problem_in(:offices, "{file}{typed},2,2") == "none"
    }
  }
}

test "rows for one point are added, empty points are dropped, and the edge is inside" {
  expect read_population("x,y,people\n5,9,3\n0,0,0\n-5,0,1\n5,9,4\n", area)
    == places_at([(5, 9, 7), (-5, 0, 1)])
}

// With so few points, rows often repeat one.
type Near = Int where 0 <= it <= 2

test "everyone in the file is counted once, or the file is refused" (
  rows: List<(Near, Near, Count)>,
) {
  var points = List<(Near, Near)>()
  for (x, y, people) in rows {
    if people > 0 { points.push_unique((x, y)) }
  }

  totals = points.map(point => rows.filter(row => (row.0, row.1) == point).sum(row => Int(row.2)))
  text = "people,y,x\n" + rows.map(((x, y, people)) => "{people},{y},{x}\n").join("")
  if totals.any(total => total > 10_000_000_000) {
    expect read_population(text, area) fails BadInput { .. }
  } else {
    expect read_population(text, area) == List.filled_by(points.size, i => Place {
      at: Point { x: points[i].0, y: points[i].1 },
      people: People(totals[i]),
    })
  }
}

test "identical rows, and rows after a blank line or with no line ending, all count" {
  expect read_population(
    "\u{feff}x,y,people\r\n1,1,0\r\n2,2,5\r\n2,2,5\r\n\r\n2,2,0\n1,1,1\n2,2,5",
    area,
  ) == places_at([(2, 2, 15), (1, 1, 1)])
  expect read_population("x,y,people\n0,0,9999999999\n0,0,1", area)
    == places_at([(0, 0, 10_000_000_000)])
}

test "a bad population is refused" {
  expect problem_in_rows(:population, "{each("-6,0", "6,0", "0,-1", "0,10")},0")
    .ends_with("is outside the service area, on line 2")
  expect problem_in_rows(:population, "0,0,1\n6,0,1")
    == "(6, 0) is outside the service area, on line 3"
  expect problem_in_rows(:population, "0,0,10000000000\n0,0,1")
    == "(0, 0) has more than 10,000,000,000 people, on line 3"
  expect problem_in_rows(:population, "0,0,-1") == "people: must be 0 to 10000000000, on line 2"
  expect problem_in_rows(:population, "0.5,0,1") == "x: must be a whole number, on line 2"
  expect problem_in_rows(:population, "0,0")
    == "a row has a different number of cells than the header, on line 2"
}

test "a plan is read like the other files, with its actions in any case" {
  text =
    "\u{feff}Y,note, Name ,ACTION,x,note\r\n2,,Zeta,Open,1.0,\r\n\r\n , , East,CLOSE\u{a0}, ,\r\n"
      + "-4,?,Mill\u{a0}Road, move ,3,\r\n0,,\"east, A\",open,0,"
  expect read_plan(text, Directory(two_offices())) == Plan {
    changes: [:move(Point { x: 3, y: -4 }), :close],
    openings: [
      Office { name: "Zeta", at: Point { x: 1, y: 2 } },
      Office { name: "east, A", at: Point { x: 0, y: 0 } },
    ],
  }
}

test "a bad row of a plan is refused with its line" {
  (row, problem) = each(
    ("shut,East,,", "the action must be close, move or open"),
    (",East,,", "the action must be close, move or open"),
    ("close,east,,", "no office is named east today"),
    ("move,New,1,1", "no office is named New today"),
    ("close,New,,", "no office is named New today"),
    ("open,East\u{200b},1,1", "an office is already named East\u{200b}"),
    ("open, ,1,1", "the name is blank or has a control character"),
    ("open,a\u{1b}b,1,1", "the name is blank or has a control character"),
    ("close,East,9,", "a closure's x and y must be blank"),
    ("close,East,,0", "a closure's x and y must be blank"),
    ("move,East,1,", "a move or an opening needs an x and a y"),
    ("open,Other,,1", "a move or an opening needs an x and a y"),
    ("move,East,0.5,1", "x: must be a whole number"),
    ("open,Other,1,1000000001", "y: must be -1000000000 to 1000000000"),
    ("close,East", "a row has a different number of cells than the header"),
  )
  expect problem_in_rows(:plan, "open,New,5,5\n{row}") == "{problem}, on line 3"
}

test "a plan has one row for an office, however its name is typed" {
  (first, second) = (each("close", "move"), each("close", "move"))
  sites = [first, second].map(action => if action == "close" { "," } else { "1,1" })
  expect problem_in_rows(:plan, "{first},Mill Road,{sites[0]}\n{second},Mill  Road,{sites[1]}")
    == "Mill  Road is in the plan twice, on line 3"
  expect problem_in_rows(:plan, "open,Caf\u{e9},1,1\nopen,Cafe\u{301},2,2")
    == "Cafe\u{301} is in the plan twice, on line 3"
  expect problem_in_rows(:plan, "close,East,,\nopen,East,1,1")
    == "an office is already named East, on line 3"
}

test "a plan has to have a row, and leave an office" {
  expect problem_in_rows(:plan, each("", "\n\n")) == "the plan is empty"
  expect read_plan("", Directory(two_offices())) fails BadInput {
    message: "there's no column action",
  }

  expect problem_in_rows(:plan, "close,East,,\nclose,Mill Road,,") == "the plan leaves no office"
  expect problem_in_rows(:plan, "close,East,,\nclose,Mill Road,,\nopen,New,0,0") == "none"
  expect problem_in_rows(:plan, "move,East,9,0") == "none"
}

// The header and `count` rows, each with a note before its cells and another after them.
fn FileKind.lines(self, count: Size) -> List<List<Text>> {
  List.filled_by(count + 1, i => {
    row: Text = match self {
      :offices => "O{i},0,0"
      :population => "0,0,1"
      :plan => "open,O{i},0,0"
    }

    ",{if i == 0 { @header } else { row }},".split(',').map(cell => copy cell)
  })
}

table NotePiece | text: Str {
  quote         | "\""
  comma         | ","
  word          | "town"
  line_feed     | "\n"
  return_only   | "\r"
}

type Note = List<NotePiece> where it.size <= 3
type Notes = List<Note> where 2 <= it.size <= 6

test "whatever is in the notes, each line is a row of its own or the file is refused" (
  kind: FileKind,
  notes: Notes,
) {
  ending = each("\n", "\r\n")
  var text = ""
  for i, cells in kind.lines(notes.size - 1) {
    text.add("{cells.join(",")}{notes[i].map(piece => copy piece.text).join("")}{ending}")
  }

  count = kind.count_rows(text) catch BadInput(_) { return }
  expect count == text.split_in(ascii_set("\r\n")).filter(line => not line.is_empty()).size - 1
}

type RowCount = Int where 1 <= it <= 4

test "a line break in any cell is refused with the line where the cell starts" (
  kind: FileKind,
  count: RowCount,
  place: (u8, u8),
  rest: Note,
) {
  var lines = kind.lines(count)
  row = Int(place.0) % lines.size
  column = Int(place.1) % lines[row].size
  lines[row][column].add(each("\n", "\r", "\r\n") + rest.map(piece => copy piece.text).join(""))

  var sheet = csv.Writer.for_programs(',', line_ending: each(:lf, :crlf))
  for cells in lines { sheet.write_row(cells) }
  expect kind.count_rows("\n{sheet.take_text()}") fails line_break_on(row + 2)
}

fn line_break_on(line: Int) -> BadInput {
  BadInput { message: "a quote isn't closed, on line {line} (a cell can't have a line break)" }
}

// Changes one byte of a valid input, or cuts the input there.
test "damaged input is read or refused, and never hangs or panics" (position: u16, new_byte: u8?) {
  var input = copy "name,x,y,people,action\n\"A, a\",-1,2,30,open\r\nEast,0,9,0,move\n".bytes
  index = Int(position) % input.size
  if new_byte is some(byte) { input[index] = byte } else { input.truncate(index) }
  text = input.utf8_lossy()
  tasks.isolated(limits: tasks.Limits { cpu: :total(1s), memory: 1 << 28 }, () => {
    _ = read_offices(text) catch BadInput(_) {}
    _ = read_population(text, area) catch BadInput(_) {}
    _ = read_plan(text, Directory(two_offices())) catch BadInput(_) {}
  })
}
