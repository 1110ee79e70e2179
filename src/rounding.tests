fn column(rows: List<i128>, total: i128) -> Column { Column { rows, total } }

test "each figure goes to its nearest multiple, with a half going up" {
  expect round_column([140, 1260, 20], 100) == column([100, 1300, 0], 1400)
  expect round_column([149], 100) == column([100], 100)
  expect round_column([150], 100) == column([200], 200)
  expect round_column([7, 8], 5) == column([5, 10], 15)
  expect round_column([7, 0, 8], 1) == column([7, 0, 8], 15)
  expect round_column([], 10) == column([], 0)
}

test "if the rows would miss the total, those nearest to halfway go the other way" {
  expect round_column([130, 145, 0, 200, 120], 100) == column([100, 200, 0, 200, 100], 600)
  expect round_column([170, 155, 0, 200, 180], 100) == column([200, 100, 0, 200, 200], 700)
}

test "of rows that are equally near to halfway, the first gets the higher multiple" {
  expect round_column([140, 140, 140], 100) == column([200, 100, 100], 400)
  expect round_column([50, 950, 50, 50], 100) == column([100, 1000, 0, 0], 1100)
}

test "counts may be too large for an Int" {
  count: i128 = 40_000_000_000_000_000_000
  expect round_column([count + 400_000_000, 300_000_000], 1_000_000_000)
    == column([count + 1_000_000_000, 0], count + 1_000_000_000)
}

type FewCounts = List<u8> where it.size <= 6
type SmallMultiple = Int where 1 <= it <= 12

test "no column that adds up is closer to the truth, or has fewer rows off their nearest" (
  drawn: FewCounts,
  multiple: SmallMultiple,
) {
  counts = drawn.map(count => i128(count))
  rounded = round_column(counts, multiple)

  // Every way to round each row down or up.
  var choices: List<List<i128>> = [[]]
  for count in counts {
    below = count - count % multiple
    ways: List<i128> = if below == count { [count] } else { [below, below + multiple] }
    choices = choices.flat_map(rows => ways.map(way => rows + [way]))
  }

  choices.retain(rows => rows.sum() == rounded.total)
  expect choices.has(rounded.rows)
  for rows in choices {
    expect error(rounded.rows, counts) <= error(rows, counts)
    expect off_nearest(rounded.rows, counts, multiple) <= off_nearest(rows, counts, multiple)
  }
}

fn error(rows: [i128], counts: [i128]) -> i128 {
  List.filled_by(rows.size, i => (rows[i] - counts[i]).abs()).sum()
}

fn off_nearest(rows: [i128], counts: [i128], multiple: Int) -> Int {
  List
    .filled_by(rows.size, i => 2 * (rows[i] - counts[i]))
    .count(twice => twice <= -multiple or twice > multiple)
}
