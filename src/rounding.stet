// Rounds a column of head counts for publication, so that it still adds up to its total.

pub type Multiple = Int where 1 <= it <= 1_000_000_000, "must be a whole number from 1 to a billion"

pub data Column { rows: List<i128>, total: i128 }

fn nearest(count: i128, multiple: Multiple) -> i128 {
  (count.div_round(multiple, :half_up) else never) * multiple
}

// Each figure goes to its nearest multiple. If the rows then miss the total, those nearest to
// halfway go the other way until they meet it, and a tie leaves the earlier row the higher.
pub fn round_column(counts: [i128], multiple: Multiple) -> Column {
  total = nearest(counts.sum(), multiple)
  var rows = counts.map(count => nearest(count, multiple))
  var shown = rows.sum()

  by_remainder = List.filled_by(counts.size, i => i).sorted_by(i => -(counts[i] % multiple))
  for i in by_remainder {
    if shown < total and rows[i] < counts[i] {
      rows[i] += multiple
      shown += multiple
    }
  }

  for i in reverse by_remainder {
    if shown > total and rows[i] > counts[i] {
      rows[i] -= multiple
      shown -= multiple
    }
  }

  Column { rows, total }
}
