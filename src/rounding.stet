// Rounds a column of head counts for publication, so that it still adds up to its total.

part proofs/rounding

pub type Multiple = Int where 1 <= it <= 1_000_000_000, "must be a whole number from 1 to a billion"

pub data Column { rows: List<i128>, total: i128 }

// The figure is a multiple, and is less than one multiple from the count.
pub spec fn is_close(figure: Int, count: Int, multiple: Int) -> Bool {
  multiple > 0 and figure % multiple == 0 and -multiple < figure - count < multiple
}

// It's the nearest multiple, with a half going up.
pub spec fn is_nearest(figure: Int, count: Int, multiple: Int) -> Bool {
  is_close(figure, count, multiple) and -multiple < 2 * (figure - count) <= multiple
}

fn nearest(count: i128, multiple: Multiple) -> i128 {
  claim if count >= 0 { is_nearest(result, count, multiple) }

  (count.div_round(multiple, :half_up) else never) * multiple
}

// Each figure goes to its nearest multiple. If the rows then miss the total, those nearest to
// halfway go the other way until they meet it, and a tie leaves the earlier row the higher.
pub fn round_column(counts: [i128], multiple: Multiple) -> Column {
  require every count in counts { count >= 0 }
  claim result.rows.size == counts.size and is_nearest(result.total, counts.sum(), multiple)
  claim every i, row in result.rows { is_close(row, counts[i], multiple) }

  // The published column adds up.
  claim result.rows.sum() == result.total

  // Every row is at its nearest multiple whenever such a column would add up.
  claim if counts.map(count => nearest(count, multiple)).sum() == result.total {
    every i, row in result.rows { is_nearest(row, counts[i], multiple) }
  }

  total = nearest(counts.sum(), multiple)
  var rows = counts.map(count => nearest(count, multiple))
  var shown = rows.sum()
  spec at_first = rows

  by_remainder = List.filled_by(counts.size, i => i).sorted_by(i => -(counts[i] % multiple))
  prove every i in 0..counts.size { by_remainder.has(i) }
  for done, i in by_remainder {
    invariant shown == rows.sum() and are_close(rows, counts, multiple)
    invariant if at_first.sum() == total { rows == at_first }
    invariant if shown < total {
      every j in by_remainder[..done] { rows[j] >= counts[j] }
    }

    if shown < total and rows[i] < counts[i] {
      rows[i] += multiple
      shown += multiple
    }
  }

  proof sums_compare(rows, counts, total, multiple)
  prove shown >= total
  for left, i in reverse by_remainder {
    invariant shown == rows.sum() and shown >= total and are_close(rows, counts, multiple)
    invariant if at_first.sum() == total { rows == at_first }
    invariant if shown > total {
      every j in by_remainder[left..] { rows[j] <= counts[j] }
    }

    if shown > total and rows[i] > counts[i] {
      proof sums_compare(rows, counts, total, multiple)
      rows[i] -= multiple
      shown -= multiple
    }
  }

  proof sums_compare(rows, counts, total, multiple)
  Column { rows, total }
}
