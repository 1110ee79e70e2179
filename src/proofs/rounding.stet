// Why a rounded column can always be made to meet its total.
part of rounding

spec fn are_close(rows: [Int], counts: [Int], multiple: Int) -> Bool {
  rows.size == counts.size and every i, row in rows { is_close(row, counts[i], multiple) }
}

proof fn rows_add(rows: [Int], counts: [Int], multiple: Int) {
  require multiple > 0, are_close(rows, counts, multiple)
  claim rows.sum() % multiple == 0
  claim if every i, row in rows { row >= counts[i] } { rows.sum() >= counts.sum() }
  claim if every i, row in rows { row <= counts[i] } { rows.sum() <= counts.sum() }
  decreases rows.size

  last = rows.size - 1
  if last >= 0 { rows_add(rows[..last], counts[..last], multiple) }
}

// Rows that miss the total do so by a whole multiple, and one of them was rounded that way.
proof fn sums_compare(rows: [Int], counts: [Int], total: Int, multiple: Int) {
  require are_close(rows, counts, multiple), is_close(total, counts.sum(), multiple)
  claim rows.sum() == total or (rows.sum() - total).abs() >= multiple
  claim if rows.sum() < total {
    any i, row in rows { row < counts[i] }
  }

  claim if rows.sum() > total {
    any i, row in rows { row > counts[i] }
  }

  rows_add(rows, counts, multiple)
}
