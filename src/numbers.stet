// Writes totals, which may be too large for an Int.

pub fn with_commas(number: i128) -> Text {
  if -1000 < number < 1000 { return "{number}" }
  "{with_commas(number / 1000)},{Int(number % 1000).abs().zero_pad(3)}"
}

expect [-1000, -999, 0, 999, 1000].map(n => with_commas(n))
  == ["-1,000", "-999", "0", "999", "1,000"]

expect with_commas(-1_002_030) == "-1,002,030"
expect with_commas(40_000_000_000_000_000_000) == "40,000,000,000,000,000,000"

// Rounds to two places, with a half away from zero. An average of nothing is a dash.
pub fn average(total: i128, count: i128) -> Text {
  hundredths = (total.abs() * 100).div_round(count, :half_up) else return "-"
  sign = if total < 0 and hundredths > 0 { "-" } else { "" }
  "{sign}{with_commas(hundredths / 100)}.{Int(hundredths % 100).zero_pad(2)}"
}

expect average(1, 8) == "0.13"
expect average(-1, 8) == "-0.13"
expect [average(-1, 200), average(-1, 201)] == ["-0.01", "0.00"]
expect average(3000, 3) == "1,000.00"
expect average(0, 0) == "-"

// Writes a number of eighths exactly, as in 2.375.
pub fn eighths(count: i128) -> Text {
  sign = if count < 0 { "-" } else { "" }
  fractions = ["", ".125", ".25", ".375", ".5", ".625", ".75", ".875"]
  "{sign}{count.abs() / 8}{fractions[Int(count.abs() % 8)]}"
}

expect [0, -4, 19, -16].map(count => eighths(count)) == ["0", "-0.5", "2.375", "-2"]
