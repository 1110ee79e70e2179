// The results as CSV, for a spreadsheet or a mapping program.
import csv
import ./impact { Impact }

// This marks a name that a spreadsheet would run as a formula.
fn new_sheet() -> csv.Writer { csv.Writer.for_people(',', line_ending: :lf) }

pub const moves_header = "proposal,x,y,people,from,to,trip_before,trip_after,extra\n"

// One row for each point that the proposal reassigns.
pub fn move_rows(title: Str, impact: Impact) -> Text {
  offices = impact.after.network.offices
  var sheet = new_sheet()
  for move in impact.moves {
    place = move.before.place
    sheet.write_row([
      title,
      "{place.at.x}",
      "{place.at.y}",
      "{place.people}",
      offices[move.before.office].name,
      offices[move.after.office].name,
      "{move.before.length}",
      "{move.after.length}",
      "{move.extra_length()}",
    ])
  }

  sheet.take_text()
}
