// The results as CSV, for a spreadsheet or a mapping program.
import csv
import ./impact { Impact }
import ./names
import ./network { Network }
import ./numbers { eighths }
import ./regions { Region, Spur }
import ./shapes { Corner, Polygon }

// This marks a name that a spreadsheet would run as a formula.
fn new_sheet() -> csv.Writer { csv.Writer.for_people(',', line_ending: :lf) }

pub const moves_header = "proposal,x,y,people,from,to,trip_before,trip_after,extra\n"

// What the `moves` command lists: one row for each point that the proposal affects.
pub fn moves_rows(title: Str, impact: Impact) -> Text {
  offices = impact.after.network.offices
  var sheet = new_sheet()
  for effect in impact.effects {
    place = effect.before.place
    sheet.write_row([
      title,
      "{place.at.x}",
      "{place.at.y}",
      "{place.people}",
      offices[effect.before.office].name,
      offices[effect.after.office].name,
      "{effect.before.length}",
      "{effect.after.length}",
      "{effect.extra_length()}",
    ])
  }

  sheet.take_text()
}

pub const regions_header = "kind,office,tied_with,area,wkt\n"

// A row for the region, and one for each of its areas of ties and its spurs. Shapes are written as
// well-known text.
pub fn region_rows(region: Region, network: Network) -> Text {
  name = network.offices[region.office].name
  var sheet = new_sheet()
  if region.outline is some(outline) {
    sheet.write_row(["region", name, "", eighths(outline.eighths()), polygon_text(outline)])
  } else {
    sheet.write_row(["region", name, "", "0", "POLYGON EMPTY"])
  }

  for tie in region.ties {
    others = names.list(tie.others.map(other => network.offices[other].name))
    sheet.write_row([
      "tie",
      name,
      others,
      eighths(tie.outline.eighths()),
      polygon_text(tie.outline),
    ])
  }

  for spur in region.spurs { sheet.write_row(["spur", name, "", "0", spur_text(spur)]) }

  sheet.take_text()
}

fn corner_text(corner: Corner) -> Text { "{eighths(4 * corner.x)} {eighths(4 * corner.y)}" }

fn polygon_text(polygon: Polygon) -> Text {
  ring = polygon.corners + polygon.corners[..1]
  "POLYGON (({ring.map(corner_text).join(", ")}))"
}

fn spur_text(spur: Spur) -> Text {
  if spur.from == spur.to { return "POINT ({corner_text(spur.from)})" }
  "LINESTRING ({corner_text(spur.from)}, {corner_text(spur.to)})"
}
