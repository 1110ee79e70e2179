// The rules that keep any map readable, tried on generated ones.
import ../grid { Point }
import ../impact { Effect }
import ../network { Office }
import ../picture { draw_proposal }
import ../report { describe_people }
import ../viewer { Pixel, Sight, Writing, are_within, look_at }
import ./dots { Fate, fate }
import ./samples { ExpectedMark, GeneratedMap, GeneratedName, county, county_with }

// The map's measures, in pixels. They're written out again here, so that a slip in the program
// can't change them too.
const picture_width = 1040.0
const mark_radius = 9.0      // With its outline, on a map that isn't crowded.
const resident_radius = 5.0  // The same, for the dot inside a mark.
const label_gap = 10.0       // From the center of a mark to its label's box.
const label_height = 18.0
const label_padding = 2.0  // The most that a box extends beyond the text that's anchored in it.
const rounding = 1.0       // Labels are laid out in whole pixels.

// From the center of a mark to the text of a label beside it.
const label_reach = label_gap + label_padding + rounding

// A label that has slid to the picture's side may stop short of its mark. The mark can be 520
// pixels in, which is half of the widest estimate. Real text is over a quarter of its estimate, so
// the shortfall is under 260, and this has some to spare.
const slid_label_reach = 300.0

// Text.

// The text has all that's around the name. The name is whole, or else its end is replaced by "…".
// That's allowed only if one more letter would overrun a heading's 1,000 pixels, with every letter
// at the widest estimate.
fn says(text: Str, before: Str, name: Str, after: Str, font_size: Int) -> Bool {
  shown = text.strip_prefix(before)?.strip_suffix(after) else return false
  if shown == name { return true }
  start = shown.strip_suffix("…") else return false
  name.starts_with(start) and (text.char_count() + 1) * font_size * 5 / 4 > 1000
}

fn is_label_of(mark: ExpectedMark, label: Writing) -> Bool {
  says(label.text, "", mark.name, mark.rest, font_size: 14)
}

test "on any map, all text is inside the picture, and only a long name is shortened" (
  map: GeneratedMap,
) {
  sight = map.look()
  expect sight.cut_off() == []
  expect says(sight.headings[0].text, "Plan ", map.plan_name.text(), "", font_size: 22)

  after = impact.assess(map.today(), map.proposal()).after
  worst = after.worst_served() else panic("the area has people")
  people = "{describe_people(worst.place.people)} at {worst.place.at}"
  start = "Worst served: {people}, {worst.length.with_commas()} from "
  office = after.network.offices[worst.office]
  expect says(sight.headings[1].text, start, office.name, "", font_size: 14)

  marks = map.expected_marks()
  expect not sight.labels.is_empty() or map.crowding is :crowded
  for label in sight.labels { expect marks.any(mark => is_label_of(mark, label)) }
}

test "the title of any opening keeps the position" (name: GeneratedName, at: Point) {
  office = Office { name: name.text(), at }
  sight = look_at(draw_proposal(county_with([]), :open(office), county))
  expect sight.cut_off() == []
  expect says(sight.headings[0].text, "Open ", office.name, " at ({at.x}, {at.y})", font_size: 22)
}

test "on any map, no text is printed over other text" (map: GeneratedMap) {
  expect map.look().overprinted() == []
}

// Marks.

test "every office has a mark with its whole label, and marks are smaller past 60 offices" (
  map: GeneratedMap,
) {
  sight = map.look()
  expected = map.expected_marks()
  drawn = sight.all(:mark)
  expect drawn.size == expected.size
  expect drawn.all(mark => if map.crowding is :crowded {
    mark.radius < 7.0
  } else {
    mark.radius == mark_radius
  })

  expect expected.all(mark => sight.hover_at(map.pixel(mark.at)).has(mark.name + mark.rest))
}

test "on any map, a site with an open office looks open, and one with none nearby looks closed" (
  map: GeneratedMap,
) {
  sight = map.look()
  marks = map.expected_marks()
  open_pixels = marks.filter(mark => mark.is_open).map(mark => map.pixel(mark.at))
  for mark in marks {
    pixel = map.pixel(mark.at)
    if mark.is_open {
      expect sight.mark_at(pixel) == :open
    } else if not open_pixels.any(open => are_within(mark_radius + rounding, pixel, open)) {
      expect sight.mark_at(pixel) == :closed
    }
  }
}

// Where two sites are a few pixels apart, their dots overlap as any others do.
test "on any map, the people at each office's site show in their color" (map: GeneratedMap) {
  sight = map.look()
  before = map.today()
  after = impact.assess(before, map.proposal()).after
  residents = List.filled_by(after.trips.size, i => {
    effect = Effect { before: before.trips[i], after: after.trips[i] }
    (
      map.pixel(effect.before.place.at),
      if effect.before == effect.after { Fate.stays } else { fate(effect) },
    )
  })

  for (pixel, own) in residents {
    expect residents.any(((other_pixel, other)) => {
      are_within(resident_radius, pixel, other_pixel)
        and other.layer >= own.layer
        and sight.dot_at(pixel) == other.color
    })

    expect sight.mark_at(pixel) != :unclear
  }
}

// Labels.

// The label is beside the mark, or at the end of a line from it.
fn points_to(label: Writing, pixel: Pixel, sight: Sight) -> Bool {
  side = label_padding + rounding
  has_slid = label.left < side or label.right > sight.width - side
  across = if has_slid { slid_label_reach } else { label_reach }
  label.is_near(pixel, across, down: label_reach) or sight.leaders.any(line => {
    [(line.top, line.bottom), (line.bottom, line.top)].any(((from, to)) => {
      are_within(label_gap + rounding, pixel, (line.x, from))
        and label.is_near((line.x, to), across, down: label_padding)
    })
  })
}

test "a label is left out only for others around it, and a changed office's only for its like" (
  map: GeneratedMap,
) {
  sight = map.look()
  marks = map.expected_marks()
  for mark in marks {
    pixel = map.pixel(mark.at)
    own_labels = sight.labels.filter(label => is_label_of(mark, label))
    if map.crowding is :crowded and not mark.is_in_proposal {
      expect own_labels == []
    } else if not own_labels.any(label => points_to(label, pixel, sight)) {
      rivals =
        marks.filter(other => other != mark and (other.is_in_proposal or not mark.is_in_proposal))
      rival_labels = sight.labels.filter(label => rivals.any(rival => is_label_of(rival, label)))

      // Its rivals have a label or a line in the row just above its mark, and in the row just
      // below. Each `y` is in one of those rows, and no farther than `label_gap` from either of its
      // edges.
      for y in [pixel.1 - label_height, pixel.1 + label_height] {
        expect rival_labels.any(
          label => label.is_near((pixel.0, y), picture_width, down: label_reach)
        )
          or sight.leaders.any(line => {
            line.top - label_reach < y < line.bottom + label_reach
              and rivals.any(rival => (map.pixel(rival.at).0 - line.x).abs() < rounding)
          })
      }
    }
  }
}
