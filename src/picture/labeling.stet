// Labels the map's marks. labels.stet finds the room for each label. Sizes are in pixels.
import markup
import ./labels { Label, Layout }
import ./lettering
import ./marks { OfficeMark }
import ./page { View, font_size, map_size, whole }

const short_leader = 60    // A line from a label to its mark may always be this long.
const label_overhang = 28  // How far labels may go above and below the map.

pub fn draw_labels(marks: [OfficeMark], view: View) -> List<Html> {
  place_labels(marks, view).labels.map(draw_label)
}

fn center(mark: OfficeMark, view: View) -> (Int, Int) {
  (x, y) = view.point(mark.at)
  (whole(x), whole(y))
}

// The offices that a proposal changes have first choice.
fn place_labels(marks: [OfficeMark], view: View) -> Layout {
  // Labels have all of the picture between the headings and the legend.
  room = labels.Box {
    left: 0,
    top: whole(page.map_top) - label_overhang,
    right: page.width,
    bottom: whole(view.bottom()) + label_overhang,
  }

  boxes = marks.map(mark => labels.square(center(mark, view), whole(mark.size.radius()) + 1))
  var layout = Layout(room)
  labeled = marks.filter(mark => mark.is_labeled)
  for mark in labeled.sorted_by(mark => not mark.is_in_proposal) {
    text = lettering.fit(mark.label, font_size, room: page.width - 2 * labels.padding)
    width = lettering.width(text, font_size) + 2 * labels.padding

    // One or two labels can go as far as the margin to be clear of every mark. Many would tangle.
    max_leader = max(whole(map_size) / labeled.size, short_leader)
    layout.add(text, labels.placements_around(center(mark, view), width, max_leader, room), boxes)
  }

  layout
}

fn draw_label(label: Label) -> Html {
  labels.Placement { box, anchor, leader } = label.placement
  x = match anchor {
    :start => box.left + labels.padding
    :middle => (box.left + box.right) / 2
    :end => box.right - labels.padding
  }

  leader_x = (leader.left + leader.right) / 2
  line: Html = if leader.top < leader.bottom {
    course = "M{leader_x} {leader.top}V{leader.bottom}"
    "<path d='{course}' stroke='white' stroke-width='4'/><path d='{course}' stroke='black' stroke-width='2'/>"
  } else {
    ""
  }

  """
    {line}<text x="{x}" y="{box.top + font_size}" text-anchor="{anchor.name}" font-weight="bold"
      stroke="white" stroke-width="3" stroke-linejoin="round" paint-order="stroke">{label.text}</text>

    """
}
