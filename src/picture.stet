// The map, as SVG. This puts its layers in order, and the modules in picture/ draw them.
import markup
import ./coverage { Coverage }
import ./grid { Area }
import ./impact { Impact, Proposal }
import ./names { Phrase }
import ./network { Network }
import ./picture/dots { Fates, draw_people, draw_residents }
import ./picture/ground { draw_former_regions, draw_regions }
import ./picture/labeling { draw_labels }
import ./picture/legend { Legend }
import ./picture/marks { draw_marks, office_marks }
import ./picture/page { View }
import ./report { describe_worst_served }

pub fn draw_today(today: Coverage, area: Area) -> Text {
  no_impact = Impact { after: today, effects: [] }
  draw(Phrase { before: "Today" }, today.network, no_impact, [], View(area)).xml()
}

// Draws the regions as they would be, and marks the people who would be affected.
pub fn draw_proposal(today: Coverage, proposal: Proposal, area: Area) -> Text {
  closed_or_moved: List<Size> = match proposal {
    :close(office) => [office]
    :open(_) => []
    :plan(_, plan) => plan.closed_or_moved()
  }

  outcome = impact.assess(today, proposal)
  draw(proposal.title(today.network), today.network, outcome, closed_or_moved, View(area)).xml()
}

// Each caller turns this into XML, since that step ran slower when it was inlined here.
fn draw(
  title: Phrase,
  today: Network,
  impact: Impact,
  closed_or_moved: [Size],
  view: View,
) -> Html {
  after = impact.after
  fates = Fates(impact)
  marks = office_marks(today, after.network, closed_or_moved, view.area)
  legend = Legend(impact, has_former_regions: not closed_or_moved.is_empty())

  // Marks go over labels, so that no label can hide whether a site is open.
  var layers = draw_regions(after.network, view)
  layers += draw_former_regions(today, closed_or_moved, view)
  layers += draw_people(after, fates, view)
  layers += draw_labels(marks, view)
  layers += draw_marks(marks, view)
  layers += draw_residents(marks, after, fates, view)
  layers += legend.draw(view)

  page.svg(title, describe_worst_served(after), layers, legend.bottom(view))
}
