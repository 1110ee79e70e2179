// The `map` command. The rules that keep a map readable are tested in picture.tests.
import server/scenarios { CommandResult, run_command, write_file }
import ../main {
  edge_inputs, inner_inputs, refused, with_edge_offices, with_inner_offices, with_tool,
}
import ../model { Change, Figure, Positions, Rows, World, regions_of }
import ../viewer { Shape, look_at }
import ./regions { expect_regions }

test "map draws today or one proposal" with scenarios {
  with_edge_offices(() => {
    today = look_at(run_command("map {edge_inputs}").stdout)
    expect today.headings[0].text == "Today"
    expect today.all(:dot).any(dot => dot.hover == "3,000 people at (9, 0), 1 from Mid")
    closure = look_at(run_command("map {edge_inputs} --close Mid").stdout)
    expect closure.headings[0].text == "Close Mid"
    expect run_command("map {edge_inputs} --close Mid --open New,1,1")
      == refused("this command shows one proposal at a time")
  })
}

const plan_map: Str = embed "plan_map.svg"

test "a plan's map is drawn to the byte" with scenarios {
  with_inner_offices(() => {
    write_file("population.csv", "x,y,people\n2,5,1250\n7,5,5000\n18,5,1250\n")
    write_file("plan.csv", "action,name,x,y\nclose,East,,\nmove,Center,7,7\nopen,Harbor,24,7\n")
    expect run_command("map {inner_inputs} --plan plan.csv") == CommandResult { stdout: plan_map }
  })
}

// Whole maps, compared with the model.

fn as_figure(shape: Shape) -> Figure {
  color = if shape.kind is :dot { shape.color } else { "" }
  Figure { kind: shape.kind, position: shape.position(), hover: shape.hover, color }
}

fn expect_map(world: World) {
  with_tool(() => {
    sight = look_at(world.run("map offices people"))
    expect sight.headings.map(heading => heading.text) == world.headings_for_map()
    expect sight.shapes.map(as_figure) == world.figures_for_map()

    // Sites are 96 pixels apart, so a label has room unless offices share one on its row.
    sites = world.marked_sites()
    shown = sight.label_texts()
    expect shown.all(text => sites.any(site => world.label(site) == text))
    for site in sites {
      row = sites.filter(other => other.y == site.y and world.has_label(other))
      if not world.has_label(site) {
        expect not shown.has(world.label(site))
      } else if Set.of(row.map(other => other.x)).size == row.size {
        expect shown.has(world.label(site))
      }
    }
  })
}

test "the map shows the regions, people and offices as a proposal would leave them" (
  positions: Positions,
  rows: Rows,
  change: Change,
) with scenarios {
  expect_map(World(positions, rows, change))
}

test "an office's four spurs are all listed and drawn" with scenarios {
  world = World([(0, 0), (1, 1), (1, -1), (-1, 1)], [], :open(-1, -1))
  expect regions_of(world.after)[0].spurs.size == 4
  if each(true, false) { expect_regions(world) } else { expect_map(world) }
}
