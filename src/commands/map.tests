// The `map` command. The rules that keep a map readable are tested in picture.tests.
import server/scenarios { CommandResult, run_command, write_file }
import ../main {
  edge_inputs, inner_inputs, refused, with_edge_offices, with_inner_offices, with_tool,
}
import ../model { Change, Positions, Rows, World, regions_of }
import ../viewer { look_at }
import ./regions { expect_regions }

test "map draws today or one proposal" with scenarios {
  with_edge_offices(() => {
    today = run_command("map {edge_inputs}").stdout
    expect today.contains(">Today</text>")
    expect today.contains("<title>3,000 people at (9, 0), 1 from Mid</title>")
    expect run_command("map {edge_inputs} --close Mid").stdout.contains(">Close Mid</text>")
    expect run_command("map {edge_inputs} --close Mid --open New,1,1")
      == refused("this command shows one proposal at a time")
  })
}

const plan_map: Str = embed "plan_map.svg"

test "a plan's map is drawn to the byte" with scenarios {
  with_inner_offices(() => {
    write_file("population.csv", "x,y,people\n2,5,1250\n7,5,5000\n18,5,1250\n")
    write_file("plan.csv", "action,name,x,y\nclose,East,,\nmove,Center,7,7\nopen,Harbor,24,7\n")
    expect run_command("map {inner_inputs} --plan plan.csv") == CommandResult { stdout: plan_map }
  })
}

// Whole maps, compared with the model.

fn attribute(tag: Str, name: Str) -> Text {
  rest = tag.cut_text(" {name}='").1 else panic("the tag has that attribute")
  rest.cut('\'').0
}

// Each heading, shape and hover text on a map, in order, as far as the legend.
fn marks(svg: Str) -> List<Text> {
  drawing = svg.cut_text("<g transform='translate(49 ").0.replace("\"", "'")
  var found = List<Text>()
  for tag in drawing.split('<') {
    if tag.starts_with("polygon") {
      kind = if tag.contains("#hatch") {
        "tie"
      } else if tag.contains("dash") {
        "former"
      } else {
        "region"
      }

      found.push("{kind} {attribute(tag, "points")}")
    } else if tag.starts_with("line") and attribute(tag, "stroke-width") == "4" {
      found.push(
        "spur {attribute(tag, "x1")},{attribute(tag, "y1")} {attribute(tag, "x2")},{attribute(tag, "y2")}"
      )
    } else if tag.starts_with("circle") {
      found.push("circle {attribute(tag, "cx")},{attribute(tag, "cy")} {attribute(tag, "fill")}")
    } else if tag.starts_with("g transform") {
      found.push("office {attribute(tag, "transform")}")
    } else if tag.starts_with("title") or (tag.starts_with("text") and not tag.contains("anchor")) {
      found.push(tag.cut('>').1 else "")
    }
  }

  found
}

fn expect_map(world: World) {
  with_tool(() => {
    svg = world.run("map offices people")
    expect marks(svg) == world.marks_for_map()

    // Sites are 96 pixels apart, so a label has room unless offices share one on its row.
    sites = world.marked_sites()
    shown = look_at(svg).label_texts()
    expect shown.all(text => sites.any(site => world.label(site) == text))
    for site in sites {
      row = sites.filter(other => other.y == site.y and world.has_label(other))
      if not world.has_label(site) {
        expect not shown.has(world.label(site))
      } else if Set.of(row.map(other => other.x)).size == row.size {
        expect shown.has(world.label(site))
      }
    }
  })
}

test "the map shows the regions, people and offices as a proposal would leave them" (
  positions: Positions,
  rows: Rows,
  change: Change,
) with scenarios {
  expect_map(World(positions, rows, change))
}

test "an office's four spurs are all listed and drawn" with scenarios {
  world = World([(0, 0), (1, 1), (1, -1), (-1, 1)], [], :open(-1, -1))
  expect regions_of(world.after)[0].spurs.size == 4
  if each(true, false) { expect_regions(world) } else { expect_map(world) }
}
