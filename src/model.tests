// A slow model of the spec, which really removes a closed office and works everything out afresh.
// It says what each command should print. Apart from the regions' shapes, it shares none of the
// program's logic, so that a slip can't change both.
import server/scenarios { run_command, write_file }
import ./fixtures { Small, network_at }
import ./grid { Area, Coordinate }
import ./regions { Region }
import ./shapes { Corner }
import ./viewer { Kind }

pub data Site { name: Text, x: Int, y: Int }
pub data Home { x: Int, y: Int, people: Int }

fn blocks(site: Site, home: Home) -> Int { (site.x - home.x).abs() + (site.y - home.y).abs() }

fn chosen(sites: [Site], home: Home) -> Site {
  sites.first_where(site => sites.all(other => blocks(site, home) <= blocks(other, home)))
    else panic("some office is nearest")
}

fn served(sites: [Site], name: Str, homes: [Home]) -> Int {
  homes.filter(home => chosen(sites, home).name == name).sum(home => home.people)
}

fn trip(sites: [Site], home: Home) -> Int { blocks(chosen(sites, home), home) }

fn headcount(homes: [Home]) -> Int { homes.sum(home => home.people) }

fn travel(sites: [Site], homes: [Home]) -> Int {
  homes.sum(home => home.people * trip(sites, home))
}

// The tests generate these.
pub type Positions = List<(Small, Small)> where it.size >= 2
pub type Change = close(u8) | open(Small, Small) | plan(Steps)
pub type Step = close(u8) | move(u8, Small, Small) | stay(u8) | open(Small, Small)
pub type Steps = List<Step> where it.size >= 1
pub type Rows = List<(Small, Small, u8)>

// A small world with one proposal, and the offices that it would leave.
pub data World {
  sites: List<Site>,
  rows: Rows,  // These are as in the file, where a point may be empty or repeated.
  homes: List<Home>,
  option: Text,
  title: Text,
  after: List<Site>,
  plan: Map<Text, PlanLine>,  // By office, in the file's order. It's empty for other proposals.
}

// A row of a plan's file, and what the report's table should say of it.
pub data PlanLine { row: Text, change: Text }

// Edits the list by hand, a step at a time. A step that the plan's file couldn't have is left out.
fn follow(sites: [Site], steps: [Step], edit plan: Map<Text, PlanLine>) -> List<Site> {
  var after = copy sites
  for i, step in steps {
    site = match step {
      :close(choice) | :stay(choice) => sites[Int(choice) % sites.size]
      :move(choice, x, y) => Site { name: sites[Int(choice) % sites.size].name, x, y }
      :open(x, y) => Site { name: "N{steps.size - i}", x, y }
    }

    Site { name, x, y } = site
    if plan.has(name) { continue }
    plan[name] = match step {
      :close(_) => {
        after.retain(other => other.name != name)
        PlanLine { row: "close,{name},,", change: "closes" }
      }
      :move(_, _, _) | :stay(_) => {
        after = after.map(other => if other.name == name { site } else { other })
        PlanLine { row: "move,{name},{x},{y}", change: "moves to ({x}, {y})" }
      }
      :open(_, _) => {
        after.push(site)
        PlanLine { row: "open,{name},{x},{y}", change: "opens at ({x}, {y})" }
      }
    }
  }

  // A plan that leaves no office is refused, so this one goes on to replace them all.
  if after.is_empty() { follow([], [:open(1, 2)], edit plan) } else { after }
}

pub fn World.new(positions: [(Small, Small)], rows: Rows, change: Change) -> World {
  sites =
    List.filled_by(positions.size, i => Site { name: "O{i}", x: positions[i].0, y: positions[i].1 })
  var people = Map<(Small, Small), Int>()
  for (x, y, count) in rows {
    if count > 0 { people.get_or_insert((x, y), 0) += count }
  }

  homes = people.map((at, count) => Home { x: at.0, y: at.1, people: count })
  var plan = Map<Text, PlanLine>()
  (option, title, after) = match change {
    :close(choice) => {
      name = sites[Int(choice) % sites.size].name
      ("--close {name}", "Close {name}", sites.filter(site => site.name != name))
    }
    :open(x, y) =>
      ("--open New,{x},{y}", "Open New at ({x}, {y})", sites + [Site { name: "New", x, y }])
    :plan(steps) => ("--plan plan", "Plan plan", follow(sites, steps, edit plan))
  }

  World { sites, rows, homes, option, title, after, plan }
}

fn World.is_reassigned(self, home: Home) -> Bool {
  chosen(@sites, home).name != chosen(@after, home).name
}

fn World.extra(self, home: Home) -> Int { trip(@after, home) - trip(@sites, home) }

// The area isn't square or centered, so that swapping x and y would show.
const world_area = Area { west: -4, south: -5, east: 6, north: 4 }

// Runs the real program on this world's files. Call it inside `with_tool`.
pub fn World.run(self, command: Str) -> Text {
  write_file(
    "offices",
    "name,x,y\n" + @sites.map(site => "{site.name},{site.x},{site.y}\n").join(""),
  )
  write_file("people", "x,y,people\n" + @rows.map(((x, y, count)) => "{x},{y},{count}\n").join(""))
  write_file("plan", "action,name,x,y\n" + @plan.map((_, line) => "{line.row}\n").join(""))
  outcome = run_command("{command} --area {world_area} {@option}")
  expect outcome.exit_code == 0
  outcome.stdout
}

// What `report` prints.

fn crowd(count: Int) -> Text {
  match count {
    0 => "nobody"
    1 => "1 person"
    else => "{count.with_commas()} people"
  }
}

fn mean(total: Int, count: Int) -> Text {
  if count == 0 { return "-" }
  hundredths = (200 * total.abs() + count) / (2 * count)
  "{if total < 0 and hundredths > 0 { "-" } else { "" }}{hundredths / 100}.{(hundredths % 100).zero_pad(2)}"
}

fn worst_home(sites: [Site], homes: [Home]) -> Home? {
  homes.first_where(home => homes.all(other => trip(sites, other) <= trip(sites, home)))
}

fn worst_served_line(sites: [Site], homes: [Home]) -> Text {
  worst = worst_home(sites, homes) else return "Worst served: nobody lives in the area"
  "Worst served: {crowd(worst.people)} at ({worst.x}, {worst.y}), "
    + "{trip(sites, worst)} from {chosen(sites, worst).name}"
}

fn World.hardest_hit_lines(self) -> List<Text> {
  World { sites, homes, after, .. } = self
  farther = homes.filter(home => trip(after, home) > trip(sites, home))
  home = worst_home(after, farther) else return []
  [
    "Hardest hit: {crowd(home.people)} at ({home.x}, {home.y}), "
      + "{trip(after, home)} from {chosen(after, home).name}, up from {trip(sites, home)}",
  ]
}

// What each office's count is shown as, by the largest remainder method: all are rounded down, and
// the total's spare multiples go to those who lost the most.
fn apportioned(counts: [Int], total: Int, multiple: Int) -> List<Int> {
  var shown = counts.map(count => count / multiple * multiple)
  while shown.sum() < total {
    losses = List.filled_by(counts.size, i => counts[i] - shown[i])
    first = losses.find_where(loss => losses.all(other => other <= loss))
      else panic("some loss is the largest")
    shown[first] += multiple
  }

  shown
}

pub fn World.lines_for_today(self, round: Int?) -> List<Text> {
  World { sites, homes, .. } = self
  var lines: List<Text> = [
    "Today",
    worst_served_line(sites, homes),
    "",
    "Office Position People Average trip",
  ]
  multiple = round else 1
  total = (headcount(homes) + multiple / 2) / multiple * multiple
  shown = apportioned(sites.map(site => served(sites, site.name, homes)), total, multiple)
  for i, site in sites {
    own = homes.filter(home => chosen(sites, home) == site)
    average = mean(travel(sites, own), headcount(own))
    lines.push("{site.name} ({site.x}, {site.y}) {shown[i]} {average}")
  }

  lines.push("Total {total} {mean(travel(sites, homes), headcount(homes))}")
  if round is not none { lines.push("People are rounded to multiples of {multiple}.") }
  lines
}

pub fn World.lines_for_plan(self) -> List<Text> {
  World { sites, homes, after, .. } = self
  reassigned = homes.filter(home => @is_reassigned(home))
  staying = homes.filter(home => not @is_reassigned(home) and @extra(home) != 0)
  var lines: List<Text> = [
    @title,
    "Reassigned: {crowd(headcount(reassigned))}",
    "Same office, different trip: {crowd(headcount(staying))}",
    "Traveling farther: {crowd(headcount(homes.filter(home => @extra(home) > 0)))}",
    "Traveling less: {crowd(headcount(homes.filter(home => @extra(home) < 0)))}",
  ]

  affected = reassigned + staying
  if not affected.is_empty() {
    extra = travel(after, homes) - travel(sites, homes)
    extras = affected.map(home => @extra(home)).sorted()
    lines.push(
      "Extra travel: {extra} in all, {mean(extra, headcount(affected))} on average, "
        + "{extras[0]} to {extras[extras.size - 1]} each"
    )
  }

  lines += @hardest_hit_lines()
  lines += [
    worst_served_line(after, homes),
    "",
    "Office Change Serves today Gains Loses Would serve",
  ]
  for name in Set.of((sites + after).map(site => site.name)) {
    (gains, losses) = (served(after, name, reassigned), served(sites, name, reassigned))
    if not @plan.has(name) and gains + losses == 0 { continue }
    lines.push(
      "{name} {@plan.get(name)?.change else ""} {served(sites, name, homes)} {gains} {losses} "
        + "{served(after, name, homes)}"
    )
  }

  lines
}

pub fn World.lines_for_proposal(self) -> List<Text> {
  if not @plan.is_empty() { return @lines_for_plan() }

  World { sites, homes, after, .. } = self
  moved = homes.filter(home => chosen(sites, home) != chosen(after, home))
  if moved.is_empty() {
    return [@title, "Reassigned: nobody", worst_served_line(after, homes)]
  }

  extra = travel(after, homes) - travel(sites, homes)
  extras = moved.map(home => trip(after, home) - trip(sites, home)).sorted()
  farther = homes.filter(home => trip(after, home) > trip(sites, home))
  heading = if after.size < sites.size { "To" } else { "From" }
  var lines: List<Text> = [
    @title,
    "Reassigned: {crowd(headcount(moved))}",
    "Traveling farther: {crowd(headcount(farther))}",
    "Extra travel: {extra} in all, {mean(extra, headcount(moved))} on average, "
      + "{extras[0]} to {extras[extras.size - 1]} each",
  ]

  lines += @hardest_hit_lines() + [
    worst_served_line(after, homes),
    "",
    "{heading} People Extra travel Serves today Would serve",
  ]

  for site in sites.filter(site => after.has(site)) {
    own = moved.filter(home => chosen(sites, home) == site or chosen(after, home) == site)
    if own.is_empty() { continue }
    lines.push(
      "{site.name} {headcount(own)} {travel(after, own) - travel(sites, own)} "
        + "{served(sites, site.name, homes)} {served(after, site.name, homes)}"
    )
  }

  lines
}

// What `moves` prints.

// The rows below the header, without the proposal's title.
pub fn World.rows_for_moves(self) -> List<Text> {
  var rows = List<Text>()
  for home in @homes {
    (from, to) = (chosen(@sites, home), chosen(@after, home))
    (before, after) = (blocks(from, home), blocks(to, home))
    if from.name == to.name and before == after { continue }
    rows.push(
      "{home.x},{home.y},{home.people},{from.name},{to.name},{before},{after},{after - before}"
    )
  }

  rows
}

// What `regions` prints.

// The regions that these offices would have by themselves, with no proposal in sight.
pub fn regions_of(sites: [Site]) -> List<Region> {
  regions.regions(
    network_at(sites.map(site => (Coordinate(site.x), Coordinate(site.y)))),
    world_area,
  )
}

fn names(sites: [Site], listed: [Size]) -> Text { listed.map(i => sites[i].name).join("; ") }

fn in_units(corners: [Corner]) -> Text {
  corners.map(corner => "{F64(corner.x) / 2.0} {F64(corner.y) / 2.0}").join(", ")
}

fn area_and_wkt(polygon: shapes.Polygon?) -> Text {
  shape = polygon else return "0|POLYGON EMPTY"
  area = F64(Int(shape.eighths())) / 8.0
  "{area}|POLYGON (({in_units(shape.corners)}, {in_units(shape.corners[..1])}))"
}

// The rows below the header, with "|" between their cells.
pub fn World.rows_for_regions(self) -> List<Text> {
  var rows = List<Text>()
  for region in regions_of(@after) {
    name = @after[region.office].name
    rows.push("region|{name}||{area_and_wkt(region.outline)}")
    for tie in region.ties {
      rows.push("tie|{name}|{names(@after, tie.others)}|{area_and_wkt(tie.outline)}")
    }

    for spur in region.spurs {
      (kind, ends) = if spur.from == spur.to {
        ("POINT", in_units([spur.from]))
      } else {
        ("LINESTRING", in_units([spur.from, spur.to]))
      }

      rows.push("spur|{name}||0|{kind} ({ends})")
    }
  }

  rows
}

// What `map` draws.

// A shape on the map. The model gives the color only of a dot.
pub data Figure { kind: Kind, position: Text, hover: Text = "", color: Text = "" }

pub fn World.headings_for_map(self) -> List<Text> { [@title, worst_served_line(@after, @homes)] }

// One unit is 96 pixels, and the north-west corner is at (40, 90).
fn in_pixels(corners: [Corner]) -> Text {
  corners.map(corner => "{40 + 48 * (corner.x + 8)},{90 + 48 * (8 - corner.y)}").join(" ")
}

fn pixel(x: Int, y: Int) -> Text { in_pixels([Corner { x: 2 * x, y: 2 * y }]) }

fn World.figures_for_ground(self) -> List<Figure> {
  var ground = List<Figure>(), spurs = List<Figure>()
  for region in regions_of(@after) {
    name = @after[region.office].name
    if region.outline is some(outline) {
      ground.push(Figure { kind: :region, position: in_pixels(outline.corners), hover: name })
    }

    for tie in region.ties {
      hover = "{name}, tied with {names(@after, tie.others)}"
      ground.push(Figure { kind: :tie, position: in_pixels(tie.outline.corners), hover })
    }

    for spur in region.spurs {
      spurs.push(Figure { kind: :spur, position: in_pixels([spur.from, spur.to]), hover: name })
    }
  }

  closed_or_moved = regions_of(@sites).filter(region => {
    not @after.has(@sites[region.office]) or @plan.has(@sites[region.office].name)
  })

  outlines = closed_or_moved.filter_map(region => region.outline)
  former =
    outlines.map(outline => Figure { kind: :former_region, position: in_pixels(outline.corners) })
  ground + spurs + former
}

fn World.homes_bottom_first(self) -> List<Home> {
  @homes.sorted_by(home => (@is_reassigned(home) or @extra(home) != 0, @extra(home) > 0))
}

fn World.dot(self, home: Home) -> Figure {
  color: Text = match @extra(home).sign() {
    1 => "#d1352b"
    -1 => "#1568c4"
    else => if @is_reassigned(home) { "#9a6a00" } else { "#5b6570" }
  }

  Figure { kind: :dot, position: pixel(home.x, home.y), color }
}

fn World.figures_for_people(self) -> List<Figure> {
  World { homes, after, .. } = self
  var figures = List<Figure>()
  for home in @homes_bottom_first() {
    (office, length) = (chosen(after, home), trip(after, home))
    hover = "{crowd(home.people)} at ({home.x}, {home.y}), {length} from {office.name}"
    figures.push(Figure { ..@dot(home), hover })
  }

  if worst_home(after, homes) is some(worst) {
    figures.push(Figure { kind: :ring, position: pixel(worst.x, worst.y) })
  }

  figures
}

pub fn World.label(self, site: Site) -> Text {
  if @after.has(site) {
    site.name
  } else if @after.any(other => other.name == site.name) {
    "{site.name} (moved)"
  } else {
    "{site.name} (closed)"
  }
}

fn World.is_in_proposal(self, site: Site) -> Bool {
  @plan.has(site.name) or not (@sites.has(site) and @after.has(site))
}

fn World.is_crowded(self) -> Bool { @sites.size > 60 }

pub fn World.has_label(self, site: Site) -> Bool { not @is_crowded() or @is_in_proposal(site) }

// Every site that has an office, today or afterward, from the bottom mark to the top.
pub fn World.marked_sites(self) -> List<Site> {
  (@sites + @after.filter(site => not @sites.has(site))).sorted_by(site => {
    (
      @after.any(open => (open.x, open.y) == (site.x, site.y)),
      @is_crowded() and @is_in_proposal(site),
    )
  })
}

// All of the map's shapes, from the bottom to the top.
pub fn World.figures_for_map(self) -> List<Figure> {
  var figures = @figures_for_ground() + @figures_for_people()
  all = @marked_sites()
  for site in all {
    here = all.filter(other => (other.x, other.y) == (site.x, site.y))
    covered = if here.last() == site { here[..here.size - 1] } else { here[..0] }
    hover = ([site] + covered).map(named => @label(named)).join("\n")
    figures.push(Figure { kind: :mark, position: pixel(site.x, site.y), hover })
  }

  for home in @homes_bottom_first() {
    if all.any(site => blocks(site, home) == 0) { figures.push(@dot(home)) }
  }

  figures
}
