// Why four staircases make a region's exact outline.
part of regions

// ## From a quadrant to the map

spec fn along(sign: Int, length: Int) -> Int {
  if sign > 0 { length } else { -length }
}

spec fn Frame.mark(self, at: Sample) -> Mark {
  Mark {
    u: along(@direction.x, at.x - 8 * @origin.x),
    v: along(@direction.y, at.y - 8 * @origin.y),
  }
}

spec fn Frame.puts(self, spot: Spot, corner: Corner) -> Bool {
  corner.x == 2 * @origin.x + along(@direction.x, spot.u)
    and corner.y == 2 * @origin.y + along(@direction.y, spot.v)
}

spec fn are_steps(stairs: [Spot]) -> Bool {
  every i in 1..stairs.size { quadrant.is_step(stairs[i - 1], stairs[i]) }
}

spec fn spans(stairs: [Spot], mark: Mark) -> Int {
  if stairs.size > 0 and 4 * stairs[0].u < mark.u < 4 * stairs[stairs.size - 1].u { 1 } else { 0 }
}

// The path is the stairs on the map, running counterclockwise.
spec fn Frame.traces(self, path: [Corner], stairs: [Spot]) -> Bool {
  last = stairs.size - 1
  path.size == stairs.size
    and if last >= 0 and are_steps(stairs) {
      top = if @direction.x == @direction.y { last } else { 0 }
      shapes.has_sides(path)
        and @puts(stairs[0], path[top])
        and @puts(stairs[last], path[last - top])
        and every at: Sample {
          if at.is_clear() {
            shapes.passings(path, at)
              == 2 * quadrant.steps_over(stairs, @mark(at)) - spans(stairs, @mark(at))
          }
        }
    }
}

proof fn marks_are_clear(frame: Frame, at: Sample) {
  require at.is_clear()
  claim frame.mark(at).is_clear()
}

proof fn side_traces_step(frame: Frame, a: Spot, b: Spot, from: Corner, to: Corner, at: Sample) {
  require quadrant.is_step(a, b), frame.puts(a, from), frame.puts(b, to), at.is_clear()

  mark = frame.mark(at)
  turn = if quadrant.is_over(a, b, mark) { 1 } else if 4 * a.u < mark.u < 4 * b.u { -1 } else { 0 }
  claim shapes.passing(from, to, at)
    == if frame.direction.x == frame.direction.y { -turn } else { turn }
}

proof fn sides_trace_steps(frame: Frame, corners: [Corner], stairs: [Spot], at: Sample) {
  require corners.size == stairs.size, every i, spot in stairs { frame.puts(spot, corners[i]) }
  require are_steps(stairs), stairs.size > 0, at.is_clear()

  turns = 2 * quadrant.steps_over(stairs, frame.mark(at)) - spans(stairs, frame.mark(at))
  claim stairs[0].u <= stairs[stairs.size - 1].u
  claim shapes.passings(corners, at)
    == if frame.direction.x == frame.direction.y { -turns } else { turns }

  decreases stairs.size

  last = stairs.size - 1
  if last > 0 {
    sides_trace_steps(frame, corners[..last], stairs[..last], at)
    side_traces_step(frame, stairs[last - 1], stairs[last], corners[last - 1], corners[last], at)
  }
}

proof fn corners_trace_stairs(frame: Frame, corners: [Corner], stairs: [Spot]) {
  require corners.size == stairs.size, every i, spot in stairs { frame.puts(spot, corners[i]) }

  path = if frame.direction.x == frame.direction.y { corners.reversed() } else { corners }
  claim frame.traces(path, stairs)

  if stairs.size > 0 and are_steps(stairs) {
    prove every at: Sample {
      if at.is_clear() {
        shapes.passings(path, at)
          == 2 * quadrant.steps_over(stairs, frame.mark(at)) - spans(stairs, frame.mark(at))
      }
    } by {
      sides_trace_steps(frame, corners, stairs, at)
      shapes.passings_in_reverse(corners, at)
    }
  }
}

// The half turns of a path that's closed by way of `hub`.
spec fn sweep(hub: Corner, path: [Corner], at: Sample) -> Int {
  require path.size > 0

  shapes.passing(hub, path[0], at)
    + shapes.passings(path, at)
    + shapes.passing(path[path.size - 1], hub, at)
}

proof fn steps_span_what_is_behind(stairs: [Spot], row: Int, mark: Mark) {
  require are_steps(stairs), stairs.size > 0, every spot in stairs { spot.v >= row }
  require mark.is_clear(), mark.v < 4 * row
  claim stairs[0].u <= stairs[stairs.size - 1].u
  claim quadrant.steps_over(stairs, mark) == spans(stairs, mark)
  decreases stairs.size

  if stairs.size > 1 {
    steps_span_what_is_behind(stairs[..stairs.size - 1], row, mark)
  }
}

proof fn path_sweeps_our_ground(
  frame: Frame,
  hub: Corner,
  path: [Corner],
  stairs: [Spot],
  rivals: [Rival],
  window: Window,
  at: Sample,
) {
  require stairs.size > 0, quadrant.outlines(stairs, rivals, window), frame.traces(path, stairs)
  require frame.puts(window.near, hub), at.is_clear()

  mark = frame.mark(at)
  claim sweep(hub, path, at)
    == if window.has(mark) and quadrant.is_ours(mark, rivals) { 2 } else { 0 }

  marks_are_clear(frame, at)
  steps_span_what_is_behind(stairs, window.near.v, Mark { u: 1, v: 4 * window.near.v - 2 })
  if mark.v < 4 * window.near.v { steps_span_what_is_behind(stairs, window.near.v, mark) }
}

// ## From rivals to real trips

// The origin is the point of the area that's nearest to the site.
spec fn Frame.starts_nearest(self, site: Point, area: Area) -> Bool {
  @origin == area.closest_point(site)
}

spec fn Frame.describes(self, rival: Rival, network: Network, office: Int) -> Bool {
  network.is_open(office)
    and network.is_open(rival.office)
    and rival.office != office
    and rival.is_earlier == (rival.office < office)
    and rival.ahead.u
      == 2 * max(along(@direction.x, network.offices[rival.office].at.x - @origin.x), 0)
    and rival.ahead.v
      == 2 * max(along(@direction.y, network.offices[rival.office].at.y - @origin.y), 0)
    and rival.lead
      == distance(network.offices[rival.office].at, @origin)
        - distance(network.offices[office].at, @origin)
}

// These are the other open offices among the first `count`.
spec fn Frame.lists_rivals(
  self,
  rivals: [Rival],
  network: Network,
  office: Int,
  count: Int,
) -> Bool {
  (every rival in rivals { @describes(rival, network, office) }) and every other in 0..count {
    if other != office and network.is_open(other) {
      any rival in rivals { rival.office == other }
    }
  }
}

spec fn Frame.has(self, at: Sample) -> Bool { @mark(at).u >= 0 and @mark(at).v >= 0 }

proof fn lead_is_real(
  frame: Frame,
  rival: Rival,
  network: Network,
  office: Int,
  area: Area,
  at: Sample,
) {
  require frame.describes(rival, network, office),
    frame.starts_nearest(network.offices[office].at, area)
  require is_inside(area, at), frame.has(at)
  claim trip_from(network.offices[rival.office].at, at) - trip_from(network.offices[office].at, at)
    == 2 * rival.lead_at_mark(frame.mark(at))
}

proof fn ours_is_served(
  frame: Frame,
  rivals: [Rival],
  network: Network,
  office: Int,
  area: Area,
  at: Sample,
) {
  require network.is_open(office), frame.starts_nearest(network.offices[office].at, area)
  require frame.lists_rivals(rivals, network, office, network.offices.size)
  require is_inside(area, at), frame.has(at)
  claim quadrant.is_ours(frame.mark(at), rivals) == is_served(network, office, area, at)

  prove every rival in rivals {
    trip_from(network.offices[rival.office].at, at) - trip_from(network.offices[office].at, at)
      == 2 * rival.lead_at_mark(frame.mark(at))
  } by {
    // This is where a quadrant's picture of a rival meets the real distances.
    lead_is_real(frame, rival, network, office, area, at)
  }
}

// What these rivals leave of the quadrant, as far as `far`, is just what the office serves there.
spec fn Frame.is_bounded_by(
  self,
  takers: [Rival],
  far: Spot,
  network: Network,
  office: Int,
  area: Area,
) -> Bool {
  every at: Sample {
    ((Window { near: center, far }).has(@mark(at)) and quadrant.is_ours(@mark(at), takers))
      == (@has(at) and is_served(network, office, area, at))
  }
}

proof fn takers_bound_the_ground(
  frame: Frame,
  rivals: [Rival],
  takers: [Rival],
  far: Spot,
  network: Network,
  office: Int,
  area: Area,
) {
  require network.is_open(office), frame.starts_nearest(network.offices[office].at, area)
  require frame.lists_rivals(rivals, network, office, network.offices.size)

  limit = frame.limit(area)

  require 0 <= far.u <= limit.u, 0 <= far.v <= limit.v
  require every mark: Mark {
    if (Window { near: center, far: limit }).has(mark) and quadrant.is_ours(mark, rivals) {
      (Window { near: center, far }).has(mark)
    }
  }

  require every rival in takers { rivals.has(rival) }
  require every rival in rivals {
    if rival.takes_mark(far.mark()) { takers.has(rival) }
  }

  claim frame.is_bounded_by(takers, far, network, office, area)

  prove every at: Sample {
    ((Window { near: center, far }).has(frame.mark(at))
        and quadrant.is_ours(frame.mark(at), takers))
      == (frame.has(at) and is_served(network, office, area, at))
  } by {
    if frame.has(at) and is_inside(area, at) {
      ours_is_served(frame, rivals, network, office, area, at)
    }
  }
}

spec fn Quarter.is_exact(self, network: Network, office: Int, area: Area) -> Bool {
  quadrant.outlines(@stairs, @takers, Window { near: center, far: @reach })
    and @frame.is_bounded_by(@takers, @reach, network, office, area)
    and @frame.has_ties_with(@losers, network, office, area)
}

// An office that doesn't serve its nearest point of the area serves none of it.
proof fn no_ground_without_the_origin(
  network: Network,
  office: Int,
  area: Area,
  nearest: Int,
  origin: Point,
) {
  require 0 <= office < network.offices.size,
    origin == area.closest_point(network.offices[office].at)
  require network.serves(nearest, origin)
  claim if nearest != office {
    every at: Sample { not is_served(network, office, area, at) }
  }
}

// ## From four quarters to an outline

// The path runs from one axis of the quadrant to the other, around what the office serves there.
spec fn Frame.is_border(self, path: [Corner], network: Network, office: Int, area: Area) -> Bool {
  hub = Corner.of(@origin)
  last = path.size - 1
  top = if @direction.x == @direction.y { last } else { 0 }
  last >= 0
    and shapes.has_sides(path)
    and path[top].x == hub.x
    and path[last - top].y == hub.y
    and every at: Sample {
      if at.is_clear() {
        sweep(hub, path, at)
          == if @has(at) and is_served(network, office, area, at) { 2 } else { 0 }
      }
    }
}

proof fn quarter_has_border(
  quarter: Quarter,
  path: [Corner],
  network: Network,
  office: Int,
  area: Area,
) {
  stairs = if quarter.stairs.is_empty() { [center] } else { quarter.stairs }
  frame = quarter.frame

  require quarter.is_exact(network, office, area), frame.traces(path, stairs)

  claim frame.is_border(path, network, office, area)

  window = Window { near: center, far: quarter.reach }
  prove every at: Sample {
    if at.is_clear() {
      sweep(Corner.of(frame.origin), path, at)
        == if frame.has(at) and is_served(network, office, area, at) { 2 } else { 0 }
    }
  } by {
    path_sweeps_our_ground(frame, Corner.of(frame.origin), path, stairs, quarter.takers, window, at)
  }
}

// A side along an axis can go by way of the hub.
proof fn by_way_of_hub(a: Corner, hub: Corner, b: Corner, at: Sample) {
  require a.x == hub.x == b.x or a.y == hub.y == b.y
  claim shapes.passing(a, b, at) == shapes.passing(a, hub, at) + shapes.passing(hub, b, at)
}

spec fn meet_on_axis(a: [Corner], hub: Corner, b: [Corner]) -> Bool {
  a.size > 0
    and b.size > 0
    and (a[a.size - 1].x == hub.x == b[0].x or a[a.size - 1].y == hub.y == b[0].y)
}

proof fn sweeps_add_up(a: [Corner], hub: Corner, b: [Corner], at: Sample) {
  require meet_on_axis(a, hub, b)
  claim sweep(hub, a + b, at) == sweep(hub, a, at) + sweep(hub, b, at)
}

proof fn sweeps_make_a_ring(a: [Corner], b: [Corner], c: [Corner], d: [Corner], hub: Corner) {
  require meet_on_axis(a, hub, b),
    meet_on_axis(b, hub, c),
    meet_on_axis(c, hub, d),
    meet_on_axis(d, hub, a)
  require shapes.has_sides(a), shapes.has_sides(b), shapes.has_sides(c), shapes.has_sides(d)
  claim is_ring(a + b + c + d)
  claim every at: Sample {
    half_turns(a + b + c + d, at)
      == sweep(hub, a, at) + sweep(hub, b, at) + sweep(hub, c, at) + sweep(hub, d, at)
  } by {
    sweeps_add_up(a, hub, b, at)
    sweeps_add_up(a + b, hub, c, at)
    sweeps_add_up(a + b + c, hub, d, at)
    by_way_of_hub(d[d.size - 1], hub, a[0], at)
  }

  prove shapes.has_sides(a + b)
  prove shapes.has_sides(a + b + c)
}

proof fn borders_make_the_outline(
  quarters: [Quarter],
  borders: [List<Corner>],
  origin: Point,
  network: Network,
  office: Int,
  area: Area,
) {
  require quarters.size == 4, borders.size == 4
  require every i, quarter in quarters {
    quarter.frame == Frame { origin, direction: Direction.all[i] }
      and quarter.is_exact(network, office, area)
      and quarter.frame.traces(
        borders[i],
        if quarter.stairs.is_empty() { [center] } else { quarter.stairs },
      )
  }

  ring = borders[0] + borders[1] + borders[2] + borders[3]
  claim is_ring(ring)
  claim every at: Sample {
    if at.is_clear() {
      half_turns(ring, at) == if is_served(network, office, area, at) { 2 } else { 0 }
    }
  }

  quarter_has_border(quarters[0], borders[0], network, office, area)
  quarter_has_border(quarters[1], borders[1], network, office, area)
  quarter_has_border(quarters[2], borders[2], network, office, area)
  quarter_has_border(quarters[3], borders[3], network, office, area)
  sweeps_make_a_ring(borders[0], borders[1], borders[2], borders[3], Corner.of(origin))
}

// ## From the outlines to the whole area

// The first listed of the nearest open offices among the first `count`, or -1 if none is open.
spec fn nearest_among(network: Network, count: Int, at: Sample) -> Int {
  require 0 <= count <= network.offices.size
  claim result == -1 or (result < count and network.is_open(result))
  claim every other in 0..count {
    if network.is_open(other) {
      result >= 0 and {
        trip = trip_from(network.offices[result].at, at)
        other_trip = trip_from(network.offices[other].at, at)
        if other < result { trip < other_trip } else { trip <= other_trip }
      }
    }
  }

  if count == 0 { return -1 }
  (best, last) = (nearest_among(network, count - 1, at), count - 1)
  if not network.is_open(last) { return best }
  if best < 0 or trip_from(network.offices[last].at, at) < trip_from(network.offices[best].at, at) {
    last
  } else {
    best
  }
}

proof fn one_office_serves(network: Network, area: Area, at: Sample) {
  nearest = nearest_among(network, network.offices.size, at)
  claim network.is_open(nearest)
  claim every office in 0..network.offices.size {
    is_served(network, office, area, at) == (is_inside(area, at) and office == nearest)
  }
}

proof fn each_is_listed_once(network: Network, count: Int, office: Int) {
  require count >= 0, network.is_open(office)
  claim range_list(0, count).filter(other => network.is_open(other)).count(other => other == office)
    == if office < count { 1 } else { 0 }
  decreases count

  if count > 0 { each_is_listed_once(network, count - 1, office) }
}

proof fn exact_regions_cover_once(all: [Region], network: Network, area: Area) {
  offices = all.map(each => Int(each.office))

  require offices == range_list(0, network.offices.size).filter(office => network.is_open(office))
  require every each in all { each.has_exact_outline(network, area) }

  claim covers_once(all, area)

  prove every at: Sample {
    if at.is_clear() {
      all.count(each => each.encloses(at)) == if is_inside(area, at) { 1 } else { 0 }
    }
  } by {
    nearest = nearest_among(network, network.offices.size, at)
    one_office_serves(network, area, at)
    each_is_listed_once(network, network.offices.size, nearest)

    prove all.count(each => each.office == nearest) == offices.count(other => other == nearest)
  }
}
