// One quarter of an office's region.
//
// Positions are (u, v): how many half units they lie out from an origin, along each axis of the
// quadrant. The office is at the origin or behind it, so each step outward adds to its distance. A
// step adds to a rival's distance too, except while it brings us nearer to the rival's column or
// row. So each rival takes a far corner of the quadrant, whose tip is cut off at 45 degrees, and
// the office keeps a staircase of level, upright and sloping steps.

part proofs/quadrant

pub data Spot { u: Int, v: Int }

// A position in eighths of a unit, at which a claim looks at the quadrant.
pub spec data Mark { u: Int, v: Int }

// It's on no line that a border could run along.
pub spec fn Mark.is_clear(self) -> Bool { @u % 4 != 0 and @v % 4 != 0 and (@u + @v) % 4 != 0 }

pub spec fn Spot.mark(self) -> Mark { Mark { u: 4 * @u, v: 4 * @v } }

// A rectangle in the quadrant.
pub data Window { near: Spot, far: Spot }

pub spec fn Window.has(self, mark: Mark) -> Bool {
  4 * @near.u <= mark.u <= 4 * @far.u and 4 * @near.v <= mark.v <= 4 * @far.v
}

pub const center = Spot { u: 0, v: 0 }

// Another office, as it looks from this quadrant.
pub data Rival {
  office: Size,
  is_earlier: Bool,  // It's listed first, so it wins ties.
  lead: Int,         // How much farther it is from the origin than our office is, in whole units.
  ahead: Spot,       // How far out its column and its row are, or 0 for one that's behind.
}

// Each half unit toward the rival takes a whole unit off its lead.
pub fn Rival.lead_at(self, spot: Spot) -> Int {
  @lead - min(spot.u, @ahead.u) - min(spot.v, @ahead.v)
}

pub fn Rival.takes(self, spot: Spot) -> Bool {
  @lead_at(spot) < 0 or (@is_earlier and @lead_at(spot) == 0)
}

// The same two for a mark, with the lead in quarters of a unit.
pub spec fn Rival.lead_at_mark(self, mark: Mark) -> Int {
  4 * @lead - min(mark.u, 4 * @ahead.u) - min(mark.v, 4 * @ahead.v)
}

pub spec fn Rival.takes_mark(self, mark: Mark) -> Bool {
  @lead_at_mark(mark) < 0 or (@is_earlier and @lead_at_mark(mark) == 0)
}

pub spec fn is_ours(mark: Mark, rivals: [Rival]) -> Bool {
  every rival in rivals { not rival.takes_mark(mark) }
}

// Our office wins a whole area of ties with this rival: everything from `ahead` outward.
pub fn Rival.loses_ties(self) -> Bool { not @is_earlier and @lead_at(@ahead) == 0 }

// The u at which the rival's ground begins. Its edge slopes from there to the rival's column.
fn Rival.slope_start(self) -> Int { @lead - @ahead.v }

// How far our office's ground goes along each axis, if the quadrant ends at `limit`. None of it
// lies beyond that in either direction.
pub fn reach(rivals: [Rival], limit: Spot) -> Spot {
  proved require limit.u >= 0, limit.v >= 0, is_ours(center.mark(), rivals)
  proved require every rival in rivals { rival.ahead.u >= 0 and rival.ahead.v >= 0 }
  claim 0 <= result.u <= limit.u and 0 <= result.v <= limit.v
  claim every mark: Mark {
    if (Window { near: center, far: limit }).has(mark) and is_ours(mark, rivals) {
      (Window { near: center, far: result }).has(mark)
    }
  }

  var far = limit
  for rival in rivals {
    if rival.takes(Spot { u: far.u, v: 0 }) { far.u = rival.lead }
    if rival.takes(Spot { u: 0, v: far.v }) { far.v = rival.lead }
  }

  far
}

// The step is upright, or leads outward on the level or down a slope of 45 degrees.
pub spec fn is_step(a: Spot, b: Spot) -> Bool {
  a.u == b.u or (a.u < b.u and (a.v == b.v or a.u + a.v == b.u + b.v))
}

// It goes by steps from the window's near column to its near row, and never below that.
pub spec fn is_flight(stairs: [Spot], near: Spot) -> Bool {
  (every i in 1..stairs.size { is_step(stairs[i - 1], stairs[i]) })
    and (every spot in stairs { spot.v >= near.v })
    and (stairs.size == 0 or (stairs[0].u == near.u and stairs[stairs.size - 1].v == near.v))
}

pub spec fn is_over(a: Spot, b: Spot, mark: Mark) -> Bool {
  4 * a.u < mark.u < 4 * b.u and mark.v < 4 * a.v and mark.u + mark.v < 4 * (b.u + b.v)
}

pub spec fn steps_over(stairs: [Spot], mark: Mark) -> Int {
  last = stairs.size - 1
  if last < 1 { return 0 }
  steps_over(stairs[..last], mark)
    + if is_over(stairs[last - 1], stairs[last], mark) { 1 } else { 0 }
}

// Beyond the window's near row, one step passes over each bit of our ground in the window, and none
// passes over anything else.
pub spec fn outlines(stairs: [Spot], rivals: [Rival], window: Window) -> Bool {
  is_flight(stairs, window.near) and every mark: Mark {
    if mark.is_clear() and mark.v > 4 * window.near.v {
      steps_over(stairs, mark) == if window.has(mark) and is_ours(mark, rivals) { 1 } else { 0 }
    }
  }
}

// Each rival takes some of the quadrant.
pub spec fn are_takers(rivals: [Rival]) -> Bool {
  every rival in rivals { rival.takes_mark(rival.ahead.mark()) }
}

// The edge of our office's ground in a window, from the window's near column down to its near row.
// It's empty if the office has no area there.
pub fn staircase(rivals: [Rival], window: Window) -> List<Spot> {
  proved require are_takers(rivals), window.near.u <= window.far.u
  claim outlines(result, rivals, window)

  Window { near, far } = window
  var stairs = List<Spot>()
  columns = cuts(rivals.flat_map(rival => [rival.slope_start(), rival.ahead.u]), near.u, far.u)
  for i in 1..columns.size {
    invariant follows_edge(stairs, columns[i - 1], rivals, window)

    left = columns[i - 1]
    ceiling = ceiling_after(left, rivals, far)
    if ceiling.height(left) <= near.v { break }

    right = min(columns[i], ceiling.diagonal - near.v)
    knee = (ceiling.diagonal - ceiling.level).clamp(left, right)
    spec earlier = stairs
    for u in [left, knee, right] { stairs.push(Spot { u, v: ceiling.height(u) }) }
    proof column_follows_edge(earlier, stairs, left, columns[i], ceiling, rivals, window)
  }

  spec top = stairs
  if stairs.last() is some(foot) { stairs.push(Spot { u: foot.u, v: near.v }) }
  proof edge_outlines_our_ground(top, stairs, rivals, window)
  stairs
}

// `low`, the positions that lie between, and `high`, in order and once each.
fn cuts(positions: [Int], low: Int, high: Int) -> List<Int> {
  proved require low <= high
  claim result.size > 0 and result[0] == low and result[result.size - 1] == high
  claim every i in 1..result.size {
    low <= result[i - 1] < result[i] <= high
      and every position in positions { position <= result[i - 1] or result[i] <= position }
  }

  var all = positions.filter(position => low < position < high) + [low, high]
  all.sort()
  all.dedup()
  all
}

// The ground below both v = level and u + v = diagonal.
data Ceiling { level: Int, diagonal: Int }

fn Ceiling.height(self, u: Int) -> Int { min(@level, @diagonal - u) }

// The top of our office's ground, from `left` until the next place that a rival's edge bends.
fn ceiling_after(left: Int, rivals: [Rival], far: Spot) -> Ceiling {
  claim is_ceiling(result, left, rivals, far)

  var ceiling = Ceiling { level: far.v, diagonal: far.u + far.v }
  for rival in rivals {
    if left >= rival.ahead.u {
      ceiling.level = min(ceiling.level, rival.lead - rival.ahead.u)
    } else if left >= rival.slope_start() {
      ceiling.diagonal = min(ceiling.diagonal, rival.lead)
    }
  }

  ceiling
}

// A window in which the same rivals tie with our office throughout.
pub data TiedWindow { window: Window, rivals: List<Size> }

pub spec fn are_losers(rivals: [Rival]) -> Bool {
  every rival in rivals { rival.lead == rival.ahead.u + rival.ahead.v }
}

pub spec fn has_tie(mark: Mark, losers: [Rival]) -> Bool {
  any rival in losers { rival.lead_at_mark(mark) == 0 }
}

pub spec fn ties_at(mark: Mark, office: Int, losers: [Rival]) -> Bool {
  any rival in losers { rival.office == office and rival.lead_at_mark(mark) == 0 }
}

// The window is within `far`, and names just the rivals that tie anywhere in it.
pub spec fn TiedWindow.is_right(self, losers: [Rival], far: Spot) -> Bool {
  0 <= @window.near.u <= @window.far.u <= far.u
    and 0 <= @window.near.v <= @window.far.v <= far.v
    and every mark: Mark {
      if mark.is_clear() and @window.has(mark) {
        every office: Size { @rivals.has(office) == ties_at(mark, office, losers) }
      }
    }
}

// Cuts the quadrant, as far as `far`, wherever another of these rivals joins a tie.
pub fn tied_windows(losers: [Rival], far: Spot) -> List<TiedWindow> {
  proved require far.u >= 0, far.v >= 0, are_losers(losers)
  claim every tied in result { tied.is_right(losers, far) }

  // Each tie is in one window.
  claim every mark: Mark {
    if mark.is_clear() {
      result.count(tied => tied.window.has(mark))
        == if (Window { near: center, far }).has(mark) and has_tie(mark, losers) { 1 } else { 0 }
    }
  }

  columns = cuts(losers.map(rival => rival.ahead.u), 0, far.u)
  rows = cuts(losers.map(rival => rival.ahead.v), 0, far.v)
  var windows = List<TiedWindow>()
  for i in 1..columns.size {
    invariant cover_ties(windows, columns[i - 1], columns[i - 1], 0, losers, far)

    for j in 1..rows.size {
      // The earlier columns are done, and so is this one as far as this row.
      invariant cover_ties(windows, columns[i - 1], columns[i], rows[j - 1], losers, far)

      near = Spot { u: columns[i - 1], v: rows[j - 1] }
      rivals = losers.filter(rival => rival.lead_at(near) == 0).map(rival => rival.office)
      window = Window { near, far: Spot { u: columns[i], v: rows[j] } }
      proof window_covers_its_ties(windows, TiedWindow { window, rivals }, losers, far)
      if not rivals.is_empty() { windows.push(TiedWindow { window, rivals }) }
    }
  }

  windows
}
