// One quarter of an office's region.
//
// Positions are (u, v): how many half units they lie out from an origin, along each axis of the
// quadrant. The office is at the origin or behind it, so each step outward adds to its distance. A
// step adds to a rival's distance too, except while it brings us nearer to the rival's column or
// row. So each rival takes a far corner of the quadrant, whose tip is cut off at 45 degrees, and
// the office keeps a staircase of level, upright and sloping steps.

pub data Spot { u: Int, v: Int }

// A rectangle in the quadrant.
pub data Window { near: Spot, far: Spot }

// Another office, as it looks from this quadrant.
pub data Rival {
  office: Size,
  is_earlier: Bool,  // It's listed first, so it wins ties.
  lead: Int,         // How much farther it is from the origin than our office is, in whole units.
  ahead: Spot,       // How far out its column and its row are, or 0 for one that's behind.
}

// Each half unit toward the rival takes a whole unit off its lead.
pub fn Rival.lead_at(self, spot: Spot) -> Int {
  @lead - min(spot.u, @ahead.u) - min(spot.v, @ahead.v)
}

pub fn Rival.takes(self, spot: Spot) -> Bool {
  @lead_at(spot) < 0 or (@is_earlier and @lead_at(spot) == 0)
}

// Our office wins a whole area of ties with this rival: everything from `ahead` outward.
pub fn Rival.loses_ties(self) -> Bool { not @is_earlier and @lead_at(@ahead) == 0 }

// The u at which the rival's ground begins. Its edge slopes from there to the rival's column.
fn Rival.slope_start(self) -> Int { @lead - @ahead.v }

// How far our office's ground goes along each axis, if the quadrant ends at `limit`. None of it
// lies beyond that in either direction.
pub fn reach(rivals: [Rival], limit: Spot) -> Spot {
  var far = limit
  for rival in rivals {
    if rival.takes(Spot { u: far.u, v: 0 }) { far.u = rival.lead }
    if rival.takes(Spot { u: 0, v: far.v }) { far.v = rival.lead }
  }

  far
}

// The edge of our office's ground in a window, from the window's near column down to its near row.
// It's empty if the office has no area there. Each rival has to take some of the quadrant.
pub fn staircase(rivals: [Rival], window: Window) -> List<Spot> {
  Window { near, far } = window
  var stairs = List<Spot>()
  columns = cuts(rivals.flat_map(rival => [rival.slope_start(), rival.ahead.u]), near.u, far.u)
  for i in 1..columns.size {
    left = columns[i - 1]
    ceiling = ceiling_after(left, rivals, far)
    if ceiling.height(left) <= near.v { break }

    right = min(columns[i], ceiling.diagonal - near.v)
    knee = (ceiling.diagonal - ceiling.level).clamp(left, right)
    for u in [left, knee, right] { stairs.push(Spot { u, v: ceiling.height(u) }) }
  }

  if stairs.last() is some(foot) { stairs.push(Spot { u: foot.u, v: near.v }) }
  stairs
}

// `low`, the positions that lie between, and `high`, in order and once each.
fn cuts(positions: [Int], low: Int, high: Int) -> List<Int> {
  var all = positions.filter(position => low < position < high) + [low, high]
  all.sort()
  all.dedup()
  all
}

// The ground below both v = level and u + v = diagonal.
data Ceiling { level: Int, diagonal: Int }

fn Ceiling.height(self, u: Int) -> Int { min(@level, @diagonal - u) }

// The top of our office's ground, from `left` until the next place that a rival's edge bends.
fn ceiling_after(left: Int, rivals: [Rival], far: Spot) -> Ceiling {
  var ceiling = Ceiling { level: far.v, diagonal: far.u + far.v }
  for rival in rivals {
    if left >= rival.ahead.u {
      ceiling.level = min(ceiling.level, rival.lead - rival.ahead.u)
    } else if left >= rival.slope_start() {
      ceiling.diagonal = min(ceiling.diagonal, rival.lead)
    }
  }

  ceiling
}

// A window in which the same rivals tie with our office throughout.
pub data TiedWindow { window: Window, rivals: List<Size> }

// Cuts the quadrant, as far as `far`, wherever another of these rivals joins a tie.
pub fn tied_windows(losers: [Rival], far: Spot) -> List<TiedWindow> {
  columns = cuts(losers.map(rival => rival.ahead.u), 0, far.u)
  rows = cuts(losers.map(rival => rival.ahead.v), 0, far.v)
  var windows = List<TiedWindow>()
  for i in 1..columns.size {
    for j in 1..rows.size {
      near = Spot { u: columns[i - 1], v: rows[j - 1] }
      rivals = losers.filter(rival => rival.lead_at(near) == 0).map(rival => rival.office)
      window = Window { near, far: Spot { u: columns[i], v: rows[j] } }
      if not rivals.is_empty() { windows.push(TiedWindow { window, rivals }) }
    }
  }

  windows
}
