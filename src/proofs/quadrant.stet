// Why a staircase is the exact edge of our office's ground.
part of quadrant

// It's as high as the window and the rivals allow, just past `left`.
spec fn is_ceiling(ceiling: Ceiling, left: Int, rivals: [Rival], far: Spot) -> Bool {
  Ceiling { level, diagonal } = ceiling
  level <= far.v
    and diagonal <= far.u + far.v
    and (every rival in rivals {
      if left >= rival.ahead.u {
        level <= rival.lead - rival.ahead.u
      } else {
        left < rival.lead - rival.ahead.v or diagonal <= rival.lead
      }
    })
    and (level == far.v or any rival in rivals {
      left >= rival.ahead.u and level == rival.lead - rival.ahead.u
    })
    and (diagonal == far.u + far.v or any rival in rivals {
      rival.lead - rival.ahead.v <= left < rival.ahead.u and diagonal == rival.lead
    })
}

spec fn Rival.has_caught_up(self, u: Int, v: Int) -> Bool {
  @lead <= min(u, @ahead.u) + min(v, @ahead.v)
}

// None of our ground is farther out in both directions.
spec fn is_blocked(u: Int, v: Int, rivals: [Rival], far: Spot) -> Bool {
  u >= far.u or v >= far.v or any rival in rivals { rival.has_caught_up(u, v) }
}

// The step has only our ground under it, and none over it.
spec fn is_edge(a: Spot, b: Spot, rivals: [Rival], far: Spot) -> Bool {
  opaque
  is_step(a, b)
    and (a.u == b.u
      or (b.u <= far.u
        and a.v <= far.v
        and (every rival in rivals {
          b.u <= rival.lead - rival.ahead.v
            or a.v <= rival.lead - rival.ahead.u
            or b.u + b.v <= rival.lead
        })
        and (b.v == far.v or any rival in rivals {
          rival.has_caught_up(a.u, a.v) and rival.has_caught_up(b.u, b.v)
        })))
}

spec fn are_edges(stairs: [Spot], rivals: [Rival], window: Window) -> Bool {
  (every i in 1..stairs.size { is_edge(stairs[i - 1], stairs[i], rivals, window.far) })
    and (every spot in stairs { spot.v >= window.near.v })
    and (stairs.size == 0 or stairs[0].u == window.near.u)
}

spec fn end_of(stairs: [Spot], window: Window) -> Int { stairs.last()?.u else window.near.u }

// None of our ground in the window lies past the end of the stairs.
spec fn is_finished(stairs: [Spot], rivals: [Rival], window: Window) -> Bool {
  is_blocked(end_of(stairs, window), window.near.v, rivals, window.far)
}

// The stairs run along the edge as far as `column`, unless our ground ends before that.
spec fn follows_edge(stairs: [Spot], column: Int, rivals: [Rival], window: Window) -> Bool {
  are_edges(stairs, rivals, window)
    and end_of(stairs, window) <= column
    and (end_of(stairs, window) == column or is_finished(stairs, rivals, window))
}

// No rival's edge bends between these two columns.
spec fn has_no_bend(left: Int, right: Int, rivals: [Rival]) -> Bool {
  every rival in rivals {
    not (left < rival.lead - rival.ahead.v < right) and not (left < rival.ahead.u < right)
  }
}

spec fn Ceiling.is_at(self, spot: Spot) -> Bool { spot.v == min(@level, @diagonal - spot.u) }

// `stairs` is `earlier` and then the ceiling from `left` to `column`, or down to the near row.
proof fn column_follows_edge(
  earlier: [Spot],
  stairs: [Spot],
  left: Int,
  column: Int,
  ceiling: Ceiling,
  rivals: [Rival],
  window: Window,
) {
  spec n = earlier.size

  require are_takers(rivals), is_ceiling(ceiling, left, rivals, window.far)
  require has_no_bend(left, column, rivals), left < column <= window.far.u
  require are_edges(earlier, rivals, window), end_of(earlier, window) == left
  require min(ceiling.level, ceiling.diagonal - left) > window.near.v
  require stairs.size == n + 3, stairs[..n] == earlier
  require ceiling.is_at(stairs[n]), ceiling.is_at(stairs[n + 1]), ceiling.is_at(stairs[n + 2])
  require stairs[n].u == left, stairs[n + 2].u == min(column, ceiling.diagonal - window.near.v)
  require stairs[n + 1].u == min(max(ceiling.diagonal - ceiling.level, left), stairs[n + 2].u)

  claim follows_edge(stairs, column, rivals, window)
}

proof fn edges_are_over_our_ground(stairs: [Spot], rivals: [Rival], window: Window, mark: Mark) {
  require are_takers(rivals), are_edges(stairs, rivals, window)
  require mark.is_clear(), mark.v > 4 * window.near.v
  claim end_of(stairs, window) >= window.near.u
  claim steps_over(stairs, mark)
    == if mark.u < 4 * end_of(stairs, window) and window.has(mark) and is_ours(mark, rivals) {
      1
    } else {
      0
    }

  decreases stairs.size

  last = stairs.size - 1
  if last > 0 {
    edges_are_over_our_ground(stairs[..last], rivals, window, mark)
  }
}

// `stairs` is `top` and then a drop to the near row.
proof fn edge_outlines_our_ground(top: [Spot], stairs: [Spot], rivals: [Rival], window: Window) {
  require are_takers(rivals), are_edges(top, rivals, window), is_finished(top, rivals, window)
  require stairs
    == if top.last() is some(foot) { top + [Spot { u: foot.u, v: window.near.v }] } else { top }
  claim outlines(stairs, rivals, window)

  prove every mark: Mark {
    if mark.is_clear() and mark.v > 4 * window.near.v {
      steps_over(stairs, mark) == if window.has(mark) and is_ours(mark, rivals) { 1 } else { 0 }
    }
  } by {
    edges_are_over_our_ground(top, rivals, window, mark)
  }
}

// The windows hold each tie that's before the column `left`, or before both `right` and `row`.
spec fn cover_ties(
  windows: [TiedWindow],
  left: Int,
  right: Int,
  row: Int,
  losers: [Rival],
  far: Spot,
) -> Bool {
  (every tied in windows { tied.is_right(losers, far) }) and every mark: Mark {
    if mark.is_clear() {
      is_done = mark.u < 4 * left or (mark.u < 4 * right and mark.v < 4 * row)
      windows.count(tied => tied.window.has(mark))
        == if is_done and (Window { near: center, far }).has(mark) and has_tie(mark, losers) {
          1
        } else {
          0
        }
    }
  }
}

proof fn window_covers_its_ties(
  windows: [TiedWindow],
  tied: TiedWindow,
  losers: [Rival],
  far: Spot,
) {
  (from, to) = (tied.window.near, tied.window.far)

  require are_losers(losers), cover_ties(windows, from.u, to.u, from.v, losers, far)
  require 0 <= from.u < to.u <= far.u, 0 <= from.v < to.v <= far.v
  require every rival in losers {
    not (from.u < rival.ahead.u < to.u) and not (from.v < rival.ahead.v < to.v)
  }

  require every office: Size {
    tied.rivals.has(office) == ties_at(from.mark(), office, losers)
  }

  claim cover_ties(
    if tied.rivals.is_empty() { windows } else { windows + [tied] },
    from.u,
    to.u,
    to.v,
    losers,
    far,
  )

  prove every mark: Mark {
    if mark.is_clear() and tied.window.has(mark) {
      has_tie(mark, losers) == not tied.rivals.is_empty()
    }
  }
}
