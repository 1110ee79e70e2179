// Why the pieces that a region shows are exactly its areas of ties.
part of regions

// Where the office serves, these rivals' leads say just which other offices are as near.
spec fn Frame.has_ties_with(
  self,
  losers: [Rival],
  network: Network,
  office: Int,
  area: Area,
) -> Bool {
  opaque
  every at: Sample {
    if at.is_clear() and @has(at) and is_served(network, office, area, at) {
      quadrant.has_tie(@mark(at), losers) == is_tied(network, office, area, at)
        and every other: Size {
          quadrant.ties_at(@mark(at), other, losers) == is_as_near(network, other, office, at)
        }
    }
  }
}

proof fn only_losers_tie(
  frame: Frame,
  rival: Rival,
  network: Network,
  office: Int,
  area: Area,
  at: Sample,
) {
  require frame.describes(rival, network, office),
    frame.starts_nearest(network.offices[office].at, area)
  require at.is_clear(), frame.has(at), is_served(network, office, area, at)
  claim is_as_near(network, rival.office, office, at) == (rival.lead_at_mark(frame.mark(at)) == 0)
  claim if is_as_near(network, rival.office, office, at) {
    not rival.is_earlier and rival.lead == rival.ahead.u + rival.ahead.v
  }

  lead_is_real(frame, rival, network, office, area, at)
  marks_are_clear(frame, at)
}

proof fn losers_make_the_ties(
  frame: Frame,
  rivals: [Rival],
  losers: [Rival],
  network: Network,
  office: Int,
  area: Area,
) {
  require network.is_open(office), frame.starts_nearest(network.offices[office].at, area)
  require frame.lists_rivals(rivals, network, office, network.offices.size)
  require every rival in losers { rivals.has(rival) }
  require every rival in rivals {
    if not rival.is_earlier and rival.lead == rival.ahead.u + rival.ahead.v { losers.has(rival) }
  }

  claim frame.has_ties_with(losers, network, office, area)

  prove every at: Sample {
    if at.is_clear() and frame.has(at) and is_served(network, office, area, at) {
      quadrant.has_tie(frame.mark(at), losers) == is_tied(network, office, area, at)
        and every other: Size {
          quadrant.ties_at(frame.mark(at), other, losers) == is_as_near(network, other, office, at)
        }
    }
  } by {
    prove every rival in rivals {
      is_as_near(network, rival.office, office, at) == (rival.lead_at_mark(frame.mark(at)) == 0)
        and if is_as_near(network, rival.office, office, at) { losers.has(rival) }
    } by {
      only_losers_tie(frame, rival, network, office, area, at)
    }
  }
}

// The ring goes once around our ground in the window, and around nothing else.
spec fn Frame.goes_around(self, ring: [Corner], takers: [Rival], window: Window) -> Bool {
  is_ring(ring) and every at: Sample {
    if at.is_clear() {
      half_turns(ring, at)
        == if window.has(@mark(at)) and quadrant.is_ours(@mark(at), takers) { 2 } else { 0 }
    }
  }
}

proof fn path_goes_around_window(
  frame: Frame,
  path: [Corner],
  stairs: [Spot],
  takers: [Rival],
  window: Window,
) {
  flight = [window.near] + stairs

  require quadrant.outlines(stairs, takers, window), frame.traces(path, flight)

  claim frame.goes_around(path, takers, window)

  prove every mark: Mark {
    quadrant.steps_over(flight, mark) == quadrant.steps_over(stairs, mark)
  }

  hub = if frame.direction.x == frame.direction.y { path[path.size - 1] } else { path[0] }
  prove every at: Sample {
    if at.is_clear() {
      half_turns(path, at)
        == if window.has(frame.mark(at)) and quadrant.is_ours(frame.mark(at), takers) {
          2
        } else {
          0
        }
    }
  } by {
    path_sweeps_our_ground(frame, hub, path, flight, takers, window, at)
  }
}

spec fn Quarter.holds(self, at: Sample) -> Bool {
  (Window { near: center, far: @reach }).has(@frame.mark(at))
    and quadrant.is_ours(@frame.mark(at), @takers)
}

spec fn Quarter.has_piece(self, tie: Tie) -> Bool {
  is_ring(tie.outline.corners) and every at: Sample {
    if at.is_clear() and tie.encloses(at) {
      half_turns(tie.outline.corners, at) == 2 and @holds(at) and every other: Size {
        tie.others.has(other) == quadrant.ties_at(@frame.mark(at), other, @losers)
      }
    }
  }
}

spec fn Quarter.shows_windows(self, pieces: [Tie], windows: [TiedWindow]) -> Bool {
  (every tie in pieces { @has_piece(tie) }) and every at: Sample {
    if at.is_clear() {
      pieces.count(tie => tie.encloses(at))
        == if quadrant.is_ours(@frame.mark(at), @takers) {
          windows.count(tied => tied.window.has(@frame.mark(at)))
        } else {
          0
        }
    }
  }
}

proof fn piece_shows_window(
  quarter: Quarter,
  pieces: [Tie],
  windows: [TiedWindow],
  tied: TiedWindow,
  outline: Polygon?,
) {
  require quarter.shows_windows(pieces, windows), tied.is_right(quarter.losers, quarter.reach)
  require quarter.frame.goes_around(corners_of(outline), quarter.takers, tied.window)
  claim quarter.shows_windows(
    if outline is some(shape) {
      pieces + [Tie { others: tied.rivals, outline: shape }]
    } else {
      pieces
    },
    windows + [tied],
  )

  if outline is some(shape) {
    prove quarter.has_piece(Tie { others: tied.rivals, outline: shape })
  }
}

spec fn Quarter.shows_ties(self, pieces: [Tie]) -> Bool {
  (every tie in pieces { @has_piece(tie) }) and every at: Sample {
    if at.is_clear() {
      pieces.count(tie => tie.encloses(at))
        == if @holds(at) and quadrant.has_tie(@frame.mark(at), @losers) { 1 } else { 0 }
    }
  }
}

proof fn quarter_has_its_ties(
  quarter: Quarter,
  pieces: [Tie],
  network: Network,
  office: Int,
  area: Area,
) {
  require quarter.is_exact(network, office, area), quarter.shows_ties(pieces)
  claim every tie in pieces { tie.is_exact(network, office, area) }
  claim every at: Sample {
    if at.is_clear() {
      pieces.count(tie => tie.encloses(at))
        == if quarter.frame.has(at) and is_tied(network, office, area, at) { 1 } else { 0 }
    }
  }
}

proof fn quarters_have_the_ties(
  built: Region,
  quarters: [Quarter],
  pieces: [List<Tie>],
  origin: Point,
  network: Network,
  area: Area,
) {
  require quarters.size == 4, pieces.size == 4
  require built.ties == pieces[0] + pieces[1] + pieces[2] + pieces[3]
  require every i, quarter in quarters {
    quarter.frame == Frame { origin, direction: Direction.all[i] }
      and quarter.is_exact(network, built.office, area)
      and quarter.shows_ties(pieces[i])
  }

  claim built.has_exact_ties(network, area)

  quarter_has_its_ties(quarters[0], pieces[0], network, built.office, area)
  quarter_has_its_ties(quarters[1], pieces[1], network, built.office, area)
  quarter_has_its_ties(quarters[2], pieces[2], network, built.office, area)
  quarter_has_its_ties(quarters[3], pieces[3], network, built.office, area)
}
