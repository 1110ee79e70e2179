// Where the offices' labels go on the map. Sizes are in whole pixels, and y grows downward.

pub const height = 18
pub const padding = 2  // At each end of the text, for its white outline.

// How far a label may be lifted from its mark, to get clear of others.
const max_lift = 42

// It includes its left and top edges, but not the others.
pub data Box { left: Int, top: Int, right: Int, bottom: Int }

pub fn Box.overlaps(self, other: Box) -> Bool {
  max(@left, other.left) < min(@right, other.right)
    and max(@top, other.top) < min(@bottom, other.bottom)
}

fn Box.contains(self, inner: Box) -> Bool {
  @left <= inner.left and inner.right <= @right and @top <= inner.top and inner.bottom <= @bottom
}

// The part of its box that text keeps to, if it's narrower than its estimate.
pub type Anchor = start | middle | end

// A place for a label. The leader is a line to its mark, and is empty if the two are side by side.
pub data Spot {
  box: Box,
  anchor: Anchor,
  leader: Box = Box { left: 0, top: 0, right: 0, bottom: 0 },
}

fn Spot.clashes(self, other: Spot) -> Bool {
  @box.overlaps(other.box) or @box.overlaps(other.leader) or @leader.overlaps(other.box)
}

// The places for a mark's label, best first: above, below, to either side, and then farther off.
pub fn spots_around(mark: Box, width: Int, room: Box) -> List<Spot> {
  (x, y) = ((mark.left + mark.right) / 2, (mark.top + mark.bottom) / 2)

  // A label near the side of the picture runs inward from there.
  centered: (Int, Anchor) = if x - width / 2 < room.left {
    (room.left, :start)
  } else if x - width / 2 + width > room.right {
    (room.right - width, :end)
  } else {
    (x - width / 2, :middle)
  }

  var spots = List<Spot>()
  for lift in 0..=max_lift by 3 {
    (above, below) = (mark.top - lift, mark.bottom + lift)
    for (left, anchor) in [centered, (mark.left, Anchor.start), (mark.right - width, Anchor.end)] {
      spots.push(Spot {
        box: box_at(left, above - height, width),
        anchor,
        leader: Box { left: x - 1, top: above, right: x + 1, bottom: mark.top },
      })

      spots.push(Spot {
        box: box_at(left, below, width),
        anchor,
        leader: Box { left: x - 1, top: mark.bottom, right: x + 1, bottom: below },
      })
    }

    if lift == 0 {
      spots.push(Spot { box: box_at(mark.right, y - height / 2, width), anchor: :start })
      spots.push(Spot { box: box_at(mark.left - width, y - height / 2, width), anchor: :end })
    }
  }

  spots
}

fn box_at(left: Int, top: Int, width: Int) -> Box {
  Box { left, top, right: left + width, bottom: top + height }
}

pub data Label { text: Text, spot: Spot }

pub type Layout { pub readonly room: Box, pub readonly labels: List<Label> }

pub fn Layout.new(room: Box) -> Layout { Layout { room, labels: [] } }

fn Layout.is_free(self, spot: Spot) -> Bool {
  @room.contains(spot.box) and not @labels.any(label => label.spot.clashes(spot))
}

// Takes the first of the free spots that meet the fewest marks. If none is free, it adds nothing.
pub fn Layout.add(edit self, text: Str, spots: [Spot], marks: [Box]) {
  free = spots.filter(spot => @is_free(spot))
  best = free.min_by(spot => marks.count(mark => mark.overlaps(spot.box))) else return
  @labels.push(Label { text, spot: best })
}
