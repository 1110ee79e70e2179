// Where the offices' labels go on the map. Sizes are in whole pixels, and y grows downward.

pub const height = 18
pub const padding = 2  // At each end of the text, for its white outline.

// From the center of a mark to its label. It's over half of `height`, so that four labels fit.
const gap = 10

// A leader this much longer is as bad as one more pixel that's shared with a mark.
const leader_per_pixel = 6

// It includes its left and top edges, but not the others.
pub data Box { left: Int, top: Int, right: Int, bottom: Int }

// The claims speak of pixels, so that a slip in comparing edges can't change them too.
spec fn Box.has(self, x: Int, y: Int) -> Bool { @left <= x < @right and @top <= y < @bottom }

pub fn square(center: (Int, Int), radius: Int) -> Box {
  (x, y) = center
  Box { left: x - radius, top: y - radius, right: x + radius, bottom: y + radius }
}

fn Box.overlaps(self, other: Box) -> Bool {
  max(@left, other.left) < min(@right, other.right)
    and max(@top, other.top) < min(@bottom, other.bottom)
}

fn Box.shared_pixels(self, other: Box) -> Int {
  max(min(@right, other.right) - max(@left, other.left), 0)
    * max(min(@bottom, other.bottom) - max(@top, other.top), 0)
}

fn Box.contains(self, inner: Box) -> Bool {
  @left <= inner.left and inner.right <= @right and @top <= inner.top and inner.bottom <= @bottom
}

// The part of its box that text keeps to, if it's narrower than its estimate.
pub type Anchor = start | middle | end

// Where a label might go. The leader is a line to its mark, and is empty if they're side by side.
pub data Placement {
  box: Box,
  anchor: Anchor,
  leader: Box = Box { left: 0, top: 0, right: 0, bottom: 0 },
}

fn Placement.clashes(self, other: Placement) -> Bool {
  @box.overlaps(other.box) or @box.overlaps(other.leader) or @leader.overlaps(other.box)
}

// Where a mark's label can go, best first: above, below, to either side, and then farther off.
pub fn placements_around(
  center: (Int, Int),
  width: Int,
  max_leader: Size,
  room: Box,
) -> List<Placement> {
  (x, y) = center
  mark = square(center, gap)

  // A label near the side of the picture runs inward from there.
  centered: (Int, Anchor) = if x - width / 2 < room.left {
    (room.left, :start)
  } else if x - width / 2 + width > room.right {
    (room.right - width, :end)
  } else {
    (x - width / 2, :middle)
  }

  var placements = List<Placement>()
  for lift in 0..=max_leader by 3 {
    (above, below) = (mark.top - lift, mark.bottom + lift)
    for (left, anchor) in [centered, (mark.left, Anchor.start), (mark.right - width, Anchor.end)] {
      placements.push(Placement {
        box: box_at(left, above - height, width),
        anchor,
        leader: Box { left: x - 1, top: above, right: x + 1, bottom: mark.top },
      })

      placements.push(Placement {
        box: box_at(left, below, width),
        anchor,
        leader: Box { left: x - 1, top: mark.bottom, right: x + 1, bottom: below },
      })
    }

    if lift == 0 {
      placements.push(Placement { box: box_at(mark.right, y - height / 2, width), anchor: :start })
      placements.push(Placement {
        box: box_at(mark.left - width, y - height / 2, width),
        anchor: :end,
      })
    }
  }

  placements
}

fn box_at(left: Int, top: Int, width: Int) -> Box {
  Box { left, top, right: left + width, bottom: top + height }
}

pub data Label { text: Text, placement: Placement }

pub type Layout { pub readonly room: Box, pub readonly labels: List<Label> }
  // Every label is inside the room, and no pixel is in two labels.
  claim every label in @labels {
    every x: Int, y: Int {
      if label.placement.box.has(x, y) { @room.has(x, y) }
    }
  }
  claim every i, label in @labels {
    every earlier in 0..i {
      every x: Int, y: Int {
        not (label.placement.box.has(x, y) and @labels[earlier].placement.box.has(x, y))
      }
    }
  }

pub fn Layout.new(room: Box) -> Layout { Layout { room, labels: [] } }

fn Layout.is_free(self, placement: Placement) -> Bool {
  @room.contains(placement.box) and not @labels.any(label => label.placement.clashes(placement))
}

fn Placement.drawback(self, marks: [Box]) -> Int {
  marks.sum(mark => mark.shared_pixels(@box)) * leader_per_pixel + @leader.bottom - @leader.top
}

// Takes the first of the free placements that are clearest of the marks, for their distance. If
// none is free, it adds nothing.
pub fn Layout.add(edit self, text: Str, placements: [Placement], marks: [Box]) {
  claim @room == old @room
  claim if any placement in placements { (old self).is_free(placement) } {
    any placement in placements { @labels == old @labels + [Label { text, placement }] }
  } else {
    @labels == old @labels
  }

  free = placements.filter(placement => @is_free(placement))
  best = free.min_by(placement => placement.drawback(marks)) else return
  @labels.push(Label { text, placement: best })
}
