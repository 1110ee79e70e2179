// Why tidying a path doesn't change the ground that it encloses.
part of shapes

pub proof fn passing_back(a: Corner, b: Corner, at: Sample) {
  require is_side(a, b)
  claim passing(b, a, at) == -passing(a, b, at)
}

pub proof fn passings_of_join(a: [Corner], b: [Corner], at: Sample) {
  require a.size > 0, b.size > 0
  claim passings(a + b, at) == passings(a, at) + passing(a[a.size - 1], b[0], at) + passings(b, at)
  decreases b.size

  if b.size > 1 { passings_of_join(a, b[..b.size - 1], at) }
}

proof fn passings_without_repeats(path: [Corner], at: Sample) {
  claim passings(path.deduped(), at) == passings(path, at)
  decreases path.size

  if path.size > 0 { passings_without_repeats(path[..path.size - 1], at) }
}

proof fn sides_without_repeats(path: [Corner]) {
  require has_sides(path), path.size > 0
  claim has_sides(path.deduped()) and path.deduped()[0] == path[0]
  decreases path.size

  if path.size > 1 { sides_without_repeats(path[..path.size - 1]) }
}

proof fn repeats_enclose_nothing(path: [Corner]) {
  claim if is_ring(path) { enclose_alike(path, path.deduped()) }

  if is_ring(path) and path.size > 0 {
    sides_without_repeats(path)
    prove every at: Sample { half_turns(path, at) == half_turns(path.deduped(), at) } by {
      passings_without_repeats(path, at)
    }
  }
}

proof fn closing_corner_encloses_nothing(path: [Corner]) {
  claim if is_ring(path) and path.size > 1 and path.first() == path.last() {
    enclose_alike(path, path[..path.size - 1])
  }
}

spec fn have_same_heading(a: Corner, b: Corner, c: Corner, d: Corner) -> Bool {
  (a.x < b.x) == (c.x < d.x)
    and (a.x > b.x) == (c.x > d.x)
    and (a.y < b.y) == (c.y < d.y)
    and (a.y > b.y) == (c.y > d.y)
}

// The corners at this position and the one before it, going around the ring.
spec fn corner_at(path: [Corner], i: Int) -> Corner {
  require 0 <= i <= path.size, path.size > 0

  if i == path.size { path[0] } else { path[i] }
}

spec fn corner_before(path: [Corner], i: Int) -> Corner {
  require 0 <= i <= path.size, path.size > 0

  if i == 0 { path[path.size - 1] } else { path[i - 1] }
}

// Those of the first `count` corners at which the ring turns.
spec fn turns_among(path: [Corner], count: Int) -> [Corner] {
  if count <= 0 or count > path.size { return [] }
  earlier = turns_among(path, count - 1)
  corner = path[count - 1]
  if have_same_heading(corner_before(path, count - 1), corner, corner, corner_at(path, count)) {
    earlier
  } else {
    earlier + [corner]
  }
}

// The ring runs straight from `from` to its corner at `i`.
spec fn runs_to(from: Corner, path: [Corner], i: Int) -> Bool {
  require 0 <= i <= path.size, path.size > 0

  to = corner_at(path, i)
  is_side(from, to) and have_same_heading(from, to, corner_before(path, i), to)
}

// The ring's last side carries straight on as far as `to`.
spec fn runs_on(path: [Corner], to: Corner) -> Bool {
  require path.size > 0

  to == path[0]
    or (is_side(path[0], to) and have_same_heading(path[0], to, path[path.size - 1], path[0]))
}

// As far as the corner at `count`, the turns stand in for the ring.
spec fn turns_follow(path: [Corner], count: Int, turns: [Corner], at: Sample) -> Bool {
  require 0 <= count <= path.size, path.size > 0

  here = corner_at(path, count)
  passed = if count == 0 {
    0
  } else {
    passings(path[..count], at) + passing(path[count - 1], here, at)
  }

  if turns.size == 0 {
    runs_on(path, here)
      and (count == 0 or runs_to(path[0], path, count))
      and have_same_heading(corner_before(path, count), here, path[path.size - 1], path[0])
      and passed == passing(path[0], here, at)
  } else {
    last = turns[turns.size - 1]
    runs_on(path, turns[0])
      and has_sides(turns)
      and runs_to(last, path, count)
      and passed == passing(path[0], turns[0], at) + passings(turns, at) + passing(last, here, at)
  }
}

proof fn turns_follow_the_ring(path: [Corner], count: Int, at: Sample) {
  require is_ring(path), path.size > 0, 0 <= count <= path.size
  claim turns_follow(path, count, turns_among(path, count), at)
  decreases count

  if count > 0 { turns_follow_the_ring(path, count - 1, at) }
}

proof fn turns_go_around(path: [Corner], at: Sample) {
  require is_ring(path), path.size > 0
  claim is_ring(turns_among(path, path.size))
  claim half_turns(path, at) == half_turns(turns_among(path, path.size), at)

  turns_follow_the_ring(path, path.size, at)
}

proof fn turns_enclose_the_same(path: [Corner]) {
  claim if is_ring(path) { enclose_alike(path, turns_among(path, path.size)) }

  if is_ring(path) and path.size > 0 {
    prove every at: Sample {
      half_turns(path, at) == half_turns(turns_among(path, path.size), at)
    } by {
      turns_go_around(path, at)
    }
  }
}

proof fn a_line_encloses_nothing(path: [Corner]) {
  claim if is_ring(path) and path.size < 3 { enclose_alike(path, []) }
}

proof fn any_start_encloses_the_same(path: [Corner], start: Int) {
  require 0 <= start < path.size
  claim if is_ring(path) { enclose_alike(path, path[start..] + path[..start]) }

  (head, tail) = (path[..start], path[start..])
  if start > 0 {
    prove every at: Sample { half_turns(path, at) == half_turns(tail + head, at) } by {
      passings_of_join(head, tail, at)
    }
  }
}

pub proof fn passings_in_reverse(path: [Corner], at: Sample) {
  require has_sides(path)
  claim passings(path.reversed(), at) == -passings(path, at)
  decreases path.size

  last = path.size - 1
  if last > 0 {
    passings_in_reverse(path[..last], at)
    passings_of_join([path[last]], path[..last].reversed(), at)
  }
}
