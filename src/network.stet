// The list of offices, and the rule for which of them serves a point.
import ./grid { Point, distance }

pub data Office { name: Text, at: Point }

// An office is known by its position in `offices`. A closed one stays in the list, so that a
// position means the same office before and after a proposal.
pub type Network { pub readonly offices: List<Office>, pub readonly closed: Size? = none }
  // At least one office is open.
  claim @offices.size >= if @closed is none { 1 } else { 2 }
  claim if @closed is some(office) { office < @offices.size }

// Returns none if there are no offices.
pub fn Network.of(take offices: List<Office>) -> Network? {
  claim (result is none) == (old offices).is_empty()
  claim if result is some(network) { network.offices == old offices and network.closed is none }

  if offices.is_empty() { none } else { Network { offices } }
}

// One office can close, as long as another is left.
pub fn Network.can_close(self, office: Int) -> Bool {
  @closed is none and @offices.size >= 2 and 0 <= office < @offices.size
}

pub fn Network.closing(self, office: Size) -> Network {
  require @can_close(office)
  claim result.offices == @offices and result.closed == office

  Network { offices: @offices, closed: office }
}

// The new office is listed last, so it wins no ties.
pub fn Network.opening(self, office: Office) -> Network {
  claim result.offices == @offices + [office] and result.closed == @closed

  Network { offices: @offices + [office], closed: @closed }
}

pub fn Network.is_open(self, office: Int) -> Bool {
  0 <= office < @offices.size and @closed != office
}

// The office is open, no open office is nearer to the point, and none listed earlier is as near.
pub spec fn Network.serves(self, office: Int, point: Point) -> Bool {
  @is_open(office) and every other in 0..@offices.size {
    if @is_open(other) {
      trip = distance(@offices[office].at, point)
      other_trip = distance(@offices[other].at, point)
      if other < office { trip < other_trip } else { trip <= other_trip }
    }
  }
}

pub proof fn only_one_office_serves(network: Network, a: Int, b: Int, point: Point) {
  require network.serves(a, point), network.serves(b, point)
  claim a == b
}

pub fn Network.nearest(self, point: Point) -> Size {
  claim @serves(result, point)

  var best: Size = if @closed == 0 { 1 } else { 0 }
  var shortest = distance(@offices[best].at, point)
  for index, office in @offices {
    invariant @is_open(best) and shortest == distance(@offices[best].at, point)
    invariant every other in 0..max(index, best) {
      if @is_open(other) {
        other_trip = distance(@offices[other].at, point)
        if other < best { shortest < other_trip } else { shortest <= other_trip }
      }
    }

    trip = distance(office.at, point)
    if trip < shortest and @closed != index {
      best = index
      shortest = trip
    }
  }

  best
}
