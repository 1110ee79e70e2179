// The list of offices, and the rule for which of them serves a point.
import ./grid { Point, distance }

pub data Office { name: Text, at: Point }

// An office is known by its position in `offices`. A closed one stays in the list, so that a
// position means the same office before and after a proposal.
pub type Network { pub readonly offices: List<Office>, pub readonly closed: List<Bool> }
  where closed.size == offices.size
  claim @closed.has(false)  // At least one office is open.

// Returns none if there are no offices.
pub fn Network.of(take offices: List<Office>) -> Network? {
  claim (result is none) == (old offices).is_empty()
  claim if result is some(network) { network.offices == old offices and network.is_all_open() }

  if offices.is_empty() { return none }
  Network { closed: List.filled(offices.size, false), offices }
}

pub fn Network.is_all_open(self) -> Bool { not @closed.has(true) }

// One office can close, as long as another is left.
pub fn Network.can_close(self, office: Int) -> Bool {
  @is_all_open() and @offices.size >= 2 and 0 <= office < @offices.size
}

pub fn Network.closing(self, office: Size) -> Network {
  require @can_close(office)
  claim result.offices == @offices
  claim every other in 0..@offices.size { result.is_open(other) == (other != office) }

  Network { offices: @offices, closed: List.filled_by(@offices.size, other => other == office) }
}

// The new office is listed last, so it wins no ties.
pub fn Network.opening(self, office: Office) -> Network {
  claim result.offices == @offices + [office] and result.closed == @closed + [false]

  Network { offices: @offices + [office], closed: @closed + [false] }
}

// What a plan does to one of today's offices.
pub type Change = keep | close | move(Point)

// Changes that all happen at once. There's one for each of today's offices, in the same order.
pub data Plan { changes: List<Change>, openings: List<Office> }

pub fn Plan.closed_or_moved(self) -> List<Size> {
  var offices = List<Size>()
  for office, change in @changes {
    if change is not :keep { offices.push(office) }
  }

  offices
}

pub fn Network.can_follow(self, plan: Plan) -> Bool {
  @is_all_open()
    and plan.changes.size == @offices.size
    and (plan.changes.any(change => change is not :close) or not plan.openings.is_empty())
}

// A moved office keeps its name and its place in the list, and new ones are listed last.
pub spec fn Network.follows(self, today: Network, plan: Plan) -> Bool {
  count = today.offices.size
  plan.changes.size == count
    and @offices.size == count + plan.openings.size
    and (every i, office in today.offices {
      match plan.changes[i] {
        :keep => @is_open(i) and @offices[i] == office
        :close => not @is_open(i) and @offices[i] == office
        :move(site) => @is_open(i) and @offices[i].name == office.name and @offices[i].at == site
      }
    })
    and every i, office in plan.openings { @is_open(count + i) and @offices[count + i] == office }
}

pub fn Network.following(self, plan: Plan) -> Network {
  require @can_follow(plan)
  claim result.follows(self, plan)

  offices = List.filled_by(@offices.size, i => {
    if plan.changes[i] is :move(at) { Office { ..@offices[i], at } } else { @offices[i] }
  })

  closed = plan.changes.map(change => change is :close) + List.filled(plan.openings.size, false)
  Network { offices: offices + plan.openings, closed }
}

pub fn Network.is_open(self, office: Int) -> Bool {
  0 <= office < @offices.size and not @closed[office]
}

// The office is open in both networks, and at the same site.
pub fn Network.is_unchanged(self, office: Int, since: Network) -> Bool {
  @is_open(office) and since.is_open(office) and @offices[office].at == since.offices[office].at
}

// An open office, and where it stands.
pub data Site { office: Size, at: Point }

pub spec fn Network.has_site(self, site: Site) -> Bool {
  @is_open(site.office) and site.at == @offices[site.office].at
}

pub fn Network.sites(self) -> List<Site> {
  claim every site in result { @has_site(site) }
  claim every office in 0..@offices.size {
    if @is_open(office) {
      any site in result { site.office == office }
    }
  }

  var sites = List<Site>()
  for office in 0..@offices.size {
    if @is_open(office) { sites.push(Site { office, at: @offices[office].at }) }
  }

  sites
}

// The offices that are new, or at a new site.
pub fn Network.arrivals(self, since: Network) -> List<Site> {
  @sites().filter(site => not @is_unchanged(site.office, since))
}

// The office is open, no open office is nearer to the point, and none listed earlier is as near.
pub spec fn Network.serves(self, office: Int, point: Point) -> Bool {
  @is_open(office) and every other in 0..@offices.size {
    if @is_open(other) {
      trip = distance(@offices[office].at, point)
      other_trip = distance(@offices[other].at, point)
      if other < office { trip < other_trip } else { trip <= other_trip }
    }
  }
}

pub proof fn only_one_office_serves(network: Network, a: Int, b: Int, point: Point) {
  require network.serves(a, point), network.serves(b, point)
  claim a == b
}

// The compiler runs this on several points at once. A call before the loop would prevent that.
pub fn Network.nearest(self, point: Point) -> Size {
  claim @serves(result, point)

  var best: Size = 0, shortest = Int.max_value()
  for index, office in @offices {
    invariant shortest == Int.max_value()
      or (best < index and @is_open(best) and shortest == distance(@offices[best].at, point))
    invariant every other in 0..index {
      if @is_open(other) {
        other_trip = distance(@offices[other].at, point)
        if other < best { shortest < other_trip } else { shortest <= other_trip }
      }
    }

    if @closed[index] { continue }
    trip = distance(office.at, point)
    if trip < shortest {
      best = index
      shortest = trip
    }
  }

  best
}
