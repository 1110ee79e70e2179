// The few offices that could serve one office's people after a proposal. Searching just these makes
// a plan of many changes nearly as quick as a single closure.
import ./grid { Distance, Point, distance }
import ./network { Network, Site }

pub data Shortlist { fallback: Site, rivals: List<Site> }

// A longer list saves little time, and one for every office could fill memory.
const max_rivals = 256

// The first office is nearer to the point, or is as near and isn't listed later.
spec fn is_preferred(office: Int, at: Point, other: Int, other_at: Point, point: Point) -> Bool {
  distance(at, point) < distance(other_at, point)
    or (distance(at, point) == distance(other_at, point) and office <= other)
}

// All on the list are open, and any open office that's left off it would lose to the fallback.
pub spec fn Shortlist.is_enough(self, network: Network, point: Point) -> Bool {
  network.has_site(@fallback)
    and (every rival in @rivals { network.has_site(rival) })
    and every other in 0..network.offices.size {
      if network.is_open(other) {
        is_preferred(@fallback.office, @fallback.at, other, network.offices[other].at, point)
          or any rival in @rivals { rival.office == other }
      }
    }
}

// One for each of today's offices. `longest` has the longest trip that's made to each.
// A list that would be too long is none.
pub fn shortlists(today: Network, longest: [Distance], after: Network) -> List<Shortlist?> {
  proved require longest.size == today.offices.size
  claim result.size == today.offices.size
  claim every office, entry in result {
    every point: Point {
      if entry is some(list)
          and today.serves(office, point)
          and distance(today.offices[office].at, point) <= longest[office] {
        list.is_enough(after, point)
      }
    }
  }

  (sites, arrivals) = (after.sites(), after.arrivals(since: today))
  List.filled_by(today.offices.size, office => {
    home = today.offices[office].at

    // An office that stays can lose people only to one that arrives.
    list = if after.is_unchanged(office, since: today) {
      within_reach(home, longest[office], Site { office, at: home }, arrivals)
    } else {
      nearest = after.nearest(home)
      fallback = Site { office: nearest, at: after.offices[nearest].at }
      within_reach(home, longest[office], fallback, sites)
    }

    if list.rivals.size <= max_rivals { list } else { none }
  })
}

// Anyone within `radius` of `home` can get to the fallback by way of it. So a site that's too far
// from home to match that trip is of no use to them.
fn within_reach(home: Point, radius: Distance, fallback: Site, sites: [Site]) -> Shortlist {
  claim result.fallback == fallback and every rival in result.rivals { sites.has(rival) }
  claim every site in sites {
    result.rivals.has(site) or every point: Point {
      if distance(home, point) <= radius { distance(fallback.at, point) < distance(site.at, point) }
    }
  }

  reach = 2 * radius + distance(home, fallback.at)
  Shortlist { fallback, rivals: sites.filter(site => distance(home, site.at) <= reach) }
}

spec fn is_best(best: Site, fallback: Site, rivals: [Site], point: Point) -> Bool {
  (best == fallback or rivals.has(best))
    and is_preferred(best.office, best.at, fallback.office, fallback.at, point)
    and every rival in rivals {
      is_preferred(best.office, best.at, rival.office, rival.at, point)
    }
}

// A tie goes to the office that's listed first in the network.
pub fn Shortlist.nearest(self, point: Point) -> Site {
  claim is_best(result, @fallback, @rivals, point)

  var best = @fallback, shortest = distance(best.at, point)
  for i, rival in @rivals {
    invariant is_best(best, @fallback, @rivals[..i], point) and shortest == distance(best.at, point)

    trip = distance(rival.at, point)
    if trip < shortest or (trip == shortest and rival.office < best.office) {
      best = rival
      shortest = trip
    }
  }

  best
}
