// Short ways for tests to describe offices and people.
import ./coverage { People, Place }
import ./grid { Coordinate, Point }
import ./network { Network, Office }

// On so small a grid, generated offices often tie, or share a site.
pub type Small = Int where -4 <= it <= 4

// Each office is named for its position.
pub fn network_at(positions: [(Coordinate, Coordinate)]) -> Network {
  offices = positions.map(((x, y)) => Office { name: "{x},{y}", at: Point { x, y } })
  Network.of(offices) else panic("a test lists an office")
}

pub fn places_at(counts: [(Coordinate, Coordinate, People)]) -> List<Place> {
  counts.map(((x, y, people)) => Place { at: Point { x, y }, people })
}
