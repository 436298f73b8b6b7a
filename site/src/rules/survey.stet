// Lays out the fishing grounds for a new game.
import random
import ./fleet { Fleet }
import ./grid { Point, all_points, squared_distance }
import ./sea { Ground, Sea }

pub const ground_count = 24

pub const last_sea = 9999

// The same number always gives the same sea.
pub type SeaNumber = Int where 1 <= it <= last_sea, "Choose a sea from 1 to 9999."

// Grounds come in opposite pairs, so the sea looks the same from both sides.
pub fn chart(number: SeaNumber) -> Sea {
  claim result.west == Fleet.starting(:west) and result.east == Fleet.starting(:east)
  claim every ground in result.grounds { ground.shoal == 1 }

  var sea = Sea { west: Fleet.starting(:west), east: Fleet.starting(:east), grounds: [] }
  var points = lottery_tickets()
  var rng = random.new(number)
  rng.shuffle(edit points)

  for point in points {
    if sea.grounds.size < ground_count and has_room(sea, point) {
      sea.grounds.push(Ground { at: point })
      sea.grounds.push(Ground { at: point.opposite() })
    }
  }

  sea
}

// A point has more tickets the nearer it is to the middle column. With the fish spread evenly, each
// nation does best to stay at home, and the two never meet.
fn lottery_tickets() -> List<Point> {
  middle = grid.columns / 2
  all_points().flat_map(point => List.filled(middle - (point.x - middle).abs(), point))
}

// No ground is on the edge of the chart, under a vessel or right beside another ground.
fn has_room(sea: Sea, point: Point) -> Bool {
  0 < point.x < grid.columns - 1
    and 0 < point.y < grid.rows - 1
    and not sea.is_occupied(point)
    and squared_distance(point, point.opposite()) > 1
    and sea.grounds.all(ground => squared_distance(ground.at, point) > 1)
}
