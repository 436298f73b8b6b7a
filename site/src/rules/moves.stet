// Where a boat may be rowed.
import ./fleet { Move, Side }
import ./grid { Point, point_at, squared_distance }
import ./rope
import ./sea { Sea }

// The most leagues that a boat covers in one turn, as the gull flies.
pub const reach = 4

pub type Refusal = too_far | occupied | rope_too_short | game_over

pub fn is_in_reach(from: Point, to: Point) -> Bool { squared_distance(from, to) <= reach * reach }

// Why the move isn't allowed with this many leagues of rope, or none if it is.
pub fn refusal(sea: Sea, side: Side, move: Move, leagues: Int) -> Refusal? {
  fleet = sea.fleet(side)
  if sea.is_occupied(move.to) { return :occupied }
  if not is_in_reach(fleet.boats[move.boat], move.to) { return :too_far }
  if fleet.after(move).rope_needed() > leagues * rope.league { return :rope_too_short }
  none
}

// The points of the chart that are within one turn's rowing.
pub fn points_near(from: Point) -> List<Point> {
  var near = List<Point>()
  for y in from.y - reach..=from.y + reach {
    for x in from.x - reach..=from.x + reach {
      if point_at(x, y) is some(to) and is_in_reach(from, to) { near.push(to) }
    }
  }

  near
}

pub fn legal_moves(sea: Sea, side: Side, leagues: Int) -> List<Move> {
  claim every move in result { refusal(sea, side, move, leagues) is none }

  var tried = List<Move>()
  for boat in 0..3 {
    for to in points_near(sea.fleet(side).boats[boat]) { tried.push(Move { boat, to }) }
  }

  tried.filter(move => refusal(sea, side, move, leagues) is none)
}
