// Where a boat may be rowed.
import ./fleet { Move, Side }
import ./grid { Point, point_at, squared_distance }
import ./rope
import ./sea { Sea }

// The most leagues that a boat covers in one turn, as the gull flies.
pub const reach = 4

pub type Refusal = too_far | occupied | rope_too_short | game_over

pub fn is_in_reach(from: Point, to: Point) -> Bool {
  spec across = (to.x - from.x).abs()
  spec down = (to.y - from.y).abs()
  claim result == (across * across + down * down <= 16)
  claim not result or (across <= reach and down <= reach)

  squared_distance(from, to) <= reach * reach
}

// Why the move isn't allowed with this many leagues of rope, or none if it is.
pub fn refusal(sea: Sea, side: Side, move: Move, leagues: Int) -> Refusal? {
  fleet = sea.fleet(side)
  if sea.is_occupied(move.to) { return :occupied }
  if not is_in_reach(fleet.boats[move.boat], move.to) { return :too_far }
  if fleet.after(move).rope_needed() > leagues * rope.league { return :rope_too_short }
  none
}

// The points of the chart that are within one turn's rowing.
pub fn points_near(from: Point) -> List<Point> {
  claim every to: Point { result.has(to) == is_in_reach(from, to) }

  var near = List<Point>()
  for y in from.y - reach..=from.y + reach {
    for x in from.x - reach..=from.x + reach {
      invariant every point: Point {
        near.has(point)
          == (is_in_reach(from, point) and (point.y < y or (point.y == y and point.x < x)))
      }

      if point_at(x, y) is some(to) and is_in_reach(from, to) { near.push(to) }
    }
  }

  near
}

pub fn legal_moves(sea: Sea, side: Side, leagues: Int) -> List<Move> {
  claim every move in result { refusal(sea, side, move, leagues) is none }
  claim every move: Move {
    refusal(sea, side, move, leagues) is not none or result.has(move)
  }

  var tried = List<Move>()
  for boat in 0..3 {
    invariant every move: Move {
      move.boat >= boat
        or not is_in_reach(sea.fleet(side).boats[move.boat], move.to)
        or tried.has(move)
    }

    for to in points_near(sea.fleet(side).boats[boat]) { tried.push(Move { boat, to }) }
  }

  tried.filter(move => refusal(sea, side, move, leagues) is none)
}
