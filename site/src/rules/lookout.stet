// Which of the mover's grounds the other nation could spoil with its next move.
import ./fleet { Move, Side }
import ./game { Game, rope_in_round, round_count }
import ./grid { Point }
import ./moves { legal_moves }
import ./peril { falls_to, is_report, is_worst, toll }
import ./sea { Sea }

// The grounds in danger, by column and then by row, and the wedge that would spoil the most fish.
pub data Danger { grounds: List<Point>, wedge: Move, fish: Int }

// Whether the raider's move would put in dispute a point that the other nation holds alone.
fn spoils(sea: Sea, raider: Side, move: Move, point: Point) -> Bool {
  claim result == falls_to(sea, raider, move, point)

  sea.status(point) == :held(raider.other()) and sea.fleet(raider).after(move).claims(point)
}

fn fish_spoiled(sea: Sea, raider: Side, move: Move) -> Int {
  claim result == toll(sea, raider, move)

  sea.grounds.sum(ground => if spoils(sea, raider, move, ground.at) { ground.shoal } else { 0 })
}

fn worst_wedge(sea: Sea, raider: Side, leagues: Int) -> Move? {
  claim if result is some(wedge) { is_worst(sea, raider, leagues, wedge) }

  legal_moves(sea, raider, leagues).min_by(move => {
    rope_needed = sea.fleet(raider).after(move).rope_needed()
    (-fish_spoiled(sea, raider, move), rope_needed, move.boat, move.to.y, move.to.x)
  })
}

// What the raider could spoil in one move with this many leagues of rope, or none if nothing.
fn danger_from(sea: Sea, raider: Side, leagues: Int) -> Danger? {
  claim is_report(sea, raider, leagues, result)

  raids = legal_moves(sea, raider, leagues)
  exposed = sea.grounds.filter(ground => raids.any(move => spoils(sea, raider, move, ground.at)))
  if exposed.is_empty() { return none }

  grounds = exposed.map(ground => ground.at).sorted_by(point => (point.x, point.y))
  wedge = worst_wedge(sea, raider, leagues) else panic("a raid exposed them")
  Danger { grounds, wedge, fish: fish_spoiled(sea, raider, wedge) }
}

// The danger that the mover would be in after the move in hand. If there's none, or it's refused,
// this goes by the boats as they stand.
pub fn look_out(game: Game, in_hand: Move?) -> Danger? {
  spec mover = game.to_move()
  spec watched = if in_hand is some(move) and game.refusal(move) is none {
    game.sea.after(mover, move)
  } else {
    game.sea
  }

  claim if game.turns.size >= 23 {
    result is none
  } else if mover == :west {
    is_report(watched, :east, 15 + game.round(), result)
  } else {
    is_report(watched.next_season(), :west, 16 + game.round(), result)
  }

  // Nobody replies to the game's last move.
  if game.turns.size >= 2 * round_count - 1 { return none }

  sea = game.preview(in_hand)
  match game.to_move() {
    :west => danger_from(sea, :east, game.rope())
    :east => danger_from(sea.next_season(), :west, rope_in_round(game.round() + 1))
  }
}
