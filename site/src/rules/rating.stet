// What a rival's rating of a move means, in the README's terms. The rivals' code is proved against
// this, so the two mustn't be merged. Nothing here runs.
import ./fleet { Move, Side }
import ./game { Game }
import ./grid { squared_distance }
import ./moves { refusal }
import ./rival { Rival }
import ./sea { Ground, Sea, Status }

// The fish that a ground would give `wait` rounds after this one, if it were held in peace. There's
// no haul after the twelfth round, and a rival sees no further than its horizon.
pub spec fn catch_in(rival: Rival, ground: Ground, round: Int, wait: Int) -> Int {
  if wait < rival.horizon and round + wait <= 12 { min(ground.shoal + wait, 3) } else { 0 }
}

pub spec fn fish_ahead(rival: Rival, sea: Sea, round: Int, status: Status) -> Int {
  sea.grounds.sum(ground => {
    if sea.status(ground.at) != status { return 0 }
    catch_in(rival, ground, round, 0)
      + catch_in(rival, ground, round, 1)
      + catch_in(rival, ground, round, 2)
  })
}

// In tenths of a fish. Only the grounds that the nation holds alone count in full.
pub spec fn value(rival: Rival, sea: Sea, side: Side, round: Int) -> Int {
  10 * fish_ahead(rival, sea, round, :held(side))
    + rival.spite * fish_ahead(rival, sea, round, :disputed)
}

// Whether `best` is the most that one legal move in this round could make the sea worth.
pub spec fn is_best_value(rival: Rival, sea: Sea, side: Side, round: Int, best: Int) -> Bool {
  (every move: Move {
    refusal(sea, side, move, 15 + round) is not none
      or value(rival, sea.after(side, move), side, round) <= best
  })
    and (best == 0 or any move: Move {
      refusal(sea, side, move, 15 + round) is none
        and value(rival, sea.after(side, move), side, round) == best
    })
}

// A move is rated by the borders that it makes, less the effort of rowing. Before the last round,
// the Empire adds its best move of the next round, which it makes once the shoals have grown.
pub spec fn is_rating(
  rival: Rival,
  sea: Sea,
  side: Side,
  round: Int,
  move: Move,
  rating: Int,
) -> Bool {
  moved = sea.after(side, move)
  effort = rival.sloth * squared_distance(sea.fleet(side).boats[move.boat], move.to)
  rest = rating - (value(rival, moved, side, round) - effort)
  if rival == :empire and round < 12 {
    is_best_value(rival, moved.next_season(), side, round + 1, rest)
  } else {
    rest == 0
  }
}

// Moves that are rated the same are told apart by this.
pub spec fn rope_after(sea: Sea, side: Side, move: Move) -> Int {
  sea.fleet(side).after(move).rope_needed()
}

// The nation that's ahead once this move has been played. After the last move, that's the winner.
pub spec fn leader_after(game: Game, move: Move) -> Side? {
  var played = game
  played.play(move) catch _ { return none }
  played.leader()
}

// This comes before any rating: a last move counts 1 if it wins for the east, 0 if it ties and -1
// if it loses. It sets no earlier move apart from another.
pub spec fn finish_of(game: Game, move: Move) -> Int {
  if game.turns.size != 23 { return 0 }
  winner = leader_after(game, move)
  if winner == :east { 1 } else if winner == :west { -1 } else { 0 }
}

// If some of the grounds that a nation holds fall into dispute, and nothing else changes, a rival
// values the sea lower. So it never takes disputed water for its own.
pub proof fn a_dispute_lowers_the_value(
  rival: Rival,
  calm: Sea,
  contested: Sea,
  side: Side,
  round: Int,
) {
  require 1 <= round <= 12 and contested.grounds == calm.grounds
  require every ground in calm.grounds {
    contested.status(ground.at) == calm.status(ground.at)
      or (calm.status(ground.at) == :held(side) and contested.status(ground.at) == :disputed)
  }

  require any ground in calm.grounds { contested.status(ground.at) != calm.status(ground.at) }
  claim value(rival, contested, side, round) < value(rival, calm, side, round)
}
