// The nations that the page plays, and how they choose a move.
import ./appraisal { Horizon, appraise }
import ./fleet { Move, Side }
import ./game { Game, rope_in_round, round_count }
import ./grid { squared_distance }
import ./moves { legal_moves, refusal }
import ./rating { finish_of, is_best_value, is_rating, leader_after, rope_after, value }
import ./sea { Sea }

// What a landed fish is worth to a rival.
const landed_worth = 10

// `spite` is the worth of a fish that's only spoiled, and `sloth` is the cost of rowing, for each
// squared league.
pub table Rival | spite: Int | sloth: Int | horizon: Horizon | plans_ahead: Bool {
  duchy         | 6          | 1          | 1                | false
  principality  | 7          | 0          | 2                | false
  empire        | 9          | 0          | 3                | true
}

// No rival thinks that disputed water is as good as its own, and every one likes to spoil yours.
// The README gives these shares, which are in tenths.
claim every rival: Rival { 6 <= rival.spite <= 9 }

pub data Plan { move: Move, worth: Int }

fn Rival.worth_of(self, sea: Sea, side: Side, round: Int) -> Int {
  proved require 1 <= round <= round_count
  claim result == value(self, sea, side, round)

  // In the last round, it counts just the fish that this haul would land or spoil.
  claim round < 12 or result == 10 * sea.haul(side) + @spite * sea.fish(:disputed)

  hauls_left = round_count + 1 - round
  found = appraise(sea, side, hauls_left.clamp(1, @horizon))
  landed_worth * found.profit() + @spite * found.disputed
}

// A long wedge needs rope, which another boat may have to give up first. Such a move looks poor
// until the one after it is counted too.
fn Rival.best_sequel(self, sea: Sea, side: Side, round: Int) -> Int {
  proved require 1 <= round <= round_count
  claim is_best_value(self, sea, side, round, result)

  sequels = legal_moves(sea, side, rope_in_round(round))
  sequels.map(move => @worth_of(sea.after(side, move), side, round)).max() else 0
}

fn Rival.rate(self, sea: Sea, side: Side, round: Int, move: Move) -> Int {
  proved require 1 <= round <= round_count
  claim is_rating(self, sea, side, round, move, result)

  moved = sea.after(side, move)
  effort = @sloth * squared_distance(sea.fleet(side).boats[move.boat], move.to)
  worth = @worth_of(moved, side, round) - effort
  if not @plans_ahead or round == round_count { return worth }
  worth + @best_sequel(moved.next_season(), side, round + 1)
}

// Every legal move, with the best first. Of two that are worth the same, the one that leaves more
// rope to spare comes first, which keeps a wedge thin.
fn Rival.rank(self, sea: Sea, side: Side, round: Int) -> List<Plan> {
  proved require 1 <= round <= round_count
  claim every plan in result { refusal(sea, side, plan.move, rope_in_round(round)) is none }
  claim result.size == legal_moves(sea, side, rope_in_round(round)).size
  claim every plan in result { plan.worth == @rate(sea, side, round, plan.move) }
  claim every plan in result { is_rating(self, sea, side, round, plan.move, plan.worth) }
  claim every move: Move {
    refusal(sea, side, move, rope_in_round(round)) is not none
      or any plan in result { plan.move == move }
  }

  claim every later in 0..result.size {
    every earlier in 0..later {
      (result[later].worth, -rope_after(sea, side, result[later].move))
        <= (result[earlier].worth, -rope_after(sea, side, result[earlier].move))
    }
  }

  legal = legal_moves(sea, side, rope_in_round(round))
  var plans = legal.map(move => Plan { move, worth: @rate(sea, side, round, move) })
  spec unsorted = plans
  prove every i, move in legal { unsorted[i].move == move }
  plans.sort_by(plan => (-plan.worth, sea.fleet(side).after(plan.move).rope_needed()))
  plans
}

// The moves that this rival would consider now, with its choice first.
pub fn Rival.plans(self, game: Game) -> List<Plan> {
  claim every plan in result { game.refusal(plan.move) is none }
  claim every plan in result {
    is_rating(self, game.sea, game.to_move(), game.round(), plan.move, plan.worth)
  }

  // No legal move is overlooked. None is better than the first, going by how it finishes the game,
  // then by its rating, and then by the least rope.
  claim every move: Move {
    game.refusal(move) is not none or any plan in result { plan.move == move }
  }

  claim every plan in result {
    (side, first) = (game.to_move(), result[0])
    (finish_of(game, plan.move), plan.worth, -rope_after(game.sea, side, plan.move))
      <= (finish_of(game, first.move), first.worth, -rope_after(game.sea, side, first.move))
  }

  // The last move is the east's. It never passes up a win, and only loses if every move does.
  claim game.turns.size != 23 or every plan in result {
    (chosen, other) = (leader_after(game, result[0].move), leader_after(game, plan.move))
    (other != :east or chosen == :east) and (chosen != :west or other == :west)
  }

  if game.is_over() { return [] }
  ranked = @rank(game.sea, game.to_move(), game.round())
  if game.turns.size == 2 * round_count - 1 { best_finish_first(game, ranked) } else { ranked }
}

// The sort is stable, so last moves with the same outcome stay as they were ranked.
fn best_finish_first(game: Game, ranked: [Plan]) -> List<Plan> {
  proved require game.turns.size == 23
  proved require every plan in ranked { game.refusal(plan.move) is none }
  proved require every later in 0..ranked.size {
    every earlier in 0..later {
      (ranked[later].worth, -rope_after(game.sea, :east, ranked[later].move))
        <= (ranked[earlier].worth, -rope_after(game.sea, :east, ranked[earlier].move))
    }
  }

  claim every plan in result { ranked.has(plan) }
  claim every plan in ranked { result.has(plan) }
  claim every plan in result {
    first = result[0]
    (finish_of(game, plan.move), plan.worth, -rope_after(game.sea, :east, plan.move))
      <= (finish_of(game, first.move), first.worth, -rope_after(game.sea, :east, first.move))
  }

  lead = game.score(:east) - game.score(:west)
  prove every plan in ranked {
    finish_of(game, plan.move) == outcome(lead, game.sea.after(:east, plan.move))
  }

  ranked.sorted_by(plan => -outcome(lead, game.sea.after(:east, plan.move)))
}

// 1 if the east wins, 0 if it ties and -1 if it loses, given its lead before the last haul.
fn outcome(lead: Int, last: Sea) -> Int {
  (lead + last.haul(:east) - last.haul(:west)).clamp(-1, 1)
}

// Its best move with each boat that can be rowed, with its choice first.
pub fn Rival.shortlist(self, game: Game) -> List<Move> {
  claim result.first() == @plans(game).first()?.move

  var best = List<Move>()
  for plan in @plans(game) {
    if best.all(move => move.boat != plan.move.boat) { best.push(plan.move) }
  }

  best
}

// The move that this rival makes, for whichever nation is to move.
pub fn Rival.choice(self, game: Game) -> Move {
  claim @plans(game).first()?.move == result and game.refusal(result) is none

  @plans(game).first()?.move else panic("a nation always has a move")
}

// The Admiral counsels what the Empire would do in the mover's place.
pub fn counsel(game: Game) -> Move {
  claim Rival.empire.plans(game).first()?.move == result and game.refusal(result) is none

  Rival.empire.choice(game)
}
