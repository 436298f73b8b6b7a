// Looks for the latest round from which red would have won by heeding the Admiral. That can take
// 156 moves, so it's done a move at a time.
import ./rules/fleet { Move }
import ./rules/game { Game, Round, round_count }
import ./rules/rival { Rival, counsel }
import ./voyage { Voyage }

// The round, its counseled move and the final scores.
pub data Finding { round: Round, move: Move, west: Int, east: Int }

// `trial` is the game that's being played out from `round`.
pub type Inquiry { voyage: Voyage, rival: Rival, pub readonly round: Round, trial: Game }
  claim @voyage.opponent.rival == @rival
  claim heeded(@trial, @rival) == ending(@voyage, @rival, @round)
  claim every later: Round {
    later <= @round or ending(@voyage, @rival, later).leader() != :west
  }

// How a game ends if red takes the Empire's first plan on every turn, and blue takes the rival's.
spec fn heeded(game: Game, rival: Rival) -> Game {
  decreases 24 - game.turns.size

  mover = if game.to_move() == :west { Rival.empire } else { rival }
  plan = mover.plans(game).first() else return game
  var next = game
  next.play(plan.move) catch _ { return game }
  heeded(next, rival)
}

// How the game ends for a player who returns to this round, and heeds the Admiral from there.
spec fn ending(voyage: Voyage, rival: Rival, round: Round) -> Game {
  heeded(voyage.back_to(round).game(), rival)
}

pub type Stage = sitting(Inquiry) | found(Finding) | hopeless

// There's an inquiry only into a game that was lost or tied against a rival.
pub fn inquiry_into(voyage: Voyage) -> Inquiry? {
  spec game = voyage.game()
  claim (result is not none)
    == (voyage.opponent != :kingdom
      and game.turns.size == 24
      and game.score(:west) <= game.score(:east))

  claim if result is some(inquiry) { inquiry.voyage == voyage }

  rival = try voyage.opponent.rival
  played = voyage.game()
  if not played.is_over() or played.leader() == :west { return none }
  Inquiry { voyage, rival, round: round_count, trial: voyage.back_to(round_count).game() }
}

// Plays one move of the trial. If that's over, it gives the finding or goes back a round.
pub fn Inquiry.advance(self) -> Stage {
  claim if result is :sitting(next) { next.voyage == @voyage }

  // A finding is a win by just the score that it promises, and no later round wins.
  claim if result is :found(finding) {
    end = ending(@voyage, @rival, finding.round)
    end.is_over()
      and (finding.west, finding.east) == (end.score(:west), end.score(:east))
      and finding.west > finding.east
      and Rival.empire.plans(@voyage.back_to(finding.round).game()).first()?.move == finding.move
      and every later: Round {
        later <= finding.round or ending(@voyage, @rival, later).leader() != :west
      }
  }

  // It gives up only if no round wins.
  claim if result is :hopeless {
    every round: Round { ending(@voyage, @rival, round).leader() != :west }
  }

  if not @trial.is_over() {
    var trial = @trial
    move = if trial.to_move() == :west { counsel(trial) } else { @rival.choice(trial) }
    trial.play(move) catch _ { panic("a rival's choice is legal") }
    return :sitting(Inquiry { ..self, trial })
  }

  if @trial.leader() == :west {
    move = counsel(@voyage.back_to(@round).game())
    (west, east) = (@trial.score(:west), @trial.score(:east))
    return :found(Finding { round: @round, move, west, east })
  }

  round = Round.of(@round - 1) else return :hopeless
  :sitting(Inquiry { ..self, round, trial: @voyage.back_to(round).game() })
}
