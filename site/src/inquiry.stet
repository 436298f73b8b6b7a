// Looks for the latest round from which red would have won by heeding the Admiral. That can take
// 156 moves, so it's done a move at a time.
import ./rules/fleet { Move }
import ./rules/game { Game, Round, round_count }
import ./rules/rival { Rival, counsel }
import ./voyage { Voyage }

// The round, its counseled move and the final scores.
pub data Finding { round: Round, move: Move, west: Int, east: Int }

// `trial` is the game that's being played out from `round`.
pub type Inquiry { voyage: Voyage, rival: Rival, pub readonly round: Round, trial: Game }

pub type Stage = sitting(Inquiry) | found(Finding) | hopeless

// There's an inquiry only into a game that was lost or tied against a rival.
pub fn inquiry_into(voyage: Voyage) -> Inquiry? {
  rival = try voyage.opponent.rival
  played = voyage.game()
  if not played.is_over() or played.leader() == :west { return none }
  Inquiry { voyage, rival, round: round_count, trial: voyage.back_to(round_count).game() }
}

// Plays one move of the trial. If that's over, it gives the finding or goes back a round.
pub fn Inquiry.advance(self) -> Stage {
  if not @trial.is_over() {
    var trial = @trial
    move = if trial.to_move() == :west { counsel(trial) } else { @rival.choice(trial) }
    trial.play(move) catch _ { panic("a rival's choice is legal") }
    return :sitting(Inquiry { ..self, trial })
  }

  if @trial.leader() == :west {
    move = counsel(@voyage.back_to(@round).game())
    (west, east) = (@trial.score(:west), @trial.score(:east))
    return :found(Finding { round: @round, move, west, east })
  }

  round = Round.of(@round - 1) else return :hopeless
  :sitting(Inquiry { ..self, round, trial: @voyage.back_to(round).game() })
}
