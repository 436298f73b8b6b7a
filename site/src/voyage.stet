// All that's saved of a game. The rules work out the rest by playing its moves again.
import json { Json }
import ./rules/fleet { Move, Side }
import ./rules/game { Game, Round }
import ./rules/survey { SeaNumber }
import ./words/nations { Opponent }

// A turn on which a player asked the Admiral.
pub data Consultation { side: Side, round: Round }

pub Consultation is Json

pub data Voyage {
  sea: SeaNumber,
  opponent: Opponent,
  moves: List<Move> = [],
  // This outlasts the moves that are taken back, so its rounds may be in any order.
  consulted: List<Consultation> = [],
}

pub Voyage is Json

pub fn Voyage.game(self) -> Game {
  claim result.opening() == survey.chart(@sea)
  claim every i, turn in result.turns { @moves.get(i) == turn.move }
  claim if @moves.get(result.turns.size) is some(next) { result.refusal(next) is not none }

  Game.replay(@sea, @moves)
}

// All that decides the position on the chart.
pub fn Voyage.without_record(self) -> Voyage { Voyage { ..self, consulted: [] } }

// The turn that's being played.
fn Voyage.turn(self) -> Consultation {
  game = @game()
  Consultation { side: game.to_move(), round: Round(game.round()) }
}

pub fn Voyage.has_mover_consulted(self) -> Bool { @consulted.has(@turn()) }

// Records that the nation that's to move has asked the Admiral.
pub fn Voyage.with_consultation(self) -> Voyage {
  spec played = @game().turns.size
  claim every asked: Consultation {
    turn = 2 * (asked.round - 1) + if asked.side == :west { 0 } else { 1 }
    result.consulted.has(asked) == (@consulted.has(asked) or turn == played)
  }

  // Owning up costs no fish.
  claim result == Voyage { ..self, consulted: result.consulted }
  claim result.game() == @game()

  if @game().is_over() or @has_mover_consulted() { return self }
  Voyage { ..self, consulted: @consulted + [@turn()] }
}

// Saved moves may have been edited by hand. Any that the rules refused are dropped here, or they
// would block every move after them.
pub fn Voyage.with_move(self, move: Move) -> Voyage {
  claim result.sea == @sea and result.opponent == @opponent and result.consulted == @consulted
  claim result.moves == @moves[..@game().turns.size] + [move]

  Voyage { ..self, moves: @game().turns.map(turn => turn.move) + [move] }
}

pub fn Voyage.before_last_move(self) -> Voyage {
  Voyage { ..self, moves: @moves[..max(@moves.size - 1, 0)] }
}

// Goes back to just before the last move that a person made, which takes back a rival's reply too.
pub fn Voyage.taken_back(self) -> Voyage {
  spec played = @game().turns.size
  spec undone = if @opponent.rival is not none and played % 2 == 0 { 2 } else { 1 }
  claim result == Voyage { ..self, moves: @moves[..max(played - undone, 0)] }

  turns = @game().turns
  last = turns.find_last_where(turn => @opponent.is_person(turn.side)) else 0
  Voyage { ..self, moves: turns[..last].map(turn => turn.move) }
}

// Goes back to just before red's move in this round.
pub fn Voyage.back_to(self, round: Round) -> Voyage {
  claim result.sea == @sea and result.opponent == @opponent and result.consulted == @consulted
  claim result.moves == @moves[..min(2 * round - 2, @moves.size)]

  Voyage { ..self, moves: @moves[..min(2 * (round - 1), @moves.size)] }
}
