// The game that's being played. Only its moves are kept, and the rules work out the rest.
import ./rules/fleet { Move }
import ./rules/game { Game }
import ./words/nations { Opponent }

var moves: List<Move> = []

pub live opponent = Opponent.kingdom
pub live game = Game.replay(1, @moves)
pub live awaits_player = not @game.is_over()

pub fn row(move: Move) { @moves.push(move) }
