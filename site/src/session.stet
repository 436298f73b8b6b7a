// The game that's being played. It's saved after every move, and is the same in every tab.
import storage
import ./rules/fleet { Move }
import ./voyage { Voyage }

live saved = storage.slot("voyage", Voyage { sea: 1, opponent: :kingdom })

pub live voyage = @saved.value
pub live opponent = @voyage.opponent
pub live game = @voyage.game()
pub live awaits_player = not @game.is_over()

pub fn row(move: Move) { @saved.set(@voyage.with_move(move)) }

pub fn take_back() { @saved.set(@voyage.taken_back()) }
