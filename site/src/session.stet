// The game as the page shows it, whose turn it is, and the five ways to change it.
import ./pacing
import ./rules/fleet { Move }
import ./rules/game { Round }
import ./rules/sea { Sea }
import ./rules/survey { SeaNumber }
import ./saving
import ./voyage { Voyage }
import ./words/nations { Opponent }

pub live voyage = saving.voyage
pub live opponent = @voyage.opponent

// A move is saved at once, but the page shows the game without it until the boat has arrived.
pub live under_way: Move? = if pacing.is_rowing { @voyage.moves.last() } else { none }
pub live game = if @under_way is none { @voyage.game() } else { @voyage.before_last_move().game() }

// The sea that the nets are coming out of.
pub live being_hauled: Sea? = if pacing.is_hauling { @game.rounds.last() } else { none }

live is_at_rest = @under_way is none and not @game.is_over()
live is_rivals_turn = not @opponent.is_person(@game.to_move())
pub live awaits_rival = @is_at_rest and @is_rivals_turn
pub live awaits_player = @is_at_rest and not @is_rivals_turn

pub live shows_atlas = @game.is_over() and @being_hauled is none

pub fn play(move: Move) {
  claim saving.save.calls.size == 1 and Voyage.with_move.calls.size == 1
  claim before saving.save(next) { Voyage.with_move(move: move) returned next }

  ends_round = @game.to_move() == :east
  if saving.save(@voyage.with_move(move)) { pacing.row_out(ends_round) }
}

pub fn take_back() {
  pacing.stop()
  _ = saving.amend(@voyage.taken_back())
}

// Records that the player has asked the Admiral. Returns false if there's a newer game from
// another tab, in which they haven't.
pub fn record_consultation() -> Bool {
  claim before saving.save(next) { Voyage.with_consultation returned next }

  saving.amend(@voyage.with_consultation())
}

// Drops every move from red's in this round onward. It's for the atlas, where nothing is under way.
pub fn return_to(round: Round) {
  claim before saving.save(next) { Voyage.back_to(round: round) returned next }

  _ = saving.amend(@voyage.back_to(round))
}

// Returns false if there's a newer game from another tab, which the player hasn't agreed to
// abandon.
pub fn start(sea: SeaNumber, against: Opponent) -> Bool {
  pacing.stop()
  saving.save(Voyage { sea, opponent: against })
}
