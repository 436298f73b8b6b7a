// The game that's being played. It's saved after every move, and is the same in every tab.
import ./rules/fleet { Move }
import ./rules/game { Game, Round }
import ./rules/rival { Rival }
import ./rules/sea { Sea }
import ./rules/survey { SeaNumber }
import ./saving
import ./voyage { Voyage }
import ./words/nations { Opponent }

const rowing_time = 650ms
const hauling_time = 1400ms

pub live voyage = saving.voyage
pub live opponent = @voyage.opponent

// A move is saved at once, but the page shows the game without it until the boat has arrived.
pub live under_way: Move? = if row_out.running { @voyage.moves.last() } else { none }
pub live game = if @under_way is none { @voyage.game() } else { @voyage.before_last_move().game() }

// The sea that the nets are coming out of.
pub live being_hauled: Sea? = if haul_in.running { @game.rounds.last() } else { none }

live is_at_rest = @under_way is none and not @game.is_over()
live is_rivals_turn = @opponent.rival is not none and @game.to_move() == :east
pub live awaits_rival = @is_at_rest and @is_rivals_turn
pub live awaits_player = @is_at_rest and not @is_rivals_turn

pub live shows_atlas = @game.is_over() and @being_hauled is none

// A move that the rival is thinking about.
pub var pondered: Move? = none

var rowing_since = Clock.monotonic()
var hauling_since = Clock.monotonic()

pub fn fraction_rowed() -> F64 { fraction_of(rowing_time, @rowing_since) }

pub fn fraction_hauled() -> F64 { fraction_of(hauling_time, @hauling_since) }

fn fraction_of(whole: Duration, since: MonotonicTime) -> F64 {
  min(F64((Clock.monotonic() - since).ms()) / F64(whole.ms()), 1.0)
}

pub fn play(move: Move) {
  claim saving.save.calls.size == 1 and Voyage.with_move.calls.size == 1
  claim before saving.save(next) { Voyage.with_move(move: move) returned next }

  ends_round = @game.to_move() == :east
  if saving.save(@voyage.with_move(move)) { row_out(ends_round) }
}

action row_out(ends_round: Bool) {
  restart if running

  @rowing_since = Clock.monotonic()
  await sleep(rowing_time)
  if ends_round { haul_in() }
}

action haul_in() {
  restart if running

  @hauling_since = Clock.monotonic()
  await sleep(hauling_time)
}

pub fn stop_playing_out() {
  row_out.stop()
  haul_in.stop()
}

pub fn take_back() {
  stop_playing_out()
  _ = saving.amend(@voyage.taken_back())
}

// Records that the player has asked the Admiral. Returns false if there's a newer game from
// another tab, in which they haven't.
pub fn record_consultation() -> Bool {
  claim before saving.save(next) { Voyage.with_consultation returned next }

  saving.amend(@voyage.with_consultation())
}

// Drops every move from red's in this round onward. It's for the atlas, where nothing is under way.
pub fn return_to(round: Round) {
  claim before saving.save(next) { Voyage.back_to(round: round) returned next }

  _ = saving.amend(@voyage.back_to(round))
}

// Returns false if there's a newer game from another tab, which the player hasn't agreed to
// abandon.
pub fn start(sea: SeaNumber, against: Opponent) -> Bool {
  stop_playing_out()
  saving.save(Voyage { sea, opponent: against })
}

task take_rivals_turn {
  run while @awaits_rival
  restart on @voyage

  // It plays none if it's stopped first, as it is by a take-back.
  claim play.calls.size <= 1

  @pondered = none
  await play_rival(@opponent.rival else return)
}

fn play_rival(rival: Rival) {
  claim play.calls.size == 1

  // A hidden tab gets no frames, so it leaves the reply to the tab that's being played in.
  _ = await Window.next_frame()
  play(await ponder(rival, @game))
}

// Sketches the rival's best move with each boat, and chooses the best of all.
fn ponder(rival: Rival, position: Game) -> Move {
  claim rival.plans(position).first()?.move == result

  shortlist = rival.shortlist(position)
  for move in reverse shortlist {
    @pondered = move
    await sleep(300ms)
  }

  @pondered = none
  shortlist.first() else panic("a nation always has a move")
}
