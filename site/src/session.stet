// The game that's being played. It's saved after every move, and is the same in every tab.
import json
import storage
import ./rules/fleet { Move }
import ./rules/game { Game, Round }
import ./rules/rival { Rival }
import ./rules/sea { Sea }
import ./rules/survey { SeaNumber }
import ./voyage { Voyage }
import ./words/nations { Opponent }

const rowing_time = 650ms
const hauling_time = 1400ms

const save_key = "voyage"
const first_voyage = Voyage { sea: 1, opponent: :principality }

live saved = storage.slot(save_key, first_voyage, on.outside_change: follow_other_tab())

// What the browser held when this tab last saved, or heard from another. The tab is ahead of it
// while saves are failing.
var last_stored = stored()

// Whether a save has found a newer game from another tab.
var is_behind = false

// A move or a launch ends the notice of a lost game, even if the storage is too full to take it.
var has_moved_on = false
pub live has_lost_game = @saved.is_unreadable and not @has_moved_on

// The fresh game that's shown meanwhile. It keeps the record of asking until a move saves that.
var stand_in = first_voyage

pub live voyage = if @has_lost_game { @stand_in } else { @saved.value }
pub live opponent = @voyage.opponent

// A move is saved at once, but the page shows the game without it until the boat has arrived.
pub live under_way: Move? = if row_out.running { @voyage.moves.last() } else { none }
pub live game = if @under_way is none { @voyage.game() } else { @voyage.before_last_move().game() }

// The sea that the nets are coming out of.
pub live being_hauled: Sea? = if haul_in.running { @game.rounds.last() } else { none }

live is_at_rest = @under_way is none and not @game.is_over()
live is_rivals_turn = @opponent.rival is not none and @game.to_move() == :east
pub live awaits_rival = @is_at_rest and @is_rivals_turn
pub live awaits_player = @is_at_rest and not @is_rivals_turn

pub live shows_atlas = @game.is_over() and @being_hauled is none

// A move that the rival is thinking about.
pub var pondered: Move? = none

var rowing_since = Clock.monotonic()
var hauling_since = Clock.monotonic()

pub fn fraction_rowed() -> F64 { fraction_of(rowing_time, @rowing_since) }

pub fn fraction_hauled() -> F64 { fraction_of(hauling_time, @hauling_since) }

fn fraction_of(whole: Duration, since: MonotonicTime) -> F64 {
  min(F64((Clock.monotonic() - since).ms()) / F64(whole.ms()), 1.0)
}

fn stored() -> Voyage {
  text = Storage.get(:local, save_key) else return first_voyage
  json.try_decode<Voyage>(text) else first_voyage
}

// Saves in place of the game that this tab shows. If another tab has changed that game and this one
// hasn't heard yet, it keeps and shows the other tab's, and returns false.
fn save(next: Voyage) -> Bool {
  // It writes the game that it's given, and no other.
  claim before put_in_slot(written) { written == next }
  claim before Storage.set(_, key, text) { key != save_key or text == json.encode(next) }
  claim never uses Storage.set except [put_in_slot, Storage.set]

  newest = stored()
  @is_behind = newest != @voyage and newest != @last_stored
  if @is_behind { return false }
  put_in_slot(next)

  // The slot sees no change in launching the game that stands in for a save that it can't read.
  if @saved.is_unreadable and next == first_voyage {
    _ = Storage.set(:local, save_key, json.encode(next))
  }

  (@last_stored, @has_moved_on) = (stored(), true)
  true
}

// A claim can't name the slot's own `set`, or see the text that it writes.
fn put_in_slot(written: Voyage) { @saved.set(written) }

// `save` can't call the slot's `read_again` or `change` itself. Either may run a handler, and the
// prover can't count a rival's moves across that.
task catch_up {
  run while @is_behind

  @saved.read_again()
  @is_behind = false
}

fn follow_other_tab() {
  (@last_stored, @has_moved_on, @stand_in) = (@saved.value, false, first_voyage)
  stop_playing_out()
}

pub fn play(move: Move) {
  claim save.calls.size == 1 and Voyage.with_move.calls.size == 1
  claim before save(next) { Voyage.with_move(move: move) returned next }

  ends_round = @game.to_move() == :east
  if save(@voyage.with_move(move)) { row_out(ends_round) }
}

action row_out(ends_round: Bool) {
  restart if running

  @rowing_since = Clock.monotonic()
  await sleep(rowing_time)
  if ends_round { haul_in() }
}

action haul_in() {
  restart if running

  @hauling_since = Clock.monotonic()
  await sleep(hauling_time)
}

fn stop_playing_out() {
  row_out.stop()
  haul_in.stop()
}

pub fn take_back() {
  // There's nothing to take back then, and saving would replace what can't be read.
  if @has_lost_game { return }
  stop_playing_out()
  _ = save(@voyage.taken_back())
}

// Records that the player has asked the Admiral. Returns false if there's a newer game from
// another tab, in which they haven't.
pub fn record_consultation() -> Bool {
  claim before save(next) { Voyage.with_consultation returned next }

  asked = @voyage.with_consultation()
  if not @has_lost_game { return save(asked) }

  // Saving would replace what can't be read.
  @stand_in = asked
  true
}

// Drops every move from red's in this round onward. It's for the atlas, where nothing is under way.
pub fn return_to(round: Round) {
  claim before save(next) { Voyage.back_to(round: round) returned next }

  _ = save(@voyage.back_to(round))
}

// Returns false if there's a newer game from another tab, which the player hasn't agreed to
// abandon.
pub fn start(sea: SeaNumber, against: Opponent) -> Bool {
  stop_playing_out()
  save(Voyage { sea, opponent: against })
}

task take_rivals_turn {
  run while @awaits_rival
  restart on @voyage

  // It plays none if it's stopped first, as it is by a take-back.
  claim play.calls.size <= 1

  @pondered = none
  await play_rival(@opponent.rival else return)
}

fn play_rival(rival: Rival) {
  claim play.calls.size == 1

  // A hidden tab gets no frames, so it leaves the reply to the tab that's being played in.
  _ = await Window.next_frame()
  play(await ponder(rival, @game))
}

// Sketches the rival's best move with each boat, and chooses the best of all.
fn ponder(rival: Rival, position: Game) -> Move {
  claim rival.plans(position).first()?.move == result

  shortlist = rival.shortlist(position)
  for move in reverse shortlist {
    @pondered = move
    await sleep(300ms)
  }

  @pondered = none
  shortlist.first() else panic("a nation always has a move")
}
