// Keeps the open game in the browser's storage, and the same in every tab.
//
// The open game is normally the slot's value, and that's normally what's stored. Three things can
// part them, and each has a var below:
// - The storage is full, so the slot is ahead of it (`last_stored`).
// - Another tab has saved and this one hasn't heard, so the slot is behind (`is_behind`).
// - What's stored can't be read, so a fresh game is open in its place (`stand_in`).
import json
import storage
import ./pacing
import ./voyage { Voyage }

const save_key = "voyage"
const first_voyage = Voyage { sea: 1, opponent: :principality }

live slot = storage.slot(save_key, first_voyage, on.outside_change: follow_other_tab())

// What was stored when this tab last saved, or heard from another. Finding it there again means
// that this tab's saves have failed, and not that another tab has played.
var last_stored = stored()

// Whether a save has found another tab's game, which the slot has yet to read.
var is_behind = false

// The game to open if the save can't be read. It's none once the player has moved or launched, even
// if the storage was too full to take that.
var stand_in: Voyage? = first_voyage

pub live has_lost_game = @slot.is_unreadable and @stand_in is not none
pub live voyage = if @slot.is_unreadable and @stand_in is some(fresh) { fresh } else { @slot.value }

// Saves in place of the open game, even over a save that can't be read. If another tab has changed
// the game and this one hasn't heard yet, it keeps and opens the other tab's, and returns false.
pub fn save(next: Voyage) -> Bool {
  // It writes the game that it's given, and no other.
  claim before put_in_slot(written) { written == next }
  claim before Storage.set(_, key, text) { key != save_key or text == json.encode(next) }
  claim never uses Storage.set except [put_in_slot, Storage.set]

  newest = stored()
  @is_behind = newest != @voyage and newest != @last_stored
  if @is_behind { return false }
  put_in_slot(next)
  retire_stand_in(next)
  @last_stored = stored()
  true
}

// Saves a change that isn't a move or a launch, and so mustn't replace a save that can't be read.
// The stand-in keeps it until a move is saved.
pub fn amend(next: Voyage) -> Bool {
  if not @has_lost_game { return save(next) }
  @stand_in = next
  true
}

fn stored() -> Voyage {
  text = Storage.get(:local, save_key) else return first_voyage
  json.try_decode<Voyage>(text) else first_voyage
}

// A claim can't name the slot's own `set`, or see the text that it writes.
fn put_in_slot(written: Voyage) { @slot.set(written) }

fn retire_stand_in(successor: Voyage) {
  // A slot that can't be read holds the first voyage, so it sees nothing to write in that one.
  if @slot.is_unreadable and successor == first_voyage {
    _ = Storage.set(:local, save_key, json.encode(successor))
  }

  @stand_in = none
}

// Opens the game that a save found from another tab. The slot calls `follow_other_tab` as it reads.
task catch_up {
  run while @is_behind

  // `save` can't do this itself, since the prover can't count a rival's moves across a handler.
  @slot.read_again()
  @is_behind = false
}

// Starts afresh from what another tab has stored.
fn follow_other_tab() {
  (@last_stored, @stand_in) = (@slot.value, first_voyage)
  pacing.stop()
}
