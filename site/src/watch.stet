// Whether the lookout is posted, and what it sees.
import ./helm
import ./rules/lookout { Danger, look_out }
import ./session

// This isn't kept in a slot, since the prover can't tell which key a slot writes.
const choice_key = "lookout"

pub var is_posted = Storage.get(:local, choice_key) == "on"
pub live is_reporting = @is_posted and session.awaits_player
pub live danger: Danger? = if @is_reporting { look_out(session.game, helm.proposal) } else { none }

pub fn toggle() {
  // It never moves a boat or changes the saved game.
  claim never uses session.play
  claim before Storage.set(_, key, _) { key == "lookout" }

  @is_posted = not @is_posted

  // If the storage is full, the choice still holds until a reload.
  _ = Storage.set(:local, choice_key, if @is_posted { "on" } else { "off" })
}
