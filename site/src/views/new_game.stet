// The dialog in which a player chooses an opponent and a sea.
import widgets/dialog
import ../rules/game { Game }
import ../rules/survey { SeaNumber, last_sea }
import ../session
import ../words/nations { Opponent }

// What a launch would lose, which the dialog warns of.
type Loss = unfinished_game | atlas

fn loss_of(replaced: Game) -> Loss? {
  if replaced.turns.is_empty() { return none }
  if replaced.is_over() { :atlas } else { :unfinished_game }
}

pub view NewGame(on.close) {
  var opponent = session.opponent
  var sea: SeaNumber? = 1 + Random.below(last_sea)

  // This includes a move that's still under way.
  live loss = loss_of(session.voyage.game())

  fn start() {
    if session.start(@sea else return, @opponent) { on.close() }
  }

  // The focus opens on an opponent, where a second Enter would launch before a warning was read.
  fn guard_launch(event: KeyEvent) {
    if event.key == "Enter" and @loss is not none { event.prevent_default() }
  }

  <dialog.Dialog aria-label="New game" on.close={on.close()}>
    <form on.submit={start()}>
      <h2>"Declare independence"</h2>
      <fieldset class="opponents" on.keydown={guard_launch(event)}>
        <legend>"From whom?"</legend>
        for choice in Opponent.all {
          <label>
            <input
              type="radio"
              name="opponent"
              value={choice.name}
              checked={@opponent == choice}
              autofocus={@opponent == choice}
              on.change={@opponent = choice}
            />
            <span><b>{choice.full_name(:east)}</b><small>{choice.reputation()}</small></span>
          </label>
        }
      </fieldset>
      <label>
        "Sea number"
        <input id="sea" inputmode="numeric" value={edit @sea}/>
        <small>
          "A number always gives the same grounds. You’re on sea {session.voyage.sea} now."
        </small>
      </label>
      if @sea is none {
        <p class="warning" role="alert">"Choose a sea from 1 to {last_sea}."</p>
      }
      match @loss {
        some(:atlas) => <AtlasWarning/>
        some(:unfinished_game) => <p class="warning">
          "This abandons the game that you’re playing."
        </p>
        none => {}
      }
      <footer>
        <button type="button" on.click={on.close()}>"Cancel"</button>
        <button class="primary" disabled={@sea is none}>"Launch"</button>
      </footer>
    </form>
  </dialog.Dialog>
}

pub view AtlasWarning() {
  <p class="warning">
    "This replaces your atlas. Save it as a picture first if you want to keep it."
  </p>
}
