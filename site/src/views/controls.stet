// The buttons that stand beside the chart.
import icons { Icon }
import ../session
import ./new_game { NewGame }

pub view Controls() {
  var is_starting = false

  <div class="controls">
    <button disabled={session.game.turns.is_empty()} on.click={session.take_back()}>
      <Icon name={icons.undo_2}/>"Take back"
    </button>
    <button on.click={@is_starting = true}><Icon name={icons.flag}/>"New game"</button>
  </div>
  if @is_starting { <NewGame on.close={@is_starting = false}/> }
}
