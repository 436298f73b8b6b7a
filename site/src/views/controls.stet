// The buttons that stand beside the chart.
import icons { Icon }
import ../session

pub view Controls() {
  <div class="controls">
    <button disabled={session.game.turns.is_empty()} on.click={session.take_back()}>
      <Icon name={icons.undo_2}/>"Take back"
    </button>
  </div>
}
