// The buttons that stand beside the chart.
import icons { Icon }
import ../commands
import ../session

pub view Controls() {
  <div class="controls">
    <button disabled={session.voyage.moves.is_empty()} on.click={commands.run(:take_back)}>
      <Icon name={icons.undo_2}/>"Take back"
    </button>
    <button on.click={commands.run(:help)}><Icon name={icons.scroll_text}/>"Rules"</button>
    <button on.click={commands.run(:new_game)}><Icon name={icons.flag}/>"New game"</button>
  </div>
}
