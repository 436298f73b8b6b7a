// How to play.
import widgets/dialog
import widgets/shortcuts
import ../commands
import ../rules/game { rope_in_round, round_count }
import ../rules/moves { reach }
import ../rules/sea { largest_shoal }

pub view Summary() {
  <ol class="articles">
    <li>
      <b>"Row one boat a turn, "</b>
      "up to {reach} leagues (a league is one step of the grid). "
      "The rope around your boats and your buoy is your border."
    </li>
    <li>
      <b>"Land the fish inside it "</b>
      "after each round. A shoal that’s held in peace grows, up to {largest_shoal} fish."
    </li>
    <li>
      <b>"Overlaps feed nobody. "</b>
      "Even the thinnest wedge spoils a ground, and scares its shoal back to one fish."
    </li>
  </ol>
}

pub view Help(on.close) {
  <dialog.Dialog class="help" aria-label="Rules" on.close={on.close()}>
    <h2 tabindex="-1" autofocus>"The Constitution"</h2>
    <Summary/>
    <h3>"Amendments"</h3>
    <ul>
      <li>
        "Whoever has landed more fish after {round_count} rounds wins, and dictates the atlas."
      </li>
      <li>
        "Your rope is {rope_in_round(1)} leagues long, and gains one every round. "
        "If it won’t stretch to a move, row another boat inward first."
      </li>
      <li>
        "A ground is claimed if its center is inside the rope or exactly on it, for either nation."
      </li>
      <li>"A shoal that nobody claims goes back to one fish too."</li>
      <li>"The buoy never moves, no two vessels share a point, and you can’t pass."</li>
    </ul>
    <h3>"The Admiralty"</h3>
    <ul>
      <li>
        <b>"The lookout "</b>
        "puts a warning triangle on each of your grounds that the other nation could dispute with "
        "its next move, and outlines the worst wedge with a zigzag. It follows the move that "
        "you’re aiming. A haul follows blue’s move, so blue’s dangers go by the next round’s "
        "shoals and rope."
      </li>
      <li>
        <b>"Ask the Admiral "</b>
        "as often as you like, for the move that the Empire would make in your place. It’s aimed "
        "for you, and marked with a star. Press Enter or the star to row it, or choose another. "
        "The atlas will say in which rounds you asked, even if you take the move back."
      </li>
      <li>
        <b>"Hold an inquiry "</b>
        "from the atlas, if you lose or tie against a rival. It finds the latest round from which "
        "heeding the Admiral would have won, and offers to take you back there."
      </li>
    </ul>
    <h3>"Keys"</h3>
    <p>"Once a boat is picked, the arrow keys aim it, Enter rows and Escape lets it go."</p>
    <shortcuts.Sheet commands={commands.all}/>
    <footer><button class="primary" on.click={on.close()}>"Ratify"</button></footer>
  </dialog.Dialog>
}
