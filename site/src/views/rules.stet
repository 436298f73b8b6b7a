// How to play.
import ../rules/moves { reach }
import ../rules/sea { largest_shoal }

pub view Summary() {
  <ol class="articles">
    <li>
      <b>"Row one boat a turn, "</b>
      "up to {reach} leagues. The rope around your boats and your buoy is your border."
    </li>
    <li>
      <b>"Land the fish inside it "</b>
      "after each round. A shoal that’s held in peace grows, up to {largest_shoal} fish."
    </li>
    <li>
      <b>"Overlaps feed nobody. "</b>
      "Even the thinnest wedge spoils a ground, and scares its shoal back to one fish."
    </li>
  </ol>
}
