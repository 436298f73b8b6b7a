// The atlas's large map. It plays through the rounds by itself, until someone takes the slider.
import browser
import ../paint/ink
import ../paint/plates
import ../rules/game { Game }

const rounds_a_second = 2.0

pub view Frontispiece(game: Game) {
  // The round that the map is heading for, and the moment that it has reached.
  var goal = game.rounds.size
  var moment = 0.0
  var is_playing = true

  live seas = game.ages()
  live round = @moment.round().to_int_clamped(0, game.rounds.size)
  live thumb = if @is_playing { @round } else { @goal }

  fn animate(canvas: HTMLCanvasElement) {
    ResizeObserver(_ => repaint(canvas)).observe(canvas)
    var last_frame = await Window.next_frame()
    loop {
      now = await Window.next_frame()
      is_calm = Window.matches_media("(prefers-reduced-motion: reduce)")
      speed = if @is_playing { rounds_a_second } else { 6.0 * rounds_a_second }
      step = speed * (now - last_frame) / 1000.0
      last_frame = now
      if @moment == F64(@goal) { continue }
      @moment = if is_calm { F64(@goal) } else { F64(@goal).clamp(@moment - step, @moment + step) }
      repaint(canvas)
    }
  }

  fn repaint(canvas: HTMLCanvasElement) {
    if ink.fitted_pen(canvas) is some(pen) { plates.paint_ages(pen, @seas, @moment) }
  }

  <figure class="frontispiece">
    <canvas
      role="img"
      aria-label="Every border of the game, laid one over another"
      on.mount={await animate(element)}
    ></canvas>
    <figcaption>
      <span>
        if @round == 0 { "The Founding" } else { "Round {@round}" }
      </span>
      <input
        type="range"
        aria-label="Round to show"
        min="0"
        max={game.rounds.size}
        value={@thumb}
        on.input={(@goal, @is_playing) = (value, false)}
      />
    </figcaption>
  </figure>
}
