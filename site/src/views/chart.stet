// The canvas that the game is played on.
import browser
import ../admiral
import ../helm
import ../opposition
import ../pacing
import ../paint/ink
import ../paint/motion
import ../paint/scene { Activity, Signals }
import ../pointer
import ../session
import ../watch
import ../words/advice

fn activity() -> Activity {
  if session.under_way is some(move) { return :rowing(move, pacing.fraction_rowed()) }
  if session.awaits_rival and opposition.pondered is some(move) { return :pondering(move) }
  if not session.awaits_player { return :idle }
  if helm.boat is some(boat) { :aiming(boat, helm.proposal) } else { :choosing }
}

fn animate(canvas: HTMLCanvasElement) {
  loop {
    now = await Window.next_frame()
    is_calm = Window.matches_media("(prefers-reduced-motion: reduce)")
    pen = ink.fitted_pen(canvas) else return
    shown = Signals { danger: watch.danger, counsel: admiral.counsel }
    scene.paint(pen, session.game, activity(), shown, if is_calm { 0.0 } else { now / 1000.0 })
    if session.being_hauled is some(sea) { motion.paint_haul(pen, sea, pacing.fraction_hauled()) }
  }
}

// Only the arrows repeat. Any other key may be held over from a button or a dialog that has since
// given the chart the focus.
fn steer(event: KeyEvent) {
  if event.alt or event.ctrl or event.meta { return }
  match event.key {
    "ArrowLeft" => helm.nudge(-1, 0)
    "ArrowRight" => helm.nudge(1, 0)
    "ArrowUp" => helm.nudge(0, -1)
    "ArrowDown" => helm.nudge(0, 1)
    "Enter" | " " => if not event.repeat { helm.confirm() }
    "Escape" => if not event.repeat { helm.let_go() }
    else => return
  }

  event.prevent_default()
}

pub view Chart() {
  // The mouse may have gone anywhere while the atlas was in the chart's place.
  task start_afresh { pointer.forget_place() }

  <canvas
    id="chart"
    role="application"
    tabindex="0"
    aria-label="The chart. Press 1, 2 or 3 to pick a boat, the arrows to aim, and Enter to row."
    aria-describedby="positions"
    on.keydown={steer(event)}
    on.mount={await animate(element)}
    on.pointerdown={pointer.press(event)}
    on.pointermove={pointer.follow(event)}
    on.pointerup={pointer.release(event)}
    on.pointercancel={pointer.abandon(event)}
    on.pointerleave={pointer.abandon(event)}
  ></canvas>
  <p id="positions" class="sr-only">{advice.positions(session.game.sea, session.opponent)}</p>
}
