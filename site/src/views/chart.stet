// The canvas that the game is played on.
import browser
import ../admiral
import ../helm { Pointer }
import ../opposition
import ../pacing
import ../paint/ink
import ../paint/layout { Spot }
import ../paint/motion
import ../paint/scene { Activity, Signals }
import ../rules/grid { Point }
import ../session
import ../watch
import ../words/advice

fn activity() -> Activity {
  if session.under_way is some(move) { return :rowing(move, pacing.fraction_rowed()) }
  if session.awaits_rival and opposition.pondered is some(move) { return :pondering(move) }
  if not session.awaits_player { return :idle }
  if helm.boat is some(boat) { :aiming(boat, helm.proposal) } else { :choosing }
}

fn animate(canvas: HTMLCanvasElement) {
  loop {
    now = await Window.next_frame()
    is_calm = Window.matches_media("(prefers-reduced-motion: reduce)")
    pen = ink.fitted_pen(canvas) else return
    shown = Signals { danger: watch.danger, counsel: admiral.counsel }
    scene.paint(pen, session.game, activity(), shown, if is_calm { 0.0 } else { now / 1000.0 })
    if session.being_hauled is some(sea) { motion.paint_haul(pen, sea, pacing.fraction_hauled()) }
  }
}

// The point that's under this place in the window, with the chart where the event found it.
fn point_under(event: PointerEvent, x: F64, y: F64) -> Point? {
  Spot {
    x: (x - event.client_x + event.x) * layout.width / event.width,
    y: (y - event.client_y + event.y) * layout.height / event.height,
  }.point()
}

fn pointer_of(event: PointerEvent) -> Pointer {
  (x, y) = (event.client_x, event.client_y)
  Pointer { id: event.id, x, y, point: point_under(event, x, y) }
}

// Only the arrows repeat. Any other key may be held over from a button or a dialog that has since
// given the chart the focus.
fn steer(event: KeyEvent) {
  if event.alt or event.ctrl or event.meta { return }
  match event.key {
    "ArrowLeft" => helm.nudge(-1, 0)
    "ArrowRight" => helm.nudge(1, 0)
    "ArrowUp" => helm.nudge(0, -1)
    "ArrowDown" => helm.nudge(0, 1)
    "Enter" | " " => if not event.repeat { helm.confirm() }
    "Escape" => if not event.repeat { helm.let_go() }
    else => return
  }

  event.prevent_default()
}

pub view Chart() {
  // This is a place in the window and not a point, since the chart may move under a resting mouse.
  var last_seen: (F64, F64)? = none

  fn follow(event: PointerEvent) {
    // A browser that can't tell where the pointer was says that it hasn't moved.
    (x, y) = @last_seen else (event.client_x - event.dx, event.client_y - event.dy)
    @last_seen = (event.client_x, event.client_y)
    helm.hover(pointer_of(event), point_under(event, x, y))
  }

  fn lose_sight(event: PointerEvent) {
    @last_seen = none
    helm.abandon(event.id)
  }

  <canvas
    id="chart"
    role="application"
    tabindex="0"
    aria-label="The chart. Press 1, 2 or 3 to pick a boat, the arrows to aim, and Enter to row."
    aria-describedby="positions"
    on.keydown={steer(event)}
    on.mount={await animate(element)}
    on.pointerdown={if event.button == 0 { helm.press(pointer_of(event)) }}
    on.pointermove={follow(event)}
    on.pointerup={helm.release(pointer_of(event))}
    on.pointercancel={lose_sight(event)}
    on.pointerleave={lose_sight(event)}
  ></canvas>
  <p id="positions" class="sr-only">{advice.positions(session.game.sea, session.opponent)}</p>
}
