// Follows a mouse or a finger over the chart, tells taps from drags, and steers the helm by them.
import ./admiral
import ./helm
import ./paint/layout { Spot }
import ./rules/grid { Point }
import ./session

// A pointer as it landed, with its place in the window and the point that was under it.
data Press { id: Int, x: F64, y: F64, point: Point }

// A press that stays within this many pixels is a tap or a click, and not a drag.
const tap_radius = 8.0

// The pointer that's down on the chart. Any other is ignored until it's lifted.
var pressed: Press? = none

// This is a place in the window and not a point, since the chart may move under a resting mouse.
var last_seen: (F64, F64)? = none

pub fn forget_press() { @pressed = none }

pub fn forget_place() { @last_seen = none }

pub fn press(event: PointerEvent) {
  if event.button != 0 or not session.awaits_player or @pressed is not none { return }
  point = point_of(event) else return helm.let_go()
  if helm.pick_or_aim(point) {
    @pressed = Press { id: event.id, x: event.client_x, y: event.client_y, point }
  }
}

pub fn follow(event: PointerEvent) {
  // A browser that can't tell where the pointer was says that it hasn't moved.
  (x, y) = @last_seen else (event.client_x - event.dx, event.client_y - event.dy)
  @last_seen = (event.client_x, event.client_y)
  if @pressed is none and admiral.holds_aim(point_under(event, x, y), point_of(event)) { return }
  if not is_ignored(event) { helm.aim_at(point_meant(event)) }
}

// A drag ends here, and so does a click on a destination.
pub fn release(event: PointerEvent) {
  if @pressed?.id != event.id { return }
  helm.aim_at(point_meant(event))
  forget_press()
  helm.confirm()
}

// The pointer has left, or the browser has taken it over. The boat stays picked.
pub fn abandon(event: PointerEvent) {
  forget_place()
  if is_ignored(event) { return }
  forget_press()
  helm.aim_at(none)
  admiral.retake_aim()
}

fn is_ignored(event: PointerEvent) -> Bool { @pressed is some(down) and down.id != event.id }

// A finger may roll onto the next point as it taps, and still means the one that it pressed.
fn point_meant(event: PointerEvent) -> Point? {
  down = @pressed else return point_of(event)
  is_tap = (event.client_x - down.x).hypot(event.client_y - down.y) <= tap_radius
  if is_tap { down.point } else { point_of(event) }
}

fn point_of(event: PointerEvent) -> Point? { point_under(event, event.client_x, event.client_y) }

// The point that's under this place in the window, with the chart where the event found it.
fn point_under(event: PointerEvent, x: F64, y: F64) -> Point? {
  Spot {
    x: (x - event.client_x + event.x) * layout.width / event.width,
    y: (y - event.client_y + event.y) * layout.height / event.height,
  }.point()
}
