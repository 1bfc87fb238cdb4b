// The mouse and the fingers. A browser sends a finger's click to whatever is under it once it has
// lifted, such as the card that it has just opened. So the map prevents every `touchend`, which
// drops that click.
import browser
import shading { vec2 }
import extra/gestures
import ../picture/choice { Target }
import ../weather/volcano { Volcano }
import ./session

var pointers = gestures.Pointers.new()
var aim = Target.card(none)  // What was under the last pointer as it went down.

pub live is_mid_pinch = session.is_pinching and @pointers.count() > 0

pub fn is_mouse(event: PointerEvent) -> Bool { not event.touch and not event.pen }

pub fn press(event: PointerEvent) {
  if event.button != 0 { return }
  @pointers.press(event)
  @aim = target_of(event)
  session.press(@pointers.count())
}

// A finger that went down on a volcano can pinch, but doesn't use the tool.
pub fn move(event: PointerEvent, is_on_volcano: Bool = false) {
  motion = @pointers.move(event) else return
  if session.is_pinching or not is_on_volcano { session.follow(motion) }
}

pub fn lift(event: PointerEvent) {
  if @pointers.lift(event) and not session.is_pinching { tap(@aim) }
  session.end_drag()
}

pub fn cancel(event: PointerEvent) {
  @pointers.cancel(event)
  session.end_drag()
}

// A click on a volcano's button goes by where it is, unless it comes from a key.
pub fn click_volcano(event: PointerEvent, volcano: Volcano) {
  if event.click_count == 0 { return tap(:volcano(volcano)) }
  if is_mouse(event) { tap(target_of(event)) }
}

fn target_of(event: PointerEvent) -> Target {
  session.target_under(vec2(F32(event.client_x), F32(event.client_y)))
}

fn tap(target: Target) {
  // The browser only does this for a mouse on the canvas itself.
  if target is :card(_) {
    document.get_element_by_id("map")?.focus(focus_visible: false)
  }

  session.tap(target)
}

// A finger on a panel makes a pinch too, so that the one on the map doesn't use the tool.
task pinch_over_panels {
  window.on_touchstart(
    start => if start.touches.size > 1 { session.press(start.touches.size) },
    capture: true,
  )
}

// On a panel, the click is only dropped if something else has come under the finger, such as
// another row of a board.
task drop_stray_clicks {
  loop {
    start = await window.next_touchstart()
    target = start.target_element else continue
    finger = start.changed_touches.first() else continue
    (x, y) = (finger.client_x, finger.client_y)
    seen = document.element_from_point(x, y)

    // The window wouldn't hear this if the target had been removed by then.
    target.on_touchend(
      end => if document.element_from_point(x, y) != seen { end.prevent_default() },
      once: true,
    )
  }
}
