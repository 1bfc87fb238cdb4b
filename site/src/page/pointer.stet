// The mouse and the fingers. A browser sends a finger's click to whatever is under it once it has
// lifted, such as the card that it has just opened. So the map prevents every `touchend`, which
// drops that click.
import browser
import shading { vec2 }
import extra/gestures
import ../picture/choice { Choice }
import ./session

var pointers = gestures.Pointers.new()
var aim: Choice? = none  // What was under the last pointer as it went down.

pub fn press(event: PointerEvent) {
  if event.button != 0 { return }
  @pointers.press(event)
  @aim = session.choice_under(vec2(F32(event.x), F32(event.y)))
  session.press(@pointers.count())
}

pub fn move(event: PointerEvent) {
  if @pointers.move(event) is some(motion) { session.follow(motion) }
}

pub fn lift(event: PointerEvent) {
  if @pointers.lift(event) {
    // A finger has no click to do this.
    document.get_element_by_id("map")?.focus(focus_visible: false)
    session.choose(@aim)
  }

  session.end_drag()
}

pub fn cancel(event: PointerEvent) {
  @pointers.cancel(event)
  session.end_drag()
}

// On a panel, the click is only dropped if something else has come under the finger, such as another
// row of a board.
task drop_stray_clicks {
  loop {
    start = await window.next_touchstart()
    target = start.target_element else continue
    finger = start.changed_touches.first() else continue
    (x, y) = (finger.client_x, finger.client_y)
    seen = document.element_from_point(x, y)

    // The window wouldn't hear this if the target had been removed by then.
    target.on_touchend(
      end => if document.element_from_point(x, y) != seen { end.prevent_default() },
      once: true,
    )
  }
}
