// All that the mouse and the fingers do, on the map and on the panels.
import browser
import shading { vec2 }
import extra/gestures
import ../picture/choice { Target }
import ../rules/chart { Limit }
import ../weather/volcano { Volcano }
import ./cursor
import ./session

// What began when a pointer last went down. One pointer taps its `aim`, which is what was under it
// as it landed, or else drags the tool, unless it's on a volcano. A pinch only moves the map.
// Fingers seldom lift together, so a pinch lasts until a pointer next goes down alone.
type Gesture = on_map(aim: Target) | on_volcano(aim: Target) | pinch

var pointers = gestures.Pointers.new()
var gesture = Gesture.on_map(aim: :card(none))

// ## On the map

// Takes the pointers and the wheel for the canvas, and for the volcanoes' buttons that lie over it.
// A browser sends a finger's click to whatever is under it once it has lifted, such as the card
// that it has just opened. Preventing `touchend` drops that click.
pub view Surface(children: view()) {
  <div
    class="surface tool-{session.tool.name}"
    on.pointerdown={press(event)}
    on.pointermove={move(event)}
    on.pointerup={lift(event)}
    on.pointercancel={cancel(event)}
    on.touchend.prevent={}
    on.wheel.prevent={session.follow(:move, gestures.wheel(event, always_zooms: true))}
  >
    children()
  </div>
}

fn press(event: PointerEvent) {
  is_on_volcano = browser.event_of(event.handle)?.target_element?.id != "map"

  // A mouse is left to click the volcano's button.
  if event.button != 0 or (is_on_volcano and is_mouse(event)) { return }
  @pointers.press(event)
  if @pointers.count() > 1 { return begin(:pinch) }
  aim = target_of(event)
  begin(if is_on_volcano { :on_volcano(aim) } else { :on_map(aim) })
}

fn begin(next: Gesture) {
  cursor.lift()
  @gesture = next
}

fn move(event: PointerEvent) {
  motion = @pointers.move(event) else return
  match @gesture {
    :on_map(_) => session.follow(session.tool, motion)
    :on_volcano(_) => {}
    :pinch => session.follow(:move, motion)
  }
}

fn lift(event: PointerEvent) {
  if @pointers.lift(event) and @gesture is :on_map(aim) | :on_volcano(aim) { tap(aim) }
  session.end_drag()
}

fn cancel(event: PointerEvent) {
  @pointers.cancel(event)
  session.end_drag()
}

// A click on a volcano's button goes by where it is, unless it comes from a key.
pub fn click_volcano(event: PointerEvent, volcano: Volcano) {
  if event.click_count == 0 { return tap(:volcano(volcano)) }
  if is_mouse(event) { tap(target_of(event)) }
}

fn is_mouse(event: PointerEvent) -> Bool { not event.touch and not event.pen }

fn target_of(event: PointerEvent) -> Target {
  session.target_under(vec2(F32(event.client_x), F32(event.client_y)))
}

fn tap(target: Target) {
  // The browser only does this for a mouse on the canvas itself.
  if target is :card(_) {
    document.get_element_by_id("map")?.focus(focus_visible: false)
  }

  session.tap(target)
}

// ## On the panels

// A finger on a panel makes a pinch too, so that the one on the map doesn't use the tool.
task pinch_over_panels {
  window.on_touchstart(start => if start.touches.size > 1 { begin(:pinch) }, capture: true)
}

// On a panel, the click is only dropped if something else has come under the finger, such as
// another row of a board.
task drop_stray_clicks {
  loop {
    start = await window.next_touchstart()
    target = start.target_element else continue
    finger = start.changed_touches.first() else continue
    (x, y) = (finger.client_x, finger.client_y)
    seen = document.element_from_point(x, y)

    // The window wouldn't hear this if the target had been removed by then.
    target.on_touchend(
      end => if document.element_from_point(x, y) != seen { end.prevent_default() },
      once: true,
    )
  }
}

// A slider for a limit, which takes no notice of a finger that's half of a pinch.
pub view Slider(position: Limit, on.slide: Limit, ...input) {
  <input
    type="range"
    value={position}
    on.input={if @gesture is not :pinch or @pointers.count() == 0 { on.slide(value) }}
    ...
  />
}

// A button that a tap on the map can bring back under the finger. With no click for that tap, two
// presses of it could pass for a double press, and the second would be dropped.
pub view RecurringButton(children: view(), ...button) {
  <button data-allow-double-press="" ...>children()</button>
}
