// The cursor that stands in for a pointer, and the keys that work it.
import shading { Vec2, floor, round, vec2 }
import extra/gestures
import ../picture/camera { Camera }
import ./session

// A key that's held down takes this many steps at a time.
const steps_per_repeat: F32 = 3

pub var position: Vec2? = none  // Where it is in the window, while it shows.
var is_down = false

pub fn toggle() {
  lift()
  @position = if @position is none { session.camera.middle_pixel().map(round) } else { none }
  focus()
}

// Gives the map the focus, if the cursor is showing.
pub fn focus() {
  if @position is not none { Window.focus("map") }
}

pub fn keep_in_window() {
  @position = @position.map(pixel => session.camera.confine(pixel))
}

// Ends the cursor's stroke, if it's making one.
pub fn lift() {
  if replace(edit @is_down, false) { session.end_drag() }
}

// The cursor keeps to whole pixels, as a pointer does. The smallest airport has a radius of 3 of
// the camera's units, so steps of up to 4 can't miss one.
fn step_in(camera: Camera) -> F32 { max(floor(4 * camera.unit() / camera.scale()), 1) }

fn direction_of(event: KeyEvent) -> Vec2? {
  if event.ctrl or event.alt or event.meta { return none }
  match event.key {
    "ArrowLeft" => vec2(-1, 0)
    "ArrowRight" => vec2(1, 0)
    "ArrowUp" => vec2(0, -1)
    "ArrowDown" => vec2(0, 1)
    else => none
  }
}

// Whether a key moves the cursor.
pub fn is_moved_by(event: KeyEvent) -> Bool {
  @position is not none and direction_of(event) is not none
}

// The arrows work wherever the focus is, unless a card has it.
pub fn move(event: KeyEvent) {
  direction = direction_of(event) else return
  pixel = @position else return
  steps: F32 = if event.repeat { steps_per_repeat } else { 1 }
  event.prevent_default()
  focus()

  from = session.camera.place_at(pixel)
  next = session.move_cursor(pixel, direction * (steps * step_in(session.camera)))
  @position = next
  if not event.shift { return lift() }
  @is_down = true
  session.drag(session.tool, from, next)
}

// The keys that only count while the map has the focus.
pub fn press_on_map(event: KeyEvent) {
  if is_moved_by(event) { return }
  if @position is some(pixel) { press_at(pixel, event) }
  size = session.camera.window.to_f64()
  if gestures.key(event, size.x, size.y) is some(motion) { session.follow(:move, motion) }
}

fn press_at(pixel: Vec2, event: KeyEvent) {
  if event.ctrl or event.alt or event.meta { return }
  match event.key {
    "Enter" if not event.repeat => tap(pixel)

    // The volcanoes and the clock's buttons would otherwise come before the card.
    "Tab" if not event.shift and session.card is not none => {
      event.prevent_default()
      Window.focus("close-card")
    }
    else => {}
  }
}

fn tap(pixel: Vec2) {
  lift()
  session.tap(session.target_under(pixel))
}

// Shift is down all through a stroke, so while the cursor shows it makes no odds to a shortcut.
pub fn without_shift(event: KeyEvent) -> KeyEvent {
  if @position is none or not event.shift { return event }
  KeyEvent { ..event, shift: false, key: event.code.strip_prefix("Digit") else event.key }
}

const crosshair = "M-13 0h7M6 0h7M0-13v7M0 6v7M-8 0a8 8 0 0 0 16 0a8 8 0 0 0-16 0"

// It's white with a black edge, which shows on anything.
pub view Cursor(pixel: Vec2) {
  <svg
    class="cursor"
    viewBox="-16 -16 32 32"
    aria-hidden="true"
    style.left="{pixel.x}px"
    style.top="{pixel.y}px"
  >
    <path class="edge" d={crosshair}/>
    <path d={crosshair}/>
  </svg>
}
