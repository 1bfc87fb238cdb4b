// Works the page with a mouse, fingers or keys. A pixel is one of the window's, whatever is there.
import shading { Vec2, round, vec2 }
import test_tabs { BrowserTab, css, wait }
import ./tab { card_on, cursor_pixel, erupting_on, pixel_of }
import ../../weather/volcano { Volcano }

// ## One pointer

pub type Pointer = mouse | finger | other_finger

pub fn put_down(tab: BrowserTab, pointer: Pointer, pixel: Vec2) {
  if pointer == :mouse {
    move_to(tab, pointer, pixel)
    tab.pointer_down()
  } else {
    tab.finger_down(css("body"), F64(pixel.x), F64(pixel.y), finger: Int(pointer))
  }
}

pub fn move_to(tab: BrowserTab, pointer: Pointer, pixel: Vec2) {
  if pointer == :mouse {
    tab.point_at(css("body"), F64(pixel.x), F64(pixel.y))
  } else {
    tab.finger_move(css("body"), F64(pixel.x), F64(pixel.y), finger: Int(pointer))
  }
}

pub fn lift(tab: BrowserTab, pointer: Pointer) {
  if pointer == :mouse { tab.pointer_up() } else { tab.finger_up(finger: Int(pointer)) }
}

pub fn tap(tab: BrowserTab, pixel: Vec2, pointer: Pointer = :mouse) {
  put_down(tab, pointer, pixel)
  lift(tab, pointer)
}

// Drags through some pixels, and waits for the next frame.
pub fn drag(tab: BrowserTab, path: [Vec2], pointer: Pointer = :mouse) {
  put_down(tab, pointer, path[0])
  for pixel in path[1..] { move_to(tab, pointer, pixel) }
  lift(tab, pointer)
  wait(100ms)
}

// ## Two fingers

const fingers: [Pointer; 2] = [:finger, :other_finger]

// Puts down a finger on each pixel, in order.
pub fn put_fingers(tab: BrowserTab, pixels: [Vec2]) {
  for k, finger in fingers { put_down(tab, finger, pixels[k]) }
}

pub fn move_fingers(tab: BrowserTab, pixels: [Vec2]) {
  for k, finger in fingers { move_to(tab, finger, pixels[k]) }
}

pub fn lift_fingers(tab: BrowserTab) {
  for finger in fingers { lift(tab, finger) }
  wait(100ms)
}

// ## The keys

// How many pixels one press of an arrow moves the cursor.
pub const stride: F32 = 3

// Holds a key down through a number of repeats.
pub fn hold(tab: BrowserTab, key: Str, repeats: Int) {
  tab.key_down(key)
  for _ in 0..repeats { tab.key_repeat(key) }
  tab.key_up(key)
}

// Presses the arrows until the cursor is as near as it can be to a place, across and then down.
// Returns the pixel that it's at after each press.
pub fn walk_to(tab: BrowserTab, place: Vec2) -> List<Vec2> {
  var pixel = cursor_pixel(tab), path = List<Vec2>()
  steps = ((pixel_of(place) - pixel) / stride).map(round)
  for (key, way) in [
    ("right", vec2(1, 0)),
    ("left", vec2(-1, 0)),
    ("down", vec2(0, 1)),
    ("up", vec2(0, -1)),
  ] {
    for _ in 0..steps.dot(way).to_int_clamped(0, 999) {
      tab.press(key)
      pixel += way * stride
      path.push(pixel)
    }
  }

  path
}

// What a tap can change.
pub data Effect { card: Text?, erupting: List<Volcano> }

fn effect_on(tab: BrowserTab) -> Effect {
  Effect { card: card_on(tab), erupting: erupting_on(tab) }
}

// Taps at the cursor with Enter and then with the mouse, and undoes each.
pub fn expect_same_tap(tab: BrowserTab) -> Effect {
  (before, pixel) = (effect_on(tab), cursor_pixel(tab))
  tab.press_in(css("canvas"), "enter")
  by_key = effect_on(tab)
  tab.press(if by_key.card is none { "enter" } else { "escape" })
  expect by_key != before and effect_on(tab) == before

  for is_undoing in [false, true] {
    tap(tab, pixel)
    expect is_undoing or effect_on(tab) == by_key
    tab.press("escape")
  }

  expect effect_on(tab) == before
  by_key
}
