// Opens the page in a browser's tab, lets time pass there, and reads what it says.
//
// Begin each test that opens the world with `set_time_limit(10m)`. On a busy machine even a short
// one can reach the usual 30 seconds, and Stet only takes the limit as a literal in the test
// itself.
import shading { Vec2, vec2 }
import test_tabs { BoundingBox, BrowserTab, css, open_blank_tab, wait }
import ../../page/clock
import ../../picture/camera { Camera }
import ../../rules/airports { Airport }
import ../../weather/volcano { Volcano }

// ## Opening it

pub const usual_window: Vec2 = vec2(960, 600)
pub const laptop: Vec2 = vec2(1280, 720)
pub const phone: Vec2 = vec2(390, 780)

// The page as it opens at 14:48, with its clock running.
pub fn open_world(
  window: Vec2 = usual_window,
  has_touch_screen: Bool = false,
  is_drawn: Bool = true,
) -> BrowserTab {
  tab = open_blank_tab()
  if has_touch_screen { tab.add_touch_screen() }
  tab.add_gpu()
  tab.resize(window.x.to_int_clamped(1, 9999), window.y.to_int_clamped(1, 9999))
  tab.visit("/")
  tab.set_gpu_drawing(is_drawn)
  wait(40ms)

  // The GPU is drawn in software, so each frame is slow.
  tab.set_frame_rate(10)
  tab
}

// The same with its clock stopped, and nothing drawn.
pub fn open_still_world(window: Vec2 = usual_window, has_touch_screen: Bool = false) -> BrowserTab {
  tab = open_world(window: window, has_touch_screen: has_touch_screen, is_drawn: false)
  tab.press("p")
  tab
}

pub fn open_touch_screen(window: Vec2) -> BrowserTab {
  open_still_world(window: window, has_touch_screen: true)
}

// Where a place is in the window, until the map is moved.
pub fn pixel_of(place: Vec2, window: Vec2 = usual_window) -> Vec2 {
  Camera { window }.pixel_of(place)
}

// ## Letting time pass

// Lets time pass without drawing, which is much quicker.
pub fn skip(tab: BrowserTab, time: Duration) {
  tab.set_gpu_drawing(false)
  wait(time)
  tab.set_gpu_drawing(true)
  wait(100ms)
}

// Fast forwards a page that's paused, and pauses it again. Returns how many ticks have passed.
pub fn fly_on(tab: BrowserTab, time: Duration) -> Int {
  before = tab.texts(css("time"))[0]
  for key in ["f", "p"] { tab.press(key) }
  wait(time)
  for key in ["p", "f"] { tab.press(key) }
  wait(100ms)
  ticks = [before, tab.texts(css("time"))[0]].map(
    shown => List.filled_by(720, clock.time_of).find(shown) else panic("{shown} isn't a time")
  )
  (ticks[1] - ticks[0]).floor_mod(720)
}

// ## Reading it

// All the words on the card, if one is open.
pub fn card_on(tab: BrowserTab) -> Text? { tab.texts(css(".chosen")).first() }

// The volcanoes whose buttons say that they're awake.
pub fn erupting_on(tab: BrowserTab) -> List<Volcano> {
  Volcano.all.filter(volcano => match tab.attribute(volcano.title, "aria-pressed") {
    some("true") => true
    some("false") => false
    else => panic("{volcano.title} isn't marked")
  })
}

pub fn count_of(tab: BrowserTab, kind: Str) -> Int {
  tab.texts(css(".fleet .{kind} dd"))[0].to_int() else panic("{kind} isn't a number")
}

pub fn label_x(tab: BrowserTab, airport: Airport) -> F64 {
  tab.bounding_box(css(".city", text: airport.city)).x
}

pub fn middle_of(box: BoundingBox) -> Vec2 {
  vec2(F32(box.x + box.width / 2.0), F32(box.y + box.height / 2.0))
}

pub fn cursor_pixel(tab: BrowserTab) -> Vec2 { middle_of(tab.bounding_box(css(".cursor"))) }

pub fn is_near(pixel: Vec2, other: Vec2) -> Bool { (pixel - other).length() < 0.1 }
