// What shows in a window of each size, and where.
import shading { vec2 }
import test_tabs { BrowserTab, css, wait }
import ../../picture/camera { Camera }
import ../../rules/airports { Airport }
import ../../rules/grid
import ../../world { World }
import ../scenes { lone_strokes }
import ./cards { row_of, milan_to_vienna }
import ./hands { tap }
import ./tab {
  fly_on, middle_of, open_still_world, open_touch_screen, open_world, pixel_of, usual_window,
}

with test_tabs

// How much of the map's height is uncovered down the right of a narrow window.
pub fn room_for_map(tab: BrowserTab, width: Int, height: Int) -> F64 {
  tab.resize(width, height)
  (board, card) = (tab.bounding_box(css(".board")), tab.bounding_box(css(".chosen")))
  is_beside = card.x + card.width < F64(width) / 2.0
  (if is_beside { tab.bounding_box(css(".toolbar")).y } else { card.y }) - (board.y + board.height)
}

// Whether all of an element shows in the card, as that's scrolled now.
pub fn is_in_sight(tab: BrowserTab, target: Str) -> Bool {
  (card, box) = (tab.bounding_box(css(".chosen")), tab.bounding_box(target))
  box.height > 0.0 and card.y <= box.y and box.y + box.height <= card.y + card.height
}

// Whether the card has room for its title and a few lines, with the tools still on the screen.
fn is_card_usable(tab: BrowserTab, width: Int, height: Int) -> Bool {
  tab.resize(width, height)
  (card, toolbar) = (tab.bounding_box(css(".chosen")), tab.bounding_box(css(".toolbar")))
  card.height >= 120.0 and toolbar.y + toolbar.height <= F64(height)
}

// Whether the four tools, the clock and its three buttons are wholly inside the window, with no
// card over them.
fn are_controls_in_sight(tab: BrowserTab, width: Int, height: Int) -> Bool {
  boxes = tab.bounding_boxes(css(".tools button, .clock > *, .chosen"))
  boxes.size == 8 + tab.count(css(".chosen")) and boxes.all(box => {
    0.0 <= box.x <= F64(width) - box.width
      and 0.0 <= box.y <= F64(height) - box.height
      and boxes.count(other => other.overlaps(box)) == 1
  })
}

test "the panels fit a phone, and leave most of it for the map" {
  set_time_limit(10m)
  tab = open_world(is_drawn: false)
  tab.resize(390, 800)
  (board, toolbar) = (tab.bounding_box(css(".board")), tab.bounding_box(css(".toolbar")))
  expect not tab.overflows_horizontally(css(".panel"))
  expect toolbar.y - (board.y + board.height) > 520 and toolbar.y + toolbar.height <= 800
}

test "a card can be read in a window of any size, down to a phone's either way up" {
  set_time_limit(10m)
  tab = open_world(is_drawn: false)
  tap(tab, pixel_of(grid.project(-10, 46)))
  for width in [360, 667, 701, 844, 1280] {
    for height in [360, 390, 430, 480, 521, 800] { expect is_card_usable(tab, width, height) }
  }
}

test "the toolbar tells of the keys, in a short window too" {
  set_time_limit(10m)
  tab = open_still_world()
  expect tab.is_visible("C cursor, arrows move, Shift drags, Enter taps, Tab to card.")
  tab.press("c")
  tab.resize(844, 390)
  hint = tab.bounding_box(css(".keys"))
  expect hint.height > 0.0 and hint.y + hint.height <= 390.0
}

test "on a phone, a long card scrolls to its last row, and leaves a third of the height for the map" {
  set_time_limit(10m)
  tab = open_still_world()
  _ = fly_on(tab, 16s)
  if each(false, true) {
    tab.press("d")
  } else {
    tap(tab, pixel_of(Airport.copenhagen.place()))
    expect tab.count(css("tbody tr")) >= 20
  }

  for (width, height) in [(320, 480), (360, 540), (375, 667), (568, 320), (667, 375), (390, 780)] {
    expect room_for_map(tab, width, height) >= F64(height) / 3.0
    expect not tab.overflows_horizontally(css(".panel"))
  }

  (card, last) = (tab.bounding_box(css(".chosen")), css("tbody tr:last-child"))
  expect tab.bounding_box(last).y > card.y + card.height
  tab.scroll_by(
    if tab.count(css(".causes")) == 0 { css(".rows") } else { css(".chosen") },
    0.0,
    2000.0,
  )
  wait(500ms)
  expect card.y < tab.bounding_box(last).y < card.y + card.height - 20.0
}

test "on a phone, a finger sends a flight first, and the answer needs no scrolling" {
  set_time_limit(10m)
  tab = open_world(has_touch_screen: true, is_drawn: false)
  tab.tap("Pause")
  tap(tab, pixel_of(Airport.milan.place()))
  tab.resize(390, 780)
  tab.tap(css("tr:nth-child({row_of(milan_to_vienna)}) button"))
  expect is_in_sight(tab, "Go first") and tab.bounding_box("Go first").height >= 32.0
  tab.tap("Go first")
  expect tab.texts(css(".sending p")) == ["It goes first, and leaves at 14:52. 2 flights gave way."]
  expect is_in_sight(tab, css(".sending p")) and room_for_map(tab, 390, 780) >= 260.0
}

test "in a window that's 280 tall, the tools can be reached, and a card scrolls to its last line" {
  set_time_limit(10m)
  width = each(780, 667)
  tab = open_touch_screen(vec2(F32(width), 280))
  expect are_controls_in_sight(tab, width, 280)
  wipe = middle_of(tab.bounding_box("Wipe"))
  tap(tab, wipe, pointer: :finger)
  expect tab.attribute("Wipe", "aria-pressed") == "true"

  _ = fly_on(tab, 300ms)
  tab.tap("Delays")
  expect are_controls_in_sight(tab, width, 280)
  expect tab.bounding_box(css(".chosen")).height >= 100.0
  expect not is_in_sight(tab, css(".unseen-counts"))
  tab.scroll_by(css(".chosen"), 0.0, 2000.0)
  wait(500ms)
  expect is_in_sight(tab, css(".unseen-counts"))

  // A board has room for its rows too.
  camera = Camera { window: vec2(F32(width), 280) }
  (copenhagen, last) = (camera.pixel_of(Airport.copenhagen.place()), css("tr:last-child button"))
  tap(tab, copenhagen, pointer: :finger)
  expect is_in_sight(tab, css("tbody tr:first-child button"))
  tab.scroll_by(css(".chosen"), 0.0, 2000.0)
  wait(500ms)
  (city, row) = (tab.texts(last)[0], middle_of(tab.bounding_box(last)))
  tap(tab, row, pointer: :finger)
  expect tab.texts(css("h2")) == ["Copenhagen to {city}"]
}

test "from 640 by 280 up, the controls are in sight, and any card is at least 100 pixels tall" {
  set_time_limit(10m)
  tab = if each(true, false) { open_touch_screen(usual_window) } else { open_still_world() }
  flight = lone_strokes(World.new(), 0, :direct)[0].fix
  for place in [none, some(flight), Airport.copenhagen.place(), grid.project(-10, 46)] {
    tab.resize(960, 600)
    wait(100ms)
    if place is some(at) { tap(tab, pixel_of(at)) }

    // These have both sides of each size at which the layout changes.
    for width in [640, 700, 701] {
      for height in [280, 310, 349, 350, 449, 450, 520, 521, 800, 801] {
        tab.resize(width, height)
        expect are_controls_in_sight(tab, width, height)
        expect place is none or tab.bounding_box(css(".chosen")).height >= 100.0
      }
    }
  }
}
