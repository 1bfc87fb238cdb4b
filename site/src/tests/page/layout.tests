// What shows in a window of each size, and where.
import shading { vec2 }
import test_tabs { BoundingBox, BrowserTab, css, wait }
import ../../rules/airports { Airport }
import ../../rules/grid
import ../../world { World }
import ../scenes { lone_strokes }
import ./cards { milan_to_vienna, row_of, with_the_rhine_halved }
import ./hands { tap }
import ./tab {
  fly_on, laptop, middle_of, open_still_world, open_touch_screen, open_world, pixel_of,
  usual_window,
}

with test_tabs

// Where the panels are. The controls are the four tools, the clock and its three buttons.
data Layout {
  window: BoundingBox,
  board: BoundingBox,
  card: BoundingBox?,
  toolbar: BoundingBox,
  controls: List<BoundingBox>,
}

// Resizes the window, and measures the page.
fn layout_at(tab: BrowserTab, width: Int, height: Int) -> Layout {
  tab.resize(width, height)
  Layout {
    window: BoundingBox { x: 0, y: 0, width: F64(width), height: F64(height) },
    board: tab.bounding_box(css(".board")),
    card: if tab.count(css(".chosen")) == 0 { none } else { tab.bounding_box(css(".chosen")) },
    toolbar: tab.bounding_box(css(".toolbar")),
    controls: tab.bounding_boxes(css(".tools button, .clock > *")),
  }
}

fn Layout.card_height(self) -> F64 { @card?.height else panic("no card is open") }

// How much of the map's height is uncovered down the right of a narrow window.
fn Layout.room_for_map(self) -> F64 {
  below = if @card is some(card) and card.x + card.width >= @window.width / 2.0 {
    card
  } else {
    @toolbar
  }

  below.y - (@board.y + @board.height)
}

// Whether the controls and any card are wholly inside the window, and none covers another.
fn Layout.has_controls_in_sight(self) -> Bool {
  boxes = if @card is some(card) { @controls + [card] } else { @controls }
  @controls.size == 8
    and boxes.all(box => is_within(box, @window) and boxes.count(other => other.overlaps(box)) == 1)
}

fn is_within(box: BoundingBox, outer: BoundingBox) -> Bool {
  box.height > 0.0
    and outer.x <= box.x <= outer.x + outer.width - box.width
    and outer.y <= box.y <= outer.y + outer.height - box.height
}

// Whether all of an element shows in the card, as that's scrolled now.
fn shows_on_card(tab: BrowserTab, target: Str) -> Bool {
  is_within(tab.bounding_box(target), tab.bounding_box(css(".chosen")))
}

// ## Room for the controls, a card and the map

test "the panels fit a phone, and leave most of it for the map" {
  set_time_limit(10m)
  tab = open_world(is_drawn: false)
  layout = layout_at(tab, 390, 800)
  expect not tab.overflows_horizontally(css(".panel"))
  expect layout.room_for_map() > 520 and is_within(layout.toolbar, layout.window)
}

test "a card can be read in a window of any size, down to a phone's either way up" {
  set_time_limit(10m)
  tab = open_world(is_drawn: false)
  tap(tab, pixel_of(grid.project(-10, 46)))
  for width in [360, 667, 701, 844, 1280] {
    for height in [360, 390, 430, 480, 521, 800] {
      layout = layout_at(tab, width, height)
      expect layout.card_height() >= 120.0 and is_within(layout.toolbar, layout.window)
    }
  }
}

test "on a phone, a long card scrolls to its last row, and leaves a third of the height for the map" {
  set_time_limit(10m)
  tab = open_still_world()
  _ = fly_on(tab, 16s)
  if each(false, true) {
    tab.press("d")
  } else {
    tap(tab, pixel_of(Airport.copenhagen.place()))
    expect tab.count(css("tbody tr")) >= 20
  }

  for (width, height) in [(320, 480), (360, 540), (375, 667), (568, 320), (667, 375), (390, 780)] {
    expect layout_at(tab, width, height).room_for_map() >= F64(height) / 3.0
    expect not tab.overflows_horizontally(css(".panel"))
  }

  (card, last) = (tab.bounding_box(css(".chosen")), css("tbody tr:last-child"))
  expect tab.bounding_box(last).y > card.y + card.height
  tab.scroll_by(
    if tab.count(css(".causes")) == 0 { css(".rows") } else { css(".chosen") },
    0.0,
    2000.0,
  )
  wait(500ms)
  expect card.y < tab.bounding_box(last).y < card.y + card.height - 20.0
}

test "the Delays card's total, verdict and largest causes need no scrolling, even on a phone" {
  set_time_limit(10m)
  (tab, _) = with_the_rhine_halved()
  for (width, height) in [(1280, 720), (390, 780)] {
    tab.resize(width, height)
    expect [".summary", ".verdict"].all(part => shows_on_card(tab, css(part)))
    expect [1, 2, 3].all(row => shows_on_card(tab, css("tbody tr:nth-child({row})")))
  }

  expect layout_at(tab, 390, 780).room_for_map() >= 260.0
}

test "on a phone, a finger sends a flight first, and the answer needs no scrolling" {
  set_time_limit(10m)
  tab = open_world(has_touch_screen: true, is_drawn: false)
  tab.tap("Pause")
  tap(tab, pixel_of(Airport.milan.place()))
  tab.resize(390, 780)
  tab.tap(css("tr:nth-child({row_of(milan_to_vienna)}) button"))
  expect shows_on_card(tab, "Go first") and tab.bounding_box("Go first").height >= 32.0
  tab.tap("Go first")
  expect tab.texts(css(".sending p")) == ["It goes first, and leaves at 14:52. 2 flights gave way."]
  expect shows_on_card(tab, css(".sending p")) and layout_at(tab, 390, 780).room_for_map() >= 260.0
}

test "in a window that's 280 tall, the tools can be reached, and a card scrolls to its last line" {
  set_time_limit(10m)
  width = each(780, 667)
  window = vec2(F32(width), 280)
  tab = open_touch_screen(window)
  expect layout_at(tab, width, 280).has_controls_in_sight()
  tap(tab, middle_of(tab.bounding_box("Wipe")), pointer: :finger)
  expect tab.attribute("Wipe", "aria-pressed") == "true"

  _ = fly_on(tab, 300ms)
  tab.tap("Delays")
  layout = layout_at(tab, width, 280)
  expect layout.has_controls_in_sight() and layout.card_height() >= 100.0
  expect not shows_on_card(tab, css(".unseen-counts"))
  tab.scroll_by(css(".chosen"), 0.0, 2000.0)
  wait(500ms)
  expect shows_on_card(tab, css(".unseen-counts"))

  // A board has room for its rows too.
  last = css("tr:last-child button")
  tap(tab, pixel_of(Airport.copenhagen.place(), window: window), pointer: :finger)
  expect shows_on_card(tab, css("tbody tr:first-child button"))
  tab.scroll_by(css(".chosen"), 0.0, 2000.0)
  wait(500ms)
  (city, row) = (tab.texts(last)[0], middle_of(tab.bounding_box(last)))
  tap(tab, row, pointer: :finger)
  expect tab.texts(css("h2")) == ["Copenhagen to {city}"]
}

test "from 640 by 280 up, the controls are in sight, and any card is at least 100 pixels tall" {
  set_time_limit(10m)
  tab = if each(true, false) { open_touch_screen(usual_window) } else { open_still_world() }
  flight = lone_strokes(World.new(), 0, :direct)[0].fix
  for place in [none, some(flight), Airport.copenhagen.place(), grid.project(-10, 46)] {
    tab.resize(960, 600)
    wait(100ms)
    if place is some(at) { tap(tab, pixel_of(at)) }

    // These have both sides of each size at which the layout changes.
    for width in [640, 700, 701] {
      for height in [280, 310, 349, 350, 449, 450, 520, 521, 800, 801] {
        layout = layout_at(tab, width, height)
        expect layout.has_controls_in_sight() and (place is none or layout.card_height() >= 100.0)
      }
    }
  }
}

// ## What makes way

// Which of the title, the counts and the legend show in a window, and how many of the hints.
fn shown_at(tab: BrowserTab, width: Int, height: Int) -> (Text, Int) {
  tab.resize(width, height)
  parts = [("title", "h1"), ("counts", ".fleet"), ("legend", ".legend")]
    .filter(((_, selector)) => tab.is_visible(css(selector)))
    .map(((name, _)) => name)
  (parts.join(" "), tab.texts(css(".hint")).size)
}

test "with no card open, only the legend and the hints make way" {
  set_time_limit(10m)
  tab = open_still_world(window: laptop)
  expect shown_at(tab, 1280, 1200) == ("title counts legend", 3)
  expect shown_at(tab, 1280, 900) == ("title counts legend", 3)
  expect shown_at(tab, 1280, 720) == ("title counts legend", 3)
  expect shown_at(tab, 844, 390) == ("title counts legend", 3)
  expect shown_at(tab, 780, 280) == ("title counts", 0)
  expect shown_at(tab, 667, 280) == ("title counts", 0)
  expect shown_at(tab, 667, 375) == ("title counts", 3)
  expect shown_at(tab, 390, 480) == ("title counts", 3)
  expect shown_at(tab, 390, 780) == ("title counts", 3)
}

test "a card takes the room that it needs, and the Delays card needs more than a sector's" {
  set_time_limit(10m)
  (tab, is_delays) = (open_still_world(window: laptop), each(false, true))
  if is_delays { tab.press("d") } else { tap(tab, pixel_of(grid.project(-10, 46), window: laptop)) }
  expect tab.texts(css("h2")) == [if is_delays { "Delays" } else { "Biscay sector" }]
  expect shown_at(tab, 1280, 1200) == ("title counts legend", 3)
  expect shown_at(tab, 1280, 900) == ("title counts legend", if is_delays { 0 } else { 3 })
  expect shown_at(tab, 1280, 720) == ("title counts legend", 0)
  expect shown_at(tab, 844, 390) == ("title", 0)
  expect shown_at(tab, 780, 280) == ("", 0)
  expect shown_at(tab, 667, 280) == ("title", 0)
  expect shown_at(tab, 667, 375) == ("title counts", 0)
  expect shown_at(tab, 390, 480) == ("title", 0)
  expect shown_at(tab, 390, 780) == ("title counts", 0)
}

test "while the cursor shows, a short window has just the hint about the keys" {
  set_time_limit(10m)
  tab = open_still_world(window: laptop)
  tab.press("c")
  for (width, height, parts, hints) in [
    (1280, 1200, "title counts legend", 3),
    (1280, 900, "title counts legend", 3),
    (1280, 720, "title counts legend", 3),
    (844, 390, "title counts legend", 1),
    (780, 280, "title", 1),
    (667, 280, "title counts", 1),
    (667, 375, "title counts", 1),
    (390, 480, "title counts", 1),
    (390, 780, "title counts", 3),
  ] {
    expect shown_at(tab, width, height) == (parts, hints) and tab.is_visible(css(".keys"))
  }
}

test "the toolbar tells of the keys, in a short window too" {
  set_time_limit(10m)
  tab = open_still_world()
  expect tab.is_visible("C cursor, arrows move, Shift drags, Enter taps, Tab to card.")
  tab.press("c")
  layout = layout_at(tab, 844, 390)
  expect is_within(tab.bounding_box(css(".keys")), layout.window)
}
