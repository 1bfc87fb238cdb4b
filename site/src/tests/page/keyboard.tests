// Working the page with keys alone.
import shading { Vec2, vec2 }
import test_tabs { BrowserTab, TestColor, css, wait }
import ../../page/tool { Tool }
import ../../picture/camera { Camera }
import ../../rules/airports { Airport }
import ../../rules/chart { Chart }
import ../../rules/grid
import ../../weather/volcano { Volcano }
import ../../world { World }
import ../scenes { lone_strokes }
import ./cards { row_of, milan_to_vienna }
import ./hands {
  Effect, drag, expect_same_tap, hold, lift_fingers, put_fingers, stride, tap, walk_to,
}
import ./picture { color_at, is_crimson }
import ./tab {
  card_on, cursor_pixel, erupting_on, fly_on, is_near, label_x, laptop, open_still_world,
  open_touch_screen, phone, skip, usual_window,
}

with test_tabs

// ## The cursor

test "C shows a cursor that the arrows move, and while it's hidden they pan the map" {
  set_time_limit(10m)
  tab = open_still_world()
  (middle, rome) = (vec2(624, 300), label_x(tab, :rome))
  expect tab.count(css(".cursor")) == 0
  tab.press("c")
  expect tab.is_focused(css("canvas")) and is_near(cursor_pixel(tab), middle)
  for key in ["right", "right", "right", "left", "down", "up", "up"] { tab.press(key) }
  expect is_near(cursor_pixel(tab), middle + vec2(2, -1) * stride)

  // They still do after a button has taken the focus.
  tab.click("Move")
  hold(tab, "down", repeats: 2)
  expect is_near(cursor_pixel(tab), middle + vec2(2, 6) * stride)
  expect tab.is_focused(css("canvas")) and label_x(tab, :rome) == rome

  tab.press("c")
  tab.press("right")
  expect tab.count(css(".cursor")) == 0 and label_x(tab, :rome) == rome - 96.0
  tab.press("c")
  expect is_near(cursor_pixel(tab), middle)
}

test "at the window's edge the map pans, and the cursor stays in a window that shrinks" {
  set_time_limit(10m)
  tab = open_still_world()
  rome = label_x(tab, :rome)
  tab.press("c")
  hold(tab, "right", repeats: 40)
  expect is_near(cursor_pixel(tab), vec2(944, 300))
  expect (F32(rome - label_x(tab, :rome)) - (121 * stride - 320)).abs() < 1
  tab.resize(800, 600)
  wait(100ms)
  expect is_near(cursor_pixel(tab), vec2(784, 300))
}

fn stroke_to(tab: BrowserTab, place: Vec2) {
  tab.key_down("shift")
  _ = walk_to(tab, place)
  tab.key_up("shift")
  wait(200ms)
}

// What the page says, and the colors along a line of the map.
fn impression(tab: BrowserTab, from: Vec2, to: Vec2) -> (List<Text>, List<TestColor>) {
  skip(tab, 200ms)
  words = tab.texts(css(".labels, .city.closed, .chosen")) + ["{label_x(tab, :rome)}"]
  (words, List.filled_by(20, k => color_at(tab, from.mix(to, F32(k) / 19))))
}

fn is_alike(color: TestColor, other: TestColor) -> Bool {
  (color.r - other.r).abs() + (color.g - other.g).abs() + (color.b - other.b).abs() <= 3
}

test "a stroke by keyboard does what a pointer does at the same places, with every tool" {
  set_time_limit(10m)
  tool = Tool.all[each(0..4)]
  (from, to) = (Airport.copenhagen.place(), Airport.berlin.place() - vec2(300, 0))
  keyboard = open_still_world()
  untouched = impression(keyboard, from, to)
  keyboard.set_gpu_drawing(false)

  // The pinch before it mustn't turn the stroke into a move of the map.
  put_fingers(keyboard, [vec2(500, 500), vec2(600, 500)])
  lift_fingers(keyboard)
  keyboard.click(tool.label)
  keyboard.press("c")
  _ = walk_to(keyboard, from)
  start = cursor_pixel(keyboard)
  keyboard.key_down("shift")
  path = walk_to(keyboard, to)
  keyboard.key_up("shift")
  by_keys = impression(keyboard, from, to)
  keyboard.close()

  pointer = open_still_world()
  pointer.click(tool.label)
  drag(pointer, [start] + path)
  by_pointer = impression(pointer, from, to)
  expect by_keys != untouched and by_keys.0 == by_pointer.0
  for k, color in by_keys.1 { expect is_alike(color, by_pointer.1[k]) }
}

type Ending = release | hide | change_tool | leave

test "a stroke ends with Shift, the cursor, a change of tool or the map's focus, and not before" {
  set_time_limit(10m)
  tab = open_still_world()
  tab.press("3")
  tab.press("c")
  poland = Camera { window: usual_window }.middle + vec2(300, 0)
  for ending in Ending.all {
    // A stroke pushes the border of the sector that it began in, and opens its card just once.
    _ = walk_to(tab, poland)
    tab.key_down("shift")
    _ = walk_to(tab, poland - vec2(100, 0))
    expect tab.texts(css("h2")) == ["Poland sector"]
    tab.press("escape")
    tab.press("left")
    expect tab.count(css(".chosen")) == 0

    match ending {
      :release => {
        tab.key_up("shift")
        tab.key_down("shift")
      }
      :hide => for count in [0, 1] {
        tab.press("c")
        expect tab.count(css(".cursor")) == count
      }
      :change_tool => for (key, label) in [("2", "Wipe"), ("3", "Borders")] {
        tab.press(key)
        expect tab.attribute(label, "aria-pressed") == "true"
      }
      :leave => tab.focus("Pause")
    }

    tab.press("left")
    expect tab.count(css(".chosen")) == 1
    tab.key_up("shift")
  }
}

test "Enter taps what a pointer would: a sector, a flight, an airport or a volcano" {
  set_time_limit(10m)
  (tab, twin) = (open_still_world(), World.new())
  tab.press_in(css("canvas"), "enter")
  expect tab.count(css(".chosen")) == 0

  tab.press("c")
  stroke = lone_strokes(twin, 0, :detour)[0]
  flight = twin.dispatcher.flights[stroke.id]
  for (place, words) in [
    (Airport.copenhagen.place(), "Copenhagen departures"),
    (stroke.fix, "{flight.from.city} to {flight.to.city}"),
    (grid.project(-10, 46), "Biscay sector"),
  ] {
    _ = walk_to(tab, place)
    expect expect_same_tap(tab).card is some(card) and card.starts_with(words)
  }

  _ = walk_to(tab, Volcano.puy_de_dome.place())
  expect expect_same_tap(tab) == Effect { card: none, erupting: [:eyjafjallajokull, :puy_de_dome] }

  // This goes out past the edge of its button, and then round its corner.
  var cards = 0
  for key in [
    "left", "left", "left", "left", "left", "up", "up", "up", "up", "right", "right", "down",
  ] {
    tab.press(key)
    if expect_same_tap(tab).card is not none { cards += 1 }
  }

  expect 0 < cards < 12
}

test "with keys alone, ash is smeared and wiped, a border is pushed and a limit is changed" {
  set_time_limit(10m)
  tab = open_still_world()
  (west, east) = (Airport.madrid.place() - vec2(150, 0), Airport.madrid.place() + vec2(150, 0))
  for key in ["1", "c"] { tab.press(key) }
  _ = walk_to(tab, west)
  expect tab.texts(css(".city.closed")) == ["Oslo"]
  stroke_to(tab, east)
  skip(tab, 100ms)
  expect tab.texts(css(".city.closed")) == ["Madrid", "Oslo"]
  expect is_crimson(color_at(tab, west.mix(east, 0.1)))

  tab.set_gpu_drawing(false)
  tab.press("2")
  stroke_to(tab, west)
  skip(tab, 100ms)
  expect tab.texts(css(".city.closed")) == ["Oslo"]
  expect not is_crimson(color_at(tab, west.mix(east, 0.1)))

  tab.set_gpu_drawing(false)
  tab.press("3")
  (inside, outside) = (grid.project(-10, 46), grid.project(-20, 45))
  _ = walk_to(tab, inside)
  stroke_to(tab, outside)
  tab.press("escape")
  expect Chart.usual().owner(grid.cell_at(outside)) != :biscay and tab.count(css(".chosen")) == 0

  tab.press("enter")
  expect tab.texts(css("h2")) == ["Biscay sector"]
  pixel = cursor_pixel(tab)
  for control in ["Close", "Limit"] {
    tab.press("tab")
    expect tab.is_focused(control)
  }

  tab.press("right")
  wait(200ms)
  expect tab.has_text(css(".summary"), "of 17 allowed") and cursor_pixel(tab) == pixel
  tab.press("escape")
  expect tab.count(css(".chosen")) == 0 and tab.is_focused(css("canvas"))
}

// ## The focus

test "while the cursor is hidden, the arrows and + only move the map once it has the focus" {
  set_time_limit(10m)
  tab = open_still_world(window: laptop)
  rome = tab.bounding_box(css(".city", text: "Rome"))
  for key in ["right", "+"] { tab.press(key) }
  expect tab.bounding_box(css(".city", text: "Rome")) == rome

  // The second click is beyond the edge of the sky.
  tap(tab, vec2(731, 406))
  expect tab.texts(css("h2")) == ["Frankfurt departures"]
  tap(tab, vec2(1270, 360))
  expect tab.count(css(".chosen")) == 0
  tab.press("right")
  expect label_x(tab, :rome) == rome.x - 128.0
}

test "the labels stay on their places when Tab goes past a volcano that's out of the window" {
  set_time_limit(10m)
  tab = open_still_world()
  for _ in 0..8 { tab.press_in(css("canvas"), "+") }
  rome = tab.bounding_box(css(".city", text: "Rome"))
  expect tab.bounding_box("Vesuvius").y > 600.0
  for _ in 0..4 { tab.press("tab") }
  expect tab.is_focused("Pause") and tab.bounding_box(css(".city", text: "Rome")) == rome
}

test "Tab and Enter wake and still each volcano" {
  set_time_limit(10m)
  tab = open_touch_screen(phone)
  tab.focus(css("canvas"))
  for volcano in Volcano.all {
    before = erupting_on(tab)
    toggled = Volcano.all.filter(other => before.has(other) != (other == volcano))
    tab.press("tab")
    expect tab.is_focused(volcano.title)
    for expected in [toggled, before] {
      tab.press("enter")
      expect erupting_on(tab) == expected and card_on(tab) is none
    }
  }
}

test "with keys alone, a sector is opened from the Delays card, and a flight from Milan's board" {
  set_time_limit(10m)
  tab = open_still_world()
  _ = fly_on(tab, 300ms)
  tab.press("d")
  sector = tab.texts(css("tbody button"))[0]
  for key in ["tab", "enter"] { tab.press(key) }
  expect tab.texts(css("h2")) == ["{sector} sector"] and tab.is_focused("Close")

  tab.press("c")
  _ = walk_to(tab, Airport.milan.place())
  tab.press("enter")
  expect tab.texts(css("h2")) == ["Milan departures"]
  second = tab.texts(css("tbody button"))[1]
  for key in ["tab", "tab", "tab", "enter"] { tab.press(key) }
  expect tab.texts(css("h2")) == ["Milan to {second}"] and tab.is_focused("Close")

  // While the cursor shows, D leaves the arrows to it.
  tab.press("d")
  expect tab.texts(css("h2")) == ["Delays"] and tab.is_focused(css("canvas"))
  tab.press("tab")
  expect tab.is_focused("Close")
}

test "a sector keeps the focus while the causes change places around it" {
  set_time_limit(10m)
  tab = open_still_world()
  _ = fly_on(tab, 300ms)
  tab.press("d")
  before = tab.texts(css("tbody button"))
  for sector in before {
    tab.focus(sector)
    _ = fly_on(tab, 2s)
    expect tab.is_focused(sector)
  }

  expect tab.texts(css("tbody button"))[..before.size] != before
}

test "with keys alone and the clock stopped, a flight is sent first, and its board marks it" {
  set_time_limit(10m)
  tab = open_still_world()
  tab.press("c")
  _ = walk_to(tab, Airport.milan.place())
  tab.press("enter")
  expect tab.texts(css("h2")) == ["Milan departures"] and tab.count(css(".first")) == 0
  row = row_of(milan_to_vienna)
  for _ in 0..=row { tab.press("tab") }
  tab.press("enter")
  expect tab.texts(css(".summary")) == ["Held at the gate until 15:06."]
  tab.press("tab")
  expect tab.is_focused("Go first")
  tab.press("enter")
  sent = "It goes first, and leaves at 14:52. 2 flights gave way."
  expect tab.texts(css(".sending p")) == [sent] and tab.is_focused("Go first")
  expect tab.texts(css(".summary")) == ["Held at the gate until 14:52."]

  for key in ["escape", "enter"] { tab.press(key) }
  expect tab.texts(css("td:has(.first)")) == ["Vienna First"]
  expect tab.count(css("tr:nth-child({row}) .first")) == 1

  // The button goes at takeoff, and leaves the focus in the card.
  for _ in 0..=row { tab.press("tab") }
  for key in ["enter", "tab", "enter"] { tab.press(key) }
  expect tab.texts(css(".sending p"))
    == [sent, "It wouldn't land any sooner, so nothing has changed."]
  expect fly_on(tab, 400ms) >= 2
  expect tab.texts(css(".sending p")) == ["It went first. 2 flights gave way."]
  expect not tab.is_visible("Go first") and tab.count(css(".chosen:focus-within")) == 1
}
