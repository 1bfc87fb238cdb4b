// Taps, drags, pinches and the wheel.
import shading { Vec2, vec2 }
import test_tabs { BoundingBox, BrowserTab, css, wait }
import ../../page/clock
import ../../page/tool { Tool }
import ../../picture/camera { Camera }
import ../../picture/choice { choice_at }
import ../../rules/airports { Airport }
import ../../traffic/census { Census }
import ../../traffic/flight { Manner }
import ../../world { World }
import ../scenes { run, lone_strokes }
import ./hands {
  Effect, Pointer, drag, expect_same_tap, hold, lift, lift_fingers, move_fingers, move_to, put_down,
  put_fingers, tap,
}
import ./tab {
  card_on, count_of, cursor_pixel, erupting_on, fly_on, is_near, label_x, middle_of, laptop,
  open_still_world, open_touch_screen, open_world, phone, pixel_of, usual_window,
}

with test_tabs

fn has_tapped_nothing(tab: BrowserTab) -> Bool {
  card_on(tab) is none and erupting_on(tab) == [:eyjafjallajokull]
}

// Lets the clock run, and expects the fleet to fly as it does in a world that's left alone.
fn expect_untouched(tab: BrowserTab) {
  expect has_tapped_nothing(tab)
  var twin = World.new()
  run(edit twin, fly_on(tab, 1s))
  census = Census.of(twin.dispatcher)
  expect ["direct", "detour", "diverted", "held"].map(kind => count_of(tab, kind))
    == [census.direct, census.detouring, census.diverted, census.held()]
  tab.press("d")
  expect tab.texts(css(".summary"))
    == ["{clock.duration_of(twin.logbook.recent_toll().total())} lost since 14:48."]
}

// ## Taps

test "a finger's tap doesn't press the Restore button or the slider of the card that it opens" {
  set_time_limit(10m)
  tab = open_touch_screen(vec2(768, 1024))
  tap(tab, vec2(566, 513), pointer: :finger)
  tab.type("Limit", "50")
  tab.tap("Close")
  tap(tab, vec2(185, 534), pointer: :finger)
  wait(200ms)
  expect tab.texts(css("h2")) == ["Atlantic sector"] and tab.is_visible("28/50")

  tab.tap("Close")
  tap(tab, vec2(200, 457), pointer: :finger)
  expect tab.texts(css("h2")) == ["Atlantic sector"] and tab.value("Limit") == "10"
  tab.tap("Restore every border and limit")
  wait(200ms)
  expect tab.is_visible("28/34") and not tab.is_visible("28/50")

  // A second tap counts at once, even in the same place.
  tap(tab, vec2(566, 513), pointer: :finger)
  tab.type("Limit", "50")
  tab.tap("Close")
  for _ in 0..2 { tap(tab, vec2(185, 534), pointer: :finger) }
  wait(200ms)
  expect tab.is_visible("28/34")
}

test "on a phone, a finger's tap doesn't close the card that it opens" {
  set_time_limit(10m)
  tab = open_touch_screen(phone)
  for (pixel, title) in [
    (vec2(355, 442), "Bosporus sector"), (vec2(359, 470), "Istanbul to Milan"),
  ] {
    tap(tab, pixel, pointer: :finger)
    wait(500ms)
    expect tab.texts(css("h2")) == [title]
    tab.tap("Close")
  }
}

fn is_inside(box: BoundingBox, pixel: Vec2) -> Bool {
  box.overlaps(BoundingBox { x: F64(pixel.x), y: F64(pixel.y), width: 1, height: 1 })
}

// All that the page says and what has the focus, before the card is closed again.
fn aftermath(tab: BrowserTab) -> (Text, Bool, Int) {
  seen = (tab.screen(), tab.is_focused(css("canvas")), tab.count(css(":focus-visible")))
  tab.click("Close")
  seen
}

test "wherever a card is about to open, a finger's tap does just what a mouse's click does" {
  set_time_limit(10m)
  window = each(vec2(768, 1024), phone, vec2(667, 375))
  tab = open_touch_screen(window)

  // Zoomed in, the sectors fill the window. With a limit changed, a press of Restore would show.
  for _ in 0..3 { tab.press_in(css("canvas"), "+") }
  panels = tab.bounding_boxes(css(".panel, .volcano"))
  tap(tab, vec2(window.x - 20, window.y / 3))
  tab.type("Limit", "50")
  controls = tab.bounding_boxes(css(".chosen :is(button, input, figure, dl), .tools button"))
  tab.click("Close")

  pixels = controls
    .flat_map(box => [0.1, 0.5, 0.9].map(along => Vec2 {
      x: F32(box.x + box.width * along).round(),
      y: F32(box.y + box.height / 2.0).round(),
    }))
    .filter(pixel => not panels.any(panel => is_inside(panel, pixel)))
  expect pixels.size >= 6
  for pixel in pixels {
    tap(tab, pixel)
    by_mouse = aftermath(tab)
    tap(tab, pixel, pointer: :finger)
    expect aftermath(tab) == by_mouse
  }
}

// Keeps a finger on a pixel while the clock runs for a few ticks.
fn touch_slowly(tab: BrowserTab, pixel: Vec2) {
  put_down(tab, :finger, pixel)
  _ = fly_on(tab, 300ms)
  lift(tab, :finger)
}

test "a tap on an aircraft opens its card, though it has flown on before the finger lifts" {
  set_time_limit(10m)
  (tab, twin) = (open_touch_screen(usual_window), World.new())
  stroke = lone_strokes(twin, 0, each(Manner.direct, Manner.detour))[0]
  (flight, pixel) = (twin.dispatcher.flights[stroke.id], pixel_of(stroke.fix))
  touch_slowly(tab, pixel)
  expect tab.texts(css("h2")) == ["{flight.from.city} to {flight.to.city}"]
}

test "a tap on a board opens the row that it touched, and never one that has moved under it" {
  set_time_limit(10m)
  tab = open_touch_screen(vec2(768, 1024))
  milan = pixel_of(Airport.milan.place(), window: vec2(768, 1024))
  var opened = 0, dropped = 0
  for row in [1, 9, 8, 7, 6, 5, 4, 3, 2] {
    tap(tab, milan, pointer: :finger)
    button = css("tbody tr:nth-child({row}) button")
    (box, city) = (tab.bounding_box(button), tab.texts(button)[0])
    touch_slowly(tab, vec2(F32(box.x), F32(box.y)) + 5)
    if tab.texts(css("h2")) == ["Milan departures"] {
      same = css("tbody button", text: city)
      expect tab.count(same) == 0 or not tab.bounding_boxes(same).has(box)
      dropped += 1
    } else {
      expect tab.texts(css("h2")) == ["Milan to {city}"]
      opened += 1
    }
  }

  expect opened > 0 and dropped > 0
}

test "on a phone, a tap on an aircraft isn't taken by a sector's label that's hidden" {
  set_time_limit(10m)
  tab = open_touch_screen(phone)
  for (pixel, title) in [
    (vec2(156, 527), "Algiers to Rome"), (vec2(122, 431), "London to Algiers"),
  ] {
    tap(tab, pixel, pointer: :finger)
    expect tab.texts(css("h2")) == [title]
    tab.tap("Close")
  }
}

test "in any window and at any zoom, a sector takes an aircraft's tap just where its label shows" {
  set_time_limit(10m)
  (tab, twin) = (open_touch_screen(usual_window), World.new())
  for zoom in [F32(1), 2] {
    for (width, height) in [(320, 480), (390, 780), (700, 400), (701, 400), (1280, 800)] {
      tab.resize(width, height)
      wait(100ms)
      camera = Camera { window: vec2(F32(width), F32(height)), zoom }
      labels = tab.bounding_boxes(css(".sector")).map(middle_of)
      for stroke in twin.trails.present {
        place = stroke.place(twin.progress())
        gap = labels.map(label => (label - camera.pixel_of(place)).length()).min()
          else panic("the Alps are full")

        // A label is drawn at a whole pixel, so the very edge of its reach could go either way.
        if 12 < gap < 14 { continue }
        expect (choice_at(place, twin, camera) is some(:sector(_))) == (gap < 13)
      }
    }

    // Two fingers double the zoom, about the middle of the map.
    middle = Camera {}.middle_pixel()
    put_fingers(tab, [middle - vec2(50, 0), middle + vec2(50, 0)])
    move_fingers(tab, [middle - vec2(100, 0), middle + vec2(100, 0)])
    lift_fingers(tab)
  }
}

test "on a phone, a tap, a click or Enter on Reykjavík opens its board, and the volcano goes on" {
  set_time_limit(10m)
  tab = open_touch_screen(phone)
  tap(tab, vec2(33, 179), pointer: :finger)
  expect tab.texts(css("h2")) == ["Reykjavík departures"]
  board = Effect { card: card_on(tab), erupting: erupting_on(tab) }
  expect board.erupting == [:eyjafjallajokull]
  tab.tap("Close")
  tap(tab, vec2(44, 191), pointer: :finger)
  expect card_on(tab) is none and erupting_on(tab) == []
  tap(tab, vec2(44, 191), pointer: :finger)
  expect card_on(tab) is none and erupting_on(tab) == [:eyjafjallajokull]

  // The cursor goes two pixels at a press, and three times as far at each repeat.
  tab.press("c")
  hold(tab, "left", repeats: 30)
  hold(tab, "up", repeats: 29)
  tab.press("up")
  tab.press("up")
  expect is_near(cursor_pixel(tab), vec2(33, 179)) and expect_same_tap(tab) == board
}

// ## Drags

test "a drag that begins on a volcano does nothing, and one that begins beside it uses the tool" {
  set_time_limit(10m)
  pointer = each(Pointer.finger, Pointer.mouse)
  tab = open_touch_screen(laptop)
  to_madrid = [vec2(600, 540), vec2(538, 581)]
  (closed, rome) = (tab.texts(css(".city.closed")), label_x(tab, :rome))
  drag(tab, [vec2(651, 489)] + to_madrid, pointer: pointer)
  expect tab.texts(css(".city.closed")) == closed and label_x(tab, :rome) == rome
  expect_untouched(tab)

  drag(tab, [vec2(625, 515)] + to_madrid, pointer: pointer)
  expect tab.texts(css(".city.closed")).has("Madrid") and not closed.has("Madrid")
}

// ## Pinches and the wheel

// Pinches at a place, and lifts one finger. The other slides ten pixels before it lifts too.
fn pinch_unevenly(tab: BrowserTab, place: Vec2, last: Pointer) {
  pixel = pixel_of(place)
  (other, pixels) = if last == :finger {
    (Pointer.other_finger, [pixel, pixel - vec2(0, 80)])
  } else {
    (Pointer.finger, [pixel - vec2(0, 80), pixel])
  }

  put_fingers(tab, pixels)
  for spread in [F32(100), 80] { move_to(tab, other, pixel - vec2(0, spread)) }
  lift(tab, other)
  move_to(tab, last, pixel + vec2(10, 0))
  lift(tab, last)
  wait(200ms)
}

test "the last finger of a pinch leaves no ash" {
  set_time_limit(10m)
  tab = open_still_world()
  pinch_unevenly(tab, Airport.madrid.place(), :finger)
  expect tab.texts(css(".city.closed")) == ["Oslo"]
}

test "a pinch only moves the map, whichever tool is held and whichever finger lifts first" {
  set_time_limit(10m)
  tab = open_still_world()
  (cities, counts) = (tab.texts(css(".city.closed")), tab.texts(css(".sector")))
  for tool in Tool.all {
    tab.click(tool.label)
    for last in [Pointer.finger, :other_finger] {
      before = label_x(tab, :rome)
      pinch_unevenly(tab, Airport.paris.place(), last)
      expect label_x(tab, :rome) == before + 10.0 and tab.count(css(".chosen")) == 0
      expect tab.texts(css(".city.closed")) == cities and tab.texts(css(".sector")) == counts
    }
  }

  // The next drag uses the tool again.
  tab.click("Borders")
  drag(tab, [pixel_of(Airport.paris.place()), pixel_of(Airport.rome.place())])
  expect tab.count(css(".chosen")) == 1
}

test "the wheel zooms, over the map or over a volcano on it" {
  set_time_limit(10m)
  tab = open_world(is_drawn: false)
  for target in [css("canvas"), "Puy de Dôme"] {
    before = label_x(tab, :rome) - label_x(tab, :london)
    tab.scroll_by(target, 0.0, -200.0)
    wait(100ms)
    expect label_x(tab, :rome) - label_x(tab, :london) > before
  }
}

// How far apart two cities are drawn, which tells the zoom.
fn spread_of(tab: BrowserTab) -> F64 { label_x(tab, :moscow) - label_x(tab, :lisbon) }

test "a pinch with a finger on Puy de Dôme zooms, and leaves the ash and the borders alone" {
  set_time_limit(10m)
  tab = open_touch_screen(phone)
  (tool, is_volcano_first) = each(("Ash", true), ("Borders", true), ("Ash", false))
  (from, to) = ([vec2(136, 434), vec2(184, 402)], [vec2(76, 474), vec2(284, 342)])
  tab.tap(tool)
  before = spread_of(tab)
  put_fingers(tab, if is_volcano_first { from } else { from.reversed() })
  move_fingers(tab, if is_volcano_first { to } else { to.reversed() })
  lift_fingers(tab)
  expect 4.1 < spread_of(tab) / before < 4.4
  expect_untouched(tab)
}

test "wherever two fingers land, with any tool, they only move and zoom the map" {
  set_time_limit(10m)
  tab = open_touch_screen(phone)
  tab.tap(each(Tool.smear, Tool.wipe, Tool.border).label)
  (iceland, puy, vesuvius) = (
    middle_of(tab.bounding_box("Eyjafjallajökull")),
    middle_of(tab.bounding_box("Puy de Dôme")),
    middle_of(tab.bounding_box("Vesuvius")),
  )
  (plume, tools) = (vec2(200, 290), middle_of(tab.bounding_box("Move")))
  rome = label_x(tab, :rome)
  for (first, second, zoom) in [
    (iceland, plume, 1.4),
    (plume, vesuvius, 1.4),
    (puy, vesuvius, 1.4),
    (plume, tools, 1.0),
    (tools, plume, 1.0),
    (puy, tools, 1.0),
  ] {
    (before, spread) = (spread_of(tab), (second - first) * 0.2)
    put_fingers(tab, [first, second])
    move_fingers(tab, [first - spread, second + spread])
    expect (spread_of(tab) / before - zoom).abs() < 0.01

    // Going back leaves the map as it was. Nor does it count as a tap if they don't move at all.
    move_fingers(tab, [first, second])
    lift_fingers(tab)
    put_fingers(tab, [first, second])
    lift_fingers(tab)
    expect (label_x(tab, :rome) - rome).abs() <= 1.0 and has_tapped_nothing(tab)
  }

  expect tab.attribute("Move", "aria-pressed") == "false"
  expect_untouched(tab)
}

test "a pinch doesn't move the Limit slider, though one finger is on it" {
  set_time_limit(10m)
  tab = open_touch_screen(phone)
  tap(tab, vec2(355, 442), pointer: :finger)
  (slider, plume) = (middle_of(tab.bounding_box("Limit")), vec2(200, 290))

  // A finger that lands first has set the slider before there's any pinch, unless it's on the
  // thumb.
  thumb = slider - vec2(35, 0)
  for from in [[plume, slider], [thumb, plume]] {
    put_fingers(tab, from)
    move_fingers(tab, from.map(pixel => pixel - vec2(60, 0)))
    lift_fingers(tab)
    expect tab.value("Limit") == "22" and tab.texts(css("output")) == ["22"]
  }

  // By itself, the finger does move it.
  drag(tab, [slider, slider - vec2(60, 0)], pointer: :finger)
  expect tab.texts(css("output")) == ["16"]
}
