import shading { Vec2, direction, round, vec2 }
import test_tabs { BoundingBox, BrowserTab, TestColor, becomes_true, css, open_tab, wait }
import ./page/airport_card { Departures }
import ./page/clock
import ./page/tool { Tool }
import ./picture/aprons
import ./picture/camera { Camera }
import ./picture/choice { choice_at }
import ./picture/sectors
import ./rules/airports { Airport }
import ./rules/chart { Chart, Sector }
import ./rules/grid
import ./tests/page/hands {
  Effect, Pointer, drag, expect_same_tap, hold, lift, lift_fingers, move_fingers, move_to, put_down,
  put_fingers, stride, tap, walk_to,
}
import ./tests/page/tab {
  card_on, count_of, cursor_pixel, erupting_on, fly_on, is_near, label_x, middle_of,
  open_still_world, open_touch_screen, open_world, phone, pixel_of, skip, usual_window,
}
import ./tests/scenes { run, waiting_for }
import ./traffic/census { Census }
import ./traffic/flight { Manner }
import ./traffic/handover { Handover }
import ./traffic/trails { Stroke }
import ./weather/volcano { Volcano }
import ./weather/wind
import ./world { World }

with test_tabs

fn color_at(tab: BrowserTab, place: Vec2) -> TestColor {
  pixel = pixel_of(place)
  tab.color_at(css("canvas"), F64(pixel.x), F64(pixel.y))
}

test "a browser with no GPU is told so" {
  expect open_tab("/").is_visible("This page needs WebGPU.")
}

test "the map has land and sea where Europe does" {
  set_time_limit(10m)
  tab = open_world()
  (sahara, russia) = (grid.project(0, 34.8), grid.project(44, 60))
  (atlantic, black_sea) = (grid.project(-20, 45), grid.project(36, 43.3))
  expect [sahara, russia].all(place => color_at(tab, place).r > 19)
  expect [atlantic, black_sea].all(place => color_at(tab, place).r < 13)
}

fn is_crimson(color: TestColor) -> Bool { color.r > 60 and color.r > color.g * 3 / 2 }

test "the cloud is crimson where its puffs are, and nowhere else" {
  set_time_limit(10m)
  tab = open_world()
  grown = World.new().plume.puffs.filter(puff => 60 < puff.age < 220)
  expect grown.size > 20 and grown.all(puff => is_crimson(color_at(tab, puff.at)))
  expect not is_crimson(color_at(tab, grid.project(44, 60)))
}

// The brightest pixel at or next to a place, since a thin mark may fall between pixels.
fn brightest_near(tab: BrowserTab, place: Vec2) -> TestColor {
  reach = Camera { window: usual_window }.scale()
  [vec2(0, 0), vec2(1, 0), vec2(0, 1), vec2(-1, 0), vec2(0, -1)]
      .map(offset => color_at(tab, place + offset * reach))
      .max_by(color => color.r + color.g + color.b)
    else TestColor {}
}

// A few strokes of this age and manner, which have no others near them.
fn lone_strokes(twin: World, age: Int, manner: Manner) -> List<Stroke> {
  strokes = twin.trails.past + twin.trails.present
  chosen = strokes
    .filter(stroke => stroke.tick == F32(twin.now() - age) and stroke.manner == manner)
    .filter(
      stroke => strokes.all(
        other => other.id == stroke.id or (other.fix - stroke.fix).length() > 30
      )
    )
  expect chosen.size >= 2
  chosen[..min(chosen.size, 4)]
}

test "aircraft are where the world has them, with a blue trail if direct and a gold one if not" {
  set_time_limit(10m)
  (tab, twin) = (open_world(), World.new())
  for stroke in lone_strokes(twin, 0, :direct) {
    expect brightest_near(tab, stroke.place(0.15)).r > 150
  }

  for stroke in lone_strokes(twin, 3, :direct) {
    color = brightest_near(tab, stroke.fix)
    expect color.b > 80 and color.b > color.r + 20
  }

  for stroke in lone_strokes(twin, 3, :detour) {
    color = brightest_near(tab, stroke.fix)
    expect color.r > 100 and color.r > color.b + 10
  }
}

test "the airport that holds most flights is a swollen disc, with an orange dot for each" {
  set_time_limit(10m)
  (tab, twin) = (open_world(), World.new())
  apron = Census.of(twin.dispatcher).aprons.max_by(each => each.held) else panic("no airports")
  unit = Camera { window: usual_window }.unit()
  expect apron.held > 5 and apron.held != apron.boarding
  colors = aprons.dots_of(apron).map(dot => brightest_near(tab, dot.place(unit)))
  expect colors.count(color => color.r > 200 and color.b < 110) == apron.held
  expect colors.count(color => color.b > 150) == apron.boarding

  radius = aprons.radius_for(aprons.crowd_of(apron)) * unit
  expect brightest_near(tab, apron.airport.place() + vec2(radius, 0)).r > 170
}

fn is_green(color: TestColor, at_least: Int) -> Bool {
  color.g >= at_least and color.g > color.r + 25
}

test "borders are drawn between the sectors, and glow around a full one" {
  set_time_limit(10m)
  (tab, twin) = (open_world(), World.new())
  heats = Sector.all.map(sector => sectors.heat_of(twin.airspace(), sector))
  borders = sectors.borders_of(Chart.usual(), (_, _) => true)
  quiet = borders.filter(
    border => border.left == Int(Sector.atlantic) and border.right == Int(Sector.portugal)
  )
  full = borders.filter(border => heats[border.left] == 1 and 300 < border.line.from.y < 3600)
  expect quiet.size > 9 and full.size > 9

  color = brightest_near(tab, quiet[quiet.size / 2].line.from)
  expect is_green(color, 55) and not is_green(color, 110)
  expect List
      .filled_by(9, k => full[k * full.size / 9].line.from)
      .count(place => is_green(brightest_near(tab, place), 110))
    >= 5
}

test "the sky is hatched in red where ash is about to come" {
  set_time_limit(10m)
  (tab, twin) = (open_world(), World.new())
  (ash, now) = (twin.airspace().forecast, twin.now())
  ahead = List.filled_by(grid.cell_count, cell => grid.center(cell)).filter(place => {
    ash.has_ash(grid.cell_at(place), now + 12)
      and ash.has_ash(grid.cell_at(place), now + 6)
      and twin.plume.puffs.all(puff => (puff.at - place).length() > puff.radius(0) + 90)
  })

  expect ahead.size > 3
  for place in ahead[..3] {
    expect [-12.0, 0, 12].any(shift => brightest_near(tab, place + F32(shift)).r > 45)
  }
}

// ## The panels and the tools

test "the board accounts for the whole fleet" {
  set_time_limit(10m)
  (tab, twin) = (open_world(), World.new())
  var counts = [0; 4]
  for id, craft in twin.dispatcher.fleet() {
    flight = twin.dispatcher.flights[id]
    column = if craft is :flying(_) {
      Int(flight.manner != :direct)
    } else {
      2 + Int(flight.ready >= twin.now())
    }

    counts[column] += 1
  }

  expect tab.texts(css(".fleet div")) == [
    "Flying direct {counts[0]}",
    "On a detour {counts[1]}",
    "Diverted 0",
    "Held at the gate {counts[2]}",
    "Boarding {counts[3]}",
  ]
  expect counts.sum() == 440 and counts.all(count => count > 20)
}

test "the clock runs, stops while paused, and hurries on fast forward" {
  set_time_limit(10m)
  tab = open_world(is_drawn: false)
  expect tab.texts(css("time")) == ["14:48"]
  wait(800ms)
  expect tab.texts(css("time")) == ["14:54"]
  tab.press("p")
  wait(800ms)
  expect tab.texts(css("time")) == ["14:54"]
  tab.click("Pause")
  tab.click("Fast forward")
  wait(800ms)
  expect tab.texts(css("time")) == ["15:12"]
}

// Whether a diverted flight's contrail crosses a half circle to the north of an airport.
fn is_reached_in_violet(tab: BrowserTab, airport: Airport) -> Bool {
  List
    .filled_by(50, k => color_at(tab, airport.place() + direction(-F32(k) / 16) * 100))
    .any(color => color.r > color.g + 20 and color.b > color.g + 40)
}

test "a drag smears ash, which diverts flights, and wiping clears it" {
  set_time_limit(10m)
  tab = open_world()
  (west, east) = (Airport.lisbon.place(), Airport.barcelona.place())
  expect not is_crimson(color_at(tab, west.mix(east, 0.75)))
  drag(tab, [pixel_of(west), pixel_of(east)])
  expect is_crimson(color_at(tab, west.mix(east, 0.75)))
  expect not is_reached_in_violet(tab, :bordeaux)
  skip(tab, 1s)
  expect count_of(tab, "diverted") == 10

  // Five of those land. One turns back, as the ash will have left Lisbon when it gets there.
  skip(tab, 2900ms)
  expect count_of(tab, "diverted") == 4 and is_reached_in_violet(tab, :bordeaux)

  tab.click("Wipe")
  expect tab.is_visible("Drag over ash to wipe it from the sky.")
  drag(tab, [pixel_of(west), pixel_of(east)])
  expect not is_crimson(color_at(tab, west.mix(east, 0.75)))
}

test "the map can be moved, and is drawn again after the GPU has been lost" {
  set_time_limit(10m)
  tab = open_world()
  (land, sea) = (grid.project(31, 64), grid.project(-20, 45))
  expect color_at(tab, land).r > 19
  tab.press("4")
  drag(tab, [pixel_of(sea), pixel_of(land)])
  expect color_at(tab, land).r < 13

  tab.set_frame_rate(1)
  tab.lose_gpu(missing_for: 1s)
  wait(5s)
  expect color_at(tab, land).r < 13 and color_at(tab, land).b > 15
}

test "each sector's label counts the aircraft in it, and a city under ash is marked" {
  set_time_limit(10m)
  (tab, twin) = (open_world(), World.new())
  usual = Chart.usual()
  expect tab.texts(css(".sector")) == Sector.all.map(sector => {
    inside = twin.dispatcher.fleet().count(
      craft => craft is :flying(passage) and usual.owner(passage.fix_at(twin.now()).cell) == sector
    )
    "{inside}/{sector.usual_limit}"
  })

  expect tab.texts(css(".city.closed")) == ["Oslo"]
  (label, pixel) =
    (tab.bounding_box(css(".city", text: "Rome")), pixel_of(Airport.rome.place()).to_f64())
  expect label.x < pixel.x < label.x + label.width and 0 < label.y - pixel.y < 25
}

test "a volcano that's woken sends up a plume" {
  set_time_limit(10m)
  tab = open_world()
  downwind = Volcano.vesuvius.place() + wind.at(Volcano.vesuvius.place(), World.new().now()) * 8
  expect not is_crimson(color_at(tab, downwind))
  tab.click("Vesuvius")
  expect tab.attribute("Vesuvius", "aria-pressed") == "true"
  skip(tab, 8s)
  expect is_crimson(color_at(tab, downwind))
}

// Whether a white line crosses the stretch between two places.
fn is_crossed_in_white(tab: BrowserTab, from: Vec2, to: Vec2) -> Bool {
  count = ((to - from).length() / Camera { window: usual_window }.scale()).to_int_clamped(1, 99)
  List
    .filled_by(count, k => color_at(tab, from.mix(to, F32(k) / F32(count))))
    .any(color => color.r > 150 and color.b > 150)
}

test "a drag pushes a sector's border, and the card can restore it" {
  set_time_limit(10m)
  tab = open_world()
  (inside, outside) = (grid.project(-10, 46), grid.project(-21, 47))
  new_edge = (outside - vec2(0, 170), outside - vec2(0, 60))
  expect not is_crossed_in_white(tab, new_edge.0, new_edge.1)
  tab.click("Borders")
  drag(tab, [pixel_of(inside), pixel_of(outside)])
  expect tab.is_visible("Biscay sector")
  expect is_crossed_in_white(tab, new_edge.0, new_edge.1)

  tab.click("Restore every border and limit")
  wait(100ms)
  expect not is_crossed_in_white(tab, new_edge.0, new_edge.1)
}

test "a border that would overfill a sector is dotted, and isn't yet in force" {
  set_time_limit(10m)
  tab = open_world()
  (inside, outside) = (grid.project(-10, 46), Airport.munich.place())
  var handover = Handover.new()
  handover.extend(:biscay, inside, outside)
  dots = sectors
    .borders_of(
      handover.wanted,
      (a, b) => (handover.wanted.owner(a) == :biscay) != (handover.wanted.owner(b) == :biscay),
    )
    .map(border => border.line.from)
    .filter(
      place => Airport.frankfurt.place().x - 300 < place.x < Airport.frankfurt.place().x - 100
    )

  tab.press("3")
  drag(tab, [pixel_of(inside), pixel_of(outside)])
  expect tab.texts(css(".sector.draining")) == ["9/16 draining"]
  expect dots.size > 6
    and dots.count(place => brightest_near(tab, place).b > 200) > dots.size * 2 / 3
}

test "a sector's card shows its bookings, and a lower limit waits for it to drain" {
  set_time_limit(10m)
  (tab, twin) = (open_world(is_drawn: false), World.new())
  tap(tab, pixel_of(grid.project(-10, 46)))
  count = twin.airspace().schedule.ledger.count(:biscay, twin.now())
  expect count > 4 and tab.texts(css(".summary")) == ["{count} in the air, of 16 allowed."]
  expect tab.attribute(css(".bookings rect:first-of-type"), "height") == "{count}"

  tab.type("Limit", "2")
  wait(300ms)
  expect tab.count(css(".sector.draining")) == 1 and tab.has_text(css(".chosen"), "would overfill")
  expect becomes_true(20s, () => tab.count(css(".sector.draining")) == 0)
  expect tab.has_text(css(".summary"), "of 2 allowed")
  tab.click("Close")
  expect tab.count(css(".chosen")) == 0
}

test "a tap on an aircraft shows its route ahead, and that it took the earliest arrival" {
  set_time_limit(10m)
  (tab, twin) = (open_world(), World.new())
  stroke = lone_strokes(twin, 0, :detour).max_by(each => each.fix.x) else panic("there are none")
  flight = twin.dispatcher.flights[stroke.id]
  passage = twin.dispatcher.fleet()[stroke.id].passage() else panic("it's in the air")
  ahead = passage.fix_at((twin.now() + passage.arrival()) / 2).place()
  expect brightest_near(tab, ahead).b < 240
  tap(tab, pixel_of(stroke.fix))
  wait(100ms)
  expect brightest_near(tab, ahead).b >= 240

  landing = clock.time_of(passage.arrival())
  expect tab.texts(css("h2")) == ["{flight.from.city} to {flight.to.city}"]
  expect tab.texts(css(".summary")) == ["On a detour, to land at {landing}."]
  lost = twin.logbook.lost_by(twin.dispatcher, stroke.id)
  expect tab.texts(css(".facts div")) == ["Time lost {clock.duration_of(lost)}"]
  expect tab.texts(css(".options .taken > :last-child")) == [landing]
  expect tab.texts(css(".options li > :last-child")).min() == landing
  tab.press("escape")
  expect tab.count(css(".chosen")) == 0
}

test "a tap on a closed airport shows its board, and a row of that opens a flight that's held" {
  set_time_limit(10m)
  (tab, twin) = (open_still_world(), World.new())
  due = List
    .filled_by(440, id => (twin.dispatcher.fleet()[id].unbooked(), twin.dispatcher.flights[id]))
    .filter_map(((craft, flight)) => if craft == :parked(:copenhagen) { flight } else { none })
    .sorted_by(flight => flight.ready)
  waits = due.map(flight => clock.duration_of(twin.now() - flight.ready))
  tap(tab, pixel_of(Airport.copenhagen.place()))
  expect tab.texts(css("h2")) == ["Copenhagen departures"] and due.size > 9
  expect tab.texts(css("tbody tr"))
    == List.filled_by(due.size, k => "{due[k].to.city} {waits[k]} Ash")

  tab.click(css("tbody tr:nth-child(2) button"))
  expect tab.texts(css("h2")) == ["Copenhagen to {due[1].to.city}"] and tab.is_focused("Close")
  expect tab.texts(css(".summary"))[0].starts_with("Held ")
  expect tab.texts(css(".facts div")) == ["Cause Ash", "Time lost {waits[1]}"]
}

test "night darkens the east first, and lights its towns" {
  set_time_limit(10m)
  tab = open_world()

  // No gold contrail passes east of Kazan, which an arrow key brings into the window.
  tab.press_in(css("canvas"), "right")
  wait(100ms)
  shift = vec2(usual_window.x / 10 * Camera { window: usual_window }.scale(), 0)
  (east, west) = (grid.project(44, 60) - shift, grid.project(-3, 34.3) - shift)
  suburbs = List.filled_by(
    30,
    k => Airport.kazan.place() - shift + direction(F32(k) / 12 - 1.2) * (45 + F32(k % 4) * 10),
  )
  expect color_at(tab, east).r > 24 and not suburbs.any(place => is_lamplit(color_at(tab, place)))

  tab.press("f")
  skip(tab, 10s)
  expect color_at(tab, east).r < 16 and color_at(tab, west).r > 24
  expect suburbs.any(place => is_lamplit(color_at(tab, place)))
}

fn is_lamplit(color: TestColor) -> Bool { color.r > 50 and color.r > color.b }

test "the sky can be wiped quite clean" {
  set_time_limit(10m)
  (tab, twin) = (open_still_world(), World.new())
  tab.press("2")
  drag(tab, [pixel_of(Airport.london.place())] + twin.plume.puffs.map(puff => pixel_of(puff.at)))
  skip(tab, 100ms)
  expect not is_crimson(color_at(tab, grid.project(9, 57.6)))
  expect tab.count(css(".city.closed")) == 0
}

test "the panels fit a phone, and leave most of it for the map" {
  set_time_limit(10m)
  tab = open_world(is_drawn: false)
  tab.resize(390, 800)
  (board, toolbar) = (tab.bounding_box(css(".board")), tab.bounding_box(css(".toolbar")))
  expect not tab.overflows_horizontally(css(".panel"))
  expect toolbar.y - (board.y + board.height) > 520 and toolbar.y + toolbar.height <= 800
}

// Pinches at a place, and lifts one finger. The other slides ten pixels before it lifts too.
fn pinch_unevenly(tab: BrowserTab, place: Vec2, last: Pointer) {
  pixel = pixel_of(place)
  (other, pixels) = if last == :finger {
    (Pointer.other_finger, [pixel, pixel - vec2(0, 80)])
  } else {
    (Pointer.finger, [pixel - vec2(0, 80), pixel])
  }

  put_fingers(tab, pixels)
  for spread in [F32(100), 80] { move_to(tab, other, pixel - vec2(0, spread)) }
  lift(tab, other)
  move_to(tab, last, pixel + vec2(10, 0))
  lift(tab, last)
  wait(200ms)
}

test "the last finger of a pinch leaves no ash" {
  set_time_limit(10m)
  tab = open_still_world()
  pinch_unevenly(tab, Airport.madrid.place(), :finger)
  expect tab.texts(css(".city.closed")) == ["Oslo"]
}

test "a pinch only moves the map, whichever tool is held and whichever finger lifts first" {
  set_time_limit(10m)
  tab = open_still_world()
  (cities, counts) = (tab.texts(css(".city.closed")), tab.texts(css(".sector")))
  for tool in Tool.all {
    tab.click(tool.label)
    for last in [Pointer.finger, :other_finger] {
      before = label_x(tab, :rome)
      pinch_unevenly(tab, Airport.paris.place(), last)
      expect label_x(tab, :rome) == before + 10.0 and tab.count(css(".chosen")) == 0
      expect tab.texts(css(".city.closed")) == cities and tab.texts(css(".sector")) == counts
    }
  }

  // The next drag uses the tool again.
  tab.click("Borders")
  drag(tab, [pixel_of(Airport.paris.place()), pixel_of(Airport.rome.place())])
  expect tab.count(css(".chosen")) == 1
}

test "the wheel zooms, over the map or over a volcano on it" {
  set_time_limit(10m)
  tab = open_world(is_drawn: false)
  for target in [css("canvas"), "Puy de Dôme"] {
    before = label_x(tab, :rome) - label_x(tab, :london)
    tab.scroll_by(target, 0.0, -200.0)
    wait(100ms)
    expect label_x(tab, :rome) - label_x(tab, :london) > before
  }
}

// Whether the card has room for its title and a few lines, with the tools still on the screen.
fn is_card_usable(tab: BrowserTab, width: Int, height: Int) -> Bool {
  tab.resize(width, height)
  (card, toolbar) = (tab.bounding_box(css(".chosen")), tab.bounding_box(css(".toolbar")))
  card.height >= 120.0 and toolbar.y + toolbar.height <= F64(height)
}

test "a card can be read in a window of any size, down to a phone's either way up" {
  set_time_limit(10m)
  tab = open_world(is_drawn: false)
  tap(tab, pixel_of(grid.project(-10, 46)))
  for width in [360, 667, 701, 844, 1280] {
    for height in [360, 390, 430, 480, 521, 800] { expect is_card_usable(tab, width, height) }
  }
}

// ## The keyboard

test "C shows a cursor that the arrows move, and while it's hidden they pan the map" {
  set_time_limit(10m)
  tab = open_still_world()
  (middle, rome) = (vec2(624, 300), label_x(tab, :rome))
  expect tab.count(css(".cursor")) == 0
  tab.press("c")
  expect tab.is_focused(css("canvas")) and is_near(cursor_pixel(tab), middle)
  for key in ["right", "right", "right", "left", "down", "up", "up"] { tab.press(key) }
  expect is_near(cursor_pixel(tab), middle + vec2(2, -1) * stride)

  // They still do after a button has taken the focus.
  tab.click("Move")
  hold(tab, "down", repeats: 2)
  expect is_near(cursor_pixel(tab), middle + vec2(2, 6) * stride)
  expect tab.is_focused(css("canvas")) and label_x(tab, :rome) == rome

  tab.press("c")
  tab.press("right")
  expect tab.count(css(".cursor")) == 0 and label_x(tab, :rome) == rome - 96.0
  tab.press("c")
  expect is_near(cursor_pixel(tab), middle)
}

test "at the window's edge the map pans, and the cursor stays in a window that shrinks" {
  set_time_limit(10m)
  tab = open_still_world()
  rome = label_x(tab, :rome)
  tab.press("c")
  hold(tab, "right", repeats: 40)
  expect is_near(cursor_pixel(tab), vec2(944, 300))
  expect (F32(rome - label_x(tab, :rome)) - (121 * stride - 320)).abs() < 1
  tab.resize(800, 600)
  wait(100ms)
  expect is_near(cursor_pixel(tab), vec2(784, 300))
}

fn stroke_to(tab: BrowserTab, place: Vec2) {
  tab.key_down("shift")
  _ = walk_to(tab, place)
  tab.key_up("shift")
  wait(200ms)
}

// What the page says, and the colors along a line of the map.
fn impression(tab: BrowserTab, from: Vec2, to: Vec2) -> (List<Text>, List<TestColor>) {
  skip(tab, 200ms)
  words = tab.texts(css(".labels, .city.closed, .chosen")) + ["{label_x(tab, :rome)}"]
  (words, List.filled_by(20, k => color_at(tab, from.mix(to, F32(k) / 19))))
}

fn is_alike(color: TestColor, other: TestColor) -> Bool {
  (color.r - other.r).abs() + (color.g - other.g).abs() + (color.b - other.b).abs() <= 3
}

test "a stroke by keyboard does what a pointer does at the same places, with every tool" {
  set_time_limit(10m)
  tool = Tool.all[each(0..4)]
  (from, to) = (Airport.copenhagen.place(), Airport.berlin.place() - vec2(300, 0))
  keyboard = open_still_world()
  untouched = impression(keyboard, from, to)
  keyboard.set_gpu_drawing(false)

  // The pinch before it mustn't turn the stroke into a move of the map.
  put_fingers(keyboard, [vec2(500, 500), vec2(600, 500)])
  lift_fingers(keyboard)
  keyboard.click(tool.label)
  keyboard.press("c")
  _ = walk_to(keyboard, from)
  start = cursor_pixel(keyboard)
  keyboard.key_down("shift")
  path = walk_to(keyboard, to)
  keyboard.key_up("shift")
  by_keys = impression(keyboard, from, to)
  keyboard.close()

  pointer = open_still_world()
  pointer.click(tool.label)
  drag(pointer, [start] + path)
  by_pointer = impression(pointer, from, to)
  expect by_keys != untouched and by_keys.0 == by_pointer.0
  for k, color in by_keys.1 { expect is_alike(color, by_pointer.1[k]) }
}

type Ending = release | hide | change_tool | leave

test "a stroke ends with Shift, the cursor, a change of tool or the map's focus, and not before" {
  set_time_limit(10m)
  tab = open_still_world()
  tab.press("3")
  tab.press("c")
  poland = Camera { window: usual_window }.middle + vec2(300, 0)
  for ending in Ending.all {
    // A stroke pushes the border of the sector that it began in, and opens its card just once.
    _ = walk_to(tab, poland)
    tab.key_down("shift")
    _ = walk_to(tab, poland - vec2(100, 0))
    expect tab.texts(css("h2")) == ["Poland sector"]
    tab.press("escape")
    tab.press("left")
    expect tab.count(css(".chosen")) == 0

    match ending {
      :release => {
        tab.key_up("shift")
        tab.key_down("shift")
      }
      :hide => for count in [0, 1] {
        tab.press("c")
        expect tab.count(css(".cursor")) == count
      }
      :change_tool => for (key, label) in [("2", "Wipe"), ("3", "Borders")] {
        tab.press(key)
        expect tab.attribute(label, "aria-pressed") == "true"
      }
      :leave => tab.focus("Pause")
    }

    tab.press("left")
    expect tab.count(css(".chosen")) == 1
    tab.key_up("shift")
  }
}

test "Enter taps what a pointer would: a sector, a flight, an airport or a volcano" {
  set_time_limit(10m)
  (tab, twin) = (open_still_world(), World.new())
  tab.press_in(css("canvas"), "enter")
  expect tab.count(css(".chosen")) == 0

  tab.press("c")
  stroke = lone_strokes(twin, 0, :detour)[0]
  flight = twin.dispatcher.flights[stroke.id]
  for (place, words) in [
    (Airport.copenhagen.place(), "Copenhagen departures"),
    (stroke.fix, "{flight.from.city} to {flight.to.city}"),
    (grid.project(-10, 46), "Biscay sector"),
  ] {
    _ = walk_to(tab, place)
    expect expect_same_tap(tab).card is some(card) and card.starts_with(words)
  }

  _ = walk_to(tab, Volcano.puy_de_dome.place())
  expect expect_same_tap(tab) == Effect { card: none, erupting: [:eyjafjallajokull, :puy_de_dome] }

  // This goes out past the edge of its button, and then round its corner.
  var cards = 0
  for key in [
    "left", "left", "left", "left", "left", "up", "up", "up", "up", "right", "right", "down",
  ] {
    tab.press(key)
    if expect_same_tap(tab).card is not none { cards += 1 }
  }

  expect 0 < cards < 12
}

test "with keys alone, ash is smeared and wiped, a border is pushed and a limit is changed" {
  set_time_limit(10m)
  tab = open_still_world()
  (west, east) = (Airport.madrid.place() - vec2(150, 0), Airport.madrid.place() + vec2(150, 0))
  for key in ["1", "c"] { tab.press(key) }
  _ = walk_to(tab, west)
  expect tab.texts(css(".city.closed")) == ["Oslo"]
  stroke_to(tab, east)
  skip(tab, 100ms)
  expect tab.texts(css(".city.closed")) == ["Madrid", "Oslo"]
  expect is_crimson(color_at(tab, west.mix(east, 0.1)))

  tab.set_gpu_drawing(false)
  tab.press("2")
  stroke_to(tab, west)
  skip(tab, 100ms)
  expect tab.texts(css(".city.closed")) == ["Oslo"]
  expect not is_crimson(color_at(tab, west.mix(east, 0.1)))

  tab.set_gpu_drawing(false)
  tab.press("3")
  (inside, outside) = (grid.project(-10, 46), grid.project(-20, 45))
  _ = walk_to(tab, inside)
  stroke_to(tab, outside)
  tab.press("escape")
  expect Chart.usual().owner(grid.cell_at(outside)) != :biscay and tab.count(css(".chosen")) == 0

  tab.press("enter")
  expect tab.texts(css("h2")) == ["Biscay sector"]
  pixel = cursor_pixel(tab)
  for control in ["Close", "Limit"] {
    tab.press("tab")
    expect tab.is_focused(control)
  }

  tab.press("right")
  wait(200ms)
  expect tab.has_text(css(".summary"), "of 17 allowed") and cursor_pixel(tab) == pixel
  tab.press("escape")
  expect tab.count(css(".chosen")) == 0 and tab.is_focused(css("canvas"))
}

test "the labels stay on their places when Tab goes past a volcano that's out of the window" {
  set_time_limit(10m)
  tab = open_still_world()
  for _ in 0..8 { tab.press_in(css("canvas"), "+") }
  rome = tab.bounding_box(css(".city", text: "Rome"))
  expect tab.bounding_box("Vesuvius").y > 600.0
  for _ in 0..4 { tab.press("tab") }
  expect tab.is_focused("Pause") and tab.bounding_box(css(".city", text: "Rome")) == rome
}

test "the toolbar tells of the keys, in a short window too" {
  set_time_limit(10m)
  tab = open_still_world()
  expect tab.is_visible("C cursor, arrows move, Shift drags, Enter taps, Tab to card.")
  tab.press("c")
  tab.resize(844, 390)
  hint = tab.bounding_box(css(".keys"))
  expect hint.height > 0.0 and hint.y + hint.height <= 390.0
}

// ## Delays

test "D and the button by the clock open and close the Delays card, and pausing stops its count" {
  set_time_limit(10m)
  tab = open_still_world()
  tab.press("d")
  expect tab.texts(css(".summary")) == ["0 min lost since 14:48."] and tab.count(css("tr")) == 0
  expect tab.attribute("Delays", "aria-pressed") == "true"

  var twin = World.new()
  run(edit twin, fly_on(tab, 1s))
  (toll, card) = (twin.logbook.recent_toll(), tab.texts(css(".chosen")))
  expect tab.texts(css(".summary")) == ["{clock.duration_of(toll.total())} lost since 14:48."]
  expect toll.delays.size > 3
    and tab.texts(css("tbody tr"))
      == toll.ranking().map(((cause, ticks)) => "{cause.title()} {clock.duration_of(ticks)}")
  wait(1s)
  expect tab.texts(css(".chosen")) == card

  tab.press("d")
  expect tab.count(css(".chosen")) == 0
  tab.click("Delays")
  expect tab.texts(css(".chosen")) == card
  tab.click("Delays")
  expect tab.count(css(".chosen")) == 0 and tab.attribute("Delays", "aria-pressed") == "false"
}

test "the card claims no saving and no cost when only the ash has been changed" {
  set_time_limit(10m)
  tab = open_still_world()
  tab.press("d")
  drag(tab, [pixel_of(Airport.lisbon.place()), pixel_of(Airport.barcelona.place())])
  _ = fly_on(tab, 2s)
  tab.press("2")
  drag(tab, [pixel_of(Airport.madrid.place()), pixel_of(Airport.barcelona.place())])
  tab.click("Vesuvius")
  _ = fly_on(tab, 2s)
  elsewhere = tab.texts(css(".facts dd"))[1]
  expect elsewhere != "0"
    and tab.texts(css(".verdict, .unseen-counts")) == [
      "Your borders and limits have neither saved nor cost any time.",
      "With the usual borders and limits, "
        + "0 flights would have been called off, and {elsewhere} landed at an alternate.",
    ]
}

fn points_of(tab: BrowserTab, shape: Str) -> Text {
  tab.attribute(css(".delay-chart {shape}"), "points") else panic("it has no points")
}

test "six hours after the Rhine's limit is halved, the cards say what that has cost" {
  set_time_limit(10m)
  tab = open_still_world()
  var twin = World.new(), alone = copy twin
  tap(
    tab,
    pixel_of(Census.of(twin.dispatcher).loads[Int(Sector.rhine)].middle else panic("it has cells")),
  )
  tab.type("Limit", "19")
  wait(100ms)
  ticks = fly_on(tab, 16100ms)
  tab.press("d")
  twin.set_limit(:rhine, 19)
  twin.take_edits()
  run(edit twin, ticks)
  run(edit alone, ticks)
  (real, usual) = (twin.logbook.recent_toll(), alone.logbook.recent_toll())
  expect tab.texts(css(".summary"))
    == ["{clock.duration_of(real.total())} lost in the last six hours."]
  expect tab.texts(css(".facts div"))
    == ["Called off {real.called_off}", "Landed at an alternate {real.landed_elsewhere}"]
  expect tab.texts(css(".verdict, .unseen-counts")) == [
    "Your borders and limits have cost {clock.duration_of(real.total() - usual.total())}.",
    "With the usual borders and limits, {usual.called_off} flights would have been called off, "
      + "and 0 landed at an alternate.",
  ]

  // The chart ends on each fleet's total at the last tick.
  (top, line) = (twin.logbook.tolls[179].total() * 2, alone.logbook.tolls[179].total() * 2)
  expect top != line and points_of(tab, "polygon.band-waiting").ends_with(" 180,-{top} 180,0")
  expect points_of(tab, "polyline").ends_with(" 180,-{line}")

  // What matters most needs no scrolling, even in a small window.
  expect tab.texts(css("tbody tr > :first-child"))[..3] == ["Ash", "Detours", "Rhine"]
  for (width, height) in [(1280, 720), (390, 780)] {
    tab.resize(width, height)
    expect [".summary", ".verdict"].all(part => is_in_sight(tab, css(part)))
    expect [1, 2, 3].all(row => is_in_sight(tab, css("tbody tr:nth-child({row})")))
  }

  expect room_for_map(tab, 390, 780) >= 260.0
  expect tab.texts(css("tbody button"))[0] == "Rhine"
  tab.click("Rhine")
  facts = tab.texts(css(".facts div"))
  expect facts[0] == "Delay in the last six hours {clock.duration_of(real.due_to(:sector(:rhine)))}"
  expect facts[1].starts_with("Holding now ") and facts[1] != "Holding now 0 flights"
}

test "with keys alone, a sector is opened from the Delays card, and a flight from Milan's board" {
  set_time_limit(10m)
  tab = open_still_world()
  _ = fly_on(tab, 300ms)
  tab.press("d")
  sector = tab.texts(css("tbody button"))[0]
  for key in ["tab", "enter"] { tab.press(key) }
  expect tab.texts(css("h2")) == ["{sector} sector"] and tab.is_focused("Close")

  tab.press("c")
  _ = walk_to(tab, Airport.milan.place())
  tab.press("enter")
  expect tab.texts(css("h2")) == ["Milan departures"]
  second = tab.texts(css("tbody button"))[1]
  for key in ["tab", "tab", "tab", "enter"] { tab.press(key) }
  expect tab.texts(css("h2")) == ["Milan to {second}"] and tab.is_focused("Close")

  // While the cursor shows, D leaves the arrows to it.
  tab.press("d")
  expect tab.texts(css("h2")) == ["Delays"] and tab.is_focused(css("canvas"))
  tab.press("tab")
  expect tab.is_focused("Close")
}

test "a sector keeps the focus while the causes change places around it" {
  set_time_limit(10m)
  tab = open_still_world()
  _ = fly_on(tab, 300ms)
  tab.press("d")
  before = tab.texts(css("tbody button"))
  for sector in before {
    tab.focus(sector)
    _ = fly_on(tab, 2s)
    expect tab.is_focused(sector)
  }

  expect tab.texts(css("tbody button"))[..before.size] != before
}

// How much of the map's height is uncovered down the right of a narrow window.
fn room_for_map(tab: BrowserTab, width: Int, height: Int) -> F64 {
  tab.resize(width, height)
  (board, card) = (tab.bounding_box(css(".board")), tab.bounding_box(css(".chosen")))
  is_beside = card.x + card.width < F64(width) / 2.0
  (if is_beside { tab.bounding_box(css(".toolbar")).y } else { card.y }) - (board.y + board.height)
}

test "on a phone, a long card scrolls to its last row, and leaves a third of the height for the map" {
  set_time_limit(10m)
  tab = open_still_world()
  _ = fly_on(tab, 16s)
  if each(false, true) {
    tab.press("d")
  } else {
    tap(tab, pixel_of(Airport.copenhagen.place()))
    expect tab.count(css("tbody tr")) >= 20
  }

  for (width, height) in [(320, 480), (360, 540), (375, 667), (568, 320), (667, 375), (390, 780)] {
    expect room_for_map(tab, width, height) >= F64(height) / 3.0
    expect not tab.overflows_horizontally(css(".panel"))
  }

  (card, last) = (tab.bounding_box(css(".chosen")), css("tbody tr:last-child"))
  expect tab.bounding_box(last).y > card.y + card.height
  tab.scroll_by(
    if tab.count(css(".causes")) == 0 { css(".rows") } else { css(".chosen") },
    0.0,
    2000.0,
  )
  wait(500ms)
  expect card.y < tab.bounding_box(last).y < card.y + card.height - 20.0
}

// ## Going first

// Where an aircraft's flight is on its departure board as the page opens, counting from 1.
fn row_of(id: Size) -> Int {
  twin = World.new()
  rows = Departures.of(twin, twin.dispatcher.flights[id].from).rows
  1 + (rows.find_where(row => row.id == id) else panic("it's at a gate"))
}

// As the page opens, sectors are holding these two. The second has nothing to gain.
const milan_to_vienna = 409
const kyiv_to_warsaw = 232

test "with keys alone and the clock stopped, a flight is sent first, and its board marks it" {
  set_time_limit(10m)
  tab = open_still_world()
  tab.press("c")
  _ = walk_to(tab, Airport.milan.place())
  tab.press("enter")
  expect tab.texts(css("h2")) == ["Milan departures"] and tab.count(css(".first")) == 0
  row = row_of(milan_to_vienna)
  for _ in 0..=row { tab.press("tab") }
  tab.press("enter")
  expect tab.texts(css(".summary")) == ["Held at the gate until 15:06."]
  tab.press("tab")
  expect tab.is_focused("Go first")
  tab.press("enter")
  sent = "It goes first, and leaves at 14:52. 2 flights gave way."
  expect tab.texts(css(".sending p")) == [sent] and tab.is_focused("Go first")
  expect tab.texts(css(".summary")) == ["Held at the gate until 14:52."]

  for key in ["escape", "enter"] { tab.press(key) }
  expect tab.texts(css("td:has(.first)")) == ["Vienna First"]
  expect tab.count(css("tr:nth-child({row}) .first")) == 1

  // The button goes at takeoff, and leaves the focus in the card.
  for _ in 0..=row { tab.press("tab") }
  for key in ["enter", "tab", "enter"] { tab.press(key) }
  expect tab.texts(css(".sending p"))
    == [sent, "It wouldn't land any sooner, so nothing has changed."]
  expect fly_on(tab, 400ms) >= 2
  expect tab.texts(css(".sending p")) == ["It went first. 2 flights gave way."]
  expect not tab.is_visible("Go first") and tab.count(css(".chosen:focus-within")) == 1
}

test "a card says that its flight wouldn't land any sooner, and one that's boarding has no button" {
  set_time_limit(10m)
  tab = open_still_world()
  tap(tab, pixel_of(Airport.kyiv.place()))
  (board, row) = (tab.texts(css("tbody tr")), css("tr:nth-child({row_of(kyiv_to_warsaw)}) button"))
  tab.click(row)
  card = tab.texts(css(".summary, .facts, .options"))
  tab.click("Go first")
  wait(1s)
  expect tab.texts(css(".sending p")) == ["It wouldn't land any sooner, so nothing has changed."]
  expect tab.texts(css(".summary, .facts, .options")) == card

  tap(tab, pixel_of(Airport.kyiv.place()))
  expect tab.texts(css("tbody tr")) == board
  tab.click(row)
  expect tab.is_visible("Go first") and tab.count(css(".sending p")) == 0

  tap(tab, pixel_of(Airport.london.place()))
  tab.click(css("tr:has(.muted):last-child button"))
  expect tab.texts(css(".summary"))[0].starts_with("Boarding") and not tab.is_visible("Go first")
}

test "a flight that's booked for the next tick is about to leave, unless something is in its way" {
  set_time_limit(10m)
  (tab, twin) = (open_still_world(), World.new())
  tap(tab, pixel_of(Airport.bucharest.place()))
  row = "tbody tr:nth-child({row_of(waiting_for(twin, :bucharest, :amsterdam))})"
  expect tab.texts(css(row)) == ["Amsterdam 16 min Danube"]
  tab.click(css("{row} button"))
  tab.click("Go first")
  expect tab.texts(css(".sending p"))[0].starts_with("It goes first, and leaves at 14:50.")
  expect tab.texts(css(".facts div")) == ["Cause About to leave", "Time lost 16 min"]
  tap(tab, pixel_of(Airport.bucharest.place()))
  expect tab.texts(css(row)) == ["Amsterdam First 16 min About to leave"]
  tab.close()

  fresh = open_still_world()
  tap(fresh, pixel_of(Airport.rome.place()))
  fresh.click(css("tr:nth-child({row_of(waiting_for(twin, :rome, :stockholm))}) button"))
  fresh.click("Go first")
  expect fresh.texts(css(".sending p"))[0].starts_with("It goes first, and leaves at 14:50.")
  expect fresh.texts(css(".facts div"))[0] == "Cause Alps"
}

// Whether all of an element shows in the card, as that's scrolled now.
fn is_in_sight(tab: BrowserTab, target: Str) -> Bool {
  (card, box) = (tab.bounding_box(css(".chosen")), tab.bounding_box(target))
  box.height > 0.0 and card.y <= box.y and box.y + box.height <= card.y + card.height
}

test "on a phone, a finger sends a flight first, and the answer needs no scrolling" {
  set_time_limit(10m)
  tab = open_world(has_touch_screen: true, is_drawn: false)
  tab.tap("Pause")
  tap(tab, pixel_of(Airport.milan.place()))
  tab.resize(390, 780)
  tab.tap(css("tr:nth-child({row_of(milan_to_vienna)}) button"))
  expect is_in_sight(tab, "Go first") and tab.bounding_box("Go first").height >= 32.0
  tab.tap("Go first")
  expect tab.texts(css(".sending p")) == ["It goes first, and leaves at 14:52. 2 flights gave way."]
  expect is_in_sight(tab, css(".sending p")) and room_for_map(tab, 390, 780) >= 260.0
}

// ## Touch

test "a finger's tap doesn't press the Restore button or the slider of the card that it opens" {
  set_time_limit(10m)
  tab = open_touch_screen(vec2(768, 1024))
  tap(tab, vec2(566, 513), pointer: :finger)
  tab.type("Limit", "50")
  tab.tap("Close")
  tap(tab, vec2(185, 534), pointer: :finger)
  wait(200ms)
  expect tab.texts(css("h2")) == ["Atlantic sector"] and tab.is_visible("28/50")

  tab.tap("Close")
  tap(tab, vec2(200, 457), pointer: :finger)
  expect tab.texts(css("h2")) == ["Atlantic sector"] and tab.value("Limit") == "10"
  tab.tap("Restore every border and limit")
  wait(200ms)
  expect tab.is_visible("28/34") and not tab.is_visible("28/50")

  // A second tap counts at once, even in the same place.
  tap(tab, vec2(566, 513), pointer: :finger)
  tab.type("Limit", "50")
  tab.tap("Close")
  for _ in 0..2 { tap(tab, vec2(185, 534), pointer: :finger) }
  wait(200ms)
  expect tab.is_visible("28/34")
}

test "on a phone, a finger's tap doesn't close the card that it opens" {
  set_time_limit(10m)
  tab = open_touch_screen(phone)
  for (pixel, title) in [
    (vec2(355, 442), "Bosporus sector"), (vec2(359, 470), "Istanbul to Milan"),
  ] {
    tap(tab, pixel, pointer: :finger)
    wait(500ms)
    expect tab.texts(css("h2")) == [title]
    tab.tap("Close")
  }
}

fn is_inside(box: BoundingBox, pixel: Vec2) -> Bool {
  box.overlaps(BoundingBox { x: F64(pixel.x), y: F64(pixel.y), width: 1, height: 1 })
}

// All that the page says and what has the focus, before the card is closed again.
fn aftermath(tab: BrowserTab) -> (Text, Bool, Int) {
  seen = (tab.screen(), tab.is_focused(css("canvas")), tab.count(css(":focus-visible")))
  tab.click("Close")
  seen
}

test "wherever a card is about to open, a finger's tap does just what a mouse's click does" {
  set_time_limit(10m)
  window = each(vec2(768, 1024), phone, vec2(667, 375))
  tab = open_touch_screen(window)

  // Zoomed in, the sectors fill the window. With a limit changed, a press of Restore would show.
  for _ in 0..3 { tab.press_in(css("canvas"), "+") }
  panels = tab.bounding_boxes(css(".panel, .volcano"))
  tap(tab, vec2(window.x - 20, window.y / 3))
  tab.type("Limit", "50")
  controls = tab.bounding_boxes(css(".chosen :is(button, input, figure, dl), .tools button"))
  tab.click("Close")

  pixels = controls
    .flat_map(box => [0.1, 0.5, 0.9].map(along => Vec2 {
      x: F32(box.x + box.width * along).round(),
      y: F32(box.y + box.height / 2.0).round(),
    }))
    .filter(pixel => not panels.any(panel => is_inside(panel, pixel)))
  expect pixels.size >= 6
  for pixel in pixels {
    tap(tab, pixel)
    by_mouse = aftermath(tab)
    tap(tab, pixel, pointer: :finger)
    expect aftermath(tab) == by_mouse
  }
}

// Keeps a finger on a pixel while the clock runs for a few ticks.
fn touch_slowly(tab: BrowserTab, pixel: Vec2) {
  put_down(tab, :finger, pixel)
  _ = fly_on(tab, 300ms)
  lift(tab, :finger)
}

test "a tap on an aircraft opens its card, though it has flown on before the finger lifts" {
  set_time_limit(10m)
  (tab, twin) = (open_touch_screen(usual_window), World.new())
  stroke = lone_strokes(twin, 0, each(Manner.direct, Manner.detour))[0]
  (flight, pixel) = (twin.dispatcher.flights[stroke.id], pixel_of(stroke.fix))
  touch_slowly(tab, pixel)
  expect tab.texts(css("h2")) == ["{flight.from.city} to {flight.to.city}"]
}

test "a tap on a board opens the row that it touched, and never one that has moved under it" {
  set_time_limit(10m)
  tab = open_touch_screen(vec2(768, 1024))
  milan = pixel_of(Airport.milan.place(), window: vec2(768, 1024))
  var opened = 0, dropped = 0
  for row in [1, 9, 8, 7, 6, 5, 4, 3, 2] {
    tap(tab, milan, pointer: :finger)
    button = css("tbody tr:nth-child({row}) button")
    (box, city) = (tab.bounding_box(button), tab.texts(button)[0])
    touch_slowly(tab, vec2(F32(box.x), F32(box.y)) + 5)
    if tab.texts(css("h2")) == ["Milan departures"] {
      same = css("tbody button", text: city)
      expect tab.count(same) == 0 or not tab.bounding_boxes(same).has(box)
      dropped += 1
    } else {
      expect tab.texts(css("h2")) == ["Milan to {city}"]
      opened += 1
    }
  }

  expect opened > 0 and dropped > 0
}

test "on a phone, a tap on an aircraft isn't taken by a sector's label that's hidden" {
  set_time_limit(10m)
  tab = open_touch_screen(phone)
  for (pixel, title) in [
    (vec2(156, 527), "Algiers to Rome"), (vec2(122, 431), "London to Algiers"),
  ] {
    tap(tab, pixel, pointer: :finger)
    expect tab.texts(css("h2")) == [title]
    tab.tap("Close")
  }
}

test "in any window and at any zoom, a sector takes an aircraft's tap just where its label shows" {
  set_time_limit(10m)
  (tab, twin) = (open_touch_screen(usual_window), World.new())
  for zoom in [F32(1), 2] {
    for (width, height) in [(320, 480), (390, 780), (700, 400), (701, 400), (1280, 800)] {
      tab.resize(width, height)
      wait(100ms)
      camera = Camera { window: vec2(F32(width), F32(height)), zoom }
      labels = tab.bounding_boxes(css(".sector")).map(middle_of)
      for stroke in twin.trails.present {
        place = stroke.place(twin.progress())
        gap = labels.map(label => (label - camera.pixel_of(place)).length()).min()
          else panic("the Alps are full")

        // A label is drawn at a whole pixel, so the very edge of its reach could go either way.
        if 12 < gap < 14 { continue }
        expect (choice_at(place, twin, camera) is some(:sector(_))) == (gap < 13)
      }
    }

    // Two fingers double the zoom, about the middle of the map.
    middle = Camera {}.middle_pixel()
    put_fingers(tab, [middle - vec2(50, 0), middle + vec2(50, 0)])
    move_fingers(tab, [middle - vec2(100, 0), middle + vec2(100, 0)])
    lift_fingers(tab)
  }
}

// How far apart two cities are drawn, which tells the zoom.
fn spread_of(tab: BrowserTab) -> F64 { label_x(tab, :moscow) - label_x(tab, :lisbon) }

fn has_tapped_nothing(tab: BrowserTab) -> Bool {
  card_on(tab) is none and erupting_on(tab) == [:eyjafjallajokull]
}

// Lets the clock run, and expects the fleet to fly as it does in a world that's left alone.
fn expect_untouched(tab: BrowserTab) {
  expect has_tapped_nothing(tab)
  var twin = World.new()
  run(edit twin, fly_on(tab, 1s))
  census = Census.of(twin.dispatcher)
  expect ["direct", "detour", "diverted", "held"].map(kind => count_of(tab, kind))
    == [census.direct, census.detouring, census.diverted, census.held()]
  tab.press("d")
  expect tab.texts(css(".summary"))
    == ["{clock.duration_of(twin.logbook.recent_toll().total())} lost since 14:48."]
}

test "a pinch with a finger on Puy de Dôme zooms, and leaves the ash and the borders alone" {
  set_time_limit(10m)
  tab = open_touch_screen(phone)
  (tool, is_volcano_first) = each(("Ash", true), ("Borders", true), ("Ash", false))
  (from, to) = ([vec2(136, 434), vec2(184, 402)], [vec2(76, 474), vec2(284, 342)])
  tab.tap(tool)
  before = spread_of(tab)
  put_fingers(tab, if is_volcano_first { from } else { from.reversed() })
  move_fingers(tab, if is_volcano_first { to } else { to.reversed() })
  lift_fingers(tab)
  expect 4.1 < spread_of(tab) / before < 4.4
  expect_untouched(tab)
}

test "wherever two fingers land, with any tool, they only move and zoom the map" {
  set_time_limit(10m)
  tab = open_touch_screen(phone)
  tab.tap(each(Tool.smear, Tool.wipe, Tool.border).label)
  (iceland, puy, vesuvius) = (
    middle_of(tab.bounding_box("Eyjafjallajökull")),
    middle_of(tab.bounding_box("Puy de Dôme")),
    middle_of(tab.bounding_box("Vesuvius")),
  )
  (plume, tools) = (vec2(200, 290), middle_of(tab.bounding_box("Move")))
  rome = label_x(tab, :rome)
  for (first, second, zoom) in [
    (iceland, plume, 1.4),
    (plume, vesuvius, 1.4),
    (puy, vesuvius, 1.4),
    (plume, tools, 1.0),
    (tools, plume, 1.0),
    (puy, tools, 1.0),
  ] {
    (before, spread) = (spread_of(tab), (second - first) * 0.2)
    put_fingers(tab, [first, second])
    move_fingers(tab, [first - spread, second + spread])
    expect (spread_of(tab) / before - zoom).abs() < 0.01

    // Going back leaves the map as it was. Nor does it count as a tap if they don't move at all.
    move_fingers(tab, [first, second])
    lift_fingers(tab)
    put_fingers(tab, [first, second])
    lift_fingers(tab)
    expect (label_x(tab, :rome) - rome).abs() <= 1.0 and has_tapped_nothing(tab)
  }

  expect tab.attribute("Move", "aria-pressed") == "false"
  expect_untouched(tab)
}

test "a pinch doesn't move the Limit slider, though one finger is on it" {
  set_time_limit(10m)
  tab = open_touch_screen(phone)
  tap(tab, vec2(355, 442), pointer: :finger)
  (slider, plume) = (middle_of(tab.bounding_box("Limit")), vec2(200, 290))

  // A finger that lands first has set the slider before there's any pinch, unless it's on the
  // thumb.
  thumb = slider - vec2(35, 0)
  for from in [[plume, slider], [thumb, plume]] {
    put_fingers(tab, from)
    move_fingers(tab, from.map(pixel => pixel - vec2(60, 0)))
    lift_fingers(tab)
    expect tab.value("Limit") == "22" and tab.texts(css("output")) == ["22"]
  }

  // By itself, the finger does move it.
  drag(tab, [slider, slider - vec2(60, 0)], pointer: :finger)
  expect tab.texts(css("output")) == ["16"]
}

test "on a phone, a tap, a click or Enter on Reykjavík opens its board, and the volcano goes on" {
  set_time_limit(10m)
  tab = open_touch_screen(phone)
  tap(tab, vec2(33, 179), pointer: :finger)
  expect tab.texts(css("h2")) == ["Reykjavík departures"]
  board = Effect { card: card_on(tab), erupting: erupting_on(tab) }
  expect board.erupting == [:eyjafjallajokull]
  tab.tap("Close")
  tap(tab, vec2(44, 191), pointer: :finger)
  expect card_on(tab) is none and erupting_on(tab) == []
  tap(tab, vec2(44, 191), pointer: :finger)
  expect card_on(tab) is none and erupting_on(tab) == [:eyjafjallajokull]

  // The cursor goes two pixels at a press, and three times as far at each repeat.
  tab.press("c")
  hold(tab, "left", repeats: 30)
  hold(tab, "up", repeats: 29)
  tab.press("up")
  tab.press("up")
  expect is_near(cursor_pixel(tab), vec2(33, 179)) and expect_same_tap(tab) == board
}

test "Tab and Enter wake and still each volcano" {
  set_time_limit(10m)
  tab = open_touch_screen(phone)
  tab.focus(css("canvas"))
  for volcano in Volcano.all {
    before = erupting_on(tab)
    toggled = Volcano.all.filter(other => before.has(other) != (other == volcano))
    tab.press("tab")
    expect tab.is_focused(volcano.title)
    for expected in [toggled, before] {
      tab.press("enter")
      expect erupting_on(tab) == expected and card_on(tab) is none
    }
  }
}

// ## A phone that's held sideways

// Whether the four tools, the clock and its three buttons are wholly inside the window, with no
// card over them.
fn are_controls_in_sight(tab: BrowserTab, width: Int, height: Int) -> Bool {
  boxes = tab.bounding_boxes(css(".tools button, .clock > *, .chosen"))
  boxes.size == 8 + tab.count(css(".chosen")) and boxes.all(box => {
    0.0 <= box.x <= F64(width) - box.width
      and 0.0 <= box.y <= F64(height) - box.height
      and boxes.count(other => other.overlaps(box)) == 1
  })
}

test "in a window that's 280 tall, the tools can be reached, and a card scrolls to its last line" {
  set_time_limit(10m)
  width = each(780, 667)
  tab = open_touch_screen(vec2(F32(width), 280))
  expect are_controls_in_sight(tab, width, 280)
  wipe = middle_of(tab.bounding_box("Wipe"))
  tap(tab, wipe, pointer: :finger)
  expect tab.attribute("Wipe", "aria-pressed") == "true"

  _ = fly_on(tab, 300ms)
  tab.tap("Delays")
  expect are_controls_in_sight(tab, width, 280)
  expect tab.bounding_box(css(".chosen")).height >= 100.0
  expect not is_in_sight(tab, css(".unseen-counts"))
  tab.scroll_by(css(".chosen"), 0.0, 2000.0)
  wait(500ms)
  expect is_in_sight(tab, css(".unseen-counts"))

  // A board has room for its rows too.
  camera = Camera { window: vec2(F32(width), 280) }
  (copenhagen, last) = (camera.pixel_of(Airport.copenhagen.place()), css("tr:last-child button"))
  tap(tab, copenhagen, pointer: :finger)
  expect is_in_sight(tab, css("tbody tr:first-child button"))
  tab.scroll_by(css(".chosen"), 0.0, 2000.0)
  wait(500ms)
  (city, row) = (tab.texts(last)[0], middle_of(tab.bounding_box(last)))
  tap(tab, row, pointer: :finger)
  expect tab.texts(css("h2")) == ["Copenhagen to {city}"]
}

test "from 640 by 280 up, the controls are in sight, and any card is at least 100 pixels tall" {
  set_time_limit(10m)
  tab = if each(true, false) { open_touch_screen(usual_window) } else { open_still_world() }
  flight = lone_strokes(World.new(), 0, :direct)[0].fix
  for place in [none, some(flight), Airport.copenhagen.place(), grid.project(-10, 46)] {
    tab.resize(960, 600)
    wait(100ms)
    if place is some(at) { tap(tab, pixel_of(at)) }

    // These have both sides of each size at which the layout changes.
    for width in [640, 700, 701] {
      for height in [280, 310, 349, 350, 449, 450, 520, 521, 800, 801] {
        tab.resize(width, height)
        expect are_controls_in_sight(tab, width, height)
        expect place is none or tab.bounding_box(css(".chosen")).height >= 100.0
      }
    }
  }
}
