// What the cards say, and what their controls do.
import shading { vec2 }
import test_tabs { BrowserTab, becomes_true, css, wait }
import ../../page/airport_card { Departures }
import ../../page/clock
import ../../rules/airports { Airport }
import ../../rules/chart { Sector }
import ../../rules/grid
import ../../traffic/census { Census }
import ../../world { World }
import ../scenes { run, waiting_for, lone_strokes }
import ./hands { drag, tap }
import ./picture { brightest_near }
import ./tab { fly_on, laptop, open_still_world, open_world, pixel_of }

with test_tabs

// ## Sectors, flights and airports

test "a sector's card shows its bookings, and a lower limit waits for it to drain" {
  set_time_limit(10m)
  (tab, twin) = (open_world(is_drawn: false), World.new())
  tap(tab, pixel_of(grid.project(-10, 46)))
  count = twin.airspace().schedule.ledger.count(:biscay, twin.now())
  expect count > 4 and tab.texts(css(".summary")) == ["{count} in the air, of 16 allowed."]
  expect tab.attribute(css(".bookings rect:first-of-type"), "height") == "{count}"

  tab.type("Limit", "2")
  wait(300ms)
  expect tab.count(css(".sector.draining")) == 1 and tab.has_text(css(".chosen"), "would overfill")
  expect becomes_true(20s, () => tab.count(css(".sector.draining")) == 0)
  expect tab.has_text(css(".summary"), "of 2 allowed")
  tab.click("Close")
  expect tab.count(css(".chosen")) == 0
}

test "a tap on an aircraft shows its route ahead, and that it took the earliest arrival" {
  set_time_limit(10m)
  (tab, twin) = (open_world(), World.new())
  stroke = lone_strokes(twin, 0, :detour).max_by(each => each.fix.x) else panic("there are none")
  flight = twin.dispatcher.flights[stroke.id]
  passage = twin.dispatcher.fleet()[stroke.id].passage() else panic("it's in the air")
  ahead = passage.fix_at((twin.now() + passage.arrival()) / 2).place()
  expect brightest_near(tab, ahead).b < 240
  tap(tab, pixel_of(stroke.fix))
  wait(100ms)
  expect brightest_near(tab, ahead).b >= 240

  landing = clock.time_of(passage.arrival())
  expect tab.texts(css("h2")) == ["{flight.from.city} to {flight.to.city}"]
  expect tab.texts(css(".summary")) == ["On a detour, to land at {landing}."]
  lost = twin.logbook.lost_by(twin.dispatcher, stroke.id)
  expect tab.texts(css(".facts div")) == ["Time lost {clock.duration_of(lost)}"]
  expect tab.texts(css(".options .taken > :last-child")) == [landing]
  expect tab.texts(css(".options li > :last-child")).min() == landing
  tab.press("escape")
  expect tab.count(css(".chosen")) == 0
}

test "a tap on a closed airport shows its board, and a row of that opens a flight that's held" {
  set_time_limit(10m)
  (tab, twin) = (open_still_world(), World.new())
  due = List
    .filled_by(440, id => (twin.dispatcher.fleet()[id].unbooked(), twin.dispatcher.flights[id]))
    .filter_map(((craft, flight)) => if craft == :parked(:copenhagen) { flight } else { none })
    .sorted_by(flight => flight.ready)
  waits = due.map(flight => clock.duration_of(twin.now() - flight.ready))
  tap(tab, pixel_of(Airport.copenhagen.place()))
  expect tab.texts(css("h2")) == ["Copenhagen departures"] and due.size > 9
  expect tab.texts(css("tbody tr"))
    == List.filled_by(due.size, k => "{due[k].to.city} {waits[k]} Ash")

  tab.click(css("tbody tr:nth-child(2) button"))
  expect tab.texts(css("h2")) == ["Copenhagen to {due[1].to.city}"] and tab.is_focused("Close")
  expect tab.texts(css(".summary"))[0].starts_with("Held ")
  expect tab.texts(css(".facts div")) == ["Cause Ash", "Time lost {waits[1]}"]
}

// ## Delays

test "D and the button by the clock open and close the Delays card, and pausing stops its count" {
  set_time_limit(10m)
  tab = open_still_world()
  tab.press("d")
  expect tab.texts(css(".summary")) == ["0 min lost since 14:48."] and tab.count(css("tr")) == 0
  expect tab.attribute("Delays", "aria-pressed") == "true"

  var twin = World.new()
  run(edit twin, fly_on(tab, 1s))
  (toll, card) = (twin.logbook.recent_toll(), tab.texts(css(".chosen")))
  expect tab.texts(css(".summary")) == ["{clock.duration_of(toll.total())} lost since 14:48."]
  expect toll.delays.size > 3
    and tab.texts(css("tbody tr"))
      == toll.ranking().map(((cause, ticks)) => "{cause.title()} {clock.duration_of(ticks)}")
  wait(1s)
  expect tab.texts(css(".chosen")) == card

  tab.press("d")
  expect tab.count(css(".chosen")) == 0
  tab.click("Delays")
  expect tab.texts(css(".chosen")) == card
  tab.click("Delays")
  expect tab.count(css(".chosen")) == 0 and tab.attribute("Delays", "aria-pressed") == "false"
}

test "the card claims no saving and no cost when only the ash has been changed" {
  set_time_limit(10m)
  tab = open_still_world()
  tab.press("d")
  drag(tab, [pixel_of(Airport.lisbon.place()), pixel_of(Airport.barcelona.place())])
  _ = fly_on(tab, 2s)
  tab.press("2")
  drag(tab, [pixel_of(Airport.madrid.place()), pixel_of(Airport.barcelona.place())])
  tab.click("Vesuvius")
  _ = fly_on(tab, 2s)
  elsewhere = tab.texts(css(".facts dd"))[1]
  expect elsewhere != "0"
    and tab.texts(css(".verdict, .unseen-counts")) == [
      "Your borders and limits have neither saved nor cost any time.",
      "With the usual borders and limits, "
        + "0 flights would have been called off, and {elsewhere} landed at an alternate.",
    ]
}

fn points_of(tab: BrowserTab, shape: Str) -> Text {
  tab.attribute(css(".delay-chart {shape}"), "points") else panic("it has no points")
}

// The Delays card, just over six hours after the Rhine's limit was halved, and how many ticks that
// is.
pub fn with_the_rhine_halved() -> (BrowserTab, Int) {
  tab = open_still_world()
  label =
    Census.of(World.new().dispatcher).loads[Int(Sector.rhine)].middle else panic("it has cells")
  tap(tab, pixel_of(label))
  tab.type("Limit", "19")
  wait(100ms)
  ticks = fly_on(tab, 16100ms)
  tab.press("d")
  (tab, ticks)
}

test "six hours after the Rhine's limit is halved, the cards say what that has cost" {
  set_time_limit(10m)
  (tab, ticks) = with_the_rhine_halved()
  var twin = World.new(), alone = copy twin
  twin.set_limit(:rhine, 19)
  twin.take_edits()
  run(edit twin, ticks)
  run(edit alone, ticks)
  (real, usual) = (twin.logbook.recent_toll(), alone.logbook.recent_toll())
  expect tab.texts(css(".summary"))
    == ["{clock.duration_of(real.total())} lost in the last six hours."]
  expect tab.texts(css(".facts div"))
    == ["Called off {real.called_off}", "Landed at an alternate {real.landed_elsewhere}"]
  expect tab.texts(css(".verdict, .unseen-counts")) == [
    "Your borders and limits have cost {clock.duration_of(real.total() - usual.total())}.",
    "With the usual borders and limits, {usual.called_off} flights would have been called off, "
      + "and 0 landed at an alternate.",
  ]

  // The chart ends on each fleet's total at the last tick.
  (top, line) = (twin.logbook.tolls[179].total() * 2, alone.logbook.tolls[179].total() * 2)
  expect top != line and points_of(tab, "polygon.band-waiting").ends_with(" 180,-{top} 180,0")
  expect points_of(tab, "polyline").ends_with(" 180,-{line}")

  expect tab.texts(css("tbody tr > :first-child"))[..3] == ["Ash", "Detours", "Rhine"]
  expect tab.texts(css("tbody button"))[0] == "Rhine"
  tab.click("Rhine")
  facts = tab.texts(css(".facts div"))
  expect facts[0] == "Delay in the last six hours {clock.duration_of(real.due_to(:sector(:rhine)))}"
  expect facts[1].starts_with("Holding now ") and facts[1] != "Holding now 0 flights"
}

// ## Going first

// Where an aircraft's flight is on its departure board as the page opens, counting from 1.
pub fn row_of(id: Size) -> Int {
  twin = World.new()
  rows = Departures.of(twin, twin.dispatcher.flights[id].from).rows
  1 + (rows.find_where(row => row.id == id) else panic("it's at a gate"))
}

// As the page opens, sectors are holding these two. The second has nothing to gain.
pub const milan_to_vienna = 409

const kyiv_to_warsaw = 232

test "a card says that its flight wouldn't land any sooner, and one that's boarding has no button" {
  set_time_limit(10m)
  tab = open_still_world()
  tap(tab, pixel_of(Airport.kyiv.place()))
  (board, row) = (tab.texts(css("tbody tr")), css("tr:nth-child({row_of(kyiv_to_warsaw)}) button"))
  tab.click(row)
  card = tab.texts(css(".summary, .facts, .options"))
  tab.click("Go first")
  wait(1s)
  expect tab.texts(css(".sending p")) == ["It wouldn't land any sooner, so nothing has changed."]
  expect tab.texts(css(".summary, .facts, .options")) == card

  tap(tab, pixel_of(Airport.kyiv.place()))
  expect tab.texts(css("tbody tr")) == board
  tab.click(row)
  expect tab.is_visible("Go first") and tab.count(css(".sending p")) == 0

  tap(tab, pixel_of(Airport.london.place()))
  tab.click(css("tr:has(.muted):last-child button"))
  expect tab.texts(css(".summary"))[0].starts_with("Boarding") and not tab.is_visible("Go first")
}

test "a flight that has booked a late takeoff is boarding on its board, and held on its card" {
  set_time_limit(10m)
  tab = open_still_world(window: laptop)
  tap(tab, vec2(731, 406))
  expect tab.texts(css("h2")) == ["Frankfurt departures"]
  expect tab.texts(css("tbody tr"))[2] == "Dublin Boarding"
  tab.click(css("tbody tr:nth-child(3) button"))
  expect tab.texts(css(".summary")) == ["Held at the gate until 14:52."]
  expect tab.texts(css(".facts div")) == ["Cause Rhine", "Time lost 0 min"]
  expect tab.is_visible("Go first")
}

test "a flight that's booked for the next tick is about to leave, unless something is in its way" {
  set_time_limit(10m)
  (tab, twin) = (open_still_world(), World.new())
  tap(tab, pixel_of(Airport.bucharest.place()))
  row = "tbody tr:nth-child({row_of(waiting_for(twin, :bucharest, :amsterdam))})"
  expect tab.texts(css(row)) == ["Amsterdam 16 min Danube"]
  tab.click(css("{row} button"))
  tab.click("Go first")
  expect tab.texts(css(".sending p"))[0].starts_with("It goes first, and leaves at 14:50.")
  expect tab.texts(css(".facts div")) == ["Cause About to leave", "Time lost 16 min"]
  tap(tab, pixel_of(Airport.bucharest.place()))
  expect tab.texts(css(row)) == ["Amsterdam First 16 min About to leave"]
  tab.close()

  fresh = open_still_world()
  tap(fresh, pixel_of(Airport.rome.place()))
  fresh.click(css("tr:nth-child({row_of(waiting_for(twin, :rome, :stockholm))}) button"))
  fresh.click("Go first")
  expect fresh.texts(css(".sending p"))[0].starts_with("It goes first, and leaves at 14:50.")
  expect fresh.texts(css(".facts div"))[0] == "Cause Alps"
}
