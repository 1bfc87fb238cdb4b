import ../rules/airports { Airport }
import ../rules/fixtures { ash_over }
import ../rules/forecast { Forecast }
import ./dispatcher { due_out, lone_flight, set_limit }

// A dispatcher, and the logbook that watches it.
data Watched { dispatcher: Dispatcher, logbook: Logbook }

fn watched(take dispatcher: Dispatcher) -> Watched {
  Watched { logbook: Logbook.new(dispatcher), dispatcher }
}

fn Watched.run(edit self, minutes: Int) {
  for _ in 0..minutes / 2 {
    while @dispatcher.serve_one() {}
    @logbook.record(@dispatcher)
    @dispatcher.advance()
  }
}

// Runs until an aircraft is in the air, or until it isn't.
fn Watched.run_until(edit self, is_flying: Bool, id: Size = 0) {
  while (@dispatcher.fleet()[id] is :flying(_)) != is_flying { @run(2) }
}

// Each cause, with its minutes.
fn Watched.causes(self) -> List<Text> {
  @logbook.recent_toll().ranking().map(((cause, ticks)) => "{cause.title()} {ticks * 2}")
}

test "a flight that leaves on time and flies direct loses nothing" {
  var sky = watched(lone_flight(:madrid, :rome))
  sky.run_until(is_flying: true)
  sky.run_until(is_flying: false)
  expect sky.dispatcher.fleet() == [:parked(:rome)] and sky.logbook.recent_toll() == Toll {}
}

test "twenty minutes under ash are charged to Ash, and are gone six hours after the takeoff" {
  var sky = watched(due_out([(:madrid, :rome)], ready: 2))
  sky.dispatcher.issue(ash_over(Airport.madrid.place(), 50, periods: 2))
  sky.run(4)
  expect sky.dispatcher.fleet()[0] is :booked(_, _) and sky.dispatcher.flights[0].manner == :direct
  sky.run_until(is_flying: true)
  expect sky.causes() == ["Ash 20"] and sky.logbook.lost_by(sky.dispatcher, 0) == 10

  for minutes in 2..=360 by 2 {
    sky.dispatcher.issue(Forecast.clear(sky.dispatcher.now()))
    sky.run(2)
    expect sky.logbook.recent_toll().total() * 2 == min(20, 360 - minutes)
  }

  expect sky.causes() == [] and sky.logbook.lost_by(sky.dispatcher, 0) == 0
}

test "all of a wait for a full sector is charged to that sector" {
  var sky = watched(due_out([(:madrid, :rome), (:madrid, :paris)]))
  set_limit(edit sky.dispatcher, :spain, 1)
  sky.run(2)
  expect sky.dispatcher.fleet()[0] is :flying(_)
  sky.run_until(is_flying: true, id: 1)
  wait = sky.dispatcher.now() - 1
  expect wait > 5 and sky.causes() == ["Spain {wait * 2}"]
  expect [0, 1].map(id => sky.logbook.lost_by(sky.dispatcher, id)) == [0, wait]
}

fn held_for_an_hour_by_spain() -> Watched {
  var sky = watched(lone_flight(:madrid, :rome))
  set_limit(edit sky.dispatcher, :spain, 0)
  sky.run(2 + 60)
  expect sky.causes() == ["Spain 60"]
  sky
}

test "minutes stay with their cause when ash comes, and when a border moves" {
  var sky = held_for_an_hour_by_spain()
  sky.dispatcher.issue(ash_over(Airport.madrid.place(), 150))
  sky.run(10)
  expect sky.causes() == ["Spain 60", "Ash 10"]

  sky.dispatcher.handover.extend(:portugal, Airport.lisbon.place(), Airport.madrid.place())
  sky.dispatcher.press_handover()
  expect sky.dispatcher.airspace.schedule.chart.owner(sky.dispatcher.airspace.fix_of(0).cell)
    == :portugal
  sky.run(2)
  expect sky.causes() == ["Spain 60", "Ash 12"]
}

test "a flight that's called off is counted once, and its minutes stay" {
  var sky = held_for_an_hour_by_spain()
  sky.dispatcher.issue(ash_over(Airport.madrid.place(), 150))
  while sky.dispatcher.flights[0].to == :rome {
    expect sky.logbook.recent_toll().called_off == 0
    sky.run(2)
  }

  expect sky.causes() == ["Ash 194", "Spain 60"] and sky.logbook.lost_by(sky.dispatcher, 0) == 0
  sky.run(20)
  expect sky.causes() == ["Ash 214", "Spain 60"] and sky.logbook.recent_toll().called_off == 1
}

// The ash is known before takeoff, or else comes when the flight is in the air.
test "a detour of 14 minutes is charged in the flight's last seven ticks in the air" {
  var sky = watched(lone_flight(:madrid, :berlin))
  (minutes_before, radius) = each((0, F32(250)), (30, F32(194)))
  sky.run(minutes_before)
  sky.dispatcher.issue(ash_over(Airport.madrid.place().mix(Airport.berlin.place(), 0.5), radius))
  direct_ticks = planner.direct_route(sky.dispatcher.flights[0]).fixes.size
  sky.run(2)
  sky.run_until(is_flying: false)
  expect sky.dispatcher.now() == 1 + direct_ticks + 7 and sky.causes() == ["Detours 14"]
  expect sky.logbook.tolls.map(toll => toll.total())
    == List.filled(1 + direct_ticks, 0) + List.filled(7, 1)
  expect sky.logbook.recent_toll().landed_elsewhere == 0
}

test "a flight that's diverted and lands sooner loses nothing, and is counted as it lands" {
  var sky = watched(lone_flight(:istanbul, :rome))
  sky.run(40)
  sky.dispatcher.issue(ash_over(Airport.rome.place(), 100))
  sky.run(2)
  expect sky.dispatcher.flights[0].manner == :diverted and sky.logbook.recent_toll() == Toll {}
  sky.run_until(is_flying: false)
  expect sky.logbook.recent_toll() == Toll { landed_elsewhere: 1 }
}
