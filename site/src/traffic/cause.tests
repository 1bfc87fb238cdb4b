import ../rules/airports { Airport }
import ../rules/fixtures { ash_over }
import ../rules/forecast { Forecast }
import ./dispatcher { due_out, lone_flight, run, set_limit }
import ./planner

fn cause_of(dispatcher: Dispatcher, id: Size = 0) -> Cause {
  Cause.at_gate(dispatcher, id, planner.direct_route(dispatcher.flights[id]), dispatcher.now())
}

test "a flight with nothing in its way is waiting to ask again" {
  var dispatcher = lone_flight(:madrid, :rome)
  dispatcher.issue(ash_over(Airport.madrid.place(), 80))
  run(edit dispatcher, 2)
  expect cause_of(dispatcher) == :ash
  dispatcher.issue(Forecast.clear(0))
  expect cause_of(dispatcher) == :waiting
}

test "the first closed sector along the way is the cause, and ash anywhere comes before it" {
  var dispatcher = lone_flight(:madrid, :rome)
  set_limit(edit dispatcher, :balearics, 0)
  expect cause_of(dispatcher) == :sector(:balearics)
  set_limit(edit dispatcher, :spain, 0)
  expect cause_of(dispatcher) == :sector(:spain)
  dispatcher.issue(ash_over(Airport.rome.place(), 80))
  expect cause_of(dispatcher) == :ash
}

test "with ash on its direct route, a flight goes by the ways around that it last considered" {
  var dispatcher = lone_flight(:madrid, :rome)
  set_limit(edit dispatcher, :spain, 0)
  dispatcher.issue(ash_over(Airport.madrid.place().mix(Airport.rome.place(), 0.5), 80))
  expect cause_of(dispatcher) == :ash
  run(edit dispatcher, 1)
  expect dispatcher.fleet()[0] is :parked(_) and cause_of(dispatcher) == :sector(:spain)
}

test "a booked flight goes by that route alone, though a longer one is clear" {
  var dispatcher = lone_flight(:madrid, :rome)
  dispatcher.issue(ash_over(Airport.madrid.place().mix(Airport.rome.place(), 0.1), 60, periods: 1))
  run(edit dispatcher, 1)
  expect dispatcher.fleet()[0] is :booked(_, _) and cause_of(dispatcher) == :ash
  expect dispatcher.flights[0].options.any(option => option.slot == :at(1))
}

test "a flight's own booking doesn't fill a sector" {
  var dispatcher = lone_flight(:madrid, :rome)
  for sector in Sector.all { set_limit(edit dispatcher, sector, 1) }
  dispatcher.issue(ash_over(Airport.madrid.place(), 80, periods: 1))
  run(edit dispatcher, 2)
  dispatcher.issue(Forecast.clear(0))
  expect dispatcher.fleet()[0] is :booked(_, _) and cause_of(dispatcher) == :waiting
}

test "a draining sector is the cause though it has room, even where its border is only waiting" {
  var dispatcher = due_out([(:barcelona, :rome), (:madrid, :berlin)])
  expect dispatcher.serve_one()
  dispatcher.advance()
  expect cause_of(dispatcher, 1) == :waiting

  dispatcher.handover.extend(:balearics, Airport.madrid.place(), Airport.madrid.place())
  set_limit(edit dispatcher, :balearics, 0)
  expect dispatcher.handover.draining == [:balearics]
  expect cause_of(dispatcher, 1) == :sector(:balearics)
}
