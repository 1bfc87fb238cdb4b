import shading { vec2 }
import ../../rules/fixtures {
  ash_over, ash_where, one_sector, route_from, straight, wall_with_a_gap,
}
import ../census { Census }
import ../trails { Trails }

fn is_in_ash(dispatcher: Dispatcher, id: Size) -> Bool {
  dispatcher.fleet()[id] is :flying(passage)
    and dispatcher.airspace.forecast.has_ash(
      passage.fix_at(dispatcher.now()).cell,
      dispatcher.now(),
    )
}

// Runs until that aircraft has landed, and returns where.
fn land_clear_of_ash(edit dispatcher: Dispatcher) -> Airport {
  run(edit dispatcher, 1)
  for _ in 0..180 {
    if dispatcher.fleet()[0] is :parked(airport) { return airport }
    expect not is_in_ash(dispatcher, 0)
    run(edit dispatcher, 1)
  }

  panic("it never landed")
}

// ## Fleeing ash

// The flights that are bound for Madrid, and are still well away from it.
fn bound_for_madrid(dispatcher: Dispatcher) -> List<Size> {
  var ids = List<Size>()
  for id, craft in dispatcher.fleet() {
    distance = (dispatcher.airspace.fix_of(id).place() - Airport.madrid.place()).length()
    if craft is :flying(passage) and passage.route.to == :madrid and distance > 350 { ids.push(id) }
  }

  ids
}

test "when a destination closes, its flights divert, keep out of the ash and land elsewhere" {
  var dispatcher = Dispatcher.new(200, Forecast.clear(0), 1)
  run(edit dispatcher, 30)
  inbound = bound_for_madrid(dispatcher)
  expect inbound.size >= 3

  dispatcher.issue(ash_over(Airport.madrid.place(), 150))
  run(edit dispatcher, 1)
  expect inbound.all(id => dispatcher.flights[id].manner == :diverted)
  for _ in 0..50 {
    run(edit dispatcher, 1)
    expect not inbound.any(id => is_in_ash(dispatcher, id))
  }

  expect inbound.all(
    id => dispatcher.flights[id].ready > 30 and dispatcher.flights[id].from != :madrid
  )
}

test "ash that only lies across the way is flown around, and nobody diverts" {
  var dispatcher = Dispatcher.new(300, Forecast.clear(0), 1)
  run(edit dispatcher, 30)
  dispatcher.issue(ash_over(grid.project(5.6, 47.3), 120))
  threatened = dispatcher.flights.count(flight => flight.is_threatened)
  run(edit dispatcher, 10)
  expect threatened > 10 and not dispatcher.flights.any(flight => flight.is_threatened)
  expect not dispatcher.flights.any(flight => flight.manner == :diverted)
}

test "when the whole sky closes, nothing takes off and every flight still lands" {
  var dispatcher = Dispatcher.new(60, Forecast.clear(0), 1)
  run(edit dispatcher, 30)
  dispatcher.issue(ash_over(Airport.berlin.place(), 9000))
  run(edit dispatcher, 100)
  expect dispatcher.fleet().size == 60 and dispatcher.fleet().all(craft => craft is :parked(_))
}

test "a flight at its gate gives up its place to one that has to get around the ash" {
  var dispatcher = due_out([(:london, :milan), (:london, :milan)], chart: one_sector(1))
  for id in 0..2 {
    keep_from_asking(edit dispatcher, id)
    dispatcher.airspace.book(id, :london, [straight(:london, :milan)])
  }

  dispatcher.airspace.advance()
  dispatcher.issue(
    ash_over(Airport.london.place().mix(Airport.milan.place(), 0.5), 150, periods: 6)
  )
  expect dispatcher.fleet()[1] is :booked(_, _) and dispatcher.serve_one()
  expect dispatcher.flights[0].manner == :detour and not dispatcher.flights[0].is_threatened
  expect dispatcher.fleet()[1] == :parked(:london)
}

test "a flight finds the gap in a new wall of ash, from its gate or from the air" {
  var dispatcher = lone_flight(:bordeaux, :belgrade)
  run(edit dispatcher, each(0, 4))
  dispatcher.issue(wall_with_a_gap())
  expect land_clear_of_ash(edit dispatcher) == :belgrade
}

test "a flight circles while ash passes over its destination, and doesn't divert" {
  var dispatcher = lone_flight(:london, :frankfurt)
  run(edit dispatcher, 12)
  dispatcher.issue(ash_over(Airport.frankfurt.place(), 60, periods: 7))
  expect land_clear_of_ash(edit dispatcher) == :frankfurt
}

test "a flight that has to cross ash whichever way it goes keeps its destination" {
  var dispatcher = lone_flight(:madrid, :berlin)
  run(edit dispatcher, 15)
  here = dispatcher.airspace.fix_of(0).place()
  dispatcher.issue(ash_where(cell => 130 < (grid.center(cell) - here).length() < 230))
  direct = dispatcher.passage_of(0)
  expect dispatcher.serve_one()
  taken = dispatcher.passage_of(0)
  expect 0 < dispatcher.airspace.ash_ahead(taken) == dispatcher.airspace.ash_ahead(direct)
  expect taken.route.to == :berlin
}

test "a diverted flight whose alternate closes goes back to its own airport, if that has opened" {
  var dispatcher = lone_flight(:madrid, :berlin)
  run(edit dispatcher, 33)
  dispatcher.issue(ash_over(Airport.berlin.place(), 100))
  run(edit dispatcher, 1)
  alternate = dispatcher.passage_of(0).route.to
  expect alternate != :berlin
  dispatcher.issue(ash_over(alternate.place(), 100))
  expect land_clear_of_ash(edit dispatcher) == :berlin
}

test "a flight in the air finds the far gap in the ash, when the near one is in a closed sector" {
  var dispatcher = lone_flight(:bordeaux, :belgrade)
  run(edit dispatcher, 4)
  munich = Airport.munich.place()
  dispatcher.handover.extend(:atlantic, munich - vec2(0, 60), munich + vec2(0, 60))
  set_limit(edit dispatcher, :atlantic, 0)
  expect dispatcher.handover.draining.is_empty()

  wall = wall_with_a_gap()
  dispatcher.issue(
    ash_where(cell => wall.has_ash(cell, 0) and (grid.center(cell).y - munich.y).abs() > 140)
  )
  expect land_clear_of_ash(edit dispatcher) == :belgrade
}

// ## Turning back

fn ash_over_rome() -> Forecast { ash_over(Airport.rome.place(), 100) }

// Aircraft 0 has just been diverted on its way from Istanbul to Rome. Aircraft 1 is parked in
// Palermo, and never asks to leave.
fn diverted_from_rome() -> Dispatcher {
  var dispatcher = due_out([(:istanbul, :rome), (:palermo, :tunis)])
  keep_from_asking(edit dispatcher, 1)
  run(edit dispatcher, 20)
  dispatcher.issue(ash_over_rome())
  expect dispatcher.serve_one() and dispatcher.flights[0].manner == :diverted
  expect (dispatcher.passage_of(0).arrival() - dispatcher.now()) * 2 > 20
  dispatcher
}

test "a diverted flight turns back when the ash is wiped, though its alternate is nearer" {
  var dispatcher = diverted_from_rome(), trails = Trails.new()
  diversion = dispatcher.passage_of(0)
  expect Census.of(dispatcher).diverted == 1
  dispatcher.issue(Forecast.clear(0))
  run_minutes(edit dispatcher, 10)
  expect dispatcher.passage_of(0).route.to == :rome
  expect dispatcher.passage_of(0).arrival() > diversion.arrival()
  expect Census.of(dispatcher).diverted == 0
  trails.record(dispatcher)
  expect trails.present.map(stroke => stroke.manner) == [:detour]
  expect land_clear_of_ash(edit dispatcher) == :rome
}

test "while the ash stays, a diverted flight looks every ten minutes, and lands at its alternate" {
  var dispatcher = diverted_from_rome(), looks = List<Int>()
  diversion = dispatcher.passage_of(0)
  while dispatcher.fleet()[0] is :flying(passage) {
    expect passage == diversion
    if dispatcher.serve_one() { looks.push(dispatcher.now()) }
    dispatcher.advance()
  }

  expect looks == List.filled_by((diversion.arrival() - 21) / 5, k => 25 + k * 5)
  expect looks.size >= 2 and dispatcher.fleet()[0] == :parked(diversion.route.to)
}

// A route from Palermo that wanders about Rome's sector for over three hours.
fn sightseeing() -> Frozen<Route> {
  sights = List.filled_by(6, k => (if k % 2 == 0 { Airport.rome } else { :palermo }).place())
  route_from(gate_of(:palermo), sights, :palermo)
}

test "a diverted flight takes nobody's booking to turn back, and turns once there's room" {
  var dispatcher = diverted_from_rome()
  diversion = dispatcher.passage_of(0)
  set_limit(edit dispatcher, :tyrrhenian, 1)

  // Ash keeps the other flight at its gate through the diverted one's first look.
  dispatcher.issue(ash_over(Airport.palermo.place(), 60, periods: 5))
  dispatcher.airspace.book(1, :palermo, [sightseeing()])
  booking = copy dispatcher.fleet()[1]
  run_minutes(edit dispatcher, 10)
  expect dispatcher.passage_of(0) == diversion
  expect booking is :booked(_, _) and dispatcher.fleet()[1] == booking

  set_limit(edit dispatcher, :tyrrhenian, 2)
  run_minutes(edit dispatcher, 10)
  expect dispatcher.passage_of(0).route.to == :rome
  expect dispatcher.fleet()[1].passage() == booking.passage()
}

test "a diverted flight doesn't turn back into a sector that's draining" {
  var dispatcher = diverted_from_rome()
  diversion = dispatcher.passage_of(0)
  dispatcher.issue(Forecast.clear(0))
  dispatcher.airspace.book(1, :palermo, [sightseeing()])
  run(edit dispatcher, 1)
  set_limit(edit dispatcher, :tyrrhenian, 0)
  expect dispatcher.handover.draining.size == 1
  expect land_clear_of_ash(edit dispatcher) == diversion.route.to
}

test "a diverted flight with ash ahead takes a clear way to its destination over its alternate" {
  var dispatcher = diverted_from_rome()
  diversion = dispatcher.passage_of(0)
  dispatcher.issue(ash_over(diversion.fix_at(diversion.arrival() - 7).place(), 50))
  expect dispatcher.flights[0].is_threatened and dispatcher.serve_one()
  expect dispatcher.passage_of(0).route.to == :rome and not dispatcher.flights[0].is_threatened
}

// ## Shortcuts

// A wall of ash across the way from Stockholm to Rome.
fn ash_across_germany() -> Forecast {
  middle = Airport.stockholm.place().mix(Airport.rome.place(), 0.5)
  ash_where(cell => {
    at = grid.center(cell) - middle
    at.x.abs() < 600 and at.y.abs() < 80
  })
}

// Aircraft 0 has just set out from Stockholm to Rome, around that wall. Aircraft 1 is flying direct
// from Lisbon to Athens, by a route that's bent enough for a straight line to be sooner.
fn around_the_wall() -> Dispatcher {
  var dispatcher = due_out([(:stockholm, :rome), (:lisbon, :athens)])
  dispatcher.issue(ash_across_germany())

  // The second is booked by hand, and is next due a look just as if it had asked.
  dispatcher.flights[1].next_look = retry_ticks
  bent = route_from(gate_of(:lisbon), [Airport.tunis.place()], :athens)
  dispatcher.airspace.book(1, :lisbon, [bent])
  run(edit dispatcher, 2)
  expect dispatcher.fleet().all(craft => craft is :flying(_))
  expect dispatcher.flights.map(flight => flight.manner) == [:detour, :direct]
  dispatcher
}

test "when a wall is wiped, a flight cuts its detour short, and one that's direct keeps its route" {
  var dispatcher = around_the_wall()
  (detour, direct) = (dispatcher.passage_of(0), dispatcher.passage_of(1))
  expect dispatcher.ways_home(1)
    .any(route => dispatcher.now() + route.fixes.size < direct.arrival())
  dispatcher.issue(Forecast.clear(0))
  run_minutes(edit dispatcher, 30)
  expect dispatcher.passage_of(0).arrival() < detour.arrival() - 5
  expect dispatcher.passage_of(1) == direct and dispatcher.flights[0].options.is_empty()
  expect land_clear_of_ash(edit dispatcher) == :rome
}

test "a flight takes no shortcut through a sector that's draining" {
  var dispatcher = around_the_wall()
  detour = dispatcher.passage_of(0)
  set_limit(edit dispatcher, :tyrrhenian, 0)
  expect dispatcher.handover.draining == [:tyrrhenian]
  dispatcher.issue(Forecast.clear(0))
  run_minutes(edit dispatcher, 60)
  expect dispatcher.passage_of(0) == detour
}

test "a shortcut goes around a draining sector, if that's still sooner" {
  var dispatcher = around_the_wall()
  detour = dispatcher.passage_of(0)
  (sector, across) = (Sector.iceland, Airport.stockholm.place().mix(Airport.rome.place(), 0.5))

  // The sector drains for the other flight, which will cross a part of it over Sicily.
  sicily = dispatcher.passage_of(1).fix_at(70).place()
  dispatcher.handover.extend(sector, sicily, sicily)
  dispatcher.handover.extend(sector, across - vec2(200, 0), across + vec2(200, 0))
  set_limit(edit dispatcher, sector, 0)
  expect dispatcher.handover.draining == [sector]
  dispatcher.issue(Forecast.clear(0))
  run_minutes(edit dispatcher, 30)
  taken = dispatcher.passage_of(0)
  expect taken.arrival() < detour.arrival() and dispatcher.handover.admits(taken.route.value)
}

// The ticks at which any flight looks, over the next hour. `meddle` is called before each.
fn looks_in_an_hour(take start: Dispatcher, meddle: fn(edit Dispatcher)) -> List<Int> {
  var dispatcher = start, looks = List<Int>()
  for _ in 0..30 {
    meddle(edit dispatcher)
    while dispatcher.serve_one() { looks.push(dispatcher.now()) }
    dispatcher.advance()
  }

  looks
}

test "a flight on a detour only looks for half an hour after the sky opens, and isn't put off" {
  start = around_the_wall()
  expect looks_in_an_hour(start, (edit same) => same.issue(ash_across_germany())) == []
  expect looks_in_an_hour(start, (edit once) => once.issue(Forecast.clear(0))) == [2, 10]
  expect looks_in_an_hour(start, (edit ever) => {
    ever.issue(ash_over(Airport.kazan.place(), 100))
    ever.issue(Forecast.clear(0))
  }) == [2, 10, 18, 26]
}

test "a look for a shortcut that has had to wait is still made" {
  var dispatcher = around_the_wall()
  dispatcher.issue(Forecast.clear(0))
  for _ in 0..20 { dispatcher.advance() }
  expect dispatcher.serve_one() and dispatcher.flights[0].next_look == 30
}

// Aircraft 0 has just left Bordeaux for Berlin, around the Rhine, whose limit has been set to 0.
// If aircraft 1 is crossing the Rhine, that's still draining.
fn around_the_rhine(is_draining: Bool) -> Dispatcher {
  var dispatcher = due_out([(:bordeaux, :berlin), (:madrid, :frankfurt)])
  keep_from_asking(edit dispatcher, 1)
  if is_draining {
    dispatcher.airspace.book(1, :madrid, [straight(:madrid, :frankfurt)])
  }

  dispatcher.airspace.advance()
  set_limit(edit dispatcher, :rhine, 0)
  run(edit dispatcher, 2)
  expect dispatcher.handover.draining.has(:rhine) == is_draining
  expect dispatcher.fleet()[0] is :flying(_) and dispatcher.flights[0].manner == :detour
  dispatcher
}

test "a detour is cut short when a sector that's closed, or draining to be, is reopened" {
  var dispatcher = around_the_rhine(is_draining: each(false, true))
  detour = dispatcher.passage_of(0)
  if each(false, true) {
    dispatcher.handover.restore()
  } else {
    dispatcher.handover.set_limit(:rhine, 5)
  }

  dispatcher.press_handover()
  run_minutes(edit dispatcher, 30)
  expect dispatcher.passage_of(0).arrival() < detour.arrival()
  expect land_clear_of_ash(edit dispatcher) == :berlin
}

test "closing a sector, or changing the limit of one that's open, sets nobody looking" {
  var dispatcher = around_the_rhine(is_draining: each(false, true))
  for limit in [3, 50, 0] { set_limit(edit dispatcher, :volga, limit) }
  expect dispatcher.opened is none and looks_in_an_hour(dispatcher, (edit _) => {}) == []
}
