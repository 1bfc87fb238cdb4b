import random
import ../../rules/fixtures { ash_over, ash_where, one_sector, straight }

test "nothing leaves an airport that's under ash, or sets out for one" {
  var dispatcher = Dispatcher.new(100, ash_over(Airport.london.place(), 80), 1)
  stuck = dispatcher.fleet().count(craft => craft == :parked(:london))
  run(edit dispatcher, 70)
  expect stuck > 0 and dispatcher.fleet().count(craft => craft == :parked(:london)) == stuck
  expect not dispatcher.fleet().any(craft => craft.passage()?.route.to == :london)
  expect dispatcher.flights.any(flight => flight.manner == :detour)
}

test "each booking arrives as early as the best of the options that are shown for it" {
  var dispatcher = Dispatcher.new(600, ash_over(grid.project(5.6, 47.3), 200, periods: 8), 1)
  run(edit dispatcher, 45)
  for id, craft in dispatcher.fleet() {
    passage = craft.passage() else continue
    expect passage.arrival()
      == dispatcher.flights[id].options.filter_map(option => option.arrival()).min()
  }

  expect dispatcher.fleet()
    .any(craft => craft is :booked(_, passage) and passage.start > dispatcher.now() + 3)
}

test "a held flight thinks again every quarter of an hour, and is called off after four hours" {
  var dispatcher = Dispatcher.new(60, ash_over(Airport.berlin.place(), 9000), 1), called_off = 0
  for _ in 0..180 {
    before = copy dispatcher.flights
    while dispatcher.serve_one() {}
    for id, flight in dispatcher.flights {
      minutes_late = (dispatcher.now() - before[id].ready) * 2
      if flight.ready == before[id].ready {
        expect flight.to == before[id].to and minutes_late <= 256
      } else {
        expect flight.to != before[id].to and flight.from == before[id].from and minutes_late > 240
        called_off += 1
      }

      if flight.asked != before[id].asked and not before[id].options.is_empty() {
        expect (flight.asked - before[id].asked) * 2 == 16
      }

      expect not flight.is_held(dispatcher.fleet()[id], dispatcher.now())
        or (dispatcher.now() - flight.asked) * 2 < 16
    }

    dispatcher.advance()
  }

  expect called_off == 60
}

test "a held flight keeps its booking when it can only think of longer routes" {
  var dispatcher = due_out([(:london, :athens)], chart: one_sector(1))
  dispatcher.issue(ash_over(Airport.london.place(), 80, periods: 3))

  // In this lane, even the route that it takes for direct is bent.
  dispatcher.flights[0].lane = 0.065
  dispatcher.airspace.book(0, :london, [straight(:london, :athens)])
  expect dispatcher.serve_one()
  expect dispatcher.fleet()[0]
    == :booked(:london, Passage { route: straight(:london, :athens), start: 18 })
  expect dispatcher.flights[0].options.size > 5
}

test "a canceled flight asks at once, and every quarter of an hour if it finds nothing" {
  var dispatcher = lone_flight(:london, :milan), asked = List<Int>()
  dispatcher.issue(ash_over(Airport.london.place(), 80, periods: 3))
  run(edit dispatcher, 2)
  expect dispatcher.fleet()[0] is :booked(_, _) and not dispatcher.serve_one()

  dispatcher.issue(ash_over(Airport.london.place(), 80))
  for _ in 0..20 {
    if dispatcher.serve_one() { asked.push(dispatcher.now()) }
    expect not dispatcher.serve_one()
    dispatcher.advance()
  }

  expect asked == [2, 10, 18]
}

test "a departure goes around a sector that's closed, or that's draining to be" {
  var dispatcher = due_out([(:bordeaux, :berlin), (:frankfurt, :rome)])
  keep_from_asking(edit dispatcher, 1)
  is_occupied = each(false, true)
  if is_occupied {
    dispatcher.airspace.book(1, :frankfurt, [straight(:frankfurt, :rome)])
  }

  dispatcher.airspace.advance()
  set_limit(edit dispatcher, :rhine, 0)
  expect dispatcher.handover.draining.has(:rhine) == is_occupied
  expect dispatcher.serve_one()
  expect dispatcher.fleet()[0] is :booked(_, _)
}

// Whether a flight is booked at once, if it has this dispatcher's sky to itself.
fn finds_a_way(dispatcher: Dispatcher, from: Airport, to: Airport) -> Bool {
  var alone = with_trips(dispatcher, [(from, to)], 1, dispatcher.airspace.schedule.chart)
  alone.serve_one() and alone.fleet()[0] is :booked(_, _)
}

test "a flight gets around any closed or draining sector that it would get around as ash" {
  set_time_limit(2m)
  (sector, usual) = (Sector.all[each(0..Sector.all.size)], Chart.usual())
  ashy = Dispatcher.new(0, ash_where(cell => usual.owner(cell) == sector), 1)
  var closed = Dispatcher.new(40, Forecast.clear(0), 1), draining = copy closed
  set_limit(edit closed, sector, 0)
  run(edit draining, 40)
  set_limit(edit draining, sector, 0)

  var rng = random.new(Int(sector))
  for _ in 0..100 {
    from = timetable.any_airport(edit rng)
    to = timetable.destination(edit rng, from, none)
    if finds_a_way(ashy, from, to) {
      expect finds_a_way(closed, from, to) and finds_a_way(draining, from, to)
    }
  }
}
