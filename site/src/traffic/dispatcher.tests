import ../rules/fixtures { ash_over }

fn run(edit dispatcher: Dispatcher, ticks: Int) {
  for _ in 0..ticks {
    while dispatcher.serve_one() {}
    dispatcher.advance()
  }
}

test "in a clear and empty sky, flights leave on time and land where they meant to" {
  var dispatcher = Dispatcher.new(8, Forecast.clear(0), 1), landings = 0
  for _ in 0..90 {
    before = copy dispatcher
    run(edit dispatcher, 1)
    for id, flight in before.flights {
      match (before.fleet()[id], dispatcher.fleet()[id]) {
        (:parked(_), :flying(_)) =>
          expect dispatcher.now() == flight.ready and dispatcher.flights[id].manner == :direct
        (:flying(_), :parked(airport)) => {
          expect airport == flight.to and dispatcher.flights[id].from == airport
          landings += 1
        }
        else => {}
      }
    }
  }

  expect landings >= 4
}

test "nothing leaves an airport that's under ash, or sets out for one" {
  var dispatcher = Dispatcher.new(100, ash_over(Airport.london.place(), 80), 1)
  stuck = dispatcher.fleet().count(craft => craft == :parked(:london))
  run(edit dispatcher, 70)
  expect stuck > 0 and dispatcher.fleet().count(craft => craft == :parked(:london)) == stuck
  expect not dispatcher.fleet().any(craft => craft.passage()?.route.to == :london)
  expect dispatcher.flights.any(flight => flight.manner == :detour)
}
