// The fixtures come first. They're here since only this module's tests can set a dispatcher's
// fields. The tests of planning are beside its parts.
import ./flight { Leg }

// ## Fixtures

// An aircraft for each trip, under a clear sky. They're all due out at the tick `ready`.
pub fn due_out(
  trips: [(Airport, Airport)],
  ready: Int = 1,
  chart: Chart = Chart.usual(),
) -> Dispatcher {
  with_trips(Dispatcher.new(0, Forecast.clear(0), 1), trips, ready, chart)
}

// A dispatcher that has these trips in place of its own fleet, and keeps its ash.
fn with_trips(
  take dispatcher: Dispatcher,
  trips: [(Airport, Airport)],
  ready: Int,
  chart: Chart,
) -> Dispatcher {
  dispatcher.airspace =
    Airspace.new(chart, dispatcher.airspace.forecast, trips.map(trip => trip.0), 0)
  dispatcher.flights =
    trips.map(((from, to)) => Flight { from, to, ready, next_look: ready - 1, lane: 0 })
  dispatcher
}

pub fn lone_flight(from: Airport, to: Airport) -> Dispatcher { due_out([(from, to)]) }

// The flight stays at its gate, unless a test books it by hand.
fn keep_from_asking(edit dispatcher: Dispatcher, id: Size) {
  dispatcher.flights[id].next_look = 999
}

pub fn run(edit dispatcher: Dispatcher, ticks: Int) {
  for _ in 0..ticks {
    while dispatcher.serve_one() {}
    dispatcher.advance()
  }
}

// Runs for some minutes, and makes the plans that are due as they end.
fn run_minutes(edit dispatcher: Dispatcher, minutes: Int) {
  run(edit dispatcher, minutes / 2)
  while dispatcher.serve_one() {}
}

pub fn set_limit(edit dispatcher: Dispatcher, sector: Sector, limit: Int) {
  dispatcher.handover.set_limit(sector, limit)
  dispatcher.press_handover()
}

// ## The clock and the timetable

test "in a clear and empty sky, flights leave on time and land where they meant to" {
  var dispatcher = Dispatcher.new(8, Forecast.clear(0), 1), landings = 0
  for _ in 0..90 {
    before = copy dispatcher
    run(edit dispatcher, 1)
    for id, flight in before.flights {
      match (before.fleet()[id], dispatcher.fleet()[id]) {
        (:parked(_), :flying(_)) =>
          expect dispatcher.now() == flight.ready and dispatcher.flights[id].manner == :direct
        (:flying(_), :parked(airport)) => {
          expect airport == flight.to and dispatcher.flights[id].from == airport
          landings += 1
        }
        else => {}
      }
    }
  }

  expect landings >= 4
}

// What an aircraft was given as it came to a gate.
data Stop { at: Airport, turnaround: Int, to: Airport, lane: F32 }

// Runs for some ticks, and returns each aircraft's stops.
fn stops_in(edit dispatcher: Dispatcher, ticks: Int) -> List<List<Stop>> {
  var stops = List.filled(dispatcher.flights.size, List<Stop>())
  for _ in 0..ticks {
    were_flying = dispatcher.fleet().map(craft => craft is :flying(_))
    run(edit dispatcher, 1)
    for id, Flight { from, to, ready, lane, .. } in dispatcher.flights {
      if were_flying[id] and dispatcher.fleet()[id] is not :flying(_) {
        stops[id].push(Stop { at: from, turnaround: ready - dispatcher.now(), to, lane })
      }
    }
  }

  stops
}

test "an aircraft's destinations and turnarounds don't depend on its waits, or on other aircraft" {
  var free = Dispatcher.new(60, Forecast.clear(0), 1)
  var crowded = Dispatcher.new(90, Forecast.clear(0), 1)
  for sector in Sector.all { set_limit(edit crowded, sector, 4) }
  (free_stops, crowded_stops) = (stops_in(edit free, 120), stops_in(edit crowded, 120))
  var compared = 0
  for id, stops in free_stops {
    for k in 0..min(stops.size, crowded_stops[id].size) {
      expect stops[k] == crowded_stops[id][k] and 8 <= stops[k].turnaround <= 21
      compared += 1
    }
  }

  held_up = List.filled_by(60, id => crowded.flights[id].ready != free.flights[id].ready)
  expect compared > 50 and held_up.count(it => it) > 20
}

test "nor do they depend on how many of its flights were called off" {
  var prompt = lone_flight(:madrid, :rome), delayed = copy prompt
  delayed.flights[0].leg = Leg { call_offs: 3 }
  stops = stops_in(edit prompt, 180)
  expect stops[0].size >= 2 and stops_in(edit delayed, 180) == stops
}
