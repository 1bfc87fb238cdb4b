// Runs the airlines: it gives each aircraft somewhere to go, and asks the airspace for a passage.
import random { Rng }
import ../rules/aircraft { Aircraft }
import ../rules/airports { Airport }
import ../rules/airspace { Airspace }
import ../rules/chart { Chart }
import ../rules/forecast { Forecast }
import ../rules/route { Tick }
import ./flight { Flight }
import ./planner
import ./scout { Scout }
import ./timetable

// A flight that's held asks again this often, in case something better has opened.
const retry_ticks = 8

// After this long with no booking, a flight is called off, and its aircraft is given another.
const patience_ticks = 120

// Each aircraft's flight is at the same index as it is in the fleet.
pub type Dispatcher {
  pub readonly airspace: Airspace,
  pub readonly flights: List<Flight>,
  scout: Scout,
  rng: Rng,
}

pub fn Dispatcher.new(fleet_size: Size, take forecast: Forecast, seed: Int) -> Dispatcher {
  var rng = random.new(seed)
  now = forecast.first
  bases = List.filled_by(fleet_size, _ => timetable.any_airport(edit rng))
  flights = bases.map(base => next_flight(edit rng, base, now + 1 + rng.below(50)))
  scout = Scout.new(forecast)
  Dispatcher { airspace: Airspace.new(Chart.usual(), forecast, bases, now), flights, scout, rng }
}

fn next_flight(edit rng: Rng, from: Airport, ready: Int) -> Flight {
  to = timetable.destination(edit rng, from)
  Flight { from, to, ready, next_look: ready - 1, lane: F32(rng.float()) * 0.09 - 0.025 }
}

pub fn Dispatcher.now(self) -> Tick { @airspace.now() }

pub fn Dispatcher.fleet(self) -> [Aircraft] { @airspace.schedule.fleet }

// Moves on by one tick, and gives each aircraft that has landed its next flight.
pub fn Dispatcher.advance(edit self) {
  were_flying = @fleet().map(craft => craft is :flying(_))
  @airspace.advance()
  for id, was_flying in were_flying {
    if was_flying and @fleet()[id] is :parked(airport) {
      turnaround = 8 + @rng.below(14)
      @flights[id] = next_flight(edit @rng, airport, @now() + turnaround)
    }
  }
}

pub fn Dispatcher.issue(edit self, take forecast: Forecast) {
  @scout.brief(forecast)
  @airspace.issue(forecast)
}

// Deals with the flight that has waited longest for attention, and returns false if none needs any.
// Planning is slow, so the world spreads these calls over its steps.
pub fn Dispatcher.serve_one(edit self) -> ignorable Bool {
  var chosen: Size? = none
  for id, flight in @flights {
    if flight.next_look > @now() or @fleet()[id] is :flying(_) { continue }
    if chosen is some(rival) and @flights[rival].next_look <= flight.next_look { continue }
    chosen = id
  }

  id = chosen else return false
  @plan_departure(id)
  true
}

fn Dispatcher.plan_departure(edit self, id: Size) {
  if @fleet()[id] is :parked(airport) and @now() > @flights[id].ready + patience_ticks {
    @flights[id] = next_flight(edit @rng, airport, @now() + 1)
  }

  // A route that's already booked is offered again, so that asking never makes things worse.
  var routes = planner.departures(@scout, @airspace, id, @flights[id])
  if @fleet()[id] is :booked(_, passage) and not routes.has(passage.route) {
    routes.push(passage.route)
  }

  @airspace.cancel(id)
  @airspace.book(id, @flights[id].from, routes)

  edit flight = @flights[id]
  flight.next_look = @airspace.now() + retry_ticks
  if @airspace.schedule.fleet[id] is :booked(_, passage) {
    flight.manner = if passage.route == routes[0] { :direct } else { :detour }
  }
}
