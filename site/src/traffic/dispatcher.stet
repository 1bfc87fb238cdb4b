// Runs the airlines: it gives each aircraft somewhere to go, and asks the airspace for a passage.
// This file has the clock, the forecast and the chart. Its parts decide whose turn it is to plan,
// and plan at the gate and in the air.
import ../rules/aircraft { Aircraft }
import ../rules/airports { Airport }
import ../rules/airspace { Airspace, longest_wait }
import ../rules/chart { Chart, Sector }
import ../rules/forecast { Forecast }
import ../rules/grid { Cell }
import ../rules/route { Passage, Route, Tick, gate_of, minutes_per_tick }
import ../rules/schedule { overfills, shares_a_sector }
import ./flight { Flight, Grant, Need, Option, Slot }
import ./handover { Handover }
import ./planner
import ./scout { Scout }
import ./timetable

part dispatcher/turns, dispatcher/gate, dispatcher/aloft

must only panic explicitly

// A flight at a gate asks again this often, in case something better has opened. So does one on a
// detour, for a while after the sky has opened.
const retry_ticks = 8

// Each aircraft's flight is at the same index as it is in the fleet. `opened` is when the viewer
// last opened some of the sky, and `closed` has the cells that were closed at the last handover.
pub type Dispatcher {
  pub readonly airspace: Airspace,
  pub readonly flights: List<Flight>,
  pub handover: Handover = Handover.new(),
  scout: Scout,
  seed: Int,
  pub readonly opened: Tick? = none,
  closed: List<Cell> = [],
}
  claim @flights.size == @airspace.schedule.fleet.size
  claim every id, craft in @airspace.schedule.fleet {
    is_tracked(craft, @flights[id], @airspace.forecast, @airspace.now())
  }
  // Whatever cancels a booking, the flight is known to have lost it, and so is due a new plan.
  claim every id, craft in @airspace.schedule.fleet {
    if craft is :booked(_, _) { @flights[id].has_lost_its_booking(craft.unbooked()) }
  }
  // A flight at a gate was granted something just if one of the routes that it weighed had a slot.
  claim every id, craft in @airspace.schedule.fleet {
    craft is :flying(_)
      or (@flights[id].granted != :nothing)
        == @flights[id].options.any(option => option.slot is :at(_))
  }
  // No flight is called off while it has a booking, or has lost one and hasn't yet asked again.
  claim every method {
    every id, craft in old @airspace.schedule.fleet {
      if (old @flights)[id].has_lost_its_booking(craft.unbooked()) {
        is_kept((old @flights)[id], @flights[id], @airspace.now())
      }
    }
  }
  // Only planning a departure can make a flight forget that it has lost its booking.
  claim every method except [serve_one, serve_at_gate, plan_departure, go_first] {
    every id, craft in old @airspace.schedule.fleet {
      craft is :flying(_) or has_same_answer((old @flights)[id], @flights[id])
    }
  }
  // A flight only counts as diverted while it's bound for some other airport.
  claim every id, craft in @airspace.schedule.fleet {
    if @flights[id].manner == :diverted {
      craft is :flying(passage) and passage.route.to != @flights[id].to
    }
  }
  // The sky wasn't opened in the future, so a look that's owed is due within half an hour.
  claim if @opened is some(tick) { tick <= @airspace.now() }
  // No aircraft appears or vanishes.
  claim every method { @flights.size == old @flights.size }
  // Only `issue` changes the forecast, and only `advance` moves the clock or lets anything take
  // off.
  claim every method except [issue] { @airspace.forecast == old @airspace.forecast }
  claim every method except [advance] {
    @airspace.now() == old @airspace.now() and every id, craft in old @airspace.schedule.fleet {
      (@airspace.schedule.fleet[id] is :flying(_)) == (craft is :flying(_))
    }
  }
  // Whatever is planned for one flight, no booking is lost or made later without a reason. The
  // exceptions hand over new borders and limits, and have claims of their own.
  claim every method except [advance, press_handover] {
    every id, craft in old @airspace.schedule.fleet { is_treated_fairly(craft, id, @airspace) }
  }
  // Only the viewer makes a flight first, and it stays so until it takes off or loses its booking.
  claim every method except [go_first] {
    every id, craft in @airspace.schedule.fleet {
      @flights[id].is_first(craft)
        == ((old @flights)[id].is_first((old @airspace.schedule.fleet)[id])
          and craft is :booked(_, _))
    }
  }

// Whether an aircraft that was `craft` still has as good a booking, or else couldn't fly that one.
spec fn is_treated_fairly(craft: Aircraft, id: Size, airspace: Airspace) -> Bool {
  :booked(_, booking) = craft else return true
  if airspace.schedule.fleet.get(id) is some(:booked(_, taken)) {
    return taken.arrival() <= booking.arrival()
  }

  not airspace.forecast.clears(booking) or airspace.schedule.has_crowded_out(id, craft)
}

// Whether a flight is still the one that it was, and has only forgotten its booking by asking now.
spec fn is_kept(was: Flight, flight: Flight, now: Tick) -> Bool {
  is_same_flight(was, flight) and (has_same_answer(was, flight) or flight.asked == now)
}

spec fn is_same_flight(was: Flight, flight: Flight) -> Bool {
  (flight.to, flight.ready, flight.leg) == (was.to, was.ready, was.leg)
}

spec fn has_same_answer(was: Flight, flight: Flight) -> Bool {
  flight.granted == was.granted and flight.options == was.options
}

// A flight is planned from the gate where its aircraft really is, and ash in its way is noticed.
spec fn is_tracked(craft: Aircraft, flight: Flight, forecast: Forecast, now: Tick) -> Bool {
  match craft {
    :parked(airport) | :booked(airport, _) => flight.from == airport and not flight.is_threatened
    :flying(passage) => flight.is_threatened or forecast.exposure(passage, now) == 0
  }
}

pub fn Dispatcher.new(fleet_size: Size, take forecast: Forecast, seed: Int) -> Dispatcher {
  claim result.airspace.forecast == forecast and result.now() == forecast.first
  claim result.fleet().size == fleet_size and result.is_pressed() and result.has_usual_chart()

  now = forecast.first
  flights = List.filled_by(fleet_size, id => timetable.first_flight(seed, id, now))
  bases = flights.map(flight => flight.from)
  scout = Scout.new(forecast)
  Dispatcher { airspace: Airspace.new(Chart.usual(), forecast, bases, now), flights, scout, seed }
}

pub fn Dispatcher.now(self) -> Tick { @airspace.now() }

pub fn Dispatcher.fleet(self) -> [Aircraft] { @airspace.schedule.fleet }

// Whether the borders and limits that the viewer wants have been handed over as far as they can be.
pub spec fn Dispatcher.is_pressed(self) -> Bool { @handover.is_pressed(@airspace) }

pub spec fn Dispatcher.has_usual_chart(self) -> Bool {
  @airspace.schedule.chart == Chart.usual() and @handover.wanted == Chart.usual()
}

// Moves on by one tick, and gives each aircraft that has landed its next flight.
pub fn Dispatcher.advance(edit self) {
  proved require @is_pressed()
  claim @now() == old @now() + 1 and @is_pressed()
  claim if old @has_usual_chart() { @has_usual_chart() }
  claim every id, craft in old @fleet() {
    if craft is not :flying(_) and @fleet()[id] is :flying(passage) {
      @airspace.forecast.clears(passage)
        and @handover.is_respected_by(passage.route.value, @airspace.schedule.chart)
    }
  }

  // The wanted chart is in force, unless the flights that are now in the air would overfill it.
  claim @airspace.schedule.chart == @handover.wanted or @would_overfill(@handover.wanted)

  // No booking is lost without need.
  claim every id, craft in old @fleet() {
    @handover.spares(craft.at_tick(@now()), id, @airspace.schedule)
  }

  were_flying = @fleet().map(craft => craft is :flying(_))
  @airspace.advance()
  prove every id, craft in old @fleet() {
    if craft is not :flying(_) and @airspace.schedule.fleet[id] is :flying(passage) {
      @handover.is_respected_by(passage.route.value, @airspace.schedule.chart)
    }
  }

  for id, was_flying in were_flying {
    // Only the aircraft that have landed, and haven't been reached yet, lack their next flight.
    invariant @flights.size == were_flying.size
    invariant every other, craft in @airspace.schedule.fleet {
      (other >= id and were_flying[other] and craft is :parked(_))
        or is_tracked(craft, @flights[other], @airspace.forecast, @airspace.now())
    }

    if was_flying and @airspace.schedule.fleet[id] is :parked(airport) {
      @flights[id] = timetable.next_flight(@seed, id, @flights[id].leg, airport, @airspace.now())
    }
  }

  @press_handover()
}

pub spec fn Dispatcher.would_overfill(self, chart: Chart) -> Bool {
  overfills(@fleet(), chart, @now())
}

pub fn Dispatcher.press_handover(edit self) {
  claim @airspace.schedule.chart == @handover.wanted or @would_overfill(@handover.wanted)
  claim @is_pressed() and @handover.wanted == old @handover.wanted
  claim if old @has_usual_chart() { @has_usual_chart() }
  claim every sector: Sector {
    if @handover.is_granted(sector, old @airspace.schedule.chart) {
      @handover.is_granted(sector, @airspace.schedule.chart)
    }
  }

  claim every id, craft in old @fleet() {
    @fleet()[id] == craft or @fleet()[id] == craft.unbooked()
  }

  claim every id, craft in old @fleet() { @handover.spares(craft, id, @airspace.schedule) }

  @handover.press(edit @airspace)
  if @closed.any(cell => not @is_closed(cell)) { @open_sky() }
  @closed = List<Cell>.filled_by(grid.cell_count, cell => cell).filter(cell => @is_closed(cell))
}

// Flights go around a sector from when the viewer closes it, though it may take hours to drain.
fn Dispatcher.is_closed(self, cell: Cell) -> Bool {
  @airspace.schedule.chart.is_closed(cell) or @handover.wanted.is_closed(cell)
}

// Replaces the forecast, and notes which flights now need another plan.
pub fn Dispatcher.issue(edit self, take forecast: Forecast) {
  claim @airspace.forecast == forecast
  claim identical(@handover, old @handover)
    and @airspace.schedule.chart == old @airspace.schedule.chart
  claim every id, craft in old @fleet() {
    @fleet()[id]
      == if craft is :booked(airport, passage) and not forecast.clears(passage) {
        :parked(airport)
      } else {
        craft
      }
  }

  // A flight that's newly threatened doesn't wait for its turn.
  claim every id, flight in @flights {
    if flight.is_threatened and not (old @flights)[id].is_threatened { flight.next_look <= @now() }
  }

  claim if forecast.opens_sky_since(old @airspace.forecast) { @has_every_detour_looking() }

  is_opening = forecast.opens_sky_since(@airspace.forecast)
  @scout.brief(forecast)
  @airspace.issue(forecast)
  for id, craft in @airspace.schedule.fleet {
    :flying(passage) = craft else continue
    edit flight = @flights[id]
    is_threatened = @airspace.ash_ahead(passage) > 0
    if is_threatened and not flight.is_threatened { flight.next_look = @airspace.now() }
    flight.is_threatened = is_threatened
  }

  if is_opening { @open_sky() }
}
