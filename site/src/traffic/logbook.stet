// Counts the time that a fleet loses. It only watches the dispatcher, and can't change a flight.
import ../rules/route { Route, minutes_per_tick }
import ./cause { Cause }
import ./dispatcher { Dispatcher }
import ./flight { Flight, Leg }
import ./planner
import ./toll { Toll }

pub const ticks_kept = 6 * 60 / minutes_per_tick

// What's known of one flight so far. `aloft` and `lost` are in ticks.
data Entry { leg: Leg, direct: Frozen<Route>, aloft: Int = 0, lost: Int = 0 }

fn Entry.of(flight: Flight) -> Entry {
  Entry { leg: flight.leg, direct: planner.direct_route(flight) }
}

// `entries` has one for each aircraft, and `tolls` has one for each recent tick, oldest first.
pub type Logbook { entries: List<Entry>, pub readonly tolls: List<Toll> = [] }
  claim @tolls.size <= ticks_kept

// Call this before any flight is due out.
pub fn Logbook.new(dispatcher: Dispatcher) -> Logbook {
  Logbook { entries: dispatcher.flights.map(flight => Entry.of(flight)) }
}

// Charges the present tick. Call this once at each, just before the clock moves on.
pub fn Logbook.record(edit self, dispatcher: Dispatcher) {
  require @entries.size == dispatcher.flights.size

  // Each flight that's losing this tick is charged once, to one cause, and adds it to its lost
  // time.
  spec losses = (old self).causes_of_loss(dispatcher)
  claim @tolls.last() is some(latest) and latest.is_made_of(losses)
  claim every id, loss in losses {
    @lost_by(dispatcher, id)
      == (old self).lost_by(dispatcher, id) + (if loss is none { 0 } else { 1 })
  }

  // What was charged earlier stays with its cause, until it's six hours old.
  claim @tolls.size == min(old @tolls.size + 1, 6 * 60 / 2)
  claim every age in 1..@tolls.size {
    identical(@tolls[@tolls.size - 1 - age], (old @tolls)[old @tolls.size - age])
  }

  causes = @causes_of_loss(dispatcher)
  var toll = Toll.of(causes)
  for id, flight in dispatcher.flights {
    if flight.leg.call_offs > @entries[id].leg.call_offs { toll.called_off += 1 }
    var entry = @entry_for(id, flight)
    if causes[id] is not none { entry.lost += 1 }
    if dispatcher.fleet()[id] is :flying(passage) {
      entry.aloft += 1
      is_landing = passage.arrival() == dispatcher.now() + 1
      if is_landing and passage.route.to != flight.to { toll.landed_elsewhere += 1 }
    }

    @entries[id] = entry
  }

  if @tolls.size == ticks_kept { @tolls.remove_range(0, 1) }
  @tolls.push(toll)
}

// Why each flight is losing the present tick, if it is.
fn Logbook.causes_of_loss(self, dispatcher: Dispatcher) -> List<Cause?> {
  require @entries.size == dispatcher.flights.size
  claim result.size == dispatcher.flights.size

  // A flight loses every tick from when it's due out until it takes off. In the air it loses those
  // beyond its direct route's time, and only to Detours.
  claim every id, flight in dispatcher.flights {
    spec entry = @entry_for(id, flight)
    if dispatcher.fleet()[id] is :flying(_) {
      result[id]
        == if entry.aloft + 1 > entry.direct.fixes.size { some(Cause.detours) } else { none }
    } else {
      (result[id] is not none) == (flight.ready <= dispatcher.now())
        and result[id] != some(Cause.detours)
    }
  }

  List.filled_by(
    dispatcher.flights.size,
    id => @entry_for(id, dispatcher.flights[id]).cause_of_loss(dispatcher, id),
  )
}

// An aircraft may have been given another flight since the last tick was charged.
fn Logbook.entry_for(self, id: Size, flight: Flight) -> Entry {
  require id < @entries.size

  if @entries[id].leg == flight.leg { @entries[id] } else { Entry.of(flight) }
}

// Returns none if a flight isn't losing the present tick.
fn Entry.cause_of_loss(self, dispatcher: Dispatcher, id: Size) -> Cause? {
  require id < dispatcher.flights.size

  if dispatcher.fleet()[id] is :flying(_) {
    return if @aloft >= @direct.fixes.size { :detours } else { none }
  }

  if dispatcher.now() < dispatcher.flights[id].ready { return none }
  Cause.at_gate(dispatcher, id, @direct, dispatcher.now())
}

// Leaves out the ticks so far. Each flight still knows what it has lost.
pub fn Logbook.forget_tolls(edit self) { @tolls.clear() }

pub fn Logbook.recent_toll(self) -> Toll {
  claim result.sum() == @tolls.sum(toll => toll.sum())
  claim every cause: Cause {
    result.due_to(cause) == @tolls.sum(toll => toll.due_to(cause))
  }

  var recent = Toll {}
  for k, toll in @tolls {
    invariant recent.sum() == @tolls[..k].sum(each => each.sum())

    recent.add(toll)
  }

  recent
}

// How many ticks an aircraft's present flight has lost.
pub fn Logbook.lost_by(self, dispatcher: Dispatcher, id: Size) -> Int {
  require id < @entries.size, id < dispatcher.flights.size

  @entry_for(id, dispatcher.flights[id]).lost
}

// What's in the way of a flight at its gate now, or will be when it's due out.
pub fn Logbook.cause_at_gate(self, dispatcher: Dispatcher, id: Size) -> Cause {
  require id < @entries.size, id < dispatcher.flights.size

  flight = dispatcher.flights[id]
  Cause.at_gate(dispatcher, id, @entry_for(id, flight).direct, max(dispatcher.now(), flight.ready))
}

// Returns none unless a flight is held.
pub fn Logbook.held_by(self, dispatcher: Dispatcher, id: Size) -> Cause? {
  require id < @entries.size, id < dispatcher.flights.size

  is_held = dispatcher.flights[id].is_held(dispatcher.fleet()[id], dispatcher.now())
  if is_held { @cause_at_gate(dispatcher, id) } else { none }
}
