// Air traffic control. The rest of the program only proposes routes, forecasts and borders. This
// module decides what's allowed, so its claims hold whatever is proposed.
import ./aircraft { Aircraft }
import ./airports { Airport }
import ./chart { Chart, Sector }
import ./forecast { Forecast }
import ./grid { Cell }
import ./ledger { horizon }
import ./route { Fix, Passage, Route, Tick, gate_of }
import ./schedule { Schedule, airborne_in, shares_a_sector }

must only panic explicitly

// A flight can book a takeoff up to this many ticks ahead, which is an hour and a half.
pub const longest_wait = 45

pub type Airspace { pub readonly schedule: Schedule, pub readonly forecast: Forecast }
  // No departure is booked into forecast ash.
  claim every craft in @schedule.fleet { keeps_clear(craft, @forecast) }
  // No departure is booked further ahead than a flight looks.
  claim every craft in @schedule.fleet {
    if craft is :booked(_, passage) { passage.start <= @now() + longest_wait }
  }
  // Only `redraw` changes the borders and limits.
  claim every method except [redraw] { @schedule.chart == old @schedule.chart }
  // Only `issue` changes the forecast.
  claim every method except [issue] { @forecast == old @forecast }
  // No aircraft appears or vanishes.
  claim every method { @schedule.fleet.size == old @schedule.fleet.size }
  // Only the clock moves an aircraft, or takes it between a gate and the air.
  claim every method except [advance] {
    @now() == old @now() and every id, craft in old @schedule.fleet {
      @fix_of(id) == craft.fix(@now())
        and (@schedule.fleet[id] is :flying(_)) == (craft is :flying(_))
    }
  }

fn keeps_clear(craft: Aircraft, forecast: Forecast) -> Bool {
  not (craft is :booked(_, passage) and not forecast.clears(passage))
}

// An airspace with one aircraft parked at each of these airports.
pub fn Airspace.new(
  take chart: Chart,
  take forecast: Forecast,
  bases: [Airport],
  now: Tick,
) -> Airspace {
  Airspace { schedule: Schedule.new(chart, bases, now), forecast }
}

pub fn Airspace.now(self) -> Tick { @schedule.now() }

pub fn Airspace.fix_of(self, id: Size) -> Fix {
  require id < @schedule.fleet.size

  @schedule.fleet[id].fix(@now())
}

// The harm that all the booking is meant to prevent: more aircraft in a sector than it can take.
pub proof fn no_sector_is_overfilled(airspace: Airspace, sector: Sector) {
  spec chart = airspace.schedule.chart
  claim airspace.schedule.fleet.count(craft => is_over(craft, chart, sector, airspace.now()))
    <= chart.limits[Int(sector)]

  spec now = airspace.now()
  proof count_same(
    airspace.schedule.fleet,
    craft => is_over(craft, chart, sector, now),
    craft => craft.is_in(chart, sector, now),
  )
  prove airspace.schedule.ledger.count(sector, now) <= chart.limit(sector)
}

spec fn is_over(craft: Aircraft, chart: Chart, sector: Sector, now: Tick) -> Bool {
  craft is :flying(passage)
    and passage.route.fixes.get(now - passage.start) is some(fix)
    and chart.owners[fix.cell] == sector
}

// Moves on by one tick.
pub fn Airspace.advance(edit self) {
  claim @now() == old @now() + 1

  // A flight leaves at the tick that it booked, and lands when its passage ends.
  claim every id, craft in old @schedule.fleet {
    (@schedule.fleet[id] is :flying(_))
      == (craft.passage() is some(passage) and passage.start <= @now() < passage.arrival())
  }

  // No aircraft jumps.
  claim every id, craft in old @schedule.fleet {
    @fix_of(id).is_within_a_stride_of(craft.fix(old @now()))
  }

  // Whatever takes off is clear of the latest forecast all the way.
  claim every id, craft in old @schedule.fleet {
    if craft is not :flying(_) and @schedule.fleet[id] is :flying(passage) {
      @forecast.clears(passage)
    }
  }

  @schedule.advance()
}

// ## Departures

// Whether a passage leaves from this gate, meets no ash, and has a place in every sector.
pub fn Airspace.can_clear(self, id: Size, from: Airport, passage: Passage) -> Bool {
  require id < @schedule.fleet.size

  // This says the same by counting the fleet, so it doesn't rest on the ledger.
  claim if @schedule.fleet[id] is :parked(_) and @now() < passage.start <= @now() + longest_wait {
    result
      == (passage.route.fixes[0] == gate_of(from) and every i, fix in passage.route.fixes {
        not @forecast.has_ash(fix.cell, passage.start + i)
          and not @is_fully_booked(fix.cell, passage.start + i)
      })
  }

  passage.route.fixes[0] == gate_of(from)
    and @forecast.clears(passage)
    and @schedule.has_room(id, passage)
}

spec fn Airspace.is_fully_booked(self, cell: Cell, tick: Int) -> Bool {
  (chart, sector) = (@schedule.chart, @schedule.chart.owners[cell])
  @schedule.fleet.count(craft => craft.is_in(chart, sector, tick)) >= chart.limits[Int(sector)]
}

// The first tick at which an aircraft could take off on a route, if there's one soon enough.
pub fn Airspace.first_slot(self, id: Size, from: Airport, route: Frozen<Route>) -> Size? {
  require id < @schedule.fleet.size
  claim if result is some(start) {
    @now() < start <= @now() + longest_wait and @can_clear(id, from, Passage { route, start })
  }

  claim every start in @now() + 1..=@now() + longest_wait {
    if @can_clear(id, from, Passage { route, start }) { result is some(first) and first <= start }
  }

  for start in @now() + 1..@now() + longest_wait + 1 {
    if @can_clear(id, from, Passage { route, start }) { return start }
  }

  none
}

// Books a parked aircraft on whichever route and takeoff time arrives first, which is how a detour
// is weighed against a wait. It stays parked if no route can be cleared.
pub fn Airspace.book(edit self, id: Size, from: Airport, routes: [Frozen<Route>]) {
  require id < @schedule.fleet.size, @schedule.fleet[id] == :parked(from)

  // It's booked on one of the routes or left as it was, and no other aircraft is touched.
  claim match @schedule.fleet[id] {
    :booked(_, taken) => routes.has(taken.route) and (old self).can_clear(id, from, taken)
    else => identical(self, old self)
  }

  claim @schedule.fleet == (old @schedule.fleet).with_item_at(id, @schedule.fleet[id])

  // If any of the routes could be cleared after any wait, it's booked to arrive at least as early.
  claim every route in routes {
    every start in @now() + 1..=@now() + longest_wait {
      if (old self).can_clear(id, from, Passage { route, start }) {
        @schedule.fleet[id] is :booked(_, taken) and taken.arrival() <= start + route.fixes.size
      }
    }
  }

  if @soonest(id, from, routes, :offered_first) is some(passage) {
    @schedule.assign(id, :booked(from, passage))
  }
}

// Which wins, of two passages that arrive together. The two differ on purpose: an ordinary booking
// keeps to the planner's order, which has the direct route first, but the viewer who sends a flight
// first wants to see it go.
type Tie = offered_first | leaves_first

// The passage that could be cleared to arrive first.
fn Airspace.soonest(self, id: Size, from: Airport, routes: [Frozen<Route>], tie: Tie) -> Passage? {
  require id < @schedule.fleet.size
  claim if result is some(best) {
    routes.has(best.route) and @first_slot(id, from, best.route) == best.start
  }

  claim every route in routes {
    if @first_slot(id, from, route) is some(start) {
      result is some(best)
        and best.arrival() <= start + route.fixes.size
        and if tie == :leaves_first and best.arrival() == start + route.fixes.size {
          best.start <= start
        }
    }
  }

  var best: Passage? = none
  for route in routes {
    start = @first_slot(id, from, route) else continue
    passage = Passage { route, start }
    if best is some(rival) and not beats(passage, rival, tie) { continue }
    best = passage
  }

  best
}

// Whether a passage is better than a rival that was offered before it.
fn beats(passage: Passage, rival: Passage, tie: Tie) -> Bool {
  if passage.arrival() != rival.arrival() { return passage.arrival() < rival.arrival() }
  tie == :leaves_first and passage.start < rival.start
}

// Gives up an aircraft's booking, if it hasn't taken off.
pub fn Airspace.cancel(edit self, id: Size) {
  require id < @schedule.fleet.size
  claim @schedule.fleet
    == (old @schedule.fleet).with_item_at(id, (old @schedule.fleet)[id].unbooked())

  // The aircraft could book just what it could before, including the passage that it gave up.
  claim if (old @schedule.fleet)[id] is :booked(airport, _) {
    every passage: Passage {
      @can_clear(id, airport, passage) == (old self).can_clear(id, airport, passage)
    }
  }

  claim if (old @schedule.fleet)[id] is :booked(airport, passage) {
    @can_clear(id, airport, passage)
  }

  if @schedule.fleet[id] is :booked(airport, _) { @schedule.assign(id, :parked(airport)) }
}

// Replaces the forecast, and cancels the departures that it puts in ash.
pub fn Airspace.issue(edit self, take forecast: Forecast) {
  claim @forecast == forecast
  claim every id, craft in old @schedule.fleet {
    @schedule.fleet[id] == if keeps_clear(craft, forecast) { craft } else { craft.unbooked() }
  }

  for id in 0..@schedule.fleet.size {
    invariant every other, craft in old @schedule.fleet {
      @schedule.fleet[other]
        == if other >= id or keeps_clear(craft, forecast) { craft } else { craft.unbooked() }
    }

    if @schedule.fleet[id] is :booked(airport, passage) and not forecast.clears(passage) {
      @schedule.assign(id, :parked(airport))
    }
  }

  @forecast = forecast
}

// ## Going first

// The airspace as a flight that goes first finds it. `is_first` says of each aircraft whether it
// has already been sent, and so doesn't give way.
pub fn Airspace.without_queue(self, is_first: [Bool]) -> Airspace {
  require is_first.size == @schedule.fleet.size

  Airspace { schedule: @schedule.without_queue(is_first), forecast: @forecast }
}

// Books a flight ahead of the others at the gates, and returns false if it wouldn't land any
// sooner.
pub fn Airspace.go_first(
  edit self,
  id: Size,
  from: Airport,
  routes: [Frozen<Route>],
  is_first: [Bool],
) -> Bool {
  require id < @schedule.fleet.size, is_first.size == @schedule.fleet.size
  require @schedule.fleet[id].unbooked() == :parked(from)
  spec open = (old self).without_queue(is_first)

  // Either nothing changes, or it's booked on one of the routes, to land sooner than it would have.
  claim if result {
    @schedule.fleet[id] is :booked(_, taken)
      and routes.has(taken.route)
      and open.can_clear(id, from, taken)
      and if (old @schedule.fleet)[id] is :booked(_, booking) {
        taken.arrival() < booking.arrival()
      }
  } else {
    identical(self, old self)
  }

  // It lands as early as it could with no queue, and if it's moved, leaves as soon as that allows.
  claim every route in routes {
    every start in @now() + 1..=@now() + longest_wait {
      if open.can_clear(id, from, Passage { route, start }) {
        @schedule.fleet[id] is :booked(_, taken)
          and taken.arrival() <= start + route.fixes.size
          and if result and taken.arrival() == start + route.fixes.size { taken.start <= start }
      }
    }
  }

  // No other flight is touched, except to cancel a booking that's in its way and no longer fits.
  claim every other, craft in old @schedule.fleet {
    if other != id and @schedule.fleet[other] != craft {
      not is_first[other]
        and @schedule.has_crowded_out(other, craft)
        and @schedule.fleet[id] is :booked(_, taken)
        and shares_a_sector(craft, taken, @schedule.chart)
    }
  }

  best = @without_queue(is_first).soonest(id, from, routes, :leaves_first) else return false
  if @schedule.fleet[id] is :booked(_, booking) and booking.arrival() <= best.arrival() {
    return false
  }

  @schedule.let_by(id, from, best, is_first)
  true
}

// ## Changes of plan

// Whether an aircraft could turn onto a route from where it is now, without overfilling a sector.
pub fn Airspace.can_turn_onto(self, id: Size, route: Frozen<Route>) -> Bool {
  require id < @schedule.fleet.size

  // A full sector is only open to an aircraft that already has one of its places.
  claim result
    == (route.fixes[0] == @fix_of(id) and every i, fix in route.fixes {
      not @is_fully_booked(fix.cell, @now() + i)
        or @schedule.fleet[id].is_in(@schedule.chart, @schedule.chart.owners[fix.cell], @now() + i)
    })

  route.fixes[0] == @fix_of(id) and @schedule.has_room(id, Passage { route, start: @now() })
}

// Turns a flight onto whichever route spends least time in ash, and among those, arrives first. It
// keeps the passage that it has unless one is better.
pub fn Airspace.reroute(edit self, id: Size, current: Passage, routes: [Frozen<Route>]) {
  require id < @schedule.fleet.size, @schedule.fleet[id] == :flying(current)
  claim @schedule.fleet == (old @schedule.fleet).with_item_at(id, @schedule.fleet[id])
  claim @schedule.fleet[id] is :flying(taken)
    and (taken == current or (routes.has(taken.route) and taken.start == @now()))

  // A change of route never leads into more ash.
  claim @schedule.fleet[id] is :flying(taken)
    and @forecast.exposure(taken, @now()) <= @forecast.exposure(current, @now())

  // Neither its own passage nor any that it could have turned onto is better than the one it takes.
  claim @schedule.fleet[id] is :flying(taken) and not @forecast.prefers(current, taken, @now())
  claim every route in routes {
    if (old self).can_turn_onto(id, route) {
      @schedule.fleet[id] is :flying(taken)
        and not @forecast.prefers(Passage { route, start: @now() }, taken, @now())
    }
  }

  best = @best_turn(id, current, routes)
  if best != current { @schedule.assign(id, :flying(best)) }
}

fn Airspace.best_turn(self, id: Size, current: Passage, routes: [Frozen<Route>]) -> Passage {
  require id < @schedule.fleet.size
  claim result == current
    or (result.start == @now() and routes.has(result.route) and @can_turn_onto(id, result.route))
  claim not @forecast.prefers(current, result, @now())
  claim every route in routes {
    not (@can_turn_onto(id, route)
      and @forecast.prefers(Passage { route, start: @now() }, result, @now()))
  }

  var best = current
  for route in routes {
    passage = Passage { route, start: @now() }
    if @can_turn_onto(id, route) and @forecast.prefers(passage, best, @now()) { best = passage }
  }

  best
}

// Whether a flight could turn onto a route if those at the gates gave up their bookings for it.
pub fn Airspace.can_force_onto(self, id: Size, route: Frozen<Route>) -> Bool {
  require id < @schedule.fleet.size

  route.fixes[0] == @fix_of(id) and @schedule.has_room_aloft(id, Passage { route, start: @now() })
}

// Reroutes a flight, which may take the places of flights at the gates if that spares it some ash.
pub fn Airspace.escape(edit self, id: Size, current: Passage, routes: [Frozen<Route>]) {
  require id < @schedule.fleet.size, @schedule.fleet[id] == :flying(current)
  claim @schedule.fleet[id] is :flying(taken)
    and (taken == current or (routes.has(taken.route) and taken.start == @now()))

  // It does at least as well as it could without troubling anyone.
  claim @schedule.fleet[id] is :flying(taken) and not @forecast.prefers(current, taken, @now())
  claim every route in routes {
    if (old self).can_turn_onto(id, route) {
      @schedule.fleet[id] is :flying(taken)
        and not @forecast.prefers(Passage { route, start: @now() }, taken, @now())
    }
  }

  // It's never left in ash for the sake of a flight that hasn't taken off.
  claim every route in routes {
    if (old self).can_force_onto(id, route) {
      @schedule.fleet[id] is :flying(taken) and @ash_ahead(taken) <= @ash_along(route)
    }
  }

  // No other flight is touched, except to cancel a booking that's in its way and no longer fits.
  claim every other, craft in old @schedule.fleet {
    if other != id and @schedule.fleet[other] != craft {
      @schedule.has_crowded_out(other, craft)
        and @schedule.fleet[id] is :flying(taken)
        and shares_a_sector(craft, taken, @schedule.chart)
    }
  }

  // Nobody loses a booking just so that it can land sooner.
  claim @schedule.fleet == (old @schedule.fleet).with_item_at(id, @schedule.fleet[id])
    or (@schedule.fleet[id] is :flying(taken)
      and @ash_ahead(taken) < @ash_ahead(current)
      and every route in routes {
        if (old self).can_turn_onto(id, route) { @ash_ahead(taken) < @ash_along(route) }
      })

  match @forced_turn(id, current, routes) {
    some(passage) => @schedule.make_way(id, passage)
    none => @reroute(id, current, routes)
  }
}

// The passage that `escape` would take.
pub fn Airspace.best_escape(self, id: Size, current: Passage, routes: [Frozen<Route>]) -> Passage {
  require id < @schedule.fleet.size

  @forced_turn(id, current, routes) else @best_turn(id, current, routes)
}

// The best passage that others could make way for, if it has less ash than any that has room.
fn Airspace.forced_turn(self, id: Size, current: Passage, routes: [Frozen<Route>]) -> Passage? {
  require id < @schedule.fleet.size
  spec least_ash = @ash_ahead(@best_turn(id, current, routes))
  claim if result is some(best) {
    best.start == @now()
      and routes.has(best.route)
      and @can_force_onto(id, best.route)
      and @ash_ahead(best) < least_ash
  }

  claim every route in routes {
    if @can_force_onto(id, route) and @ash_along(route) < least_ash {
      result is some(best) and not @forecast.prefers(Passage { route, start: @now() }, best, @now())
    }
  }

  to_beat = @ash_ahead(@best_turn(id, current, routes))
  var best: Passage? = none
  for route in routes {
    if @ash_along(route) >= to_beat or not @can_force_onto(id, route) { continue }
    passage = Passage { route, start: @now() }
    if best is some(rival) and not @forecast.prefers(passage, rival, @now()) { continue }
    best = passage
  }

  best
}

// Turns a flight onto the earliest clear way to its destination that has room, unless it's already
// bound there and would land as soon. This is no emergency, so nobody makes way for it.
pub fn Airspace.head_for(
  edit self,
  id: Size,
  current: Passage,
  destination: Airport,
  routes: [Frozen<Route>],
) {
  require id < @schedule.fleet.size, @schedule.fleet[id] == :flying(current)

  // No other aircraft is touched, so nobody loses a booking.
  claim @schedule.fleet == (old @schedule.fleet).with_item_at(id, @schedule.fleet[id])

  // A new way is clear of ash and had room, and a shortcut always lands sooner.
  claim @schedule.fleet[id] is :flying(taken)
    and (taken == current
      or (routes.has(taken.route)
        and taken.start == @now()
        and (old self).is_way_to(destination, id, taken.route)
        and (current.route.to != destination or taken.arrival() < current.arrival())))

  // If there's any such way, it lands at its destination, and at least as early.
  claim every route in routes {
    if (old self).is_way_to(destination, id, route) {
      @schedule.fleet[id] is :flying(taken)
        and taken.route.to == destination
        and taken.arrival() <= @now() + route.fixes.size
    }
  }

  var best = current
  for route in routes {
    passage = Passage { route, start: @now() }
    if best.route.to == destination and best.arrival() <= passage.arrival() { continue }
    if @is_way_to(destination, id, route) { best = passage }
  }

  if best != current { @schedule.assign(id, :flying(best)) }
}

// Whether a flight could turn onto a route now, meet no ash, and land at this airport.
pub fn Airspace.is_way_to(self, airport: Airport, id: Size, route: Frozen<Route>) -> Bool {
  require id < @schedule.fleet.size
  claim result
    == (route.to == airport
      and @can_turn_onto(id, route)
      and every i, fix in route.fixes { not @forecast.has_ash(fix.cell, @now() + i) })

  route.to == airport
    and @forecast.clears(Passage { route, start: @now() })
    and @can_turn_onto(id, route)
}

// How many ticks a passage has yet to spend in forecast ash.
pub fn Airspace.ash_ahead(self, passage: Passage) -> Int { @forecast.exposure(passage, @now()) }

// The same for a flight that turned onto a route now.
pub fn Airspace.ash_along(self, route: Frozen<Route>) -> Int {
  @ash_ahead(Passage { route, start: @now() })
}

// ## Borders and limits

// Changes the borders and limits, unless flights in the air would then overfill a sector.
pub fn Airspace.redraw(edit self, chart: Chart) -> Bool {
  claim if result { @schedule.chart == chart } else { identical(self, old self) }
  claim result or any sector: Sector {
    any tick in @now()..@now() + horizon {
      airborne_in(@schedule.fleet, chart, sector, tick) > chart.limit(sector)
    }
  }

  // Flights in the air carry on, and a booking is only canceled if it no longer fits.
  claim every id, craft in old @schedule.fleet {
    @schedule.fleet[id] == craft or @schedule.has_crowded_out(id, craft)
  }

  @schedule.redraw(chart)
}
