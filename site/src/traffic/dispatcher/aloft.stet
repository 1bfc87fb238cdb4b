// Planning for a flight that's in the air: shortcuts, turning back, and fleeing ash.
part of dispatcher

// A flight that hasn't yet found a way clear of the ash looks again this often.
const escape_retry_ticks = 4

// A diverted flight looks this often for a way back to its destination.
const diverted_retry_ticks = 5

// A clear way to its destination beats any way to an alternate, so a diverted flight looks for one
// first, even if it has ash ahead.
fn Dispatcher.plan_aloft(edit self, id: Size) {
  proved require id < @flights.size and @fleet()[id] is :flying(_)
  spec was = old @flights[id]
  claim if @flights[id].manner == :diverted {
    (@flights[id].next_look - @now()) * minutes_per_tick <= 10
  }

  // Only a flight with ash ahead troubles anyone, and no other flight in the air changes its route.
  claim every other, craft in old @fleet() {
    other == id or craft is not :flying(_) or @fleet()[other] == craft
  }

  claim if not was.is_threatened {
    @fleet() == (old @fleet()).with_item_at(id, @fleet()[id])
      and (old @fleet())[id] is :flying(earlier)
      and (@fleet()[id] == :flying(earlier) or @has_improved_on(earlier, id))
  }

  // If it's offered a clear way that has room, it lands at its destination, and at least as early.
  claim if was.manner == :diverted or not was.is_threatened {
    every route in (old self).ways_home(id) {
      if (old @airspace).is_way_to(was.to, id, route) { @lands_as_early_as(route, id) }
    }
  }

  if @flights[id].manner == :diverted or not @flights[id].is_threatened { @reconsider(id) }
  if @flights[id].is_threatened { @plan_escape(id) }
}

// Whether a flight is now bound for its destination, clear of ash and of draining sectors, and has
// either turned back or will land sooner than it would have.
spec fn Dispatcher.has_improved_on(self, earlier: Passage, id: Size) -> Bool {
  some(:flying(taken)) = @fleet().get(id) else return false
  taken.route.to == @flights[id].to
    and @flights[id].manner != :diverted
    and @airspace.forecast.clears(taken)
    and @handover.admits(taken.route.value)
    and (earlier.route.to != @flights[id].to or taken.arrival() < earlier.arrival())
}

// Whether a flight will land where a route does, and no later than if it turned onto that now.
spec fn Dispatcher.lands_as_early_as(self, route: Frozen<Route>, id: Size) -> Bool {
  @fleet().get(id) is some(:flying(taken))
    and taken.route.to == route.to
    and taken.arrival() <= @now() + route.fixes.size
}

// Looks for a better way to a flight's own destination, without troubling anyone.
fn Dispatcher.reconsider(edit self, id: Size) {
  proved require id < @flights.size and @fleet()[id] is :flying(_)
  proved require @flights[id].manner == :diverted or not @flights[id].is_threatened
  claim @fleet() == (old @fleet()).with_item_at(id, @fleet()[id])
  claim (old @fleet())[id] is :flying(earlier)
    and (@fleet()[id] == :flying(earlier) or @has_improved_on(earlier, id))
  claim every route in (old self).ways_home(id) {
    if (old @airspace).is_way_to((old @flights)[id].to, id, route) {
      @lands_as_early_as(route, id) and not @flights[id].is_threatened
    }
  }

  current = @passage_of(id)
  @airspace.head_for(id, current, @flights[id].to, @ways_home(id))
  note_look(edit @flights[id], id, current, @airspace)
}

// The routes to its destination that a flight in the air is offered, when it's no emergency.
fn Dispatcher.ways_home(self, id: Size) -> List<Frozen<Route>> {
  require id < @flights.size
  claim every route in result { @handover.admits(route.value) }

  (flight, fence) = (@flights[id], planner.usual_fence(@airspace, @handover))
  planner.escapes(@scout, @airspace, @passage_of(id), flight.to, flight.lane, fence)
    .filter(route => @handover.admits(route.value))
}

// Brings a flight up to date, after a look that found it on the passage `earlier`.
fn note_look(edit flight: Flight, id: Size, earlier: Passage, airspace: Airspace) {
  require id < airspace.schedule.fleet.size

  :flying(taken) = airspace.schedule.fleet[id] else panic("a look leaves a flight in the air")
  if taken != earlier {
    flight.manner = if taken.route.to == flight.to { :detour } else { :diverted }
    flight.options.clear()
  }

  flight.is_threatened = airspace.ash_ahead(taken) > 0
  wait = match flight.manner {
    _ if flight.is_threatened => escape_retry_ticks
    :diverted => diverted_retry_ticks
    :direct | :detour => retry_ticks
  }

  flight.next_look = airspace.now() + wait
}

// A flight keeps its destination if it can, and otherwise tries the airports nearby.
fn Dispatcher.plan_escape(edit self, id: Size) {
  proved require id < @flights.size and @fleet()[id] is :flying(_)
  claim if old @is_pressed() { @is_pressed() }
  claim @fleet()[id] is :flying(flown) and (old self).is_loyal(id, flown)

  current = @passage_of(id)
  own = @escapes_to(id, @flights[id].airports_on(current))
  routes = own + @diversions(id, @airspace.best_escape(id, current, own))

  // It only turns once, so that nobody gives up a booking for a route that isn't flown.
  @airspace.escape(id, current, routes)
  note_look(edit @flights[id], id, current, @airspace)
}

// Whether a flight keeps to its destination, or to the alternate that it already has, or else has a
// reason not to: the best way there has more ash than the one that's flown, or lands in ash.
spec fn Dispatcher.is_loyal(self, id: Size, flown: Passage) -> Bool {
  some(:flying(current)) = @fleet().get(id) else return false
  own = @escapes_to(id, @flights[id].airports_on(current))
  staying = @airspace.best_escape(id, current, own)
  flown == current
    or own.has(flown.route)
    or @airspace.ash_ahead(flown) < @airspace.ash_ahead(staying)
    or @airspace.forecast.has_ash(gate_of(staying.route.to).cell, staying.arrival() - 1)
}

// The routes to other airports that a flight should consider, if `staying` is its best way to its
// own. A nearer airport would win any tie, so one with as much ash is left out.
fn Dispatcher.diversions(self, id: Size, staying: Passage) -> List<Frozen<Route>> {
  require id < @flights.size
  claim @airspace.forecast.has_ash(gate_of(staying.route.to).cell, staying.arrival() - 1)
    or every route in result { @airspace.ash_along(route) < @airspace.ash_ahead(staying) }

  if not @airspace.forecast.blocks(staying, @now()) { return [] }
  alternates = planner.alternates(@airspace, @airspace.fix_of(id).place(), staying.route.to)
  lands_in_ash = @airspace.forecast.has_ash(gate_of(staying.route.to).cell, staying.arrival() - 1)
  @escapes_to(id, alternates)
    .filter(route => lands_in_ash or @airspace.ash_along(route) < @airspace.ash_ahead(staying))
}

fn Dispatcher.escapes_to(self, id: Size, airports: [Airport]) -> List<Frozen<Route>> {
  require id < @flights.size

  fence = planner.emergency_fence(@airspace)
  airports.flat_map(
    to => planner.escapes(@scout, @airspace, @passage_of(id), to, @flights[id].lane, fence)
  )
}

fn Dispatcher.passage_of(self, id: Size) -> Passage {
  require id < @flights.size

  @fleet()[id].passage() else panic("only a flight in the air changes its route")
}
