// Planning for a flight that's at its gate, in its turn or because the viewer has sent it first.
part of dispatcher

// After this long, a flight that last asked in vain is called off. Its aircraft is given another.
const patience_ticks = 120

// A flight's turn at its gate. If it's called off, the one that takes its place has the turn.
fn Dispatcher.serve_at_gate(edit self, id: Size) {
  proved require id < @flights.size and @fleet()[id] is not :flying(_)
  spec was = old @flights[id]
  claim @fleet() == (old @fleet()).with_item_at(id, @fleet()[id])
  claim if old @is_pressed() { @is_pressed() }

  // It's given another destination just when it has no booking after four hours, and hasn't lost
  // one since it last asked.
  claim (@flights[id].to != was.to)
    == ((old @fleet())[id] is :parked(_)
      and not was.has_lost_its_booking((old @fleet())[id])
      and (@now() - was.ready) * minutes_per_tick > 4 * 60)

  if has_waited_in_vain(@flights[id], @now()) {
    @flights[id] = timetable.other_flight(@seed, id, @flights[id], @now())
  }

  @plan_departure(id)
}

// One that was granted a booking still has it, or else is owed another chance to ask.
fn has_waited_in_vain(flight: Flight, now: Tick) -> Bool {
  flight.granted == :nothing and now - patience_ticks > flight.ready
}

// Books a flight on its earliest arrival, behind all the bookings that others already have.
fn Dispatcher.plan_departure(edit self, id: Size) {
  proved require id < @flights.size and @fleet()[id] is not :flying(_)
  spec was = old @flights[id]
  claim @fleet() == (old @fleet()).with_item_at(id, @fleet()[id])
  claim if old @is_pressed() { @is_pressed() }

  // Thinking again never costs a flight its booking, or makes it land later.
  claim if (old @fleet())[id] is :booked(_, booking) {
    @fleet()[id] is :booked(_, taken) and taken.arrival() <= booking.arrival()
  }

  // It's booked on one of the options that are shown for it, and none of them could land sooner.
  claim if @fleet()[id] is :booked(_, taken) {
    any option in @flights[id].options {
      option.route == taken.route and option.slot == :at(taken.start)
    }
  }

  claim every option in @flights[id].options {
    every start in @now() + 1..=@now() + 90 / minutes_per_tick {
      if (old @airspace).can_clear(id, was.from, Passage { route: option.route, start }) {
        @fleet()[id] is :booked(_, taken) and taken.arrival() <= start + option.route.fixes.size
      }
    }
  }

  // It's still the same flight.
  claim is_same_flight(was, @flights[id])

  (from, options) = (@flights[id].from, @options_for(id, @airspace))
  was_first = @is_first(id)
  @airspace.cancel(id)
  @airspace.book(id, from, routes_of(options))
  granted: Grant = match @airspace.schedule.fleet[id] {
    :booked(_, _) if was_first => @flights[id].granted
    :booked(_, _) => :booking
    else => :nothing
  }

  note_answer(edit @flights[id], options, granted, @airspace.schedule.fleet[id], @airspace.now())
}

// ## Going first

pub fn Dispatcher.is_first(self, id: Size) -> Bool {
  require id < @flights.size

  @flights[id].is_first(@fleet()[id])
}

fn Dispatcher.firsts(self) -> List<Bool> { List.filled_by(@flights.size, id => @is_first(id)) }

// Books a flight that will leave late ahead of the others at the gates, and returns whether it will
// land sooner.
pub fn Dispatcher.go_first(edit self, id: Size) -> ignorable Bool {
  require id < @flights.size
  spec was = old @flights[id]
  claim if old @has_usual_chart() { @has_usual_chart() }
  claim if old @is_pressed() { @is_pressed() }

  // Either nothing changes, or one that would have left late is now first, and is the same flight.
  claim if result {
    was.will_leave_late((old @fleet())[id], @now())
      and @is_first(id)
      and is_same_flight(was, @flights[id])
  } else {
    identical(self, old self)
  }

  // It's never left unbooked or made later, and it's only moved to land sooner.
  claim if (old @fleet())[id] is :booked(_, booking) {
    @fleet()[id] is :booked(_, taken)
      and if result { taken.arrival() < booking.arrival() } else { taken == booking }
  }

  // It lands as early as any route on its card would let it, if there were no queue.
  spec unqueued = (old @airspace).without_queue((old self).firsts())
  claim every option in was.options {
    every start in @now() + 1..=@now() + 90 / minutes_per_tick {
      if was.will_leave_late((old @fleet())[id], @now())
          and @handover.admits(option.route.value)
          and unqueued.can_clear(id, was.from, Passage { route: option.route, start }) {
        @fleet()[id] is :booked(_, taken) and taken.arrival() <= start + option.route.fixes.size
      }
    }
  }

  // No flight in the air changes its route, and one that's already first keeps its booking.
  claim every other, craft in old @fleet() {
    if craft is :flying(_) or (other != id and (old self).is_first(other)) {
      @fleet()[other] == craft
    }
  }

  // A booking is only given up if it shares a sector with this one, and no longer fits.
  claim every other, craft in old @fleet() {
    if other != id and @fleet()[other] != craft {
      @airspace.schedule.has_crowded_out(other, craft)
        and @fleet()[id] is :booked(_, taken)
        and shares_a_sector(craft, taken, @airspace.schedule.chart)
    }
  }

  if not @flights[id].will_leave_late(@fleet()[id], @now()) { return false }
  (from, is_first, before) = (@flights[id].from, @firsts(), copy @fleet())

  // A route that was full when it last asked may be the best one now, and a search can miss it.
  options = @options_for(id, @airspace.without_queue(is_first), earlier: @flights[id].options)
  if not @airspace.go_first(id, from, routes_of(options), is_first) { return false }

  granted = Grant.first(gave_way: count_canceled(before, @airspace.schedule.fleet))
  note_answer(edit @flights[id], options, granted, @airspace.schedule.fleet[id], @airspace.now())
  true
}

fn count_canceled(before: [Aircraft], after: [Aircraft]) -> Size {
  require before.size == after.size

  List
    .filled_by(before.size, id => before[id] is :booked(_, _) and after[id] is :parked(_))
    .count(is_canceled => is_canceled)
}

// ## What both ways of asking share

// Brings a flight up to date, after it has asked for a departure and its aircraft is `craft`.
fn note_answer(
  edit flight: Flight,
  take options: List<Option>,
  granted: Grant,
  craft: Aircraft,
  now: Tick,
) {
  is_direct = options.any(option => option.is_direct and option.route == craft.passage()?.route)
  flight.manner = if is_direct { :direct } else { :detour }
  flight.next_look = now + retry_ticks
  flight.asked = now
  flight.granted = granted
  flight.options = options
}

// What a departure has to choose from, given the traffic in `airspace`.
fn Dispatcher.options_for(
  self,
  id: Size,
  airspace: Airspace,
  earlier: [Option] = [],
) -> List<Option> {
  require id < @flights.size, id < airspace.schedule.fleet.size
  claim routes_of(result) == @routes_for(id, airspace, earlier: earlier).0
  claim every option in result {
    option.slot == slot_in(airspace, id, @flights[id].from, option.route)
  }

  (routes, direct) = @routes_for(id, airspace, earlier: earlier)
  routes.map(route => Option {
    route,
    slot: slot_in(airspace, id, @flights[id].from, route),
    is_direct: route == direct,
  })
}

fn routes_of(options: [Option]) -> List<Frozen<Route>> { options.map(option => option.route) }

// The routes for a departure to consider, and the direct one, which may not be among them.
fn Dispatcher.routes_for(
  self,
  id: Size,
  airspace: Airspace,
  earlier: [Option] = [],
) -> (List<Frozen<Route>>, Frozen<Route>?) {
  require id < @flights.size
  claim if @is_pressed() {
    every route in result.0 { @handover.admits(route.value) }
  }

  claim every option in earlier {
    if @handover.admits(option.route.value) { result.0.has(option.route) }
  }

  // A route that's already booked is offered again, so that asking never makes things worse.
  claim if @fleet()[id] is :booked(_, passage) { result.0.has(passage.route) }

  var routes = planner.departures(@scout, airspace, @handover, id, @flights[id])
  direct = copy routes.first()
  for option in earlier {
    if not routes.has(option.route) { routes.push(option.route) }
  }

  routes.retain(route => @handover.admits(route.value))
  if @fleet()[id] is :booked(_, passage) and not routes.has(passage.route) {
    routes.push(passage.route)
  }

  (routes, direct)
}

fn slot_in(airspace: Airspace, id: Size, from: Airport, route: Frozen<Route>) -> Slot {
  require id < airspace.schedule.fleet.size
  claim (if result is :at(start) { some(start) } else { none })
    == airspace.first_slot(id, from, route)

  if airspace.first_slot(id, from, route) is some(start) { return :at(start) }
  for start in airspace.now() + 1..=airspace.now() + longest_wait {
    if airspace.forecast.clears(Passage { route, start }) { return :full }
  }

  :ash
}
