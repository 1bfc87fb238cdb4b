// Runs the airlines: it gives each aircraft somewhere to go, and asks the airspace for a passage.
import ../rules/aircraft { Aircraft }
import ../rules/airports { Airport }
import ../rules/airspace { Airspace, longest_wait }
import ../rules/chart { Chart, Sector }
import ../rules/forecast { Forecast }
import ../rules/grid { Cell }
import ../rules/route { Passage, Route, Tick, gate_of, minutes_per_tick }
import ../rules/schedule { overfills, shares_a_sector }
import ./flight { Flight, Grant, Need, Option, Slot }
import ./handover { Handover }
import ./planner
import ./scout { Scout }
import ./timetable

must only panic explicitly

// A flight at a gate asks again this often, in case something better has opened. So does one on a
// detour, for a while after the sky has opened.
const retry_ticks = 8

// The same for a flight that hasn't yet found a way clear of the ash.
const escape_retry_ticks = 4

// A diverted flight looks this often for a way back to its destination.
const diverted_retry_ticks = 5

// Flights on a detour go on looking for half an hour after the sky opens. One look could come too
// soon, such as when the viewer had only begun to slide a limit up from 0.
const opening_ticks = 15

// After this long, a flight that last asked in vain is called off. Its aircraft is given another.
const patience_ticks = 120

// Each aircraft's flight is at the same index as it is in the fleet. `opened` is when the viewer
// last opened some of the sky, and `closed` has the cells that were closed at the last handover.
pub type Dispatcher {
  pub readonly airspace: Airspace,
  pub readonly flights: List<Flight>,
  pub handover: Handover = Handover.new(),
  scout: Scout,
  seed: Int,
  pub readonly opened: Tick? = none,
  closed: List<Cell> = [],
}
  claim @flights.size == @airspace.schedule.fleet.size
  claim every id, craft in @airspace.schedule.fleet {
    is_tracked(craft, @flights[id], @airspace.forecast, @airspace.now())
  }
  // Whatever cancels a booking, the flight is known to have lost it, and so is due a new plan.
  claim every id, craft in @airspace.schedule.fleet {
    if craft is :booked(_, _) { @flights[id].has_lost_its_booking(craft.unbooked()) }
  }
  // A flight at a gate was granted something just if one of the routes that it weighed had a slot.
  claim every id, craft in @airspace.schedule.fleet {
    craft is :flying(_)
      or (@flights[id].granted != :nothing)
        == @flights[id].options.any(option => option.slot is :at(_))
  }
  // No flight is called off while it has a booking, or has lost one and hasn't yet asked again.
  claim every method {
    every id, craft in old @airspace.schedule.fleet {
      if (old @flights)[id].has_lost_its_booking(craft.unbooked()) {
        is_kept((old @flights)[id], @flights[id], @airspace.now())
      }
    }
  }
  // Only planning a departure can make a flight forget that it has lost its booking.
  claim every method except [serve_one, serve_at_gate, plan_departure, go_first] {
    every id, craft in old @airspace.schedule.fleet {
      craft is :flying(_) or has_same_answer((old @flights)[id], @flights[id])
    }
  }
  // A flight only counts as diverted while it's bound for some other airport.
  claim every id, craft in @airspace.schedule.fleet {
    if @flights[id].manner == :diverted {
      craft is :flying(passage) and passage.route.to != @flights[id].to
    }
  }
  // The sky wasn't opened in the future, so a look that's owed is due within half an hour.
  claim if @opened is some(tick) { tick <= @airspace.now() }
  // No aircraft appears or vanishes.
  claim every method { @flights.size == old @flights.size }
  // Only `issue` changes the forecast, and only `advance` moves the clock or lets anything take
  // off.
  claim every method except [issue] { @airspace.forecast == old @airspace.forecast }
  claim every method except [advance] {
    @airspace.now() == old @airspace.now() and every id, craft in old @airspace.schedule.fleet {
      (@airspace.schedule.fleet[id] is :flying(_)) == (craft is :flying(_))
    }
  }
  // Whatever is planned for one flight, no booking is lost or made later without a reason. The
  // exceptions hand over new borders and limits, and have claims of their own.
  claim every method except [advance, press_handover] {
    every id, craft in old @airspace.schedule.fleet { is_treated_fairly(craft, id, @airspace) }
  }
  // Only the viewer makes a flight first, and it stays so until it takes off or loses its booking.
  claim every method except [go_first] {
    every id, craft in @airspace.schedule.fleet {
      @flights[id].is_first(craft)
        == ((old @flights)[id].is_first((old @airspace.schedule.fleet)[id])
          and craft is :booked(_, _))
    }
  }

// Whether an aircraft that was `craft` still has as good a booking, or else couldn't fly that one.
spec fn is_treated_fairly(craft: Aircraft, id: Size, airspace: Airspace) -> Bool {
  :booked(_, booking) = craft else return true
  if airspace.schedule.fleet.get(id) is some(:booked(_, taken)) {
    return taken.arrival() <= booking.arrival()
  }

  not airspace.forecast.clears(booking) or airspace.schedule.has_crowded_out(id, craft)
}

// Whether a flight is still the one that it was, and has only forgotten its booking by asking now.
spec fn is_kept(was: Flight, flight: Flight, now: Tick) -> Bool {
  is_same_flight(was, flight) and (has_same_answer(was, flight) or flight.asked == now)
}

spec fn is_same_flight(was: Flight, flight: Flight) -> Bool {
  (flight.to, flight.ready, flight.leg) == (was.to, was.ready, was.leg)
}

spec fn has_same_answer(was: Flight, flight: Flight) -> Bool {
  flight.granted == was.granted and flight.options == was.options
}

// A flight is planned from the gate where its aircraft really is, and ash in its way is noticed.
spec fn is_tracked(craft: Aircraft, flight: Flight, forecast: Forecast, now: Tick) -> Bool {
  match craft {
    :parked(airport) | :booked(airport, _) => flight.from == airport and not flight.is_threatened
    :flying(passage) => flight.is_threatened or forecast.exposure(passage, now) == 0
  }
}

pub fn Dispatcher.new(fleet_size: Size, take forecast: Forecast, seed: Int) -> Dispatcher {
  claim result.airspace.forecast == forecast and result.now() == forecast.first
  claim result.fleet().size == fleet_size and result.is_pressed() and result.has_usual_chart()

  now = forecast.first
  flights = List.filled_by(fleet_size, id => timetable.first_flight(seed, id, now))
  bases = flights.map(flight => flight.from)
  scout = Scout.new(forecast)
  Dispatcher { airspace: Airspace.new(Chart.usual(), forecast, bases, now), flights, scout, seed }
}

pub fn Dispatcher.now(self) -> Tick { @airspace.now() }

pub fn Dispatcher.fleet(self) -> [Aircraft] { @airspace.schedule.fleet }

// Whether the borders and limits that the viewer wants have been handed over as far as they can be.
pub spec fn Dispatcher.is_pressed(self) -> Bool { @handover.is_pressed(@airspace) }

pub spec fn Dispatcher.has_usual_chart(self) -> Bool {
  @airspace.schedule.chart == Chart.usual() and @handover.wanted == Chart.usual()
}

// Moves on by one tick, and gives each aircraft that has landed its next flight.
pub fn Dispatcher.advance(edit self) {
  proved require @is_pressed()
  claim @now() == old @now() + 1 and @is_pressed()
  claim if old @has_usual_chart() { @has_usual_chart() }
  claim every id, craft in old @fleet() {
    if craft is not :flying(_) and @fleet()[id] is :flying(passage) {
      @airspace.forecast.clears(passage)
        and @handover.is_respected_by(passage.route.value, @airspace.schedule.chart)
    }
  }

  // The wanted chart is in force, unless the flights that are now in the air would overfill it.
  claim @airspace.schedule.chart == @handover.wanted or @would_overfill(@handover.wanted)

  // No booking is lost without need.
  claim every id, craft in old @fleet() {
    @handover.spares(craft.at_tick(@now()), id, @airspace.schedule)
  }

  were_flying = @fleet().map(craft => craft is :flying(_))
  @airspace.advance()
  prove every id, craft in old @fleet() {
    if craft is not :flying(_) and @airspace.schedule.fleet[id] is :flying(passage) {
      @handover.is_respected_by(passage.route.value, @airspace.schedule.chart)
    }
  }

  for id, was_flying in were_flying {
    // Only the aircraft that have landed, and haven't been reached yet, lack their next flight.
    invariant @flights.size == were_flying.size
    invariant every other, craft in @airspace.schedule.fleet {
      (other >= id and were_flying[other] and craft is :parked(_))
        or is_tracked(craft, @flights[other], @airspace.forecast, @airspace.now())
    }

    if was_flying and @airspace.schedule.fleet[id] is :parked(airport) {
      @flights[id] = timetable.next_flight(@seed, id, @flights[id].leg, airport, @airspace.now())
    }
  }

  @press_handover()
}

pub spec fn Dispatcher.would_overfill(self, chart: Chart) -> Bool {
  overfills(@fleet(), chart, @now())
}

pub fn Dispatcher.press_handover(edit self) {
  claim @airspace.schedule.chart == @handover.wanted or @would_overfill(@handover.wanted)
  claim @is_pressed() and @handover.wanted == old @handover.wanted
  claim if old @has_usual_chart() { @has_usual_chart() }
  claim every sector: Sector {
    if @handover.is_granted(sector, old @airspace.schedule.chart) {
      @handover.is_granted(sector, @airspace.schedule.chart)
    }
  }

  claim every id, craft in old @fleet() {
    @fleet()[id] == craft or @fleet()[id] == craft.unbooked()
  }

  claim every id, craft in old @fleet() { @handover.spares(craft, id, @airspace.schedule) }

  @handover.press(edit @airspace)
  if @closed.any(cell => not @is_closed(cell)) { @open_sky() }
  @closed = List<Cell>.filled_by(grid.cell_count, cell => cell).filter(cell => @is_closed(cell))
}

// Flights go around a sector from when the viewer closes it, though it may take hours to drain.
fn Dispatcher.is_closed(self, cell: Cell) -> Bool {
  @airspace.schedule.chart.is_closed(cell) or @handover.wanted.is_closed(cell)
}

// Replaces the forecast, and notes which flights now need another plan.
pub fn Dispatcher.issue(edit self, take forecast: Forecast) {
  claim @airspace.forecast == forecast
  claim identical(@handover, old @handover)
    and @airspace.schedule.chart == old @airspace.schedule.chart
  claim every id, craft in old @fleet() {
    @fleet()[id]
      == if craft is :booked(airport, passage) and not forecast.clears(passage) {
        :parked(airport)
      } else {
        craft
      }
  }

  // A flight that's newly threatened doesn't wait for its turn.
  claim every id, flight in @flights {
    if flight.is_threatened and not (old @flights)[id].is_threatened { flight.next_look <= @now() }
  }

  claim if forecast.opens_sky_since(old @airspace.forecast) { @has_every_detour_looking() }

  is_opening = forecast.opens_sky_since(@airspace.forecast)
  @scout.brief(forecast)
  @airspace.issue(forecast)
  for id, craft in @airspace.schedule.fleet {
    :flying(passage) = craft else continue
    edit flight = @flights[id]
    is_threatened = @airspace.ash_ahead(passage) > 0
    if is_threatened and not flight.is_threatened { flight.next_look = @airspace.now() }
    flight.is_threatened = is_threatened
  }

  if is_opening { @open_sky() }
}

// Has each flight on a detour look for a shortcut. The looks are spread out, so that departures
// don't wait behind them all. One that's already owed keeps its turn, however often the sky opens.
fn Dispatcher.open_sky(edit self) {
  claim @has_every_detour_looking()
  claim every id, was in old @flights {
    identical(@flights[id], Flight { ..was, next_look: @flights[id].next_look })
      and if was.is_threatened or is_owed_a_look(was, old @opened) {
        @flights[id].next_look == was.next_look
      }
  }

  for id, craft in @airspace.schedule.fleet {
    flight = @flights[id]
    is_on_a_detour = craft is :flying(_) and flight.manner == :detour and not flight.is_threatened
    if is_on_a_detour and not is_owed_a_look(flight, @opened) {
      @flights[id].next_look = @airspace.now() + id % retry_ticks
    }
  }

  @opened = @now()
}

// Whether each flight on a detour is owed a look within half an hour, unless it has ash ahead.
spec fn Dispatcher.has_every_detour_looking(self) -> Bool {
  every id, flight in @flights {
    if @fleet()[id] is :flying(_) and flight.manner == :detour and not flight.is_threatened {
      is_owed_a_look(flight, @opened) and (flight.next_look - @now()) * minutes_per_tick <= 30
    }
  }
}

// A look that falls due soon after the sky has opened is owed until it's made, however late.
fn is_owed_a_look(flight: Flight, opened: Tick?) -> Bool {
  opened is some(tick) and flight.next_look <= tick + opening_ticks
}

// Deals with the flight that most needs attention, and returns false if none needs any. Planning is
// slow, so the world spreads these calls over its steps.
pub fn Dispatcher.serve_one(edit self) -> ignorable Bool {
  claim if old @has_usual_chart() { @has_usual_chart() }
  claim if old @is_pressed() { @is_pressed() }
  claim result or every id in 0..@flights.size { (old self).need_of(id) is none }

  // No flight at a gate is planned while a threatened one is due.
  claim every flight in old @flights {
    if flight.is_threatened and flight.next_look <= @now() {
      every other, was in old @flights { was.is_threatened or identical(@flights[other], was) }
    }
  }

  // Nor does any flight have a routine look while one that has lost its booking is waiting.
  claim every id, flight in old @flights {
    if flight.has_lost_its_booking((old @fleet())[id]) {
      result and every other, was in old @flights {
        was.is_threatened
          or was.has_lost_its_booking((old @fleet())[other])
          or identical(@flights[other], was)
      }
    }
  }

  // With no ash ahead, a flight in the air only turns for the better, and troubles nobody.
  claim every id, craft in old @fleet() {
    if craft is :flying(current)
        and not (old @flights)[id].is_threatened
        and @fleet()[id] != craft {
      @has_improved_on(current, id) and @fleet() == (old @fleet()).with_item_at(id, @fleet()[id])
    }
  }

  id = @most_urgent() else return false
  if @fleet()[id] is :flying(_) { @plan_aloft(id) } else { @serve_at_gate(id) }
  true
}

// Deals with the flights that most need attention, up to a number.
pub fn serve_some(edit dispatcher: Dispatcher, most: Size) {
  for _ in 0..most {
    if not dispatcher.serve_one() { break }
  }
}

// Whether a flight is now bound for its destination, clear of ash and of draining sectors, and has
// either turned back or will land sooner than it would have.
spec fn Dispatcher.has_improved_on(self, earlier: Passage, id: Size) -> Bool {
  some(:flying(taken)) = @fleet().get(id) else return false
  taken.route.to == @flights[id].to
    and @flights[id].manner != :diverted
    and @airspace.forecast.clears(taken)
    and @handover.admits(taken.route.value)
    and (earlier.route.to != @flights[id].to or taken.arrival() < earlier.arrival())
}

// The most urgent need comes first, and then whichever flight has waited longest.
fn Dispatcher.most_urgent(self) -> Size? {
  claim if result is some(id) { id < @flights.size and @need_of(id) is not none }
  claim every id, flight in @flights {
    if @need_of(id) is some(need) {
      result is some(first)
        and @need_of(first) is some(greatest)
        and if greatest == need {
          @flights[first].next_look <= flight.next_look
        } else {
          Int(greatest) < Int(need)
        }
    }
  }

  var chosen: (Size, Need)? = none
  for id, flight in @flights {
    invariant if chosen is some((first, greatest)) { first < id and @need_of(first) == greatest }
    invariant every other in 0..id {
      if @need_of(other) is some(lesser) {
        chosen is some((first, greatest))
          and (Int(greatest), @flights[first].next_look) <= (Int(lesser), @flights[other].next_look)
      }
    }

    need = @need_of(id) else continue
    if chosen is some((rival, greatest))
        and (Int(greatest), @flights[rival].next_look) <= (Int(need), flight.next_look) {
      continue
    }

    chosen = (id, need)
  }

  chosen?.0
}

// Returns none if a flight isn't due a new plan.
fn Dispatcher.need_of(self, id: Size) -> Need? {
  require id < @flights.size

  (flight, craft) = (@flights[id], @fleet()[id])
  if flight.has_lost_its_booking(craft) { return :lost_booking }
  if flight.next_look > @now() { return none }
  if flight.is_threatened { return :ash_ahead }
  if craft is not :flying(_) { return :routine }
  match flight.manner {
    :diverted => :diverted
    :detour if is_owed_a_look(flight, @opened) => :routine
    :direct | :detour => none
  }
}

// A flight's turn at its gate. If it's called off, the one that takes its place has the turn.
fn Dispatcher.serve_at_gate(edit self, id: Size) {
  proved require id < @flights.size and @fleet()[id] is not :flying(_)
  spec was = old @flights[id]
  claim @fleet() == (old @fleet()).with_item_at(id, @fleet()[id])
  claim if old @is_pressed() { @is_pressed() }

  // It's given another destination just when it has no booking after four hours, and hasn't lost
  // one since it last asked.
  claim (@flights[id].to != was.to)
    == ((old @fleet())[id] is :parked(_)
      and not was.has_lost_its_booking((old @fleet())[id])
      and (@now() - was.ready) * minutes_per_tick > 4 * 60)

  if has_waited_in_vain(@flights[id], @now()) {
    @flights[id] = timetable.other_flight(@seed, id, @flights[id], @now())
  }

  @plan_departure(id)
}

// One that was granted a booking still has it, or else is owed another chance to ask.
fn has_waited_in_vain(flight: Flight, now: Tick) -> Bool {
  flight.granted == :nothing and now - patience_ticks > flight.ready
}

// Books a flight on its earliest arrival, behind all the bookings that others already have.
fn Dispatcher.plan_departure(edit self, id: Size) {
  proved require id < @flights.size and @fleet()[id] is not :flying(_)
  spec was = old @flights[id]
  claim @fleet() == (old @fleet()).with_item_at(id, @fleet()[id])
  claim if old @is_pressed() { @is_pressed() }

  // Thinking again never costs a flight its booking, or makes it land later.
  claim if (old @fleet())[id] is :booked(_, booking) {
    @fleet()[id] is :booked(_, taken) and taken.arrival() <= booking.arrival()
  }

  // It's booked on one of the options that are shown for it, and none of them could land sooner.
  claim if @fleet()[id] is :booked(_, taken) {
    any option in @flights[id].options {
      option.route == taken.route and option.slot == :at(taken.start)
    }
  }

  claim every option in @flights[id].options {
    every start in @now() + 1..=@now() + 90 / minutes_per_tick {
      if (old @airspace).can_clear(id, was.from, Passage { route: option.route, start }) {
        @fleet()[id] is :booked(_, taken) and taken.arrival() <= start + option.route.fixes.size
      }
    }
  }

  // It's still the same flight.
  claim is_same_flight(was, @flights[id])

  (from, options) = (@flights[id].from, @options_for(id, @airspace))
  was_first = @is_first(id)
  @airspace.cancel(id)
  @airspace.book(id, from, routes_of(options))
  granted: Grant = match @airspace.schedule.fleet[id] {
    :booked(_, _) if was_first => @flights[id].granted
    :booked(_, _) => :booking
    else => :nothing
  }

  note_answer(edit @flights[id], options, granted, @airspace.schedule.fleet[id], @airspace.now())
}

pub fn Dispatcher.is_first(self, id: Size) -> Bool {
  require id < @flights.size

  @flights[id].is_first(@fleet()[id])
}

fn Dispatcher.firsts(self) -> List<Bool> { List.filled_by(@flights.size, id => @is_first(id)) }

// Books a flight that will leave late ahead of the others at the gates, and returns whether it will
// land sooner.
pub fn Dispatcher.go_first(edit self, id: Size) -> ignorable Bool {
  require id < @flights.size
  spec was = old @flights[id]
  claim if old @has_usual_chart() { @has_usual_chart() }
  claim if old @is_pressed() { @is_pressed() }

  // Either nothing changes, or one that would have left late is now first, and is the same flight.
  claim if result {
    was.will_leave_late((old @fleet())[id], @now())
      and @is_first(id)
      and is_same_flight(was, @flights[id])
  } else {
    identical(self, old self)
  }

  // It's never left unbooked or made later, and it's only moved to land sooner.
  claim if (old @fleet())[id] is :booked(_, booking) {
    @fleet()[id] is :booked(_, taken)
      and if result { taken.arrival() < booking.arrival() } else { taken == booking }
  }

  // It lands as early as any route on its card would let it, if there were no queue.
  spec unqueued = (old @airspace).without_queue((old self).firsts())
  claim every option in was.options {
    every start in @now() + 1..=@now() + 90 / minutes_per_tick {
      if was.will_leave_late((old @fleet())[id], @now())
          and @handover.admits(option.route.value)
          and unqueued.can_clear(id, was.from, Passage { route: option.route, start }) {
        @fleet()[id] is :booked(_, taken) and taken.arrival() <= start + option.route.fixes.size
      }
    }
  }

  // No flight in the air changes its route, and one that's already first keeps its booking.
  claim every other, craft in old @fleet() {
    if craft is :flying(_) or (other != id and (old self).is_first(other)) {
      @fleet()[other] == craft
    }
  }

  // A booking is only given up if it shares a sector with this one, and no longer fits.
  claim every other, craft in old @fleet() {
    if other != id and @fleet()[other] != craft {
      @airspace.schedule.has_crowded_out(other, craft)
        and @fleet()[id] is :booked(_, taken)
        and shares_a_sector(craft, taken, @airspace.schedule.chart)
    }
  }

  if not @flights[id].will_leave_late(@fleet()[id], @now()) { return false }
  (from, is_first, before) = (@flights[id].from, @firsts(), copy @fleet())

  // A route that was full when it last asked may be the best one now, and a search can miss it.
  options = @options_for(id, @airspace.without_queue(is_first), earlier: @flights[id].options)
  if not @airspace.go_first(id, from, routes_of(options), is_first) { return false }

  granted = Grant.first(gave_way: count_canceled(before, @airspace.schedule.fleet))
  note_answer(edit @flights[id], options, granted, @airspace.schedule.fleet[id], @airspace.now())
  true
}

fn count_canceled(before: [Aircraft], after: [Aircraft]) -> Size {
  require before.size == after.size

  List
    .filled_by(before.size, id => before[id] is :booked(_, _) and after[id] is :parked(_))
    .count(is_canceled => is_canceled)
}

// Brings a flight up to date, after it has asked for a departure and its aircraft is `craft`.
fn note_answer(
  edit flight: Flight,
  take options: List<Option>,
  granted: Grant,
  craft: Aircraft,
  now: Tick,
) {
  is_direct = options.any(option => option.is_direct and option.route == craft.passage()?.route)
  flight.manner = if is_direct { :direct } else { :detour }
  flight.next_look = now + retry_ticks
  flight.asked = now
  flight.granted = granted
  flight.options = options
}

// What a departure has to choose from, given the traffic in `airspace`.
fn Dispatcher.options_for(
  self,
  id: Size,
  airspace: Airspace,
  earlier: [Option] = [],
) -> List<Option> {
  require id < @flights.size, id < airspace.schedule.fleet.size
  claim routes_of(result) == @routes_for(id, airspace, earlier: earlier).0
  claim every option in result {
    option.slot == slot_in(airspace, id, @flights[id].from, option.route)
  }

  (routes, direct) = @routes_for(id, airspace, earlier: earlier)
  routes.map(route => Option {
    route,
    slot: slot_in(airspace, id, @flights[id].from, route),
    is_direct: route == direct,
  })
}

fn routes_of(options: [Option]) -> List<Frozen<Route>> { options.map(option => option.route) }

// The routes for a departure to consider, and the direct one, which may not be among them.
fn Dispatcher.routes_for(
  self,
  id: Size,
  airspace: Airspace,
  earlier: [Option] = [],
) -> (List<Frozen<Route>>, Frozen<Route>?) {
  require id < @flights.size
  claim if @is_pressed() {
    every route in result.0 { @handover.admits(route.value) }
  }

  claim every option in earlier {
    if @handover.admits(option.route.value) { result.0.has(option.route) }
  }

  // A route that's already booked is offered again, so that asking never makes things worse.
  claim if @fleet()[id] is :booked(_, passage) { result.0.has(passage.route) }

  var routes = planner.departures(@scout, airspace, @handover, id, @flights[id])
  direct = copy routes.first()
  for option in earlier {
    if not routes.has(option.route) { routes.push(option.route) }
  }

  routes.retain(route => @handover.admits(route.value))
  if @fleet()[id] is :booked(_, passage) and not routes.has(passage.route) {
    routes.push(passage.route)
  }

  (routes, direct)
}

fn slot_in(airspace: Airspace, id: Size, from: Airport, route: Frozen<Route>) -> Slot {
  require id < airspace.schedule.fleet.size
  claim (if result is :at(start) { some(start) } else { none })
    == airspace.first_slot(id, from, route)

  if airspace.first_slot(id, from, route) is some(start) { return :at(start) }
  for start in airspace.now() + 1..=airspace.now() + longest_wait {
    if airspace.forecast.clears(Passage { route, start }) { return :full }
  }

  :ash
}

// A clear way to its destination beats any way to an alternate, so a diverted flight looks for one
// first, even if it has ash ahead.
fn Dispatcher.plan_aloft(edit self, id: Size) {
  proved require id < @flights.size and @fleet()[id] is :flying(_)
  spec was = old @flights[id]
  claim if @flights[id].manner == :diverted {
    (@flights[id].next_look - @now()) * minutes_per_tick <= 10
  }

  // Only a flight with ash ahead troubles anyone, and no other flight in the air changes its route.
  claim every other, craft in old @fleet() {
    other == id or craft is not :flying(_) or @fleet()[other] == craft
  }

  claim if not was.is_threatened {
    @fleet() == (old @fleet()).with_item_at(id, @fleet()[id])
      and (old @fleet())[id] is :flying(earlier)
      and (@fleet()[id] == :flying(earlier) or @has_improved_on(earlier, id))
  }

  // If it's offered a clear way that has room, it lands at its destination, and at least as early.
  claim if was.manner == :diverted or not was.is_threatened {
    every route in (old self).ways_home(id) {
      if (old @airspace).is_way_to(was.to, id, route) { @lands_as_early_as(route, id) }
    }
  }

  if @flights[id].manner == :diverted or not @flights[id].is_threatened { @reconsider(id) }
  if @flights[id].is_threatened { @plan_escape(id) }
}

// Whether a flight will land where a route does, and no later than if it turned onto that now.
spec fn Dispatcher.lands_as_early_as(self, route: Frozen<Route>, id: Size) -> Bool {
  @fleet().get(id) is some(:flying(taken))
    and taken.route.to == route.to
    and taken.arrival() <= @now() + route.fixes.size
}

// Looks for a better way to a flight's own destination, without troubling anyone.
fn Dispatcher.reconsider(edit self, id: Size) {
  proved require id < @flights.size and @fleet()[id] is :flying(_)
  proved require @flights[id].manner == :diverted or not @flights[id].is_threatened
  claim @fleet() == (old @fleet()).with_item_at(id, @fleet()[id])
  claim (old @fleet())[id] is :flying(earlier)
    and (@fleet()[id] == :flying(earlier) or @has_improved_on(earlier, id))
  claim every route in (old self).ways_home(id) {
    if (old @airspace).is_way_to((old @flights)[id].to, id, route) {
      @lands_as_early_as(route, id) and not @flights[id].is_threatened
    }
  }

  current = @passage_of(id)
  @airspace.head_for(id, current, @flights[id].to, @ways_home(id))
  note_look(edit @flights[id], id, current, @airspace)
}

// The routes to its destination that a flight in the air is offered, when it's no emergency.
fn Dispatcher.ways_home(self, id: Size) -> List<Frozen<Route>> {
  require id < @flights.size
  claim every route in result { @handover.admits(route.value) }

  (flight, fence) = (@flights[id], planner.usual_fence(@airspace, @handover))
  planner.escapes(@scout, @airspace, @passage_of(id), flight.to, flight.lane, fence)
    .filter(route => @handover.admits(route.value))
}

// Brings a flight up to date, after a look that found it on the passage `earlier`.
fn note_look(edit flight: Flight, id: Size, earlier: Passage, airspace: Airspace) {
  require id < airspace.schedule.fleet.size

  :flying(taken) = airspace.schedule.fleet[id] else panic("a look leaves a flight in the air")
  if taken != earlier {
    flight.manner = if taken.route.to == flight.to { :detour } else { :diverted }
    flight.options.clear()
  }

  flight.is_threatened = airspace.ash_ahead(taken) > 0
  wait = match flight.manner {
    _ if flight.is_threatened => escape_retry_ticks
    :diverted => diverted_retry_ticks
    :direct | :detour => retry_ticks
  }

  flight.next_look = airspace.now() + wait
}

// A flight keeps its destination if it can, and otherwise tries the airports nearby.
fn Dispatcher.plan_escape(edit self, id: Size) {
  proved require id < @flights.size and @fleet()[id] is :flying(_)
  claim if old @is_pressed() { @is_pressed() }
  claim @fleet()[id] is :flying(flown) and (old self).is_loyal(id, flown)

  current = @passage_of(id)
  own = @escapes_to(id, @flights[id].airports_on(current))
  routes = own + @diversions(id, @airspace.best_escape(id, current, own))

  // It only turns once, so that nobody gives up a booking for a route that isn't flown.
  @airspace.escape(id, current, routes)
  note_look(edit @flights[id], id, current, @airspace)
}

// Whether a flight keeps to its destination, or to the alternate that it already has, or else has a
// reason not to: the best way there has more ash than the one that's flown, or lands in ash.
spec fn Dispatcher.is_loyal(self, id: Size, flown: Passage) -> Bool {
  some(:flying(current)) = @fleet().get(id) else return false
  own = @escapes_to(id, @flights[id].airports_on(current))
  staying = @airspace.best_escape(id, current, own)
  flown == current
    or own.has(flown.route)
    or @airspace.ash_ahead(flown) < @airspace.ash_ahead(staying)
    or @airspace.forecast.has_ash(gate_of(staying.route.to).cell, staying.arrival() - 1)
}

// The routes to other airports that a flight should consider, if `staying` is its best way to its
// own. A nearer airport would win any tie, so one with as much ash is left out.
fn Dispatcher.diversions(self, id: Size, staying: Passage) -> List<Frozen<Route>> {
  require id < @flights.size
  claim @airspace.forecast.has_ash(gate_of(staying.route.to).cell, staying.arrival() - 1)
    or every route in result { @airspace.ash_along(route) < @airspace.ash_ahead(staying) }

  if not @airspace.forecast.blocks(staying, @now()) { return [] }
  alternates = planner.alternates(@airspace, @airspace.fix_of(id).place(), staying.route.to)
  lands_in_ash = @airspace.forecast.has_ash(gate_of(staying.route.to).cell, staying.arrival() - 1)
  @escapes_to(id, alternates)
    .filter(route => lands_in_ash or @airspace.ash_along(route) < @airspace.ash_ahead(staying))
}

fn Dispatcher.escapes_to(self, id: Size, airports: [Airport]) -> List<Frozen<Route>> {
  require id < @flights.size

  fence = planner.emergency_fence(@airspace)
  airports.flat_map(
    to => planner.escapes(@scout, @airspace, @passage_of(id), to, @flights[id].lane, fence)
  )
}

fn Dispatcher.passage_of(self, id: Size) -> Passage {
  require id < @flights.size

  @fleet()[id].passage() else panic("only a flight in the air changes its route")
}
