// Which flights are due a new plan, and whose turn it is.
part of dispatcher

// Flights on a detour go on looking for half an hour after the sky opens. One look could come too
// soon, such as when the viewer had only begun to slide a limit up from 0.
const opening_ticks = 15

// Deals with the flight that most needs attention, and returns false if none needs any. Planning is
// slow, so the world spreads these calls over its steps.
pub fn Dispatcher.serve_one(edit self) -> ignorable Bool {
  claim if old @has_usual_chart() { @has_usual_chart() }
  claim if old @is_pressed() { @is_pressed() }
  claim result or every id in 0..@flights.size { (old self).need_of(id) is none }

  // No flight at a gate is planned while a threatened one is due.
  claim every flight in old @flights {
    if flight.is_threatened and flight.next_look <= @now() {
      every other, was in old @flights { was.is_threatened or identical(@flights[other], was) }
    }
  }

  // Nor does any flight have a routine look while one that has lost its booking is waiting.
  claim every id, flight in old @flights {
    if flight.has_lost_its_booking((old @fleet())[id]) {
      result and every other, was in old @flights {
        was.is_threatened
          or was.has_lost_its_booking((old @fleet())[other])
          or identical(@flights[other], was)
      }
    }
  }

  // With no ash ahead, a flight in the air only turns for the better, and troubles nobody.
  claim every id, craft in old @fleet() {
    if craft is :flying(current)
        and not (old @flights)[id].is_threatened
        and @fleet()[id] != craft {
      @has_improved_on(current, id) and @fleet() == (old @fleet()).with_item_at(id, @fleet()[id])
    }
  }

  id = @most_urgent() else return false
  if @fleet()[id] is :flying(_) { @plan_aloft(id) } else { @serve_at_gate(id) }
  true
}

// Deals with the flights that most need attention, up to a number.
pub fn serve_some(edit dispatcher: Dispatcher, most: Size) {
  for _ in 0..most {
    if not dispatcher.serve_one() { break }
  }
}

// The most urgent need comes first, and then whichever flight has waited longest.
fn Dispatcher.most_urgent(self) -> Size? {
  claim if result is some(id) { id < @flights.size and @need_of(id) is not none }
  claim every id, flight in @flights {
    if @need_of(id) is some(need) {
      result is some(first)
        and @need_of(first) is some(greatest)
        and if greatest == need {
          @flights[first].next_look <= flight.next_look
        } else {
          Int(greatest) < Int(need)
        }
    }
  }

  var chosen: (Size, Need)? = none
  for id, flight in @flights {
    invariant if chosen is some((first, greatest)) { first < id and @need_of(first) == greatest }
    invariant every other in 0..id {
      if @need_of(other) is some(lesser) {
        chosen is some((first, greatest))
          and (Int(greatest), @flights[first].next_look) <= (Int(lesser), @flights[other].next_look)
      }
    }

    need = @need_of(id) else continue
    if chosen is some((rival, greatest))
        and (Int(greatest), @flights[rival].next_look) <= (Int(need), flight.next_look) {
      continue
    }

    chosen = (id, need)
  }

  chosen?.0
}

// Returns none if a flight isn't due a new plan.
fn Dispatcher.need_of(self, id: Size) -> Need? {
  require id < @flights.size

  (flight, craft) = (@flights[id], @fleet()[id])
  if flight.has_lost_its_booking(craft) { return :lost_booking }
  if flight.next_look > @now() { return none }
  if flight.is_threatened { return :ash_ahead }
  if craft is not :flying(_) { return :routine }
  match flight.manner {
    :diverted => :diverted
    :detour if is_owed_a_look(flight, @opened) => :routine
    :direct | :detour => none
  }
}

// ## When the sky opens

// Has each flight on a detour look for a shortcut. The looks are spread out, so that departures
// don't wait behind them all. One that's already owed keeps its turn, however often the sky opens.
fn Dispatcher.open_sky(edit self) {
  claim @has_every_detour_looking()
  claim every id, was in old @flights {
    identical(@flights[id], Flight { ..was, next_look: @flights[id].next_look })
      and if was.is_threatened or is_owed_a_look(was, old @opened) {
        @flights[id].next_look == was.next_look
      }
  }

  for id, craft in @airspace.schedule.fleet {
    flight = @flights[id]
    is_on_a_detour = craft is :flying(_) and flight.manner == :detour and not flight.is_threatened
    if is_on_a_detour and not is_owed_a_look(flight, @opened) {
      @flights[id].next_look = @airspace.now() + id % retry_ticks
    }
  }

  @opened = @now()
}

// Whether each flight on a detour is owed a look within half an hour, unless it has ash ahead.
spec fn Dispatcher.has_every_detour_looking(self) -> Bool {
  every id, flight in @flights {
    if @fleet()[id] is :flying(_) and flight.manner == :detour and not flight.is_threatened {
      is_owed_a_look(flight, @opened) and (flight.next_look - @now()) * minutes_per_tick <= 30
    }
  }
}

// A look that falls due soon after the sky has opened is owed until it's made, however late.
fn is_owed_a_look(flight: Flight, opened: Tick?) -> Bool {
  opened is some(tick) and flight.next_look <= tick + opening_ticks
}
