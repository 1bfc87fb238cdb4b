// The fleet, and the places that it has booked in the sectors. Nothing can overfill a sector,
// since other modules can only change a Schedule through these methods.
import ./aircraft { Aircraft }
import ./airports { Airport }
import ./chart { Chart, Sector }
import ./ledger { Ledger, horizon }
import ./route { Passage, Tick }

part proofs/schedule

must only panic explicitly

pub type Schedule {
  pub readonly chart: Chart,
  pub readonly fleet: List<Aircraft>,
  pub readonly ledger: Ledger,
}
  // Every aircraft is at a gate or in the air.
  claim every craft in @fleet { is_sound(craft, @ledger.now) }
  // The ledger counts the aircraft that really are in each sector, or are booked to be.
  claim every sector: Sector {
    every tick in @ledger.now..@ledger.now + horizon {
      @ledger.count(sector, tick) == @fleet.count(craft => craft.is_in(@chart, sector, tick))
    }
  }
  // No sector is over its limit, or is booked to be.
  claim every sector: Sector {
    every tick in @ledger.now..@ledger.now + horizon {
      @ledger.count(sector, tick) <= @chart.limit(sector)
    }
  }

pub fn is_sound(craft: Aircraft, now: Tick) -> Bool {
  craft.is_accounted_for(now)
    and not (craft.passage() is some(passage) and passage.arrival() > now + horizon)
}

// A schedule with one aircraft parked at each of these airports.
pub fn Schedule.new(take chart: Chart, bases: [Airport], now: Tick) -> Schedule {
  claim result.chart == chart and result.now() == now
  claim result.fleet == bases.map(base => Aircraft.parked(base))

  Schedule { chart, fleet: bases.map(base => Aircraft.parked(base)), ledger: Ledger.new(now) }
}

pub fn Schedule.now(self) -> Tick { @ledger.now }

// Whether each sector that the passage has yet to cross will have a place for this aircraft. A
// place that the aircraft has already booked counts as free.
pub fn Schedule.has_room(self, id: Size, passage: Passage) -> Bool {
  require id < @fleet.size
  claim result
    == (passage.arrival() <= @now() + horizon
      and every tick in max(passage.start, @now())..passage.arrival() {
        @has_place(id, @chart.owner(passage.fix_at(tick).cell), tick)
      })

  if passage.arrival() > @now() + horizon { return false }
  for tick in max(passage.start, @now())..passage.arrival() {
    if not @has_place(id, @chart.owner(passage.fix_at(tick).cell), tick) { return false }
  }

  true
}

pub fn Schedule.has_place(self, id: Size, sector: Sector, tick: Int) -> Bool {
  require id < @fleet.size, @now() <= tick < @now() + horizon

  @ledger.count(sector, tick) < @chart.limit(sector) or @fleet[id].is_in(@chart, sector, tick)
}

// Gives an aircraft a new state, and moves its bookings to match.
pub fn Schedule.assign(edit self, id: Size, take craft: Aircraft) {
  proved require id < @fleet.size and craft.is_accounted_for(@now())
  proved require if craft.passage() is some(passage) { @has_room(id, passage) }
  claim @fleet == (old @fleet).with_item_at(id, craft)
  claim @chart == old @chart and @now() == old @now()

  if @fleet[id].passage() is some(passage) { @ledger.add(passage, @chart, -1) }
  if craft.passage() is some(passage) { @ledger.add(passage, @chart, 1) }
  @fleet[id] = craft
}

// Moves on by one tick, at which flights take off and land.
pub fn Schedule.advance(edit self) {
  claim @chart == old @chart and @now() == old @now() + 1
  claim @fleet == (old @fleet).map(craft => craft.at_tick(@now()))

  @ledger.advance()
  @fleet = @fleet.map(craft => craft.at_tick(@ledger.now))
}

// How many aircraft that are already in the air would be in a sector of this chart at a tick.
pub spec fn airborne_in(fleet: [Aircraft], chart: Chart, sector: Sector, tick: Int) -> Int {
  fleet.count(craft => craft is :flying(_) and craft.is_in(chart, sector, tick))
}

// Whether the aircraft that are already in the air would ever overfill a sector of this chart.
pub spec fn overfills(fleet: [Aircraft], chart: Chart, now: Tick) -> Bool {
  any sector: Sector {
    any tick in now..now + horizon {
      airborne_in(fleet, chart, sector, tick) > chart.limit(sector)
    }
  }
}

// Whether a passage would have room if every flight at a gate gave up its booking.
pub fn Schedule.has_room_aloft(self, id: Size, passage: Passage) -> Bool {
  require id < @fleet.size
  claim result
    == (passage.arrival() <= @now() + horizon
      and every tick in max(passage.start, @now())..passage.arrival() {
        spec sector = @chart.owner(passage.fix_at(tick).cell)
        airborne_in(@fleet, @chart, sector, tick) < @chart.limit(sector)
          or @fleet[id].is_in(@chart, sector, tick)
      })

  if passage.arrival() > @now() + horizon { return false }
  for tick in max(passage.start, @now())..passage.arrival() {
    sector = @chart.owner(passage.fix_at(tick).cell)
    if @has_place(id, sector, tick) { continue }
    airborne = @fleet.count(craft => craft is :flying(_) and craft.is_in(@chart, sector, tick))
    if airborne >= @chart.limit(sector) { return false }
  }

  true
}

// Turns a flight onto a passage, and cancels just the bookings that it leaves no room for.
pub fn Schedule.make_way(edit self, id: Size, passage: Passage) {
  proved require id < @fleet.size and @fleet[id] is :flying(_)
  proved require passage.is_under_way(@now()) and @has_room_aloft(id, passage)
  claim @chart == old @chart and @now() == old @now() and @fleet.size == old @fleet.size
  claim @fleet[id] == :flying(passage)
  claim every other, craft in old @fleet {
    other == id or @fleet[other] == craft or @has_crowded_out(other, craft)
  }

  // Nobody loses a booking that keeps out of this flight's way.
  claim every other, craft in old @fleet {
    other == id or @fleet[other] == craft or shares_a_sector(craft, passage, @chart)
  }

  open = @with_only_flights(@chart) else panic("the flights in the air already fit")
  @put_ahead(open, id, :flying(passage))
}

// The schedule as a flight that goes first finds it. Of the flights at the gates, only those that
// are already first still have their bookings.
pub fn Schedule.without_queue(self, is_first: [Bool]) -> Schedule {
  require is_first.size == @fleet.size
  claim result.chart == @chart and result.now() == @now() and result.fleet.size == @fleet.size
  claim every id, craft in @fleet {
    result.fleet[id] == if is_first[id] { craft } else { craft.unbooked() }
  }

  var open = copy self
  for id, craft in @fleet {
    if craft is :booked(airport, _) and not is_first[id] { open.assign(id, :parked(airport)) }
  }

  open
}

// Books a flight ahead of the queue, and cancels just the bookings that it leaves no room for.
pub fn Schedule.let_by(edit self, id: Size, from: Airport, passage: Passage, is_first: [Bool]) {
  proved require id < @fleet.size and is_first.size == @fleet.size
  proved require Aircraft.booked(from, passage).is_accounted_for(@now())
  proved require @without_queue(is_first).has_room(id, passage)
  claim @chart == old @chart and @now() == old @now() and @fleet.size == old @fleet.size
  claim @fleet[id] == :booked(from, passage)
  claim every other, craft in old @fleet {
    if other != id and @fleet[other] != craft {
      not is_first[other]
        and @has_crowded_out(other, craft)
        and shares_a_sector(craft, passage, @chart)
    }
  }

  @put_ahead(@without_queue(is_first), id, :booked(from, passage))
}

// Gives an aircraft a new state ahead of some bookings, which only stay if they still fit. `open`
// is this schedule without them.
fn Schedule.put_ahead(edit self, take open: Schedule, id: Size, newcomer: Aircraft) {
  proved require open.chart == @chart and open.now() == @now() and open.fleet.size == @fleet.size
  proved require every other, craft in @fleet {
    open.fleet[other] == craft or open.fleet[other] == craft.unbooked()
  }

  proved require id < @fleet.size and newcomer.is_accounted_for(@now())
  proved require newcomer.passage() is some(passage) and open.has_room(id, passage)
  claim @chart == old @chart and @now() == old @now() and @fleet.size == old @fleet.size
  claim @fleet[id] == newcomer
  claim every other, craft in old @fleet {
    if other != id and @fleet[other] != craft {
      (old open).fleet[other] != craft
        and @has_crowded_out(other, craft)
        and newcomer.passage() is some(passage)
        and shares_a_sector(craft, passage, @chart)
    }
  }

  open.assign(id, newcomer)
  open.reinstate(@fleet)
  prove every other, craft in @fleet {
    if open.has_crowded_out(other, craft) and newcomer.passage() is some(passage) {
      shares_a_sector(craft, passage, @chart)
    }
  } by {
    if newcomer.passage() is some(passage) { only_the_newcomer_crowds(self, open, passage, other) }
  }

  self = open
}

// Whether an aircraft would ever be in the same sector as this passage, at the same tick.
pub spec fn shares_a_sector(craft: Aircraft, passage: Passage, chart: Chart) -> Bool {
  any tick in passage.start..passage.arrival() {
    craft.is_in(chart, chart.owner(passage.fix_at(tick).cell), tick)
  }
}

// Changes the borders and limits, and returns whether it could. Flights in the air can't be
// recalled, so it's refused if they would overfill a sector. A booking that no longer fits is
// canceled.
pub fn Schedule.redraw(edit self, chart: Chart) -> Bool {
  claim if result { @chart == chart } else { identical(self, old self) }
  claim result == every sector: Sector {
    every tick in @now()..@now() + horizon {
      airborne_in(old @fleet, chart, sector, tick) <= chart.limit(sector)
    }
  }

  claim @now() == old @now() and @fleet.size == old @fleet.size
  claim every id, craft in old @fleet { @fleet[id] == craft or @has_crowded_out(id, craft) }

  var next = @with_only_flights(chart) else return false
  next.reinstate(@fleet)
  self = next
  true
}

// Whether `redraw` would take this chart.
pub fn Schedule.can_redraw(self, chart: Chart) -> Bool {
  claim result == not overfills(@fleet, chart, @now())

  @with_only_flights(chart) is not none
}

// Whether an aircraft that was `craft` has lost its booking, and there's no room to give it back.
pub spec fn Schedule.has_crowded_out(self, id: Size, craft: Aircraft) -> Bool {
  id < @fleet.size
    and craft is :booked(airport, passage)
    and @fleet[id] == :parked(airport)
    and not @has_room(id, passage)
}

// Gives each parked aircraft back its booking in an earlier fleet, if there's still room for it.
fn Schedule.reinstate(edit self, earlier: [Aircraft]) {
  proved require earlier.size == @fleet.size and every id, craft in earlier {
    if craft is :booked(_, _) and @fleet[id] is :parked(_) {
      is_sound(craft, @now()) and @fleet[id] == craft.unbooked()
    }
  }

  claim @chart == old @chart and @now() == old @now() and @fleet.size == earlier.size
  claim every id, craft in earlier {
    if craft is :booked(_, _) and (old @fleet)[id] is :parked(_) {
      @fleet[id] == craft or @has_crowded_out(id, craft)
    } else {
      @fleet[id] == (old @fleet)[id]
    }
  }

  for id, craft in earlier {
    invariant every other, was in earlier {
      if other < id and was is :booked(_, _) and (old @fleet)[other] is :parked(_) {
        @fleet[other] == was or @has_crowded_out(other, was)
      } else {
        @fleet[other] == (old @fleet)[other]
      }
    }

    if craft is :booked(_, passage) and @fleet[id] is :parked(_) and @has_room(id, passage) {
      @assign(id, craft)
    }
  }
}

// This schedule without its bookings, under another chart, unless that would overfill a sector.
fn Schedule.with_only_flights(self, chart: Chart) -> Schedule? {
  claim if result is some(next) {
    next.chart == chart
      and next.now() == @now()
      and next.fleet == @fleet.map(craft => craft.unbooked())
  }

  claim (result is not none) == every sector: Sector {
    every tick in @now()..@now() + horizon {
      airborne_in(@fleet, chart, sector, tick) <= chart.limit(sector)
    }
  }

  var counts = Ledger.new(@now())
  for id, craft in @fleet {
    invariant counts.now == @now()
    invariant every sector: Sector {
      every tick in @now()..@now() + horizon {
        counts.count(sector, tick) == airborne_in(@fleet[..id], chart, sector, tick)
      }
    }

    if craft is :flying(passage) { counts.add(passage, chart, 1) }
  }

  if not counts.is_within_limits(chart) { return none }
  Schedule { chart, fleet: @fleet.map(craft => craft.unbooked()), ledger: counts }
}
