// What an airline knows of one aircraft's next or present flight.
import ../rules/aircraft { Aircraft }
import ../rules/airports { Airport }
import ../rules/route { Passage, Route, Tick }
import ./timetable { Leg }

pub type Manner = direct | detour | diverted

// Why a flight is due a new plan. The most urgent comes first.
pub type Need = ash_ahead | lost_booking | diverted | routine

// When a route could be flown, or else what rules it out for as long as a flight can book ahead.
pub type Slot = at(Size) | ash | full

// A route that a flight considered.
pub data Option { route: Frozen<Route>, slot: Slot, is_direct: Bool }

pub fn Option.arrival(self) -> Int? {
  if @slot is :at(start) { start + @route.fixes.size } else { none }
}

// `ready` is the tick at which it was meant to take off, and `next_look` is when the dispatcher
// should next think about it. `lane` is how far its own idea of a straight line bulges, so that
// flights between the same cities don't all leave the same trail. It's threatened if it's in the
// air, and the forecast has put ash in its way. `options` are what it considered at the
// tick `asked`, and are only kept for the viewer. If the viewer has sent it first, `gave_way` is
// how many flights gave up their bookings for it.
pub data Flight {
  from: Airport,
  to: Airport,
  ready: Int,
  next_look: Int,
  lane: F32,
  leg: Leg = Leg {},
  manner: Manner = :direct,
  is_threatened: Bool = false,
  options: List<Option> = [],
  asked: Tick = 0,
  gave_way: Size? = none,
}

// Whether a flight that's still at its gate should have left by now.
pub fn Flight.is_late(self, now: Tick) -> Bool { now > @ready }

// Whether it's at its gate, and is late or has booked a late takeoff.
pub fn Flight.is_held(self, craft: Aircraft, now: Tick) -> Bool {
  match craft {
    :parked(_) => @is_late(now)
    :booked(_, passage) => @is_late(now) or passage.start > @ready
    :flying(_) => false
  }
}

// A flight that was sent first stays so until it takes off or loses its booking.
pub fn Flight.is_first(self, craft: Aircraft) -> Bool {
  @gave_way is not none and craft is :booked(_, _)
}

// Its destination, and the alternate that this passage leads to if it's been diverted.
pub fn Flight.airports_on(self, passage: Passage) -> List<Airport> {
  if passage.route.to == @to { [@to] } else { [@to, passage.route.to] }
}

// A flight is always booked if one of its options has a slot, so this holds from when its booking
// is canceled, by whatever cause, until it next asks.
pub fn Flight.has_lost_its_booking(self, craft: Aircraft) -> Bool {
  craft is :parked(_) and @options.any(option => option.slot is :at(_))
}
