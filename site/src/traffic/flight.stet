// What an airline knows of one aircraft's next or present flight.
import ../rules/aircraft { Aircraft }
import ../rules/airports { Airport }
import ../rules/route { Passage, Route, Tick }

// Which of an aircraft's flights this is: how often it has landed, and how many flights have been
// called off since.
pub data Leg { landings: Int = 0, call_offs: Int = 0 }

pub fn Leg.after_landing(self) -> Leg { Leg { landings: @landings + 1 } }

pub fn Leg.after_call_off(self) -> Leg { Leg { ..self, call_offs: @call_offs + 1 } }

pub type Manner = direct | detour | diverted

// Why a flight is due a new plan. The most urgent comes first.
pub type Need = ash_ahead | lost_booking | diverted | routine

// When a route could be flown, or else what rules it out for as long as a flight can book ahead.
pub type Slot = at(Size) | ash | full

// A route that a flight considered.
pub data Option { route: Frozen<Route>, slot: Slot, is_direct: Bool }

pub fn Option.arrival(self) -> Int? {
  if @slot is :at(start) { start + @route.fixes.size } else { none }
}

// What a flight got the last time that it asked for a departure. A booking can be canceled without
// a word to the flight, so only its aircraft can say whether it still has one.
pub type Grant = nothing | booking | first(gave_way: Size)

pub data Flight {
  from: Airport,
  to: Airport,
  // The tick at which it's due out.
  ready: Int,
  // When the dispatcher should next think about it.
  next_look: Int,
  // How far its own idea of a straight line bulges, so that flights between the same cities don't
  // all leave the same trail.
  lane: F32,
  leg: Leg = Leg {},
  manner: Manner = :direct,
  // Whether it's in the air, and the forecast has put ash in its way.
  is_threatened: Bool = false,
  // When it last asked for a departure, and what it got.
  asked: Tick = 0,
  granted: Grant = :nothing,
  // The routes that it weighed then, until it turns in the air. Its card and the map show them, Go
  // first weighs them again, and while it has no booking they decide the cause of its delay.
  options: List<Option> = [],
}

// Whether it's still at its gate, though the tick at which it was due out has passed. These are the
// flights that the map, the counts, the boards and the sectors' cards show as held.
pub fn Flight.is_held(self, craft: Aircraft, now: Tick) -> Bool {
  craft is not :flying(_) and now > @ready
}

// Whether it's held, or has booked a takeoff after it's due out. Such a flight's card gives a
// cause, and it can be sent first.
pub fn Flight.will_leave_late(self, craft: Aircraft, now: Tick) -> Bool {
  @is_held(craft, now) or (craft is :booked(_, passage) and passage.start > @ready)
}

// A flight that was sent first stays so until it takes off or loses its booking.
pub fn Flight.is_first(self, craft: Aircraft) -> Bool {
  @granted is :first(_) and craft is :booked(_, _)
}

// Its destination, and the alternate that this passage leads to if it's been diverted.
pub fn Flight.airports_on(self, passage: Passage) -> List<Airport> {
  if passage.route.to == @to { [@to] } else { [@to, passage.route.to] }
}

// This holds from when its booking is canceled, by whatever cause, until it next asks.
pub fn Flight.has_lost_its_booking(self, craft: Aircraft) -> Bool {
  craft is :parked(_) and @granted != :nothing
}
