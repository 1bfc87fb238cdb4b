// What an aircraft can be doing. In each case it has a place, either at a gate or in the air.
import ./airports { Airport }
import ./chart { Chart, Sector }
import ./route { Fix, Passage, gate_of }

// A booked aircraft waits at its gate until its passage starts.
pub type Aircraft = parked(Airport) | booked(Airport, Passage) | flying(Passage)

pub fn Aircraft.passage(self) -> read Passage? {
  match self {
    :parked(_) => none
    :booked(_, passage) | :flying(passage) => passage
  }
}

// Whether its state suits the time: a passage that's booked hasn't begun and leaves from the
// aircraft's own gate, and one that's being flown has begun and hasn't ended.
pub fn Aircraft.is_accounted_for(self, now: Int) -> Bool {
  match self {
    :parked(_) => true
    :booked(airport, passage) => {
      now < passage.start and passage.route.fixes[0] == gate_of(airport)
    }
    :flying(passage) => passage.is_under_way(now)
  }
}

pub fn Aircraft.fix(self, now: Int) -> Fix {
  require @is_accounted_for(now)

  match self {
    :parked(airport) | :booked(airport, _) => gate_of(airport)
    :flying(passage) => passage.fix_at(now)
  }
}

// Whether it is, or is booked to be, in the air in this sector at this tick.
pub fn Aircraft.is_in(self, chart: Chart, sector: Sector, tick: Int) -> Bool {
  @passage() is some(passage) and passage.is_in(chart, sector, tick)
}

// What the aircraft is doing once the clock has moved on to `tick`.
pub fn Aircraft.at_tick(self, tick: Int) -> Aircraft {
  match self {
    :booked(_, passage) if passage.start == tick => :flying(passage)
    :flying(passage) if passage.arrival() == tick => :parked(passage.route.to)
    else => self
  }
}

// The aircraft as it would be if its booking were canceled. A flight in the air can't be.
pub fn Aircraft.unbooked(self) -> Aircraft {
  if self is :booked(airport, _) { :parked(airport) } else { self }
}
