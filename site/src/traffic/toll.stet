// The delay of one tick or of several, and the flights that didn't get where they were going.
import ./cause { Cause }

// `delays` has the ticks that were lost to each cause that has any.
pub data Toll { delays: Map<Cause, Int> = Map(), called_off: Int = 0, landed_elsewhere: Int = 0 }

pub fn Toll.total(self) -> Int { @delays.values().sum() }

pub fn Toll.due_to(self, cause: Cause) -> Int { @delays.get(cause) else 0 }

pub fn Toll.charge(edit self, cause: Cause, ticks: Int) { @delays.get_or_insert(cause, 0) += ticks }

pub fn Toll.add(edit self, other: Toll) {
  for cause, ticks in other.delays { @charge(cause, ticks) }
  @called_off += other.called_off
  @landed_elsewhere += other.landed_elsewhere
}

// The largest comes first, and a tie goes by name.
pub fn Toll.ranking(self) -> List<(Cause, Int)> {
  @delays
    .map((cause, ticks) => (cause, ticks))
    .sorted_by(((cause, ticks)) => (-ticks, cause.title()))
}

test "causes are ranked from the largest, and then by name" {
  var toll = Toll {}
  for cause in [Cause.waiting, :ash, :sector(:spain), :detours, :sector(:alps), :sector(:spain)] {
    toll.charge(cause, 3)
  }

  expect toll.ranking().map(((cause, ticks)) => "{cause.title()} {ticks}")
    == ["Spain 6", "Alps 3", "Ash 3", "Detours 3", "Waiting to ask again 3"]
  expect toll.total() == 18
}
