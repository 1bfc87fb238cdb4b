// The delay of one tick or of several, and the flights that didn't get where they were going.
import ./cause { Cause }

// `delays` has the ticks that were lost to each cause that has any.
pub data Toll { delays: Map<Cause, Int> = Map(), called_off: Int = 0, landed_elsewhere: Int = 0 }

// The toll of one tick, given each flight's cause if it lost that tick.
pub fn Toll.of(causes: [Cause?]) -> Toll {
  claim result.is_made_of(causes)

  var toll = Toll {}
  for k, loss in causes {
    invariant toll.is_made_of(causes[..k])

    if loss is some(cause) { toll.charge(cause, 1) }
  }

  toll
}

// Whether each loss is charged once, to its own cause, and nothing else is.
pub spec fn Toll.is_made_of(self, causes: [Cause?]) -> Bool {
  @sum() == causes.count(loss => loss is not none)
    and every cause: Cause { @due_to(cause) == causes.count(loss => loss == some(cause)) }
}

// The total, for claims, whose sums can't overflow.
pub spec fn Toll.sum(self) -> Int { @delays.values().sum() }

pub fn Toll.total(self) -> Int {
  claim result == @sum()

  @delays.values().sum()
}

pub fn Toll.due_to(self, cause: Cause) -> Int { @delays.get(cause) else 0 }

pub fn Toll.charge(edit self, cause: Cause, ticks: Int) {
  claim @sum() == old @sum() + ticks
  claim every other: Cause {
    @due_to(other) == (old self).due_to(other) + (if other == cause { ticks } else { 0 })
  }

  @delays.get_or_insert(cause, 0) += ticks
}

pub fn Toll.add(edit self, other: Toll) {
  claim @sum() == old @sum() + other.sum()
  claim every cause: Cause {
    @due_to(cause) == (old self).due_to(cause) + other.due_to(cause)
  }

  for cause, ticks in other.delays {
    invariant every each: Cause {
      @due_to(each) + (_rest.get(each) else 0) == (old self).due_to(each) + other.due_to(each)
    }

    @charge(cause, ticks)
  }

  @called_off += other.called_off
  @landed_elsewhere += other.landed_elsewhere
}

// The largest comes first, and a tie goes by name.
pub fn Toll.ranking(self) -> List<(Cause, Int)> {
  // The causes that are listed add up to the total, and each has its own delay.
  claim result.sum(row => row.1) == @sum()
  claim every row in result { row.1 == @due_to(row.0) }
  claim every k in 1..result.size { result[k - 1].1 >= result[k].1 }

  @delays
    .map((cause, ticks) => (cause, ticks))
    .sorted_by(((cause, ticks)) => (-ticks, cause.title()))
}

test "causes are ranked from the largest, and then by name" {
  var toll = Toll {}
  for cause in [Cause.waiting, :ash, :sector(:spain), :detours, :sector(:alps), :sector(:spain)] {
    toll.charge(cause, 3)
  }

  expect toll.ranking().map(((cause, ticks)) => "{cause.title()} {ticks}")
    == ["Spain 6", "Alps 3", "Ash 3", "Detours 3", "Waiting to ask again 3"]
  expect toll.total() == 18
}
