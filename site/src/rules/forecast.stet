// Which cells are expected to have ash in them, and when.
import ./grid { Cell }
import ./route { Passage, Tick, gate_of }

// The forecast is for this many periods, each of several ticks.
pub const period_count = 32
pub const period_ticks = 6

pub type Period = Int where 0 <= it < period_count

// Each cell has a bit for each period, from the one that begins at the tick `first`.
pub type Forecast { pub readonly first: Tick, pub readonly closed: List<u32> }
  where closed.size == grid.cell_count

// A forecast of clear skies, which starts with the period that `now` is in.
pub fn Forecast.clear(now: Tick) -> Forecast {
  claim every cell: Cell {
    every tick: Tick {
      result.has_ash(cell, tick)
        == not (0 <= tick / period_ticks - now / period_ticks < period_count)
    }
  }

  Forecast { first: now - now % period_ticks, closed: List.filled(grid.cell_count, 0) }
}

pub fn Forecast.close(edit self, cell: Cell, period: Period) {
  // It closes that cell for the whole of that period, and changes nothing else.
  spec begins = (old @first) + period * period_ticks
  claim @first == old @first
  claim every other: Cell {
    every tick: Tick {
      @has_ash(other, tick)
        == ((old self).has_ash(other, tick)
          or (other == cell and begins <= tick < begins + period_ticks))
    }
  }

  @closed[cell] |= u32(1) << period
}

// The same forecast, with each closed cell's neighbors closed too.
pub fn Forecast.widened(self) -> Forecast {
  var wider = copy self
  grid.each_side((a, b) => {
    wider.closed[a] |= @closed[b]
    wider.closed[b] |= @closed[a]
  })

  wider
}

// Whether it has clear sky anywhere, at a time when an earlier forecast had ash there.
pub fn Forecast.opens_sky_since(self, earlier: Forecast) -> Bool {
  lag = (@first - earlier.first) / period_ticks
  if not (0 <= lag < period_count) { return false }
  for cell in 0..grid.cell_count {
    if ((earlier.closed[cell] >> lag) & ~@closed[cell]) != 0 { return true }
  }

  false
}

// A time that the forecast doesn't reach counts as ash, so that nobody is cleared into the unknown.
pub fn Forecast.has_ash(self, cell: Cell, tick: Int) -> Bool {
  if not (@first <= tick < @first + period_count * period_ticks) { return true }
  ((@closed[cell] >> ((tick - @first) / period_ticks)) & 1) == 1
}

// Whether a passage stays out of the ash from takeoff to landing.
pub fn Forecast.clears(self, passage: Passage) -> Bool {
  claim result == every i, fix in passage.route.fixes { not @has_ash(fix.cell, passage.start + i) }

  for i, fix in passage.route.fixes {
    if @has_ash(fix.cell, passage.start + i) { return false }
  }

  true
}

// How many ticks a passage has yet to spend in ash.
pub fn Forecast.exposure(self, passage: Passage, now: Tick) -> Int {
  claim result == range_list(0, passage.route.fixes.size).count(i => @is_exposed(passage, i, now))

  // It's 0 just when the rest of the way is clear.
  claim (result == 0) == every i, fix in passage.route.fixes {
    passage.start + i < now or not @has_ash(fix.cell, passage.start + i)
  }

  var ticks = 0
  for i in 0..passage.route.fixes.size {
    if @is_exposed(passage, i, now) { ticks += 1 }
  }

  ticks
}

// Whether a passage will run into ash, or land in it. Ash that it's just flying out of doesn't
// count.
pub fn Forecast.blocks(self, passage: Passage, now: Tick) -> Bool {
  claim if passage.is_under_way(now) {
    result
      == (@has_ash(gate_of(passage.route.to).cell, passage.arrival() - 1)
        or any tick in now + 1..passage.arrival() { @is_entered(passage, tick) })
  }

  var was_in_ash = true
  for tick in max(now, passage.start)..passage.arrival() {
    invariant if passage.is_under_way(now) {
      was_in_ash == (tick == now or @has_ash(passage.fix_at(tick - 1).cell, tick - 1))
        and every earlier in now + 1..tick { not @is_entered(passage, earlier) }
    }

    is_in_ash = @has_ash(passage.fix_at(tick).cell, tick)
    if is_in_ash and not was_in_ash { return true }
    was_in_ash = is_in_ash
  }

  was_in_ash
}

// Whether a passage goes from clear air into ash at this tick.
spec fn Forecast.is_entered(self, passage: Passage, tick: Int) -> Bool {
  passage.start < tick < passage.arrival()
    and @has_ash(passage.fix_at(tick).cell, tick)
    and not @has_ash(passage.fix_at(tick - 1).cell, tick - 1)
}

// Less time in ash always counts for more than an earlier arrival.
pub fn Forecast.prefers(self, passage: Passage, rival: Passage, now: Tick) -> Bool {
  claim if @exposure(passage, now) == @exposure(rival, now) {
    result == (passage.start + passage.route.fixes.size < rival.start + rival.route.fixes.size)
  } else {
    result == (@exposure(passage, now) < @exposure(rival, now))
  }

  (ash, rival_ash) = (@exposure(passage, now), @exposure(rival, now))
  ash < rival_ash or (ash == rival_ash and passage.arrival() < rival.arrival())
}

fn Forecast.is_exposed(self, passage: Passage, i: Size, now: Tick) -> Bool {
  require i < passage.route.fixes.size

  passage.start + i >= now and @has_ash(passage.route.fixes[i].cell, passage.start + i)
}

test "ash closes one cell for the whole of one period" {
  var forecast = Forecast.clear(62)
  forecast.close(100, 2)
  expect [71, 72, 77, 78].map(tick => forecast.has_ash(100, tick)) == [false, true, true, false]
  expect not forecast.has_ash(101, 72)
}

test "a time that isn't forecast counts as ash" {
  forecast = Forecast.clear(62)
  expect [59, 60, 251, 252].map(tick => forecast.has_ash(0, tick)) == [true, false, false, true]
}

test "widening closes a cell's six neighbors, for the same period" {
  var forecast = Forecast.clear(0)
  forecast.close(100, 2)
  wider = forecast.widened()
  expect [20, 21, 99, 100, 101, 180, 181].all(cell => wider.has_ash(cell, 12))
  expect wider.closed.sum(bits => Int(bits.count_ones())) == 7
}

test "the sky opens when ash is taken out of the forecast, and not as time passes or ash is added" {
  var earlier = Forecast.clear(0), later = Forecast.clear(6)
  for period in [0, 3] { earlier.close(100, period) }
  later.close(100, 3)
  expect later.opens_sky_since(earlier)
  later.close(100, 2)
  expect not later.opens_sky_since(earlier) and not earlier.opens_sky_since(earlier)
}
