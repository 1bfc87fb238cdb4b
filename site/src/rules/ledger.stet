// How many aircraft are booked into each sector, at each tick from now to the horizon.
import ./chart { Chart, Sector, sector_count }
import ./route { Passage, Tick }

// Nothing is booked further ahead than this many ticks, which is six hours.
pub const horizon = 180

type Row = List<Int> where it.size == sector_count

pub type Ledger { pub readonly now: Tick, rows: List<Row> }
  claim @rows.size == horizon

pub fn Ledger.new(now: Tick) -> Ledger {
  claim result.now == now
  claim every sector: Sector {
    every tick in now..now + horizon { result.count(sector, tick) == 0 }
  }

  Ledger { now, rows: List.filled(horizon, List.filled(sector_count, 0)) }
}

pub fn Ledger.count(self, sector: Sector, tick: Int) -> Int {
  require @now <= tick < @now + horizon

  @rows[tick - @now][Int(sector)]
}

// Adds `change` to the count of each sector, for the ticks that the passage has yet to spend there.
pub fn Ledger.add(edit self, passage: Passage, chart: Chart, change: Int) {
  require passage.arrival() <= @now + horizon
  claim @now == old @now
  claim every sector: Sector {
    every tick in @now..@now + horizon {
      @count(sector, tick)
        == (old self).count(sector, tick)
          + (if passage.is_in(chart, sector, tick) { change } else { 0 })
    }
  }

  for tick in max(passage.start, @now)..passage.arrival() {
    @rows[tick - @now][Int(chart.owner(passage.fix_at(tick).cell))] += change
  }
}

// Forgets the present tick, and opens an empty one at the horizon.
pub fn Ledger.advance(edit self) {
  claim @now == old @now + 1
  claim every sector: Sector {
    every tick in @now..@now + horizon - 1 {
      @count(sector, tick) == (old self).count(sector, tick)
    }
  }

  claim every sector: Sector { @count(sector, @now + horizon - 1) == 0 }

  @rows.remove_range(0, 1)
  @rows.push(List.filled(sector_count, 0))
  @now += 1
}

pub fn Ledger.is_within_limits(self, chart: Chart) -> Bool {
  claim result == every sector: Sector {
    every tick in @now..@now + horizon { @count(sector, tick) <= chart.limit(sector) }
  }

  for sector in Sector.all {
    for tick in @now..@now + horizon {
      if @count(sector, tick) > chart.limit(sector) { return false }
    }
  }

  true
}
