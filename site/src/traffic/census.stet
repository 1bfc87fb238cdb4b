// A count of where the aircraft are at one tick, for the picture and the page.
import shading { Vec2, vec2 }
import ../rules/airports { Airport }
import ../rules/chart { Chart, Sector, sector_count }
import ../rules/grid
import ../rules/route { Tick, gate_of }
import ../weather/volcano { Volcano }
import ./dispatcher { Dispatcher }

// The aircraft at one airport's gates. Those that are `held` should have left by now.
pub data Apron { airport: Airport, is_closed: Bool, held: Size = 0, boarding: Size = 0 }

// The aircraft in the air in one sector. It has no `middle` if it has lost all of its cells.
pub data Load { sector: Sector, count: Int, limit: Int, is_draining: Bool, middle: Vec2? }

pub data Census {
  now: Tick,
  aprons: List<Apron>,
  loads: List<Load>,
  direct: Size = 0,
  detouring: Size = 0,
  diverted: Size = 0,
}

pub fn Census.of(dispatcher: Dispatcher) -> Census {
  now = dispatcher.now()
  aprons = Airport.all.map(airport => Apron {
    airport,
    is_closed: dispatcher.airspace.forecast.has_ash(gate_of(airport).cell, now),
  })

  (chart, ledger) = (dispatcher.airspace.schedule.chart, dispatcher.airspace.schedule.ledger)
  middles = middles_of(chart)
  loads = Sector.all.map(sector => Load {
    sector,
    count: ledger.count(sector, now),
    limit: chart.limit(sector),
    is_draining: dispatcher.handover.draining.has(sector),
    middle: middles[Int(sector)],
  })

  var census = Census { now, aprons, loads }
  for id, craft in dispatcher.fleet() {
    flight = dispatcher.flights[id]
    match craft {
      :parked(airport) | :booked(airport, _) => {
        edit apron = census.aprons[Int(airport)]
        if flight.is_held(craft, now) { apron.held += 1 } else { apron.boarding += 1 }
      }
      :flying(_) => match flight.manner {
        :direct => census.direct += 1
        :detour => census.detouring += 1
        :diverted => census.diverted += 1
      }
    }
  }

  census
}

pub fn Census.held(self) -> Int { @aprons.sum(apron => apron.held) }

pub fn Census.boarding(self) -> Int { @aprons.sum(apron => apron.boarding) }

// For each sector, one of its cells that's near its center and, if it can be, clear of the
// airports, their names and the volcanoes.
fn middles_of(chart: Chart) -> List<Vec2?> {
  var sums = List.filled(sector_count, Vec2.zero()), sizes = List.filled(sector_count, F32(0))
  for cell in 0..grid.cell_count {
    sums[Int(chart.owner(cell))] += grid.center(cell)
    sizes[Int(chart.owner(cell))] += 1
  }

  var clutter = List.filled(grid.cell_count, F32(0))
  for place in Airport.all.map(airport => airport.place())
      + Volcano.all.map(volcano => volcano.place()) {
    grid.each_cell_near(place + vec2(0, 30), 190, cell => clutter[cell] = 1000)
  }

  var middles = List<Vec2?>.filled(sector_count, none), best = List.filled(sector_count, F32(1e9))
  for cell in 0..grid.cell_count {
    k = Int(chart.owner(cell))
    cost = (grid.center(cell) - sums[k] / sizes[k]).length() + clutter[cell]
    if cost < best[k] { (best[k], middles[k]) = (cost, grid.center(cell)) }
  }

  middles
}
