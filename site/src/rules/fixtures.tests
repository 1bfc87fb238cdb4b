// Small worlds for the rules' tests.
import shading { Vec2 }
import ./airports { Airport }
import ./chart { Chart, Limit, Sector, sector_count }
import ./forecast { Forecast }
import ./grid { Cell }
import ./route { Fix, Passage, Route, gate_of }

// A route of straight legs, from a place through each of `turns` to an airport.
pub fn route_from(start: Fix, turns: [Vec2], to: Airport) -> Frozen<Route> {
  var fixes: List<Fix> = [start], at = start.place()
  for goal in turns + [to.place()] {
    while (goal - at).length() > route.stride {
      at += (goal - at).normalize_or_zero() * route.stride
      fixes.push(Fix.at(at))
    }
  }

  fixes.push(gate_of(to))
  Frozen.of(Route.through(fixes, to) else panic("the route is too long"))
}

pub fn straight(from: Airport, to: Airport) -> Frozen<Route> { route_from(gate_of(from), [], to) }

// The whole sky is one sector, the Alps.
pub fn one_sector(limit: Limit) -> Chart {
  Chart {
    owners: List.filled(grid.cell_count, Sector.alps),
    limits: List.filled(sector_count, limit),
  }
}

// Ash around a place for the first few periods, and clear skies everywhere else.
pub fn ash_over(at: Vec2, radius: F32, periods: Int = forecast.period_count) -> Forecast {
  var ash = Forecast.clear(0)
  for period in 0..periods {
    grid.each_cell_near(at, radius, cell => ash.close(cell, period))
  }

  ash
}

// Ash over each of the cells that pass a test, for as long as the forecast lasts.
pub fn ash_where(is_covered: fn(Cell) -> Bool) -> Forecast {
  var ash = Forecast.clear(0)
  for cell in 0..grid.cell_count {
    if not is_covered(cell) { continue }
    for period in 0..forecast.period_count { ash.close(cell, period) }
  }

  ash
}

// A wall of ash that runs north and south through Munich, with one gap 700 km to the north.
pub fn wall_with_a_gap() -> Forecast {
  ash_where(cell => {
    at = grid.center(cell) - Airport.munich.place()
    at.x.abs() < 120 and (at.y + 700).abs() > 140
  })
}
