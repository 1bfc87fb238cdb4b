// Routes through the sky. Time is counted in ticks, and a route says where an aircraft is at each
// one. It's all in whole numbers, so that the rules about it can be proved.
import shading { Vec2, round, vec2 }
import ./airports { Airport }
import ./chart { Chart, Sector }
import ./grid { Cell }

// The clock could run for thousands of years before it reached this limit.
pub type Tick = Int where 0 <= it <= 1_000_000_000_000

pub const minutes_per_tick = 2

// An aircraft flies this many kilometers in a tick, which is well under the width of a cell.
pub const stride: F32 = 28

// This is a stride in meters, with a little to spare for rounding.
const longest_stride = 28_100

pub fn ticks_to_fly(kilometers: F32) -> Int { (kilometers / stride).to_int_clamped(0, 999) }

pub const most_fixes = 130

type Meters = Int where 0 <= it <= 6_000_000

// A point of the sky, and the cell that it's in.
pub type Fix { pub readonly x: Meters, pub readonly y: Meters, pub readonly cell: Cell }

// Beyond the edge of the sky, this is the nearest point on that edge.
pub fn Fix.at(place: Vec2) -> Fix {
  inside = place.max(Vec2.zero()).min(grid.size)
  (x, y) = (to_meters(inside.x), to_meters(inside.y))

  // Rounding may have moved it across a cell's side.
  Fix { x, y, cell: grid.cell_at(place_of(x, y)) }
}

fn to_meters(kilometers: F32) -> Meters { round(kilometers * 1000).to_int_clamped(0, 6_000_000) }

fn place_of(x: Meters, y: Meters) -> Vec2 { vec2(F32(x), F32(y)) / 1000 }

pub fn Fix.place(self) -> Vec2 { place_of(@x, @y) }

pub fn Fix.is_within_a_stride_of(self, other: Fix) -> Bool {
  (east, south) = (Int(@x) - other.x, Int(@y) - other.y)
  east * east + south * south <= longest_stride * longest_stride
}

const gates: List<Fix> = Airport.all.map(airport => Fix.at(airport.place()))

pub fn gate_of(airport: Airport) -> Fix { gates[Int(airport)] }

pub type Route { pub readonly fixes: List<Fix>, pub readonly to: Airport }
  where 2 <= fixes.size <= most_fixes
  // A route has no gaps, and ends at a gate.
  claim every i in 1..@fixes.size { @fixes[i].is_within_a_stride_of(@fixes[i - 1]) }
  claim @fixes[@fixes.size - 1] == gate_of(@to)

// Returns none unless an aircraft could fly through these fixes and land at `to`.
pub fn Route.through(take fixes: List<Fix>, to: Airport) -> Route? {
  claim if result is some(route) { route.fixes == old fixes and route.to == to }

  if not (2 <= fixes.size <= most_fixes) or fixes[fixes.size - 1] != gate_of(to) { return none }
  for i in 1..fixes.size {
    if not fixes[i].is_within_a_stride_of(fixes[i - 1]) { return none }
  }

  Route { fixes, to }
}

// A route at a time. The aircraft is at the route's first fix at the tick `start`.
pub data Passage { route: Frozen<Route>, start: Size }

// The first tick at which the aircraft is at its new gate.
pub fn Passage.arrival(self) -> Int { @start + @route.fixes.size }

pub fn Passage.is_under_way(self, tick: Int) -> Bool { @start <= tick < @arrival() }

pub fn Passage.fix_at(self, tick: Int) -> Fix {
  require @is_under_way(tick)

  @route.fixes[tick - @start]
}

pub fn Passage.is_in(self, chart: Chart, sector: Sector, tick: Int) -> Bool {
  @is_under_way(tick) and chart.owner(@fix_at(tick).cell) == sector
}
