// The ash, as round puffs that drift, spread and settle. They change course once in each of the
// forecast's periods. A time called `since` is in ticks from the start of the present period.
import math { tau }
import shading { Vec2, direction, mix, random, saturate, sqrt }
import ../rules/forecast { Forecast, period_count, period_ticks }
import ../rules/grid
import ../rules/route { Tick }
import ./volcano { Volcano }
import ./wind

// `at` and `age` are as of the start of the period. `seed` is from 0 to 1, and makes each puff
// different. Its radius grows from `first_radius` to `full_radius`.
pub data Puff {
  at: Vec2,
  velocity: Vec2,
  age: F32,
  life: F32,
  first_radius: F32,
  full_radius: F32,
  seed: F32,
}

const spreading_ticks: F32 = 190
const settling_ticks: F32 = 60

pub fn Puff.place(self, since: F32) -> Vec2 { @at + @velocity * since }

pub fn Puff.radius(self, since: F32) -> F32 {
  age = @age + since
  mix(@first_radius, @full_radius, sqrt(saturate(age / spreading_ticks)))
    * sqrt(saturate((@life - age) / settling_ticks))
}

// Each puff strays a little from the wind in its own direction, so that the plume widens.
fn Puff.follow_wind(edit self, tick: Tick) {
  @velocity = wind.at(@at, tick) + direction(@seed * tau) * 0.45
}

// `first` is the tick at which the present period began.
pub type Plume {
  pub readonly first: Tick = 0,
  pub readonly puffs: List<Puff> = [],
  pub readonly erupting: List<Volcano>,
}

pub fn Plume.new(take erupting: List<Volcano>) -> Plume { Plume { erupting } }

// A volcano erupts in bursts, and the pauses leave gaps in its plume for flights to slip through.
const cycle_periods = 30
const burst_periods = 16

// Moves on to the next period.
pub fn Plume.advance(edit self) {
  @first += period_ticks
  for edit puff in @puffs {
    puff.at = puff.place(period_ticks)
    puff.age += period_ticks
    puff.follow_wind(@first)
  }

  @puffs.retain(puff => puff.age < puff.life)
  period = @first / period_ticks
  if period % cycle_periods >= burst_periods { return }
  for volcano in copy @erupting { @erupt(volcano, period * 8 + Int(volcano) * 2) }
}

fn Plume.erupt(edit self, volcano: Volcano, seed: Int) {
  for k in seed..seed + 2 {
    var puff = Puff {
      at: volcano.place(),
      velocity: Vec2.zero(),
      age: 0,
      life: 350 + random(k * 3) * 80,
      first_radius: 4,
      full_radius: 95 + random(k * 3 + 1) * 75,
      seed: random(k * 3 + 2),
    }

    puff.follow_wind(@first)
    @puffs.push(puff)
  }
}

// A cell is closed if ash could touch any part of it, so this reaches from a cell's center to its
// corners, and as far again as a puff drifts in half a period.
const safety_margin: F32 = grid.spacing * 0.58 + (wind.speed + 0.5) * period_ticks / 2

// Runs a copy of the plume ahead, and notes the cells that it passes over.
pub fn Plume.forecast(self) -> Forecast {
  var future = copy self, ash = Forecast.clear(@first)
  for period in 0..period_count {
    for puff in future.puffs {
      radius = max(puff.radius(0), puff.radius(period_ticks)) + safety_margin
      grid.each_cell_near(puff.place(period_ticks / 2), radius, cell => ash.close(cell, period))
    }

    future.advance()
  }

  ash
}
