// The ash, as round puffs that drift, spread and settle. They change course once in each of the
// forecast's periods. A time called `since` is in ticks from the start of the present period.
import math { tau }
import shading { Vec2, direction, mix, random, saturate, smoothstep, sqrt }
import ../brush { each_dab }
import ../rules/forecast { Forecast, period_count, period_ticks }
import ../rules/grid
import ../rules/route { Tick }
import ./volcano { Volcano }
import ./wind

// `at` and `age` are as of the start of the period. `seed` is from 0 to 1, and makes each puff
// different. Its radius grows from `first_radius` to `full_radius`. It's wet while the stroke that
// painted it goes on, so that a stroke doesn't drag its own ash along.
pub data Puff {
  at: Vec2,
  velocity: Vec2,
  age: F32,
  life: F32,
  first_radius: F32,
  full_radius: F32,
  seed: F32,
  is_wet: Bool = false,
}

const spreading_ticks: F32 = 190
const settling_ticks: F32 = 60

pub fn Puff.place(self, since: F32) -> Vec2 { @at + @velocity * since }

pub fn Puff.radius(self, since: F32) -> F32 {
  age = @age + since
  mix(@first_radius, @full_radius, sqrt(saturate(age / spreading_ticks)))
    * sqrt(saturate((@life - age) / settling_ticks))
}

// Each puff strays a little from the wind in its own direction, so that the plume widens.
fn Puff.follow_wind(edit self, tick: Tick) {
  @velocity = wind.at(@at, tick) + direction(@seed * tau) * 0.45
}

// `periods` is how long it has been going on.
pub data Eruption { volcano: Volcano, periods: Int = 0 }

// `first` is the tick at which the present period began.
pub type Plume {
  pub readonly first: Tick = 0,
  pub readonly puffs: List<Puff> = [],
  pub readonly eruptions: List<Eruption>,
}
  claim @first % period_ticks == 0
  claim every method except [advance] { @first == old @first }

pub fn Plume.new(volcano: Volcano) -> Plume { Plume { eruptions: [Eruption { volcano }] } }

pub fn Plume.is_erupting(self, volcano: Volcano) -> Bool {
  @eruptions.any(eruption => eruption.volcano == volcano)
}

// A volcano erupts in bursts, and the pauses leave gaps in its plume for flights to slip through.
const cycle_periods = 30
const burst_periods = 16

// Moves on to the next period.
pub fn Plume.advance(edit self) {
  claim @first == old @first + period_ticks

  @first += period_ticks
  for edit puff in @puffs {
    puff.at = puff.place(period_ticks)
    puff.age += period_ticks
    puff.follow_wind(@first)
  }

  @puffs.retain(puff => puff.age < puff.life)
  for edit eruption in @eruptions { eruption.periods += 1 }
  for Eruption { volcano, periods } in copy @eruptions {
    if periods % cycle_periods < burst_periods { @erupt(volcano, periods * 8 + Int(volcano) * 2) }
  }
}

fn Plume.erupt(edit self, volcano: Volcano, seed: Int) {
  for k in seed..seed + 2 {
    var puff = Puff {
      at: volcano.place(),
      velocity: Vec2.zero(),
      age: 0,
      life: 350 + random(k * 3) * 80,
      first_radius: 4,
      full_radius: 95 + random(k * 3 + 1) * 75,
      seed: random(k * 3 + 2),
    }

    puff.follow_wind(@first)
    @puffs.push(puff)
  }
}

// ## The viewer's hand

// In kilometers.
pub const brush_radius: F32 = 170

// Past this many puffs, painting another removes the one that has been there longest.
pub const most_puffs = 420

// Drags the ash that's under a stroke, which lags behind and so stretches into a smear. Where there
// is none to drag, the stroke leaves new ash.
pub fn Plume.smear(edit self, from: Vec2, to: Vec2, since: F32) {
  each_dab(from, to, (at, shift) => {
    for edit puff in @puffs {
      if puff.is_wet { continue }
      grip = smoothstep(brush_radius * 1.6, 0, (puff.place(since) - at).length())
      puff.at += shift * (grip * (0.45 + puff.seed * 0.5))
    }

    is_bare = @puffs.all(puff => (puff.place(since) - at).length() > puff.radius(since) * 0.55)
    if is_bare and grid.is_inside(at) { @paint(at, since) }
  })
}

fn Plume.paint(edit self, at: Vec2, since: F32) {
  seed = random((at.x * 131 + at.y * 977).to_int_clamped())
  var puff = Puff {
    at,
    velocity: Vec2.zero(),
    age: -since,
    life: 240 + seed * 80,
    first_radius: 65 + seed * 25,
    full_radius: 135,
    seed,
    is_wet: true,
  }

  puff.follow_wind(@first)
  puff.at -= puff.velocity * since
  if @puffs.size >= most_puffs { _ = @puffs.remove(0) }
  @puffs.push(puff)
}

pub fn Plume.end_stroke(edit self) {
  for edit puff in @puffs { puff.is_wet = false }
}

// Removes the ash that's under a stroke.
pub fn Plume.wipe(edit self, from: Vec2, to: Vec2, since: F32) {
  each_dab(
    from,
    to,
    (at, _) => @puffs.retain(puff => (puff.place(since) - at).length() > brush_radius),
  )
}

pub fn Plume.toggle(edit self, volcano: Volcano) {
  if @is_erupting(volcano) {
    @eruptions.retain(eruption => eruption.volcano != volcano)
  } else {
    @eruptions.push(Eruption { volcano })
  }
}

// ## The forecast

// A cell is closed if ash could touch any part of it, so this reaches from a cell's center to its
// corners, and as far again as a puff drifts in half a period.
const safety_margin: F32 = grid.spacing * 0.58 + (wind.speed + 0.5) * period_ticks / 2

// Runs a copy of the plume ahead, and notes the cells that it passes over.
pub fn Plume.forecast(self) -> Forecast {
  claim result.first == @first

  var future = copy self, ash = Forecast.clear(@first)
  for period in 0..period_count {
    for puff in future.puffs {
      radius = max(puff.radius(0), puff.radius(period_ticks)) + safety_margin
      grid.each_cell_near(puff.place(period_ticks / 2), radius, cell => ash.close(cell, period))
    }

    future.advance()
  }

  ash
}
