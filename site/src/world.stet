// Everything that moves, and the clock that moves it.
import shading { Vec2 }
import ./rules/airspace { Airspace }
import ./rules/forecast { period_ticks }
import ./rules/route { Tick }
import ./traffic/dispatcher { Dispatcher }
import ./traffic/trails { Trails }
import ./weather/plume { Plume }
import ./weather/volcano { Volcano }

pub const fleet_size = 440

// The page takes 60 steps a second, so there are nearly four ticks in a second.
pub const steps_per_tick = 16
const plans_per_step = 3

// When the page opens, the volcano has been erupting for some periods, and then the fleet has been
// flying for some ticks.
const eruption_periods = 62
const flying_ticks = 72

// `revision` goes up at each tick, and whenever the forecast or the chart changes.
pub type World {
  pub readonly plume: Plume,
  pub readonly dispatcher: Dispatcher,
  pub readonly trails: Trails = Trails.new(),
  pub readonly revision: Int = 0,
  step_in_tick: Int = 0,
  is_forecast_stale: Bool = false,
}

pub fn World.new() -> World {
  var plume = Plume.new(:eyjafjallajokull)
  for _ in 0..eruption_periods { plume.advance() }
  var world = World { dispatcher: Dispatcher.new(fleet_size, plume.forecast(), seed: 2010), plume }
  for _ in 0..flying_ticks * steps_per_tick { world.step() }
  world
}

pub fn World.airspace(self) -> read Airspace { @dispatcher.airspace }

pub fn World.now(self) -> Tick { @dispatcher.now() }

// How much of the present tick has passed, from 0 to 1.
pub fn World.progress(self) -> F32 { F32(@step_in_tick) / steps_per_tick }

// The ticks since the plume's period began.
pub fn World.since(self) -> F32 { F32(@now() - @plume.first) + @progress() }

pub fn World.step(edit self) {
  for _ in 0..plans_per_step {
    if not @dispatcher.serve_one() { break }
  }

  @step_in_tick = (@step_in_tick + 1) % steps_per_tick

  // A forecast is too slow to make at every step of a drag, but it's always fresh for takeoffs.
  if @step_in_tick % (steps_per_tick / 2) == 0 { @revise_forecast() }
  if @step_in_tick == 0 { @advance() }
}

fn World.advance(edit self) {
  @dispatcher.advance()
  @trails.record(@dispatcher)
  if @now() % period_ticks == 0 {
    @plume.advance()
    @is_forecast_stale = true
    @revise_forecast()
  }

  @revision += 1
}

pub fn World.revise_forecast(edit self) {
  if not replace(edit @is_forecast_stale, false) { return }
  @dispatcher.issue(@plume.forecast())
  @revision += 1
}

// ## What the viewer can do

pub fn World.smear(edit self, from: Vec2, to: Vec2) {
  @plume.smear(from, to, @since())
  @is_forecast_stale = true
}

pub fn World.end_stroke(edit self) { @plume.end_stroke() }

pub fn World.wipe(edit self, from: Vec2, to: Vec2) {
  @plume.wipe(from, to, @since())
  @is_forecast_stale = true
}

pub fn World.toggle(edit self, volcano: Volcano) {
  @plume.toggle(volcano)
  @is_forecast_stale = true
}
