// Everything that moves, and the clock that moves it.
import ./rules/forecast { Forecast, period_ticks }
import ./rules/route { Tick }
import ./weather/plume { Plume }

// The page takes 60 steps a second, so there are nearly four ticks in a second.
pub const steps_per_tick = 16

// The volcano has been erupting for this many periods when the page opens.
const head_start = 60

pub type World {
  pub readonly plume: Plume,
  pub readonly forecast: Forecast,
  tick: Tick,
  step_in_tick: Int = 0,
}

pub fn World.new() -> World {
  var plume = Plume.new([:eyjafjallajokull])
  for _ in 0..head_start { plume.advance() }
  World { forecast: plume.forecast(), tick: plume.first, plume }
}

pub fn World.now(self) -> Tick { @tick }

// How much of the present tick has passed, from 0 to 1.
pub fn World.progress(self) -> F32 { F32(@step_in_tick) / steps_per_tick }

// The ticks since the plume's period began.
pub fn World.since(self) -> F32 { F32(@now() - @plume.first) + @progress() }

pub fn World.step(edit self) {
  @step_in_tick = (@step_in_tick + 1) % steps_per_tick
  if @step_in_tick > 0 { return }
  @tick += 1
  if @tick % period_ticks == 0 {
    @plume.advance()
    @forecast = @plume.forecast()
  }
}
