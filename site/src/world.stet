// Everything that moves, and the clock that moves it.
import shading { Vec2 }
import ./rules/airspace { Airspace }
import ./rules/chart { Limit, Sector }
import ./rules/forecast { period_ticks }
import ./rules/route { Tick }
import ./traffic/dispatcher { Dispatcher, serve_some }
import ./traffic/logbook { Logbook }
import ./traffic/trails { Trails }
import ./traffic/unseen_fleet { UnseenFleet }
import ./weather/plume { Plume }
import ./weather/volcano { Volcano }

pub const fleet_size = 440

// The page takes 60 steps a second, so there are nearly four ticks in a second.
pub const steps_per_tick = 16
const plans_per_step = 3

// The volcano has been erupting for this many periods before the first flight.
const eruption_periods = 62

// `revision` goes up at each tick, and whenever the viewer changes the forecast, the chart or the
// queue. The unseen fleet would do just what the real one does until the viewer touches the chart,
// so there's none to fly until then.
pub type World {
  pub readonly plume: Plume,
  pub readonly dispatcher: Dispatcher,
  pub readonly logbook: Logbook,
  pub readonly trails: Trails = Trails.new(),
  pub readonly revision: Int = 0,
  unseen: UnseenFleet? = none,
  step_in_tick: Int = 0,
  is_forecast_stale: Bool = false,
  is_chart_stale: Bool = false,
}
  // Whatever changes the ash has to revise the forecast, or note that it's stale.
  claim @is_forecast_stale or @dispatcher.airspace.forecast == @plume.forecast()
  // The same goes for the borders and limits.
  claim @is_chart_stale or @dispatcher.is_pressed()
  // The ash keeps the same time as the aircraft.
  claim @plume.first == @dispatcher.now() - @dispatcher.now() % period_ticks
  // The real fleet only stands in for the unseen one while it has the usual borders and limits.
  claim if @unseen is none { @dispatcher.has_usual_chart() and not @is_chart_stale }
  // Nothing that the viewer does to the ash or the queue sets the two apart.
  claim every method except [extend, set_limit, restore_chart, part_ways] {
    (@unseen is none) == (old @unseen is none)
  }
  // The unseen fleet has as many aircraft, and meets the same ash at the same time.
  claim if @unseen is some(fleet) {
    fleet.dispatcher.fleet().size == @dispatcher.fleet().size
      and fleet.dispatcher.airspace.forecast == @dispatcher.airspace.forecast
      and fleet.dispatcher.now() == @dispatcher.now()
  }
  // Only the clock changes either fleet's count, so neither a pause nor restoring the chart does.
  claim every method except [step, advance] {
    identical(@logbook, old @logbook) and identical(@unseen_logbook(), old @unseen_logbook())
  }
  // No aircraft appears or vanishes.
  claim every method { @dispatcher.fleet().size == old @dispatcher.fleet().size }
  // Nothing that the viewer does moves the clock, or takes an aircraft between a gate and the air.
  claim every method except [step, advance] {
    @now() == old @now() and every id, craft in old @dispatcher.fleet() {
      (@dispatcher.fleet()[id] is :flying(_)) == (craft is :flying(_))
    }
  }
  // Whatever takes off is clear of the forecast for the ash as it is, however lately that changed,
  // and of every sector whose change is waiting.
  claim every method {
    every id, craft in old @dispatcher.fleet() {
      if craft is not :flying(_) and @dispatcher.fleet()[id] is :flying(passage) {
        (old @plume).forecast().clears(passage)
          and @dispatcher.handover.is_respected_by(passage.route.value, @airspace().schedule.chart)
      }
    }
  }

// The fleet has already been flying for a while, so that the first picture is a busy one.
pub fn World.new(fleet: Size = fleet_size, flying_ticks: Int = 72) -> World {
  var plume = Plume.new(:eyjafjallajokull)
  for _ in 0..eruption_periods { plume.advance() }
  dispatcher = Dispatcher.new(fleet, plume.forecast(), seed: 2010)
  var world = World { logbook: Logbook.new(dispatcher), dispatcher, plume }
  for _ in 0..flying_ticks * steps_per_tick { world.step() }
  world.logbook.forget_tolls()
  world
}

pub fn World.airspace(self) -> read Airspace { @dispatcher.airspace }

pub fn World.now(self) -> Tick { @dispatcher.now() }

// The delay of a fleet that has kept the usual borders and limits.
pub fn World.unseen_logbook(self) -> read Logbook {
  if @unseen is some(fleet) { fleet.logbook } else { @logbook }
}

// How much of the present tick has passed, from 0 to 1.
pub fn World.progress(self) -> F32 { F32(@step_in_tick) / steps_per_tick }

// The ticks since the plume's period began.
pub fn World.since(self) -> F32 { F32(@now() - @plume.first) + @progress() }

pub fn World.step(edit self) {
  serve_some(edit @dispatcher, plans_per_step)
  if edit @unseen is some(fleet) { fleet.serve_some(plans_per_step) }
  @step_in_tick = (@step_in_tick + 1) % steps_per_tick

  // This is too slow for every step of a drag, but it's always done just before takeoffs.
  if @step_in_tick % 4 == 0 { @take_edits() }
  if @step_in_tick == 0 { @advance() }
}

fn World.advance(edit self) {
  proved require not @is_forecast_stale and not @is_chart_stale

  @logbook.record(@dispatcher)
  @dispatcher.advance()
  if edit @unseen is some(fleet) { fleet.advance() }
  @trails.record(@dispatcher)
  if @dispatcher.now() % period_ticks == 0 {
    @plume.advance()
    @is_forecast_stale = true
    @revise_forecast()
  }

  @revision += 1
}

// Puts the viewer's changes to the ash and the chart into force.
pub fn World.take_edits(edit self) {
  claim identical(@plume, old @plume) and not @is_forecast_stale and not @is_chart_stale

  @revise_forecast()
  @revise_chart()
}

fn World.revise_chart(edit self) {
  if not replace(edit @is_chart_stale, false) { return }
  @dispatcher.press_handover()
  @revision += 1
}

fn World.revise_forecast(edit self) {
  claim identical(@plume, old @plume) and not @is_forecast_stale
  claim every id, craft in old @dispatcher.fleet() {
    if craft is :flying(_) { @dispatcher.fleet()[id] == craft }
  }

  if not replace(edit @is_forecast_stale, false) { return }
  @dispatcher.issue(@plume.forecast())
  if edit @unseen is some(fleet) { fleet.issue(@dispatcher.airspace.forecast) }
  @revision += 1
}

// ## What the viewer can do

pub fn World.smear(edit self, from: Vec2, to: Vec2) {
  @plume.smear(from, to, @since())
  @is_forecast_stale = true
}

// Drying the ash doesn't move it, but one more forecast is cheap, and keeps the rule simple. Even
// that can change when a flight next looks, so a tap or a border's stroke mustn't cause one.
pub fn World.end_stroke(edit self) {
  if not @plume.puffs.any(puff => puff.is_wet) { return }
  @plume.end_stroke()
  @is_forecast_stale = true
}

pub fn World.wipe(edit self, from: Vec2, to: Vec2) {
  @plume.wipe(from, to, @since())
  @is_forecast_stale = true
}

pub fn World.toggle(edit self, volcano: Volcano) {
  @plume.toggle(volcano)
  @is_forecast_stale = true
}

// Returns false if the flight wouldn't land any sooner. The unseen fleet does likewise, so that
// only the borders and limits set the two apart.
pub fn World.go_first(edit self, id: Size) -> Bool {
  require id < @dispatcher.flights.size

  // Nobody should give way for a booking that the viewer's last stroke is about to cancel.
  @take_edits()
  if not @dispatcher.go_first(id) { return false }
  if edit @unseen is some(fleet) { fleet.go_first(id, @dispatcher.flights[id]) }
  @revision += 1
  true
}

pub fn World.extend(edit self, sector: Sector, from: Vec2, to: Vec2) {
  @part_ways()
  @dispatcher.handover.extend(sector, from, to)
  @is_chart_stale = true
}

pub fn World.set_limit(edit self, sector: Sector, limit: Limit) {
  @part_ways()
  @dispatcher.handover.set_limit(sector, limit)
  @is_chart_stale = true
}

pub fn World.restore_chart(edit self) {
  @part_ways()
  @dispatcher.handover.restore()
  @is_chart_stale = true
}

// Call this before any change to the chart.
fn World.part_ways(edit self) {
  if @unseen is none { @unseen = UnseenFleet.new(@dispatcher, @logbook) }
}

// ## The real fleet is its own

// Whether two worlds are the same, apart from what they've counted and their unseen fleets.
spec fn World.flies_as(self, other: World) -> Bool {
  identical(@dispatcher, other.dispatcher)
    and identical(@plume, other.plume)
    and @step_in_tick == other.step_in_tick
    and @is_forecast_stale == other.is_forecast_stale
    and @is_chart_stale == other.is_chart_stale
}

// Nothing calls this. It proves that neither the counting nor the unseen fleet changes a real
// flight.
pub fn stay_alike(edit one: World, edit other: World) -> ProofOnly<Bool> {
  claim result

  spec were_alike = one.flies_as(other)
  one.step()
  other.step()
  proof_only(not were_alike or one.flies_as(other))
}

// The same for a press of Go first.
pub fn send_alike(edit one: World, edit other: World, id: Size) -> ProofOnly<Bool> {
  claim result

  spec were_alike = one.flies_as(other)
  _ = one.go_first(id)
  _ = other.go_first(id)
  proof_only(not were_alike or one.flies_as(other))
}
