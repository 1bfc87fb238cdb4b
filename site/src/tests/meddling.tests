// Plays the viewer at random, and watches that the brief's rules hold.
import random { Rng }
import shading { Vec2 }
import ../rules/aircraft { Aircraft }
import ../rules/airports { Airport }
import ../rules/chart { Chart, Limit, Sector }
import ../rules/forecast { period_ticks }
import ../rules/grid
import ../rules/route { Passage, Tick }
import ../traffic/audit { Tally, is_any_sector_overbooked, judge_plans }
import ../traffic/census { Census }
import ../traffic/flight { Manner }
import ../traffic/timetable
import ../weather/volcano { Volcano }
import ../world { World, fleet_size, steps_per_tick }
import ./scenes { airborne, run, smear_london, wipe_everything }

// ## The viewer's acts

type Spot { x: u8, y: u8 }

fn Spot.place(self) -> Vec2 { Vec2 { x: 1200 + F32(@x) * 13, y: F32(@y) * 15 } }

fn Spot.near(airport: Airport, edit rng: Rng) -> Spot {
  at = airport.place() + Vec2 { x: F32(rng.below(400) - 200), y: F32(rng.below(400) - 200) }
  Spot {
    x: u8(((at.x - 1200) / 13).to_int_clamped(0, 255)),
    y: u8((at.y / 15).to_int_clamped(0, 255)),
  }
}

type Early = Int where 0 <= it < steps_per_tick

pub type Act =
  | smear(Spot, Spot)
  | wipe(Spot, Spot)
  | toggle(Volcano)
  | extend(Sector, Spot, Spot)
  | set_limit(Sector, Limit)
  | restore

pub fn perform(edit world: World, act: Act) {
  match act {
    :smear(from, to) => world.smear(from.place(), to.place())
    :wipe(from, to) => world.wipe(from.place(), to.place())
    :toggle(volcano) => world.toggle(volcano)
    :extend(sector, from, to) => world.extend(sector, from.place(), to.place())
    :set_limit(sector, limit) => world.set_limit(sector, limit)
    :restore => world.restore_chart()
  }

  world.end_stroke()
}

// An act where the traffic is, since most of the map has none.
pub fn any_act(edit rng: Rng) -> Act {
  from = Spot.near(timetable.any_airport(edit rng), edit rng)
  to = Spot.near(timetable.any_airport(edit rng), edit rng)
  sector = Chart.usual().owner(grid.cell_at(from.place()))
  match rng.below(12) {
    0..=1 => :smear(from, to)
    2..=3 => :smear(from, from)
    4..=5 => :wipe(from, to)
    6 => :toggle(Volcano.all[rng.below(3)])
    7..=8 => :extend(sector, from, to)
    9..=10 => :set_limit(sector, rng.below(20))
    else => :restore
  }
}

pub fn is_about_ash(act: Act) -> Bool { act is :smear(_, _) | :wipe(_, _) | :toggle(_) }

// ## Watching the rules

// This looks at the puffs themselves, and not at the forecast.
fn aircraft_in_ash(world: World) -> Int {
  world.dispatcher.fleet().count(craft => {
    :flying(passage) = craft else return false
    at = passage.fix_at(world.now()).place()
    world.plume.puffs.any(
      puff => (puff.place(world.since()) - at).length() < puff.radius(world.since())
    )
  })
}

// This counts by where the aircraft are drawn, and doesn't use the ledger.
fn is_any_sector_overfilled(world: World) -> Bool {
  chart = world.airspace().schedule.chart
  inside = world.trails.present.map(stroke => chart.owner(grid.cell_at(stroke.fix)))
  Sector.all.any(sector => inside.count(each => each == sector) > chart.limit(sector))
}

// Whether a flight that's taking off will touch a puff, if the viewer does no more. This lets the
// ash itself drift on, and doesn't use the forecast.
fn meets_a_puff(world: World, passage: Passage) -> Bool {
  var plume = copy world.plume
  for i, fix in passage.route.fixes {
    if passage.start + i == plume.first + period_ticks { plume.advance() }
    since = F32(passage.start + i - plume.first)
    if plume.puffs.any(puff => (puff.place(since) - fix.place()).length() < puff.radius(since)) {
      return true
    }
  }

  false
}

// Whether a flight will cross a cell that's waiting for another owner, or for another limit.
fn crosses_a_waiting_change(world: World, passage: Passage) -> Bool {
  (chart, wanted) = (world.airspace().schedule.chart, world.dispatcher.handover.wanted)
  passage.route.fixes.any(fix => {
    sector = wanted.owner(fix.cell)
    chart.owner(fix.cell) != sector or chart.limit(sector) != wanted.limit(sector)
  })
}

fn place_of(craft: Aircraft, now: Tick) -> Vec2 {
  match craft {
    :parked(airport) | :booked(airport, _) => airport.place()
    :flying(passage) => passage.route.fixes[now - passage.start].place()
  }
}

// The counts that the viewer reads are those of the aircraft that are drawn.
fn expect_true_census(world: World) {
  (census, chart, drawn) =
    (Census.of(world.dispatcher), world.airspace().schedule.chart, world.trails.present)
  expect drawn.size + census.held() + census.boarding() == world.dispatcher.fleet().size
  expect [census.direct, census.detouring, census.diverted]
    == Manner.all.map(manner => drawn.count(stroke => stroke.manner == manner))
  inside = drawn.map(stroke => chart.owner(grid.cell_at(stroke.fix)))
  for load in census.loads {
    expect load.count == inside.count(sector => sector == load.sector)
    expect load.limit == chart.limit(load.sector)
  }

  for apron in census.aprons {
    expect apron.is_closed
      == world.airspace().forecast.has_ash(grid.cell_at(apron.airport.place()), world.now())
  }
}

// Takes some steps, and checks the brief's rules at each tick that they reach.
pub fn watch(edit world: World, steps: Int, edit tally: Tally) {
  for _ in 0..steps {
    (before, then, revision) = (copy world.dispatcher.fleet(), world.now(), world.revision)
    world.step()

    // After a tick or an edit, a copy makes the plans that the world is about to, one at a time.
    if world.revision != revision { judge_plans(world.dispatcher, edit tally) }
    if world.now() == then { continue }

    expect not is_any_sector_overfilled(world) and not is_any_sector_overbooked(world.dispatcher)
    expect world.dispatcher.fleet().size == before.size
    expect_true_census(world)
    for id, craft in world.dispatcher.fleet() {
      expect (place_of(craft, world.now()) - place_of(before[id], then)).length() < 28.1
      if before[id] is not :flying(_) and craft is :flying(passage) {
        expect not meets_a_puff(world, passage) and not crosses_a_waiting_change(world, passage)
      }
    }
  }
}

// ## The rules hold

test "left alone for a day, the sky stays busy, and no aircraft ever touches ash" {
  set_time_limit(2m)
  var world = World.new()
  for _ in 0..720 {
    run(edit world, 1)
    expect aircraft_in_ash(world) == 0 and airborne(world) > fleet_size / 4
  }
}

test "flights that are caught under a smear get out, and the rest keep out" {
  set_time_limit(2m)
  var world = World.new()
  world.smear(grid.project(-4, 46), grid.project(18, 43))
  expect aircraft_in_ash(world) > 15
  run(edit world, 20)
  var ticks_in_ash = 0
  for _ in 0..60 {
    run(edit world, 1)
    ticks_in_ash += aircraft_in_ash(world)
  }

  expect ticks_in_ash == 0
}

// Each act comes `early` by a few steps, so that acts fall anywhere in a tick.
test "whatever the viewer does, and whenever, the rules hold" (acts: [(Act, Early); 4]) {
  set_time_limit(5m)
  var world = World.new(fleet: 120, flying_ticks: 12), tally = Tally {}
  for (act, early) in acts {
    watch(edit world, steps_per_tick - early, edit tally)
    perform(edit world, act)
    watch(edit world, 2 * steps_per_tick + early, edit tally)
  }

  expect world.dispatcher.fleet().size == 120
}

test "the whole fleet keeps the rules through hours of meddling, and then recovers" {
  set_time_limit(5m)
  var rng = random.new(each(1..=6)), world = World.new(), tally = Tally {}

  // Few acts leave a flight short of room to escape, so each run begins with one that does.
  smear_london(edit world)
  for _ in 0..30 {
    watch(edit world, 4 + rng.below(5 * steps_per_tick), edit tally)
    perform(edit world, any_act(edit rng))
  }

  expect tally.waits > 0 and tally.detours > 0 and tally.refusals > 0
  expect tally.turns > 0 and tally.given_up > 0
  expect tally.turned_back > 0 and tally.shortcuts > 0

  for eruption in copy world.plume.eruptions { world.toggle(eruption.volcano) }
  wipe_everything(edit world)
  world.restore_chart()
  watch(edit world, 60 * steps_per_tick, edit tally)
  expect world.airspace().schedule.chart == Chart.usual() and airborne(world) > fleet_size / 2
  expect not world.dispatcher.flights.any(flight => flight.is_threatened)
}

test "a border that's drawn around too many aircraft comes into force once they've gone" {
  set_time_limit(2m)
  var world = World.new()
  world.extend(:biscay, grid.project(-3, 46), grid.project(14, 47))
  run(edit world, 1)
  expect world.dispatcher.handover.draining == [:biscay]
  for _ in 0..80 {
    run(edit world, 1)
    expect not is_any_sector_overfilled(world)
  }

  expect world.airspace().schedule.chart.owner(grid.cell_at(grid.project(14, 47))) == :biscay
}
