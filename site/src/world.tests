import random { Rng }
import ./page/clock { time_of }
import ./rules/aircraft { Aircraft }
import ./rules/airports { Airport }
import ./rules/chart { Chart }
import ./rules/grid
import ./rules/route { Passage }
import ./tests/scenes {
  airborne, clear_world, held_by_sectors, pause, queue_in_madrid, run, smear_london, waiting_for,
  wipe_everything,
}
import ./traffic/audit { Tally, cause_due, is_any_sector_overbooked, judge_plans, judge_send, meet }
import ./traffic/cause { Cause }
import ./traffic/census { Census }
import ./traffic/dispatcher { due_out }
import ./traffic/flight { Flight, Manner }
import ./traffic/timetable
import ./traffic/toll { Toll }

// Only this module's tests can put a world together, so they do it for the scenes.
pub fn world_of(take dispatcher: Dispatcher, take plume: Plume) -> World {
  World { logbook: Logbook.new(dispatcher), dispatcher, plume }
}

// This looks at the puffs themselves, and not at the forecast.
fn aircraft_in_ash(world: World) -> Int {
  world.dispatcher.fleet().count(craft => {
    :flying(passage) = craft else return false
    at = passage.fix_at(world.now()).place()
    world.plume.puffs.any(
      puff => (puff.place(world.since()) - at).length() < puff.radius(world.since())
    )
  })
}

test "left alone for a day, the sky stays busy, and no aircraft ever touches ash" {
  set_time_limit(2m)
  var world = World.new()
  for _ in 0..720 {
    run(edit world, 1)
    expect aircraft_in_ash(world) == 0 and airborne(world) > fleet_size / 4
  }
}

test "flights that are caught under a smear get out, and the rest keep out" {
  set_time_limit(2m)
  var world = World.new()
  world.smear(grid.project(-4, 46), grid.project(18, 43))
  expect aircraft_in_ash(world) > 15
  run(edit world, 20)
  var ticks_in_ash = 0
  for _ in 0..60 {
    run(edit world, 1)
    ticks_in_ash += aircraft_in_ash(world)
  }

  expect ticks_in_ash == 0
}

type Spot { x: u8, y: u8 }

fn Spot.place(self) -> Vec2 { Vec2 { x: 1200 + F32(@x) * 13, y: F32(@y) * 15 } }

fn Spot.near(airport: Airport, edit rng: Rng) -> Spot {
  at = airport.place() + Vec2 { x: F32(rng.below(400) - 200), y: F32(rng.below(400) - 200) }
  Spot {
    x: u8(((at.x - 1200) / 13).to_int_clamped(0, 255)),
    y: u8((at.y / 15).to_int_clamped(0, 255)),
  }
}

type Early = Int where 0 <= it < steps_per_tick

type Act =
  | smear(Spot, Spot)
  | wipe(Spot, Spot)
  | toggle(Volcano)
  | extend(Sector, Spot, Spot)
  | set_limit(Sector, Limit)
  | restore

fn perform(edit world: World, act: Act) {
  match act {
    :smear(from, to) => world.smear(from.place(), to.place())
    :wipe(from, to) => world.wipe(from.place(), to.place())
    :toggle(volcano) => world.toggle(volcano)
    :extend(sector, from, to) => world.extend(sector, from.place(), to.place())
    :set_limit(sector, limit) => world.set_limit(sector, limit)
    :restore => world.restore_chart()
  }

  world.end_stroke()
}

// This counts by where the aircraft are drawn, and doesn't use the ledger.
fn is_any_sector_overfilled(world: World) -> Bool {
  chart = world.airspace().schedule.chart
  inside = world.trails.present.map(stroke => chart.owner(grid.cell_at(stroke.fix)))
  Sector.all.any(sector => inside.count(each => each == sector) > chart.limit(sector))
}

// Whether a flight that's taking off will touch a puff, if the viewer does no more. This lets the
// ash itself drift on, and doesn't use the forecast.
fn meets_a_puff(world: World, passage: Passage) -> Bool {
  var plume = copy world.plume
  for i, fix in passage.route.fixes {
    if passage.start + i == plume.first + period_ticks { plume.advance() }
    since = F32(passage.start + i - plume.first)
    if plume.puffs.any(puff => (puff.place(since) - fix.place()).length() < puff.radius(since)) {
      return true
    }
  }

  false
}

// Whether a flight will cross a cell that's waiting for another owner, or for another limit.
fn crosses_a_waiting_change(world: World, passage: Passage) -> Bool {
  (chart, wanted) = (world.airspace().schedule.chart, world.dispatcher.handover.wanted)
  passage.route.fixes.any(fix => {
    sector = wanted.owner(fix.cell)
    chart.owner(fix.cell) != sector or chart.limit(sector) != wanted.limit(sector)
  })
}

fn place_of(craft: Aircraft, now: Tick) -> Vec2 {
  match craft {
    :parked(airport) | :booked(airport, _) => airport.place()
    :flying(passage) => passage.route.fixes[now - passage.start].place()
  }
}

// The counts that the viewer reads are those of the aircraft that are drawn.
fn expect_true_census(world: World) {
  (census, chart, drawn) =
    (Census.of(world.dispatcher), world.airspace().schedule.chart, world.trails.present)
  expect drawn.size + census.held() + census.boarding() == world.dispatcher.fleet().size
  expect [census.direct, census.detouring, census.diverted]
    == Manner.all.map(manner => drawn.count(stroke => stroke.manner == manner))
  inside = drawn.map(stroke => chart.owner(grid.cell_at(stroke.fix)))
  for load in census.loads {
    expect load.count == inside.count(sector => sector == load.sector)
    expect load.limit == chart.limit(load.sector)
  }

  for apron in census.aprons {
    expect apron.is_closed
      == world.airspace().forecast.has_ash(grid.cell_at(apron.airport.place()), world.now())
  }
}

// Takes some steps, and checks the brief's rules at each tick that they reach.
fn watch(edit world: World, steps: Int, edit tally: Tally) {
  for _ in 0..steps {
    (before, then, revision) = (copy world.dispatcher.fleet(), world.now(), world.revision)
    world.step()

    // After a tick or an edit, a copy makes the plans that the world is about to, one at a time.
    if world.revision != revision { judge_plans(world.dispatcher, edit tally) }
    if world.now() == then { continue }

    expect not is_any_sector_overfilled(world) and not is_any_sector_overbooked(world.dispatcher)
    expect world.dispatcher.fleet().size == before.size
    expect_true_census(world)
    for id, craft in world.dispatcher.fleet() {
      expect (place_of(craft, world.now()) - place_of(before[id], then)).length() < 28.1
      if before[id] is not :flying(_) and craft is :flying(passage) {
        expect not meets_a_puff(world, passage) and not crosses_a_waiting_change(world, passage)
      }
    }
  }
}

// Each act comes `early` by a few steps, so that acts fall anywhere in a tick.
test "whatever the viewer does, and whenever, the rules hold" (acts: [(Act, Early); 4]) {
  set_time_limit(5m)
  var world = World.new(fleet: 120, flying_ticks: 12), tally = Tally {}
  for (act, early) in acts {
    watch(edit world, steps_per_tick - early, edit tally)
    perform(edit world, act)
    watch(edit world, 2 * steps_per_tick + early, edit tally)
  }

  expect world.dispatcher.fleet().size == 120
}

// An act where the traffic is, since most of the map has none.
fn any_act(edit rng: Rng) -> Act {
  from = Spot.near(timetable.any_airport(edit rng), edit rng)
  to = Spot.near(timetable.any_airport(edit rng), edit rng)
  sector = Chart.usual().owner(grid.cell_at(from.place()))
  match rng.below(12) {
    0..=1 => :smear(from, to)
    2..=3 => :smear(from, from)
    4..=5 => :wipe(from, to)
    6 => :toggle(Volcano.all[rng.below(3)])
    7..=8 => :extend(sector, from, to)
    9..=10 => :set_limit(sector, rng.below(20))
    else => :restore
  }
}

test "the whole fleet keeps the rules through hours of meddling, and then recovers" {
  set_time_limit(5m)
  var rng = random.new(each(1..=6)), world = World.new(), tally = Tally {}

  // Few acts leave a flight short of room to escape, so each run begins with one that does.
  smear_london(edit world)
  for _ in 0..30 {
    watch(edit world, 4 + rng.below(5 * steps_per_tick), edit tally)
    perform(edit world, any_act(edit rng))
  }

  expect tally.waits > 0 and tally.detours > 0 and tally.refusals > 0
  expect tally.turns > 0 and tally.given_up > 0
  expect tally.turned_back > 0 and tally.shortcuts > 0

  for eruption in copy world.plume.eruptions { world.toggle(eruption.volcano) }
  wipe_everything(edit world)
  world.restore_chart()
  watch(edit world, 60 * steps_per_tick, edit tally)
  expect world.airspace().schedule.chart == Chart.usual() and airborne(world) > fleet_size / 2
  expect not world.dispatcher.flights.any(flight => flight.is_threatened)
}

test "a border that's drawn around too many aircraft comes into force once they've gone" {
  set_time_limit(2m)
  var world = World.new()
  world.extend(:biscay, grid.project(-3, 46), grid.project(14, 47))
  run(edit world, 1)
  expect world.dispatcher.handover.draining == [:biscay]
  for _ in 0..80 {
    run(edit world, 1)
    expect not is_any_sector_overfilled(world)
  }

  expect world.airspace().schedule.chart.owner(grid.cell_at(grid.project(14, 47))) == :biscay
}

test "nothing takes off into ash that was smeared in the last moment of a tick" {
  var world = World.new()
  for _ in 1..steps_per_tick { world.step() }
  leaving = world.dispatcher.fleet().filter_map(craft => {
    if craft is :booked(airport, passage) and passage.start == world.now() + 1 {
      airport
    } else {
      none
    }
  })

  for airport in leaving { world.smear(airport.place(), airport.place()) }
  were_flying = world.dispatcher.fleet().map(craft => craft is :flying(_))
  world.step()
  expect not leaving.is_empty()
  for id, craft in world.dispatcher.fleet() {
    expect were_flying[id]
      or craft is not :flying(_)
      or not leaving.has(world.dispatcher.flights[id].from)
  }
}

test "a smear over London only costs the bookings that are in ash, or in a fleeing flight's way" {
  var world = World.new(), in_ash = 0, in_the_way = 0
  smear_london(edit world)
  for _ in 0..steps_per_tick {
    before = copy world.dispatcher.fleet()
    world.step()
    var turned = List<Passage>()
    for id, craft in world.dispatcher.fleet() {
      if craft is :flying(passage) and before[id].passage() != passage { turned.push(passage) }
    }

    for id, craft in before {
      if craft is :booked(_, passage) and world.dispatcher.fleet()[id] is :parked(_) {
        if world.airspace().forecast.clears(passage) {
          expect turned.any(fleeing => meet(world.airspace().schedule.chart, fleeing, passage))
          in_the_way += 1
        } else {
          in_ash += 1
        }
      }
    }
  }

  expect in_ash > 0 and 0 < in_the_way < 5
}

test "waking a volcano or wiping its ash revises the forecast, even while the clock is stopped" {
  var world = World.new()
  (crater, soon) = (grid.cell_at(Volcano.puy_de_dome.place()), world.now() + 12)
  expect not world.airspace().forecast.has_ash(crater, soon)
  world.toggle(:puy_de_dome)
  world.take_edits()
  expect world.airspace().forecast.has_ash(crater, soon)

  puff = world.plume.puffs[0]
  expect world.airspace().forecast.has_ash(grid.cell_at(puff.at), world.now())
  for other in copy world.plume.puffs { world.wipe(other.at, other.at) }
  world.take_edits()
  expect not world.airspace().forecast.has_ash(grid.cell_at(puff.at), world.now())
}

test "nothing takes off into a sector that was closed in the last moment of a tick" {
  var world = World.new()
  for _ in 1..steps_per_tick { world.step() }
  id = world.dispatcher.fleet()
      .find_where(craft => craft is :booked(_, passage) and passage.start == world.now() + 1)
    else panic("the opening scene is busy")
  sector = world.airspace().schedule.chart.owner(world.airspace().fix_of(id).cell)
  world.set_limit(sector, 0)
  world.step()
  expect world.dispatcher.handover.draining == [sector]
  expect world.dispatcher.fleet()[id] is :parked(_)
}

test "late in a period, ash is still smeared, dragged and wiped just where the pointer is" {
  var world = World.new(fleet: 0, flying_ticks: period_ticks - 1)
  at = Airport.madrid.place()
  world.smear(at, at)
  painted = world.plume.puffs.size - 1
  expect (world.plume.puffs[painted].place(world.since()) - at).length() < 0.01

  // It only moves under a later stroke.
  world.end_stroke()
  world.smear(at, at + Vec2 { x: 20, y: 0 })
  moved = world.plume.puffs[painted].place(world.since())
  expect moved.x > at.x + 8

  downwind = world.plume.puffs[painted].velocity.normalize_or_zero()
  beyond = moved - downwind * (plume.brush_radius + 5)
  within = moved + downwind * (plume.brush_radius - 5)
  world.wipe(beyond, beyond)
  expect world.plume.puffs.size == painted + 1
  world.wipe(within, within)
  expect world.plume.puffs.size == painted
}

test "while the clock is stopped, a new limit comes into force and is shown" {
  var world = World.new(fleet: 0, flying_ticks: 0)
  revision = world.revision
  world.set_limit(:alps, 3)
  world.take_edits()
  expect world.airspace().schedule.chart.limit(:alps) == 3 and world.revision > revision
}

// ## Thinking again

// The flights that were booked in `before`, and have since been parked.
fn canceled_since(world: World, before: [Aircraft]) -> List<Size> {
  List<Size>
    .filled_by(before.size, id => id)
    .filter(id => before[id] is :booked(_, _) and world.dispatcher.fleet()[id] is :parked(_))
}

test "every flight that loses its booking when the Rhine is closed asks again within two minutes" {
  var world = World.new(), canceled = List<Size>()
  world.set_limit(:rhine, 0)
  for _ in 1..steps_per_tick {
    before = copy world.dispatcher.fleet()
    world.step()
    canceled.append(canceled_since(world, before))
  }

  expect canceled.size == 14
  for id in canceled {
    flight = world.dispatcher.flights[id]
    expect flight.asked == world.now()
    expect not flight.has_lost_its_booking(world.dispatcher.fleet()[id])
  }
}

test "flights that lose their bookings to ash ask after those that flee it, and before the rest" {
  var world = World.new()
  before = copy world.dispatcher.fleet()
  smear_london(edit world)
  world.take_edits()

  // Each plan is known by whose it is: 0 for a flight in the air, 1 for one that's been canceled.
  var dispatcher = copy world.dispatcher, turns = List<Int>(), asked = Set<Size>()
  loop {
    (fleet, flights) = (copy dispatcher.fleet(), copy dispatcher.flights)
    if not dispatcher.serve_one() { break }
    for id, flight in dispatcher.flights {
      if flight == flights[id] { continue }
      is_canceled = before[id] is :booked(_, _) and fleet[id] is :parked(_) and not asked.has(id)
      turns.push(if fleet[id] is :flying(_) { 0 } else if is_canceled { 1 } else { 2 })
      asked.add(id)
    }
  }

  expect turns == turns.sorted() and [0, 1, 2].all(turn => turns.has(turn))

  // Some of those were in the ash, and the others were in a fleeing flight's way.
  expect turns.count(turn => turn == 1) > canceled_since(world, before).size > 0
}

fn opens_the_sky(act: fn(edit World)) -> Bool {
  var world = World.new(fleet: 0, flying_ticks: 0)
  act(edit world)
  run(edit world, 2 * period_ticks)
  world.dispatcher.opened is not none
}

test "wiping ash, moving it or stilling a volcano opens the sky, and adding ash doesn't" {
  (ash, clear) = (World.new(fleet: 0, flying_ticks: 0).plume.puffs[0].at, Airport.madrid.place())
  expect opens_the_sky((edit world) => world.wipe(ash, ash))
  expect opens_the_sky((edit world) => world.smear(ash, ash + Vec2 { x: 0, y: 300 }))
  expect opens_the_sky((edit world) => world.toggle(:eyjafjallajokull))
  expect not opens_the_sky((edit world) => world.wipe(clear, clear))
  expect not opens_the_sky((edit world) => world.smear(clear, clear))
  expect not opens_the_sky((edit world) => world.toggle(:vesuvius))
}

test "once a wall across Europe is wiped, the diverted turn back and detours are cut short" {
  set_time_limit(2m)
  var world = World.new(), tally = Tally {}
  world.smear(Airport.bordeaux.place(), grid.project(19, 47.5))
  world.end_stroke()
  run(edit world, 4)
  wipe_everything(edit world)
  (fleet, flights) = (copy world.dispatcher.fleet(), copy world.dispatcher.flights)
  watch(edit world, 15 * steps_per_tick, edit tally)

  var diverted = 0, turned_back = 0, shortened = 0
  for id, craft in fleet {
    :flying(was) = craft else continue
    flight = world.dispatcher.flights[id]
    if flights[id].manner == :diverted { diverted += 1 }

    // It may have landed, and be on its next flight.
    :flying(taken) = world.dispatcher.fleet()[id] else continue
    if flight.ready != flights[id].ready { continue }
    match flights[id].manner {
      :direct => expect taken == was
      :detour => {
        expect flight.next_look >= world.now() and taken.arrival() <= was.arrival()
        if taken.arrival() < was.arrival() { shortened += 1 }
      }
      :diverted => if taken.route.to == flight.to { turned_back += 1 }
    }
  }

  expect diverted > 20 and turned_back > diverted * 3 / 4 and shortened > 50
  expect Census.of(world.dispatcher).diverted == 0
}

// With `is_smearing`, each wipe has ash to take, so the sky opens again all the time.
test "flights go on leaving, and held ones go on looking, while the viewer wipes for an hour" {
  set_time_limit(2m)
  var world = World.new()
  is_smearing = each(false, true)
  (patch, began) = (world.plume.puffs[world.plume.puffs.size / 2].at, world.now())
  var takeoffs = [0; 4]
  for step in 0..30 * steps_per_tick {
    if is_smearing and step % 8 == 0 { world.smear(patch, patch) }
    if not is_smearing or step % 8 >= 4 { world.wipe(patch, patch + Vec2 { x: 60, y: 0 }) }
    were_flying = world.dispatcher.fleet().map(craft => craft is :flying(_))
    world.step()
    for id, craft in world.dispatcher.fleet() {
      flight = world.dispatcher.flights[id]
      if craft is :flying(_) {
        if not were_flying[id] { takeoffs[step * 4 / (30 * steps_per_tick)] += 1 }
      } else if flight.is_held(craft, world.now()) {
        expect (world.now() - max(flight.asked, flight.ready)) * 2 < 30
      }
    }
  }

  expect world.dispatcher.opened is some(tick)
    and tick >= began + (if is_smearing { 29 } else { 0 })
  expect takeoffs.all(count => count > 15)
}

// ## Delay

test "the count starts as the page opens, though a flight knows what it lost before that" {
  var world = World.new()
  expect world.logbook.tolls.is_empty()
  for id, flight in world.dispatcher.flights {
    if world.dispatcher.fleet()[id] is :flying(_) { continue }
    expect world.logbook.lost_by(world.dispatcher, id) == max(world.now() - flight.ready, 0)
  }

  run(edit world, 3)
  expect world.logbook.tolls.size == 3 and world.logbook.recent_toll().total() > 3 * 50
}

// The dispatcher as it will be when the next step ends the tick.
fn at_end_of_tick(world: World) -> Dispatcher {
  var ending = copy world
  for _ in 0..plans_per_step { ending.dispatcher.serve_one() }
  ending.take_edits()
  ending.dispatcher
}

test "through hours of meddling, each tick is charged as a slow model says" {
  set_time_limit(5m)
  var rng = random.new(each(1..=2)), world = World.new(flying_ticks: 0)
  var takeoffs = List.filled(fleet_size, 0), lost = List.filled(fleet_size, 0), tolls = List<Toll>()
  for _ in 0..200 {
    began = copy world.dispatcher.flights
    for _ in 1..steps_per_tick {
      world.step()
      if rng.below(4 * steps_per_tick) == 0 { perform(edit world, any_act(edit rng)) }
    }

    ending = at_end_of_tick(world)
    world.step()
    var toll = Toll {}
    for id, flight in ending.flights {
      if flight.to != began[id].to { (toll.called_off, lost[id]) = (toll.called_off + 1, 0) }
      if cause_due(ending, id, takeoffs[id]) is some(cause) {
        toll.delays[cause] = (toll.delays.get(cause) else 0) + 1
        lost[id] += 1
      }

      match (ending.fleet()[id], world.dispatcher.fleet()[id]) {
        (:booked(_, _), :flying(_)) => takeoffs[id] = world.now()
        (:flying(_), :parked(airport)) => {
          if airport != flight.to { toll.landed_elsewhere += 1 }
          lost[id] = 0
        }
        else => {}
      }

      expect world.logbook.lost_by(world.dispatcher, id) == lost[id]
    }

    tolls.push(toll)
    expect world.logbook.tolls == tolls[max(tolls.size - 180, 0)..]
  }

  (recent, kept) = (world.logbook.recent_toll(), tolls[20..])
  for cause, ticks in recent.delays { expect ticks == kept.sum(toll => toll.due_to(cause)) }
  expect recent.total() == kept.sum(toll => toll.total())
  expect recent.called_off == kept.sum(toll => toll.called_off) > 0
  expect recent.landed_elsewhere == kept.sum(toll => toll.landed_elsewhere) > 0
  expect recent.delays.size > 6 and [Cause.ash, :waiting, :detours].all(it => recent.delays.has(it))
}

// ## The unseen fleet

test "a fleet whose chart is touched but not changed agrees with the unseen one at every tick" {
  set_time_limit(2m)
  var world = World.new()
  world.set_limit(:rhine, Sector.rhine.usual_limit)
  for tick in 0..180 {
    for step in 0..steps_per_tick {
      match (tick, step) {
        (3, 5) => world.smear(Airport.bordeaux.place(), Airport.vienna.place())
        (9, 15) => world.wipe(Airport.milan.place(), Airport.vienna.place())
        (40, 2) => world.toggle(:vesuvius)
        (70, 9) => {
          smear_london(edit world)
          pause(edit world)
        }
        else => {}
      }

      world.step()
    }

    expect world.unseen is some(fleet) and fleet.dispatcher.fleet() == world.dispatcher.fleet()
    expect world.unseen_logbook().tolls == world.logbook.tolls
  }

  expect world.logbook.recent_toll().landed_elsewhere > 0
}

fn is_about_ash(act: Act) -> Bool { act is :smear(_, _) | :wipe(_, _) | :toggle(_) }

test "the unseen fleet flies as in a world with the same ash, where the chart is left alone" {
  set_time_limit(5m)
  var rng = random.new(each(1..=2)), world = World.new(), alone = copy world
  for _ in 0..30 {
    act = any_act(edit rng)
    perform(edit world, act)
    if is_about_ash(act) { perform(edit alone, act) }
    if rng.below(3) == 0 {
      pause(edit world)
      pause(edit alone)
    }

    for _ in 0..rng.below(4 * steps_per_tick) {
      world.step()
      alone.step()
    }

    expect world.unseen_logbook() == alone.logbook
  }

  expect world.unseen is some(fleet) and fleet.dispatcher.flights == alone.dispatcher.flights
  expect world.logbook.tolls != alone.logbook.tolls
}

test "restoring the chart resets neither fleet" {
  var world = World.new()
  world.set_limit(:rhine, 0)
  run(edit world, 10)
  (real, unseen) = (copy world.logbook.tolls, copy world.unseen_logbook().tolls)
  world.restore_chart()
  run(edit world, 1)
  expect real != unseen and world.logbook.tolls[..10] == real
  expect world.unseen_logbook().tolls[..10] == unseen
}

test "the real fleet flies the same, whatever has been counted and whatever the unseen one does" {
  set_time_limit(2m)
  var rng = random.new(7), world = World.new(), other = copy world
  other.unseen = UnseenFleet.new(World.new(fleet: 5).dispatcher, World.new(fleet: 5).logbook)
  for _ in 0..20 {
    act = any_act(edit rng)
    perform(edit world, act)
    perform(edit other, act)
    other.logbook = Logbook.new(other.dispatcher)
    run(edit world, 2)
    run(edit other, 2)
    expect other.dispatcher.fleet() == world.dispatcher.fleet()
    expect other.dispatcher.flights == world.dispatcher.flights
  }
}

fn six_hours_after(act: fn(edit World)) -> World {
  var world = World.new()
  act(edit world)
  run(edit world, 180)
  world
}

fn hours_saved(world: World) -> Int {
  (world.unseen_logbook().recent_toll().total() - world.logbook.recent_toll().total()) / 30
}

test "halving the Rhine's limit costs time, and the Rhine then has the most delay of any sector" {
  set_time_limit(2m)
  world = six_hours_after((edit halved) => halved.set_limit(:rhine, 19))
  sectors = world.logbook.recent_toll().ranking().filter(((cause, _)) => cause is :sector(_))
  expect hours_saved(world) < -50 and sectors[0].0 == :sector(:rhine)
  expect world.unseen_logbook().tolls == six_hours_after((edit _) => {}).logbook.tolls
}

test "raising every limit to 60 saves time" {
  set_time_limit(2m)
  expect hours_saved(six_hours_after((edit world) => {
    for sector in Sector.all { world.set_limit(sector, 60) }
  })) > 15
}

// ## Going first

// When each flight left or is booked to, with a star if it's first.
fn takeoffs(world: World) -> List<Text> {
  List.filled_by(world.dispatcher.flights.size, id => {
    passage = world.dispatcher.fleet()[id].passage() else return "none"
    time_of(passage.start) + (if world.dispatcher.is_first(id) { "*" } else { "" })
  })
}

test "the last of three goes first, and the one that gives way asks again at once" {
  var world = queue_in_madrid(3, limit: 1)
  airborne_first = copy world.dispatcher.fleet()[0]
  expect time_of(world.now()) == "12:26" and takeoffs(world) == ["12:00", "12:28", "12:56"]
  expect world.go_first(2) and takeoffs(world) == ["12:00", "none", "12:28*"]
  world.step()
  expect takeoffs(world) == ["12:00", "12:56", "12:28*"]
  expect world.dispatcher.fleet()[0] == airborne_first
    and world.dispatcher.flights[2].granted == :first(gave_way: 1)
}

test "each flight loses just the time that it waits, and Spain is charged with it all" {
  var world = queue_in_madrid(3, limit: 1)
  charged = copy world.logbook
  expect world.go_first(2) and world.logbook == charged
  run(edit world, 16)
  expect world.dispatcher.fleet().all(craft => craft is :flying(_))
  expect [0, 1, 2].map(id => world.logbook.lost_by(world.dispatcher, id) * 2) == [0, 56, 28]
  expect world.logbook.recent_toll().ranking() == [(Cause.sector(:spain), 84 / 2)]
}

test "where two can leave together, just one gives way" {
  var world = queue_in_madrid(6, limit: 2)
  expect takeoffs(world) == ["12:00", "12:00", "12:28", "12:28", "12:56", "12:56"]
  expect world.go_first(5) and world.dispatcher.flights[5].granted == :first(gave_way: 1)
  expect takeoffs(world) == ["12:00", "12:00", "12:28", "none", "12:56", "12:28*"]
  run(edit world, 1)
  expect takeoffs(world) == ["12:00", "12:00", "12:28", "12:56", "12:56", "12:28"]
}

test "nothing changes for a flight that's next anyway, is in the air or is boarding" {
  var world = queue_in_madrid(3, limit: 1), early = clear_world([(:madrid, :rome)], ready: 9)
  (before, boarding) = (copy world, copy early)
  expect not world.go_first(1) and not world.go_first(0) and world == before
  expect not early.go_first(0) and early == boarding
}

test "a flight that's first doesn't give way to the one that gave way to it" {
  var world = queue_in_madrid(3, limit: 1)
  expect world.go_first(2)
  if each(false, true) {
    world.step()
    expect not world.go_first(1) and takeoffs(world) == ["12:00", "12:56", "12:28*"]
  } else {
    // With the clock stopped it hasn't asked again, so any booking is a gain.
    expect world.go_first(1) and takeoffs(world) == ["12:00", "12:56*", "12:28*"]
  }
}

// The last of four is sent behind the third, so it has half an hour to wait as a flight that's
// first.
fn first_until_12_56() -> World {
  var world = queue_in_madrid(4, limit: 1)
  expect world.go_first(2) and world.go_first(3)
  world.step()
  expect takeoffs(world) == ["12:00", "13:24", "12:28*", "12:56*"]
  world
}

test "a flight stays first when it thinks again, and until it takes off" {
  var world = first_until_12_56()
  run(edit world, 14)
  expect time_of(world.dispatcher.flights[3].asked) == "12:42" and takeoffs(world)[3] == "12:56*"
  run(edit world, 1)
  expect takeoffs(world)[3] == "12:56"
  while world.dispatcher.fleet()[3] is :flying(_) { run(edit world, 1) }
  expect world.dispatcher.flights[3].granted == :nothing
}

test "a flight that loses its booking is no longer first, even once it has another" {
  var world = first_until_12_56()
  (west, east) = (Airport.lisbon.place(), Airport.barcelona.place())
  if each(false, true) { world.smear(west, east) } else { world.set_limit(:tyrrhenian, 0) }
  pause(edit world)
  expect takeoffs(world)[3] == "none" and not world.dispatcher.is_first(3)
  wipe_everything(edit world)
  world.set_limit(:tyrrhenian, 20)
  pause(edit world)
  world.step()
  expect world.dispatcher.fleet()[3] is :booked(_, _) and not world.dispatcher.is_first(3)
}

test "going first heeds a sector that was closed a moment before" {
  var world = queue_in_madrid(3, limit: 1)
  world.set_limit(:spain, 0)
  expect not world.go_first(2) and takeoffs(world) == ["12:00", "none", "none"]
}

test "a flight that has waited over four hours keeps its destination when it's sent" {
  var world = clear_world([(:madrid, :rome)])
  world.set_limit(:spain, 0)
  run(edit world, 124)
  world.restore_chart()
  expect world.go_first(0) and world.dispatcher.fleet()[0].passage()?.route.to == :rome
}

test "a flight that gives way after four hours is booked again, to its own destination" {
  var world = queue_in_madrid(12, limit: 1)
  run(edit world, 109)
  expect time_of(world.now()) == "16:04" and takeoffs(world)[9..=10] == ["16:12", "16:40"]
  expect world.go_first(10)
  run(edit world, 1)
  expect takeoffs(world)[9..=10] == ["16:40", "16:12*"]
  expect world.dispatcher.fleet()[9].passage()?.route.to == :rome
}

test "Copenhagen to Stockholm gives way after nearly five hours, and isn't called off for that" {
  set_time_limit(2m)
  var world = World.new()
  run(edit world, 123)
  (sent, id) = (waiting_for(world, :helsinki, :bergen), waiting_for(world, :copenhagen, :stockholm))
  expect time_of(world.now()) == "18:54" and time_of(world.dispatcher.flights[id].ready) == "14:02"
  var alone = copy world
  expect world.go_first(sent) and world.dispatcher.flights[sent].granted == :first(gave_way: 1)
  expect takeoffs(world)[id] == "none"

  run(edit world, 1)
  run(edit alone, 1)
  expect takeoffs(world)[id] == "19:16"
  expect world.dispatcher.fleet()[id].passage()?.route.to == :stockholm
  expect world.logbook.lost_by(world.dispatcher, id) * 2 == 4 * 60 + 54
  expect world.logbook.recent_toll().called_off == alone.logbook.recent_toll().called_off
}

test "whatever cancels a booking after four hours, the flight asks once more before it's called off" {
  var world = queue_in_madrid(12, limit: 1), tally = Tally {}
  run(edit world, 109)
  (west, east) = (Airport.lisbon.place(), Airport.barcelona.place())
  match each(0..3) {
    0 => world.smear(west, east)
    1 => world.set_limit(:tyrrhenian, 0)
    else => {
      world.set_limit(:volga, 0)
      world.extend(:volga, Airport.rome.place(), Airport.rome.place())
    }
  }

  world.take_edits()
  lost = copy world.dispatcher.flights[11]
  expect lost.has_lost_its_booking(world.dispatcher.fleet()[11])
  judge_plans(world.dispatcher, edit tally)
  expect tally.spared > 0 and tally.called_off == 0

  // It finds nothing, and its next turn comes in a quarter of an hour.
  watch(edit world, 8 * steps_per_tick, edit tally)
  flight = copy world.dispatcher.flights[11]
  expect (flight.to, flight.leg, time_of(flight.asked)) == (lost.to, lost.leg, "16:04")
  expect takeoffs(world)[11] == "none" and tally.called_off > 0
  run(edit world, 1)
  expect world.dispatcher.flights[11].leg == lost.leg.after_call_off()
}

// Most presses are on a flight that a sector is holding, and the rest are on any flight at all.
fn send_any(edit world: World, edit rng: Rng, edit tally: Tally) {
  held = held_by_sectors(world)
  id = if held.is_empty() or rng.below(4) == 0 {
    rng.below(fleet_size)
  } else {
    held[rng.below(held.size)]
  }

  var edited = copy world
  edited.take_edits()
  is_sent = world.go_first(id)
  judge_send(edited.dispatcher, world.dispatcher, id, is_sent, edit tally)
  judge_plans(world.dispatcher, edit tally)
  expect world.logbook == edited.logbook
}

test "through hours of meddling, each press of Go first does what a slow model says" {
  set_time_limit(5m)
  var rng = random.new(each(1..=3)), world = World.new(), tally = Tally {}
  world.set_limit(:rhine, 19)
  for _ in 0..60 {
    watch(edit world, rng.below(3 * steps_per_tick), edit tally)
    if rng.below(4) == 0 { perform(edit world, any_act(edit rng)) }

    // These come with no step between them, as on a page that's paused.
    for _ in 0..=rng.below(4) { send_any(edit world, edit rng, edit tally) }
  }

  expect tally.sent > 20 and tally.no_sooner > 5 and tally.gave_way > 20
  expect tally.called_off > 0 and tally.spared > 0
}

test "sending flights first doesn't set the fleets apart, even if the chart has been touched" {
  set_time_limit(2m)
  var world = World.new(), touched = copy world, rng = random.new(1), sent = 0
  touched.set_limit(:rhine, Sector.rhine.usual_limit)
  for _ in 0..60 {
    held = held_by_sectors(world)
    id = if held.is_empty() { 0 } else { held[rng.below(held.size)] }
    is_sent = world.go_first(id)
    expect touched.go_first(id) == is_sent
    if is_sent { sent += 1 }
    run(edit world, 1)
    run(edit touched, 1)
    expect touched.unseen is some(fleet) and fleet.dispatcher.fleet() == world.dispatcher.fleet()
    expect touched.unseen_logbook().tolls == touched.logbook.tolls
  }

  expect sent > 10 and world.unseen is none
}

test "the unseen fleet doesn't send some other flight of the same aircraft" {
  var dispatcher = due_out(List.filled(30, (Airport.madrid, Airport.rome)))
  serve_some(edit dispatcher, 30)
  var fleet = UnseenFleet.new(dispatcher, Logbook.new(dispatcher))
  flight = dispatcher.flights[29]
  fleet.go_first(29, Flight { ..flight, to: :paris })
  fleet.go_first(29, Flight { ..flight, from: :lisbon })
  fleet.go_first(29, Flight { ..flight, leg: flight.leg.after_landing() })
  expect fleet.dispatcher == dispatcher
  fleet.go_first(29, flight)
  expect fleet.dispatcher.is_first(29)
}
