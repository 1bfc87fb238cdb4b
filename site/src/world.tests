// The tests that need no more than a world's public methods are mostly in tests/.
import random
import ./rules/airports { Airport }
import ./rules/grid
import ./rules/route { Passage }
import ./tests/meddling { any_act, is_about_ash, perform }
import ./tests/scenes { held_by_sectors, pause, run, smear_london }
import ./traffic/audit { cause_due, meet }
import ./traffic/cause { Cause }
import ./traffic/toll { Toll }

// Only this module's tests can put a world together, so they do it for the scenes.
pub fn world_of(take dispatcher: Dispatcher, take plume: Plume) -> World {
  World { logbook: Logbook.new(dispatcher), dispatcher, plume }
}

// ## When the viewer's changes take effect

test "nothing takes off into ash that was smeared in the last moment of a tick" {
  var world = World.new()
  for _ in 1..steps_per_tick { world.step() }
  leaving = world.dispatcher.fleet().filter_map(craft => {
    if craft is :booked(airport, passage) and passage.start == world.now() + 1 {
      airport
    } else {
      none
    }
  })

  for airport in leaving { world.smear(airport.place(), airport.place()) }
  were_flying = world.dispatcher.fleet().map(craft => craft is :flying(_))
  world.step()
  expect not leaving.is_empty()
  for id, craft in world.dispatcher.fleet() {
    expect were_flying[id]
      or craft is not :flying(_)
      or not leaving.has(world.dispatcher.flights[id].from)
  }
}

test "a smear over London only costs the bookings that are in ash, or in a fleeing flight's way" {
  var world = World.new(), in_ash = 0, in_the_way = 0
  smear_london(edit world)
  for _ in 0..steps_per_tick {
    before = copy world.dispatcher.fleet()
    world.step()
    var turned = List<Passage>()
    for id, craft in world.dispatcher.fleet() {
      if craft is :flying(passage) and before[id].passage() != passage { turned.push(passage) }
    }

    for id, craft in before {
      if craft is :booked(_, passage) and world.dispatcher.fleet()[id] is :parked(_) {
        if world.airspace().forecast.clears(passage) {
          expect turned.any(fleeing => meet(world.airspace().schedule.chart, fleeing, passage))
          in_the_way += 1
        } else {
          in_ash += 1
        }
      }
    }
  }

  expect in_ash > 0 and 0 < in_the_way < 5
}

test "waking a volcano or wiping its ash revises the forecast, even while the clock is stopped" {
  var world = World.new()
  (crater, soon) = (grid.cell_at(Volcano.puy_de_dome.place()), world.now() + 12)
  expect not world.airspace().forecast.has_ash(crater, soon)
  world.toggle(:puy_de_dome)
  world.take_edits()
  expect world.airspace().forecast.has_ash(crater, soon)

  puff = world.plume.puffs[0]
  expect world.airspace().forecast.has_ash(grid.cell_at(puff.at), world.now())
  for other in copy world.plume.puffs { world.wipe(other.at, other.at) }
  world.take_edits()
  expect not world.airspace().forecast.has_ash(grid.cell_at(puff.at), world.now())
}

test "nothing takes off into a sector that was closed in the last moment of a tick" {
  var world = World.new()
  for _ in 1..steps_per_tick { world.step() }
  id = world.dispatcher.fleet()
      .find_where(craft => craft is :booked(_, passage) and passage.start == world.now() + 1)
    else panic("the opening scene is busy")
  sector = world.airspace().schedule.chart.owner(world.airspace().fix_of(id).cell)
  world.set_limit(sector, 0)
  world.step()
  expect world.dispatcher.handover.draining == [sector]
  expect world.dispatcher.fleet()[id] is :parked(_)
}

test "late in a period, ash is still smeared, dragged and wiped just where the pointer is" {
  var world = World.new(fleet: 0, flying_ticks: period_ticks - 1)
  at = Airport.madrid.place()
  world.smear(at, at)
  painted = world.plume.puffs.size - 1
  expect (world.plume.puffs[painted].place(world.since()) - at).length() < 0.01

  // It only moves under a later stroke.
  world.end_stroke()
  world.smear(at, at + Vec2 { x: 20, y: 0 })
  moved = world.plume.puffs[painted].place(world.since())
  expect moved.x > at.x + 8

  downwind = world.plume.puffs[painted].velocity.normalize_or_zero()
  beyond = moved - downwind * (plume.brush_radius + 5)
  within = moved + downwind * (plume.brush_radius - 5)
  world.wipe(beyond, beyond)
  expect world.plume.puffs.size == painted + 1
  world.wipe(within, within)
  expect world.plume.puffs.size == painted
}

test "while the clock is stopped, a new limit comes into force and is shown" {
  var world = World.new(fleet: 0, flying_ticks: 0)
  revision = world.revision
  world.set_limit(:alps, 3)
  world.take_edits()
  expect world.airspace().schedule.chart.limit(:alps) == 3 and world.revision > revision
}

// ## Delay

test "the count starts as the page opens, though a flight knows what it lost before that" {
  var world = World.new()
  expect world.logbook.tolls.is_empty()
  for id, flight in world.dispatcher.flights {
    if world.dispatcher.fleet()[id] is :flying(_) { continue }
    expect world.logbook.lost_by(world.dispatcher, id) == max(world.now() - flight.ready, 0)
  }

  run(edit world, 3)
  expect world.logbook.tolls.size == 3 and world.logbook.recent_toll().total() > 3 * 50
}

// The dispatcher as it will be when the next step ends the tick.
fn at_end_of_tick(world: World) -> Dispatcher {
  var ending = copy world
  for _ in 0..plans_per_step { ending.dispatcher.serve_one() }
  ending.take_edits()
  ending.dispatcher
}

test "through hours of meddling, each tick is charged as a slow model says" {
  set_time_limit(5m)
  var rng = random.new(each(1..=2)), world = World.new(flying_ticks: 0)
  var takeoffs = List.filled(fleet_size, 0), lost = List.filled(fleet_size, 0), tolls = List<Toll>()
  for _ in 0..200 {
    began = copy world.dispatcher.flights
    for _ in 1..steps_per_tick {
      world.step()
      if rng.below(4 * steps_per_tick) == 0 { perform(edit world, any_act(edit rng)) }
    }

    ending = at_end_of_tick(world)
    world.step()
    var toll = Toll {}
    for id, flight in ending.flights {
      if flight.to != began[id].to { (toll.called_off, lost[id]) = (toll.called_off + 1, 0) }
      if cause_due(ending, id, takeoffs[id]) is some(cause) {
        toll.delays[cause] = (toll.delays.get(cause) else 0) + 1
        lost[id] += 1
      }

      match (ending.fleet()[id], world.dispatcher.fleet()[id]) {
        (:booked(_, _), :flying(_)) => takeoffs[id] = world.now()
        (:flying(_), :parked(airport)) => {
          if airport != flight.to { toll.landed_elsewhere += 1 }
          lost[id] = 0
        }
        else => {}
      }

      expect world.logbook.lost_by(world.dispatcher, id) == lost[id]
    }

    tolls.push(toll)
    expect world.logbook.tolls == tolls[max(tolls.size - 180, 0)..]
  }

  (recent, kept) = (world.logbook.recent_toll(), tolls[20..])
  for cause, ticks in recent.delays { expect ticks == kept.sum(toll => toll.due_to(cause)) }
  expect recent.total() == kept.sum(toll => toll.total())
  expect recent.called_off == kept.sum(toll => toll.called_off) > 0
  expect recent.landed_elsewhere == kept.sum(toll => toll.landed_elsewhere) > 0
  expect recent.delays.size > 6 and [Cause.ash, :waiting, :detours].all(it => recent.delays.has(it))
}

// ## The unseen fleet

test "a fleet whose chart is touched but not changed agrees with the unseen one at every tick" {
  set_time_limit(2m)
  var world = World.new()
  world.set_limit(:rhine, Sector.rhine.usual_limit)
  for tick in 0..180 {
    for step in 0..steps_per_tick {
      match (tick, step) {
        (3, 5) => world.smear(Airport.bordeaux.place(), Airport.vienna.place())
        (9, 15) => world.wipe(Airport.milan.place(), Airport.vienna.place())
        (40, 2) => world.toggle(:vesuvius)
        (70, 9) => {
          smear_london(edit world)
          pause(edit world)
        }
        else => {}
      }

      world.step()
    }

    expect world.unseen is some(fleet) and fleet.dispatcher.fleet() == world.dispatcher.fleet()
    expect world.unseen_logbook().tolls == world.logbook.tolls
  }

  expect world.logbook.recent_toll().landed_elsewhere > 0
}

test "the unseen fleet flies as in a world with the same ash, where the chart is left alone" {
  set_time_limit(5m)
  var rng = random.new(each(1..=2)), world = World.new(), alone = copy world
  for _ in 0..30 {
    act = any_act(edit rng)
    perform(edit world, act)
    if is_about_ash(act) { perform(edit alone, act) }
    if rng.below(3) == 0 {
      pause(edit world)
      pause(edit alone)
    }

    for _ in 0..rng.below(4 * steps_per_tick) {
      world.step()
      alone.step()
    }

    expect world.unseen_logbook() == alone.logbook
  }

  expect world.unseen is some(fleet) and fleet.dispatcher.flights == alone.dispatcher.flights
  expect world.logbook.tolls != alone.logbook.tolls
}

test "restoring the chart resets neither fleet" {
  var world = World.new()
  world.set_limit(:rhine, 0)
  run(edit world, 10)
  (real, unseen) = (copy world.logbook.tolls, copy world.unseen_logbook().tolls)
  world.restore_chart()
  run(edit world, 1)
  expect real != unseen and world.logbook.tolls[..10] == real
  expect world.unseen_logbook().tolls[..10] == unseen
}

test "the real fleet flies the same, whatever has been counted and whatever the unseen one does" {
  set_time_limit(2m)
  var rng = random.new(7), world = World.new(), other = copy world
  other.unseen = UnseenFleet.new(World.new(fleet: 5).dispatcher, World.new(fleet: 5).logbook)
  for _ in 0..20 {
    act = any_act(edit rng)
    perform(edit world, act)
    perform(edit other, act)
    other.logbook = Logbook.new(other.dispatcher)
    run(edit world, 2)
    run(edit other, 2)
    expect other.dispatcher.fleet() == world.dispatcher.fleet()
    expect other.dispatcher.flights == world.dispatcher.flights
  }
}

fn six_hours_after(act: fn(edit World)) -> World {
  var world = World.new()
  act(edit world)
  run(edit world, 180)
  world
}

fn hours_saved(world: World) -> Int {
  (world.unseen_logbook().recent_toll().total() - world.logbook.recent_toll().total()) / 30
}

test "halving the Rhine's limit costs time, and the Rhine then has the most delay of any sector" {
  set_time_limit(2m)
  world = six_hours_after((edit halved) => halved.set_limit(:rhine, 19))
  sectors = world.logbook.recent_toll().ranking().filter(((cause, _)) => cause is :sector(_))
  expect hours_saved(world) < -50 and sectors[0].0 == :sector(:rhine)
  expect world.unseen_logbook().tolls == six_hours_after((edit _) => {}).logbook.tolls
}

test "raising every limit to 60 saves time" {
  set_time_limit(2m)
  expect hours_saved(six_hours_after((edit world) => {
    for sector in Sector.all { world.set_limit(sector, 60) }
  })) > 15
}

test "sending flights first doesn't set the fleets apart, even if the chart has been touched" {
  set_time_limit(2m)
  var world = World.new(), touched = copy world, rng = random.new(1), sent = 0
  touched.set_limit(:rhine, Sector.rhine.usual_limit)
  for _ in 0..60 {
    held = held_by_sectors(world)
    id = if held.is_empty() { 0 } else { held[rng.below(held.size)] }
    is_sent = world.go_first(id)
    expect touched.go_first(id) == is_sent
    if is_sent { sent += 1 }
    run(edit world, 1)
    run(edit touched, 1)
    expect touched.unseen is some(fleet) and fleet.dispatcher.fleet() == world.dispatcher.fleet()
    expect touched.unseen_logbook().tolls == touched.logbook.tolls
  }

  expect sent > 10 and world.unseen is none
}
