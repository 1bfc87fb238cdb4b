import ./rules/grid
import ./rules/route { Passage }
import ./traffic/census { Census }

fn run(edit world: World, ticks: Int) {
  for _ in 0..ticks * steps_per_tick { world.step() }
}

// This looks at the puffs themselves, and not at the forecast.
fn aircraft_in_ash(world: World) -> Int {
  world.dispatcher.fleet().count(craft => {
    :flying(passage) = craft else return false
    at = passage.fix_at(world.now()).place()
    world.plume.puffs.any(
      puff => (puff.place(world.since()) - at).length() < puff.radius(world.since())
    )
  })
}

fn airborne(world: World) -> Int { world.dispatcher.fleet().count(craft => craft is :flying(_)) }

test "left alone for a day, the sky stays busy, and no aircraft ever touches ash" {
  set_time_limit(2m)
  var world = World.new()
  for _ in 0..720 {
    run(edit world, 1)
    expect aircraft_in_ash(world) == 0 and airborne(world) > fleet_size / 4
  }
}

test "flights that are caught under a smear get out, and the rest keep out" {
  set_time_limit(2m)
  var world = World.new()
  world.smear(grid.project(-4, 46), grid.project(16, 43))
  expect aircraft_in_ash(world) > 15
  run(edit world, 20)
  var ticks_in_ash = 0
  for _ in 0..60 {
    run(edit world, 1)
    ticks_in_ash += aircraft_in_ash(world)
  }

  expect ticks_in_ash == 0
}

type Spot { x: u8, y: u8 }

fn Spot.place(self) -> Vec2 { Vec2 { x: 1200 + F32(@x) * 13, y: F32(@y) * 15 } }

type Act =
  | smear(Spot, Spot)
  | wipe(Spot, Spot)
  | toggle(Volcano)
  | extend(Sector, Spot, Spot)
  | set_limit(Sector, Limit)
  | restore

fn perform(edit world: World, act: Act) {
  match act {
    :smear(from, to) => world.smear(from.place(), to.place())
    :wipe(from, to) => world.wipe(from.place(), to.place())
    :toggle(volcano) => world.toggle(volcano)
    :extend(sector, from, to) => world.extend(sector, from.place(), to.place())
    :set_limit(sector, limit) => world.set_limit(sector, limit)
    :restore => world.restore_chart()
  }

  world.end_stroke()
}

// This counts by where the aircraft are drawn, and doesn't use the ledger.
fn is_any_sector_overfilled(world: World) -> Bool {
  chart = world.airspace().schedule.chart
  inside = world.trails.present.map(stroke => chart.owner(grid.cell_at(stroke.fix)))
  Sector.all.any(sector => inside.count(each => each == sector) > chart.limit(sector))
}

test "whatever the viewer does, no sector is overfilled and every aircraft is counted" (
  acts: [Act; 4],
) {
  set_time_limit(5m)
  var world = World.new(fleet: 120, flying_ticks: 12)
  for act in acts {
    perform(edit world, act)
    for _ in 0..3 {
      run(edit world, 1)
      census = Census.of(world.dispatcher)
      expect not is_any_sector_overfilled(world)
      expect world.trails.present.size + census.held() + census.boarding() == 120
    }
  }
}

test "a border that's drawn around too many aircraft comes into force once they've gone" {
  set_time_limit(2m)
  var world = World.new()
  world.extend(:biscay, grid.project(-3, 46), grid.project(14, 47))
  run(edit world, 1)
  expect world.dispatcher.handover.draining == [:biscay]
  for _ in 0..80 {
    run(edit world, 1)
    expect not is_any_sector_overfilled(world)
  }

  expect world.airspace().schedule.chart.owner(grid.cell_at(grid.project(14, 47))) == :biscay
}

test "nothing takes off into ash that was smeared in the last moment of a tick" {
  var world = World.new()
  for _ in 1..steps_per_tick { world.step() }
  leaving = world.dispatcher.fleet().filter_map(craft => {
    if craft is :booked(airport, passage) and passage.start == world.now() + 1 {
      airport
    } else {
      none
    }
  })

  for airport in leaving { world.smear(airport.place(), airport.place()) }
  were_flying = world.dispatcher.fleet().map(craft => craft is :flying(_))
  world.step()
  expect not leaving.is_empty()
  for id, craft in world.dispatcher.fleet() {
    expect were_flying[id]
      or craft is not :flying(_)
      or not leaving.has(world.dispatcher.flights[id].from)
  }
}

// Whether two passages are ever in one sector at the same tick.
fn meet(world: World, one: Passage, other: Passage) -> Bool {
  owners = world.airspace().schedule.chart.owners
  for i, fix in one.route.fixes {
    rival = other.route.fixes.get(one.start + i - other.start) else continue
    if owners[rival.cell] == owners[fix.cell] { return true }
  }

  false
}

test "a smear over London only costs the bookings that are in ash, or in a fleeing flight's way" {
  var world = World.new(), in_ash = 0, in_the_way = 0
  world.smear(grid.project(-2, 51.5), grid.project(2, 51.5))
  for _ in 0..steps_per_tick {
    before = copy world.dispatcher.fleet()
    world.step()
    var turned = List<Passage>()
    for id, craft in world.dispatcher.fleet() {
      if craft is :flying(passage) and before[id].passage() != passage { turned.push(passage) }
    }

    for id, craft in before {
      if craft is :booked(_, passage) and world.dispatcher.fleet()[id] is :parked(_) {
        if world.airspace().forecast.clears(passage) {
          expect turned.any(fleeing => meet(world, fleeing, passage))
          in_the_way += 1
        } else {
          in_ash += 1
        }
      }
    }
  }

  expect in_ash > 0 and 0 < in_the_way < 5
}

test "waking a volcano or wiping its ash revises the forecast, even while the clock is stopped" {
  var world = World.new()
  (crater, soon) = (grid.cell_at(Volcano.puy_de_dome.place()), world.now() + 12)
  expect not world.airspace().forecast.has_ash(crater, soon)
  world.toggle(:puy_de_dome)
  world.take_edits()
  expect world.airspace().forecast.has_ash(crater, soon)

  puff = world.plume.puffs[0]
  expect world.airspace().forecast.has_ash(grid.cell_at(puff.at), world.now())
  for other in copy world.plume.puffs { world.wipe(other.at, other.at) }
  world.take_edits()
  expect not world.airspace().forecast.has_ash(grid.cell_at(puff.at), world.now())
}

test "nothing takes off into a sector that was closed in the last moment of a tick" {
  var world = World.new()
  for _ in 1..steps_per_tick { world.step() }
  id = world.dispatcher.fleet()
      .find_where(craft => craft is :booked(_, passage) and passage.start == world.now() + 1)
    else panic("the opening scene is busy")
  sector = world.airspace().schedule.chart.owner(world.airspace().fix_of(id).cell)
  world.set_limit(sector, 0)
  world.step()
  expect world.dispatcher.handover.draining == [sector]
  expect world.dispatcher.fleet()[id] is :parked(_)
}
