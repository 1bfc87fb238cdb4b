import ./rules/grid

fn run(edit world: World, ticks: Int) {
  for _ in 0..ticks * steps_per_tick { world.step() }
}

// This looks at the puffs themselves, and not at the forecast.
fn aircraft_in_ash(world: World) -> Int {
  world.dispatcher.fleet().count(craft => {
    :flying(passage) = craft else return false
    at = passage.fix_at(world.now()).place()
    world.plume.puffs.any(
      puff => (puff.place(world.since()) - at).length() < puff.radius(world.since())
    )
  })
}

fn airborne(world: World) -> Int { world.dispatcher.fleet().count(craft => craft is :flying(_)) }

test "left alone for a day, the sky stays busy, and no aircraft ever touches ash" {
  set_time_limit(2m)
  var world = World.new()
  for _ in 0..720 {
    run(edit world, 1)
    expect aircraft_in_ash(world) == 0 and airborne(world) > fleet_size / 4
  }
}

test "flights that are caught under a smear get out, and the rest keep out" {
  set_time_limit(2m)
  var world = World.new()
  world.smear(grid.project(-4, 46), grid.project(16, 43))
  expect aircraft_in_ash(world) > 15
  run(edit world, 20)
  var ticks_in_ash = 0
  for _ in 0..60 {
    run(edit world, 1)
    ticks_in_ash += aircraft_in_ash(world)
  }

  expect ticks_in_ash == 0
}
