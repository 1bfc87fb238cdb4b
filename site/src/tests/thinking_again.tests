// What a whole fleet does when it loses bookings, and when the sky opens.
import shading { Vec2 }
import ../rules/aircraft { Aircraft }
import ../rules/airports { Airport }
import ../rules/forecast { period_ticks }
import ../rules/grid
import ../traffic/audit { Tally }
import ../traffic/census { Census }
import ../world { World, steps_per_tick }
import ./meddling { watch }
import ./scenes { run, smear_london, wipe_everything }

// The flights that were booked in `before`, and have since been parked.
fn canceled_since(world: World, before: [Aircraft]) -> List<Size> {
  List<Size>
    .filled_by(before.size, id => id)
    .filter(id => before[id] is :booked(_, _) and world.dispatcher.fleet()[id] is :parked(_))
}

test "every flight that loses its booking when the Rhine is closed asks again within two minutes" {
  var world = World.new(), canceled = List<Size>()
  world.set_limit(:rhine, 0)
  for _ in 1..steps_per_tick {
    before = copy world.dispatcher.fleet()
    world.step()
    canceled.append(canceled_since(world, before))
  }

  expect canceled.size == 14
  for id in canceled {
    flight = world.dispatcher.flights[id]
    expect flight.asked == world.now()
    expect not flight.has_lost_its_booking(world.dispatcher.fleet()[id])
  }
}

test "flights that lose their bookings to ash ask after those that flee it, and before the rest" {
  var world = World.new()
  before = copy world.dispatcher.fleet()
  smear_london(edit world)
  world.take_edits()

  // Each plan is known by whose it is: 0 for a flight in the air, 1 for one that's been canceled.
  var dispatcher = copy world.dispatcher, turns = List<Int>(), asked = Set<Size>()
  loop {
    (fleet, flights) = (copy dispatcher.fleet(), copy dispatcher.flights)
    if not dispatcher.serve_one() { break }
    for id, flight in dispatcher.flights {
      if flight == flights[id] { continue }
      is_canceled = before[id] is :booked(_, _) and fleet[id] is :parked(_) and not asked.has(id)
      turns.push(if fleet[id] is :flying(_) { 0 } else if is_canceled { 1 } else { 2 })
      asked.add(id)
    }
  }

  expect turns == turns.sorted() and [0, 1, 2].all(turn => turns.has(turn))

  // Some of those were in the ash, and the others were in a fleeing flight's way.
  expect turns.count(turn => turn == 1) > canceled_since(world, before).size > 0
}

fn opens_the_sky(act: fn(edit World)) -> Bool {
  var world = World.new(fleet: 0, flying_ticks: 0)
  act(edit world)
  run(edit world, 2 * period_ticks)
  world.dispatcher.opened is not none
}

test "wiping ash, moving it or stilling a volcano opens the sky, and adding ash doesn't" {
  (ash, clear) = (World.new(fleet: 0, flying_ticks: 0).plume.puffs[0].at, Airport.madrid.place())
  expect opens_the_sky((edit world) => world.wipe(ash, ash))
  expect opens_the_sky((edit world) => world.smear(ash, ash + Vec2 { x: 0, y: 300 }))
  expect opens_the_sky((edit world) => world.toggle(:eyjafjallajokull))
  expect not opens_the_sky((edit world) => world.wipe(clear, clear))
  expect not opens_the_sky((edit world) => world.smear(clear, clear))
  expect not opens_the_sky((edit world) => world.toggle(:vesuvius))
}

test "once a wall across Europe is wiped, the diverted turn back and detours are cut short" {
  set_time_limit(2m)
  var world = World.new(), tally = Tally {}
  world.smear(Airport.bordeaux.place(), grid.project(19, 47.5))
  world.end_stroke()
  run(edit world, 4)
  wipe_everything(edit world)
  (fleet, flights) = (copy world.dispatcher.fleet(), copy world.dispatcher.flights)
  watch(edit world, 15 * steps_per_tick, edit tally)

  var diverted = 0, turned_back = 0, shortened = 0
  for id, craft in fleet {
    :flying(was) = craft else continue
    flight = world.dispatcher.flights[id]
    if flights[id].manner == :diverted { diverted += 1 }

    // It may have landed, and be on its next flight.
    :flying(taken) = world.dispatcher.fleet()[id] else continue
    if flight.ready != flights[id].ready { continue }
    match flights[id].manner {
      :direct => expect taken == was
      :detour => {
        expect flight.next_look >= world.now() and taken.arrival() <= was.arrival()
        if taken.arrival() < was.arrival() { shortened += 1 }
      }
      :diverted => if taken.route.to == flight.to { turned_back += 1 }
    }
  }

  expect diverted > 20 and turned_back > diverted * 3 / 4 and shortened > 50
  expect Census.of(world.dispatcher).diverted == 0
}

// With `is_smearing`, each wipe has ash to take, so the sky opens again all the time.
test "flights go on leaving, and held ones go on looking, while the viewer wipes for an hour" {
  set_time_limit(2m)
  var world = World.new()
  is_smearing = each(false, true)
  (patch, began) = (world.plume.puffs[world.plume.puffs.size / 2].at, world.now())
  var takeoffs = [0; 4]
  for step in 0..30 * steps_per_tick {
    if is_smearing and step % 8 == 0 { world.smear(patch, patch) }
    if not is_smearing or step % 8 >= 4 { world.wipe(patch, patch + Vec2 { x: 60, y: 0 }) }
    were_flying = world.dispatcher.fleet().map(craft => craft is :flying(_))
    world.step()
    for id, craft in world.dispatcher.fleet() {
      flight = world.dispatcher.flights[id]
      if craft is :flying(_) {
        if not were_flying[id] { takeoffs[step * 4 / (30 * steps_per_tick)] += 1 }
      } else if flight.is_held(craft, world.now()) {
        expect (world.now() - max(flight.asked, flight.ready)) * 2 < 30
      }
    }
  }

  expect world.dispatcher.opened is some(tick)
    and tick >= began + (if is_smearing { 29 } else { 0 })
  expect takeoffs.all(count => count > 15)
}
