// Small worlds, and the helpers that the tests of worlds and of cards share.
import ../rules/airports { Airport }
import ../rules/chart { Limit }
import ../rules/grid
import ../traffic/dispatcher { due_out }
import ../traffic/flight { Manner }
import ../traffic/trails { Stroke }
import ../weather/plume { Plume }
import ../world { World, steps_per_tick, world_of }

// ## Scenes

// A world with no ash, whose only aircraft are due out on these trips at the tick `ready`.
pub fn clear_world(trips: [(Airport, Airport)], ready: Int = 1) -> World {
  var plume = Plume.new(:vesuvius)
  plume.toggle(:vesuvius)
  world_of(due_out(trips, ready: ready), plume)
}

// It's 00:12. Spain only had room for the flight to Rome, and the one to Paris is still waiting.
pub fn two_out_of_madrid() -> World {
  var world = clear_world([(:madrid, :rome), (:madrid, :paris)])
  world.set_limit(:spain, 1)
  world.take_edits()
  run(edit world, 6)
  world
}

// It's 12:26, and these flights to Rome were all due out of Madrid at 12:00.
pub fn queue_in_madrid(flights: Size, limit: Limit) -> World {
  var world = clear_world(List.filled(flights, (Airport.madrid, Airport.rome)), ready: 360)
  world.set_limit(:spain, limit)
  run(edit world, 373)
  world
}

// ## Things to do in one

pub fn run(edit world: World, ticks: Int) {
  for _ in 0..ticks * steps_per_tick { world.step() }
}

// The page calls this in place of `step` while it's paused.
pub fn pause(edit world: World) { world.take_edits() }

pub fn smear_london(edit world: World) {
  world.smear(grid.project(-2, 51.5), grid.project(3, 51.5))
}

pub fn wipe_everything(edit world: World) {
  for puff in copy world.plume.puffs { world.wipe(puff.at, puff.at) }
}

// ## Things to ask of one

pub fn airborne(world: World) -> Int {
  world.dispatcher.fleet().count(craft => craft is :flying(_))
}

// The flight that has waited longest at its gate for this trip.
pub fn waiting_for(world: World, from: Airport, to: Airport) -> Size {
  (flights, fleet) = (world.dispatcher.flights, world.dispatcher.fleet())
  List<Size>
      .filled_by(flights.size, id => id)
      .filter(
        id => (flights[id].from, flights[id].to) == (from, to) and fleet[id] is not :flying(_)
      )
      .min_by(id => flights[id].ready)
    else panic("none is waiting")
}

pub fn held_by_sectors(world: World) -> List<Size> {
  List<Size>
    .filled_by(world.dispatcher.flights.size, id => id)
    .filter(id => world.logbook.held_by(world.dispatcher, id) is some(:sector(_)))
}

// A few strokes of this age and manner, which have no others near them.
pub fn lone_strokes(world: World, age: Int, manner: Manner) -> List<Stroke> {
  strokes = world.trails.past + world.trails.present
  chosen = strokes
    .filter(stroke => stroke.tick == F32(world.now() - age) and stroke.manner == manner)
    .filter(
      stroke => strokes.all(
        other => other.id == stroke.id or (other.fix - stroke.fix).length() > 30
      )
    )
  expect chosen.size >= 2
  chosen[..min(chosen.size, 4)]
}
