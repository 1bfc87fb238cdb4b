// What a press of Go first does to a world.
import random { Rng }
import ../page/clock { time_of }
import ../rules/airports { Airport }
import ../traffic/audit { Tally, judge_plans, judge_send }
import ../traffic/cause { Cause }
import ../world { World, fleet_size, steps_per_tick }
import ./meddling { any_act, perform, watch }
import ./scenes {
  clear_world, held_by_sectors, pause, queue_in_madrid, run, waiting_for, wipe_everything,
}

// When each flight left or is booked to, with a star if it's first.
fn takeoffs(world: World) -> List<Text> {
  List.filled_by(world.dispatcher.flights.size, id => {
    passage = world.dispatcher.fleet()[id].passage() else return "none"
    time_of(passage.start) + (if world.dispatcher.is_first(id) { "*" } else { "" })
  })
}

test "the last of three goes first, and the one that gives way asks again at once" {
  var world = queue_in_madrid(3, limit: 1)
  airborne_first = copy world.dispatcher.fleet()[0]
  expect time_of(world.now()) == "12:26" and takeoffs(world) == ["12:00", "12:28", "12:56"]
  expect world.go_first(2) and takeoffs(world) == ["12:00", "none", "12:28*"]
  world.step()
  expect takeoffs(world) == ["12:00", "12:56", "12:28*"]
  expect world.dispatcher.fleet()[0] == airborne_first
    and world.dispatcher.flights[2].granted == :first(gave_way: 1)
}

test "each flight loses just the time that it waits, and Spain is charged with it all" {
  var world = queue_in_madrid(3, limit: 1)
  charged = copy world.logbook
  expect world.go_first(2) and world.logbook == charged
  run(edit world, 16)
  expect world.dispatcher.fleet().all(craft => craft is :flying(_))
  expect [0, 1, 2].map(id => world.logbook.lost_by(world.dispatcher, id) * 2) == [0, 56, 28]
  expect world.logbook.recent_toll().ranking() == [(Cause.sector(:spain), 84 / 2)]
}

test "where two can leave together, just one gives way" {
  var world = queue_in_madrid(6, limit: 2)
  expect takeoffs(world) == ["12:00", "12:00", "12:28", "12:28", "12:56", "12:56"]
  expect world.go_first(5) and world.dispatcher.flights[5].granted == :first(gave_way: 1)
  expect takeoffs(world) == ["12:00", "12:00", "12:28", "none", "12:56", "12:28*"]
  run(edit world, 1)
  expect takeoffs(world) == ["12:00", "12:00", "12:28", "12:56", "12:56", "12:28"]
}

test "nothing changes for a flight that's next anyway, is in the air or is boarding" {
  var world = queue_in_madrid(3, limit: 1), early = clear_world([(:madrid, :rome)], ready: 9)
  (before, boarding) = (copy world, copy early)
  expect not world.go_first(1) and not world.go_first(0) and world == before
  expect not early.go_first(0) and early == boarding
}

test "a flight that's first doesn't give way to the one that gave way to it" {
  var world = queue_in_madrid(3, limit: 1)
  expect world.go_first(2)
  if each(false, true) {
    world.step()
    expect not world.go_first(1) and takeoffs(world) == ["12:00", "12:56", "12:28*"]
  } else {
    // With the clock stopped it hasn't asked again, so any booking is a gain.
    expect world.go_first(1) and takeoffs(world) == ["12:00", "12:56*", "12:28*"]
  }
}

// The last of four is sent behind the third, so it has half an hour to wait as a flight that's
// first.
fn first_until_12_56() -> World {
  var world = queue_in_madrid(4, limit: 1)
  expect world.go_first(2) and world.go_first(3)
  world.step()
  expect takeoffs(world) == ["12:00", "13:24", "12:28*", "12:56*"]
  world
}

test "a flight stays first when it thinks again, and until it takes off" {
  var world = first_until_12_56()
  run(edit world, 14)
  expect time_of(world.dispatcher.flights[3].asked) == "12:42" and takeoffs(world)[3] == "12:56*"
  run(edit world, 1)
  expect takeoffs(world)[3] == "12:56"
  while world.dispatcher.fleet()[3] is :flying(_) { run(edit world, 1) }
  expect world.dispatcher.flights[3].granted == :nothing
}

test "a flight that loses its booking is no longer first, even once it has another" {
  var world = first_until_12_56()
  (west, east) = (Airport.lisbon.place(), Airport.barcelona.place())
  if each(false, true) { world.smear(west, east) } else { world.set_limit(:tyrrhenian, 0) }
  pause(edit world)
  expect takeoffs(world)[3] == "none" and not world.dispatcher.is_first(3)
  wipe_everything(edit world)
  world.set_limit(:tyrrhenian, 20)
  pause(edit world)
  world.step()
  expect world.dispatcher.fleet()[3] is :booked(_, _) and not world.dispatcher.is_first(3)
}

test "going first heeds a sector that was closed a moment before" {
  var world = queue_in_madrid(3, limit: 1)
  world.set_limit(:spain, 0)
  expect not world.go_first(2) and takeoffs(world) == ["12:00", "none", "none"]
}

test "a flight that has waited over four hours keeps its destination when it's sent" {
  var world = clear_world([(:madrid, :rome)])
  world.set_limit(:spain, 0)
  run(edit world, 124)
  world.restore_chart()
  expect world.go_first(0) and world.dispatcher.fleet()[0].passage()?.route.to == :rome
}

test "a flight that gives way after four hours is booked again, to its own destination" {
  var world = queue_in_madrid(12, limit: 1)
  run(edit world, 109)
  expect time_of(world.now()) == "16:04" and takeoffs(world)[9..=10] == ["16:12", "16:40"]
  expect world.go_first(10)
  run(edit world, 1)
  expect takeoffs(world)[9..=10] == ["16:40", "16:12*"]
  expect world.dispatcher.fleet()[9].passage()?.route.to == :rome
}

test "Copenhagen to Stockholm gives way after nearly five hours, and isn't called off for that" {
  set_time_limit(2m)
  var world = World.new()
  run(edit world, 123)
  (sent, id) = (waiting_for(world, :helsinki, :bergen), waiting_for(world, :copenhagen, :stockholm))
  expect time_of(world.now()) == "18:54" and time_of(world.dispatcher.flights[id].ready) == "14:02"
  var alone = copy world
  expect world.go_first(sent) and world.dispatcher.flights[sent].granted == :first(gave_way: 1)
  expect takeoffs(world)[id] == "none"

  run(edit world, 1)
  run(edit alone, 1)
  expect takeoffs(world)[id] == "19:16"
  expect world.dispatcher.fleet()[id].passage()?.route.to == :stockholm
  expect world.logbook.lost_by(world.dispatcher, id) * 2 == 4 * 60 + 54
  expect world.logbook.recent_toll().called_off == alone.logbook.recent_toll().called_off
}

test "whatever cancels a booking after four hours, the flight asks once more before it's called off" {
  var world = queue_in_madrid(12, limit: 1), tally = Tally {}
  run(edit world, 109)
  (west, east) = (Airport.lisbon.place(), Airport.barcelona.place())
  match each(0..3) {
    0 => world.smear(west, east)
    1 => world.set_limit(:tyrrhenian, 0)
    else => {
      world.set_limit(:volga, 0)
      world.extend(:volga, Airport.rome.place(), Airport.rome.place())
    }
  }

  world.take_edits()
  lost = copy world.dispatcher.flights[11]
  expect lost.has_lost_its_booking(world.dispatcher.fleet()[11])
  judge_plans(world.dispatcher, edit tally)
  expect tally.spared > 0 and tally.called_off == 0

  // It finds nothing, and its next turn comes in a quarter of an hour.
  watch(edit world, 8 * steps_per_tick, edit tally)
  flight = copy world.dispatcher.flights[11]
  expect (flight.to, flight.leg, time_of(flight.asked)) == (lost.to, lost.leg, "16:04")
  expect takeoffs(world)[11] == "none" and tally.called_off > 0
  run(edit world, 1)
  expect world.dispatcher.flights[11].leg == lost.leg.after_call_off()
}

// Most presses are on a flight that a sector is holding, and the rest are on any flight at all.
fn send_any(edit world: World, edit rng: Rng, edit tally: Tally) {
  held = held_by_sectors(world)
  id = if held.is_empty() or rng.below(4) == 0 {
    rng.below(fleet_size)
  } else {
    held[rng.below(held.size)]
  }

  var edited = copy world
  edited.take_edits()
  is_sent = world.go_first(id)
  judge_send(edited.dispatcher, world.dispatcher, id, is_sent, edit tally)
  judge_plans(world.dispatcher, edit tally)
  expect world.logbook == edited.logbook
}

test "through hours of meddling, each press of Go first does what a slow model says" {
  set_time_limit(5m)
  var rng = random.new(each(1..=3)), world = World.new(), tally = Tally {}
  world.set_limit(:rhine, 19)
  for _ in 0..60 {
    watch(edit world, rng.below(3 * steps_per_tick), edit tally)
    if rng.below(4) == 0 { perform(edit world, any_act(edit rng)) }

    // These come with no step between them, as on a page that's paused.
    for _ in 0..=rng.below(4) { send_any(edit world, edit rng, edit tally) }
  }

  expect tally.sent > 20 and tally.no_sooner > 5 and tally.gave_way > 20
  expect tally.called_off > 0 and tally.spared > 0
}
