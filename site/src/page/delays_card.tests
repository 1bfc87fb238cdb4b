import ../tests/scenes { clear_world, run, two_out_of_madrid }
import ../traffic/cause { Cause }

test "with no delay, the total is 0 and no cause is listed" {
  var world = clear_world([(:madrid, :rome)])
  run(edit world, 55)
  delays = Delays.of(world)
  expect world.dispatcher.fleet() == [:parked(:rome)]
  expect delays.real.total() == 0 and delays.shares() == []
  expect delays.verdict() == "Your borders and limits have neither saved nor cost any time."
}

test "a wait that a lowered limit causes is that sector's, and is what the limit has cost" {
  delays = Delays.of(two_out_of_madrid())
  expect delays.shares() == [Share { cause: "Spain", delay: "10 min", sector: Sector.spain }]
  expect delays.verdict() == "Your borders and limits have cost 10 min."
}

test "the card tells of a saving, beside the unseen fleet's own counts" {
  var real = Toll { called_off: 7, landed_elsewhere: 8 }
  var unseen = Toll { called_off: 1, landed_elsewhere: 2 }
  real.charge(Cause.ash, 10)
  unseen.charge(Cause.detours, 45)
  delays = Delays { ..Delays.of(clear_world([])), real, unseen }
  expect delays.shares() == [Share { cause: "Ash", delay: "20 min", sector: none }]
  expect delays.verdict() == "Your borders and limits have saved 1 h 10."
  expect delays.unseen_counts()
    == "With the usual borders and limits, 1 flight would have been called off, and 2 landed at an alternate."
}

fn three_largest(delays: Delays) -> List<Text> {
  delays.shares()[..3].map(share => "{share.cause} {share.delay}")
}

test "left alone for six hours, a new world loses 568 h 26" {
  set_time_limit(2m)
  var world = World.new()
  run(edit world, 180)
  delays = Delays.of(world)
  expect clock.time_of(world.now()) == "20:48" and duration_of(delays.real.total()) == "568 h 26"
  expect three_largest(delays) == ["Ash 435 h 38", "Detours 113 h 38", "Scotland 4 h 16"]
  expect (delays.real.called_off, delays.real.landed_elsewhere) == (14, 0)
}

test "closing Sweden for six hours costs 279 h 38, most of which is charged to Ash" {
  set_time_limit(2m)
  var world = World.new()
  world.set_limit(:sweden, 0)
  world.take_edits()
  run(edit world, 180)
  delays = Delays.of(world)
  expect duration_of(delays.real.total()) == "848 h 04"
  expect delays.verdict() == "Your borders and limits have cost 279 h 38."
  expect three_largest(delays) == ["Ash 650 h 34", "Detours 101 h 26", "Sweden 80 h 12"]
  expect (delays.real.called_off, delays.unseen.called_off) == (76, 14)
}
