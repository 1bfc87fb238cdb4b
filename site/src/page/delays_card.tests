import ../traffic/cause { Cause }
import ../world { clear_world, run, two_out_of_madrid }

test "with no delay, the total is 0 and no cause is listed" {
  var world = clear_world([(:madrid, :rome)])
  run(edit world, 55)
  delays = Delays.of(world)
  expect world.dispatcher.fleet() == [:parked(:rome)]
  expect delays.real.total() == 0 and delays.shares() == []
  expect delays.verdict() == "Your borders and limits have neither saved nor cost any time."
}

test "a wait that a lowered limit causes is that sector's, and is what the limit has cost" {
  delays = Delays.of(two_out_of_madrid())
  expect delays.shares() == [Share { cause: "Spain", delay: "10 min", sector: Sector.spain }]
  expect delays.verdict() == "Your borders and limits have cost 10 min."
}

test "the card tells of a saving, beside the unseen fleet's own counts" {
  var real = Toll { called_off: 7, landed_elsewhere: 8 }
  var unseen = Toll { called_off: 1, landed_elsewhere: 2 }
  real.charge(Cause.ash, 10)
  unseen.charge(Cause.detours, 45)
  delays = Delays { ..Delays.of(clear_world([])), real, unseen }
  expect delays.shares() == [Share { cause: "Ash", delay: "20 min", sector: none }]
  expect delays.verdict() == "Your borders and limits have saved 1 h 10."
  expect delays.unseen_counts()
    == "With the usual borders and limits, 1 flight would have been called off, and 2 landed at an alternate."
}
