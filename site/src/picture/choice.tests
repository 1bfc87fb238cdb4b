import random
import ../traffic/timetable

test "a tap on a sector's label chooses it, though another's border is waiting to cover it" {
  var seen = World.new()
  label = Census.of(seen.dispatcher).loads[Int(Sector.alps)].middle else panic("it has cells")
  seen.extend(:biscay, Airport.bordeaux.place(), label)
  seen.take_edits()
  expect seen.dispatcher.handover.draining == [:biscay]
  expect choice_at(label, seen, Camera {}) == Choice.sector(:alps)
}

test "every label chooses the sector that it counts, however the borders are pushed" {
  set_time_limit(2m)
  var seen = World.new(), rng = random.new(each(1..=3))
  for _ in 0..10 {
    (from, to) = (timetable.any_airport(edit rng), timetable.any_airport(edit rng))
    seen.extend(Sector.all[rng.below(Sector.all.size)], from.place(), to.place())
    seen.take_edits()
    for load in Census.of(seen.dispatcher).loads {
      label = load.middle else continue
      expect choice_at(label, seen, Camera {}) == Choice.sector(load.sector)
    }
  }
}

test "a tap on an airport chooses it, even if its gates are empty" {
  for seen in [World.new(), World.new(fleet: 0, flying_ticks: 0)] {
    for airport in Airport.all {
      expect choice_at(airport.place(), seen, Camera {}) == Choice.airport(airport)
    }
  }
}
