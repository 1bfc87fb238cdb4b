import ../rules/airports { Airport }

test "a tap on a sector's label chooses it, though another's border is waiting to cover it" {
  var seen = World.new()
  label = Census.of(seen.dispatcher).loads[Int(Sector.alps)].middle else panic("it has cells")
  seen.extend(:biscay, Airport.bordeaux.place(), label)
  seen.take_edits()
  expect seen.dispatcher.handover.draining == [:biscay]
  expect choice_at(label, seen, Camera {}) == Choice.sector(:alps)
}
