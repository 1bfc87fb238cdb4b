// Fixes on a line that runs west from Paris, at these distances from it.
fn west_of_paris(distances: [F32]) -> List<Fix> {
  distances.map(distance => Fix.at(Airport.paris.place() - vec2(distance, 0)))
}

test "a route may be flown if it has no gaps and ends at its airport" {
  expect Route.through(west_of_paris([60, 32, 4, 0]), :paris) is not none
  expect Route.through(west_of_paris([60, 31, 4, 0]), :paris) is none
  expect Route.through(west_of_paris([60.2, 32, 4, 0]), :paris) is none
  expect Route.through(west_of_paris([60, 32, 4]), :paris) is none
  expect Route.through(west_of_paris([60, 32, 4, 0]), :london) is none
  expect Route.through([], :paris) is none
}

test "a passage is at one fix at each tick, and then has arrived" {
  route = Route.through(west_of_paris([56, 28, 0]), :paris) else panic("the route is sound")
  passage = Passage { route: Frozen.of(route), start: 10 }
  expect [9, 10, 12, 13].map(tick => passage.is_under_way(tick)) == [false, true, true, false]
  expect passage.fix_at(12) == gate_of(:paris)
  expect passage.arrival() == 13
}

test "a fix keeps its place to the meter, and knows its cell" {
  fix = Fix.at(vec2(140.25, 3.5))
  expect (fix.x, fix.y, fix.cell) == (140_250, 3500, 2)
  expect fix.place() == vec2(140.25, 3.5)
}

test "a fix within a meter of a cell's side is in the cell of the place that it keeps" {
  for x in [34.9990, 34.9996, 35.0004] {
    fix = Fix.at(vec2(F32(x), 0))
    expect fix.cell == grid.cell_at(fix.place())
  }
}
