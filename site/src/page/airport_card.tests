import ../tests/scenes { queue_in_madrid, run, two_out_of_madrid }
import ../traffic/census { Census }

test "a board lists the flights at its gates, with each one's wait and its cause" {
  world = two_out_of_madrid()
  expect Departures.of(world, :madrid).rows
    == [Departure { id: 1, to: "Paris", wait: "10 min", cause: "Spain" }]
  expect Departures.of(world, :rome).rows == []
}

test "a flight that isn't due out yet is boarding" {
  var world = two_out_of_madrid()
  while world.dispatcher.fleet()[0] is :flying(_) { run(edit world, 1) }
  expect Departures.of(world, :rome).rows
    == [Departure { id: 0, to: world.dispatcher.flights[0].to.city, wait: "", cause: "Boarding" }]
}

test "every board agrees with its airport's dots, and has the earliest due first" {
  world = World.new()
  for apron in Census.of(world.dispatcher).aprons {
    rows = Departures.of(world, apron.airport).rows
    expect rows.map(row => row.cause == "Boarding")
      == List.filled(apron.held, false) + List.filled(apron.boarding, true)
    due = rows.map(row => world.dispatcher.flights[row.id].ready)
    expect due == due.sorted()
  }
}

fn marks_at(world: World, airport: Airport) -> List<(Size, Bool)> {
  Departures.of(world, airport).rows.map(row => (row.id, row.is_first))
}

test "a board marks the flight that was sent first at once, and not its aircraft's next flight" {
  var world = queue_in_madrid(3, limit: 1)
  expect not world.go_first(1) and marks_at(world, :madrid) == [(1, false), (2, false)]
  expect world.go_first(2) and marks_at(world, :madrid) == [(1, false), (2, true)]
  run(edit world, 1)
  expect marks_at(world, :madrid) == [(1, false)]
  while world.dispatcher.fleet()[2] is :flying(_) { run(edit world, 1) }
  expect marks_at(world, :rome).has((2, false))
}
