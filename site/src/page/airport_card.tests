import ../traffic/census { Census }
import ../world { run, two_out_of_madrid }

test "a board lists the flights at its gates, with each one's wait and its cause" {
  world = two_out_of_madrid()
  expect Departures.of(world, :madrid).rows
    == [Departure { id: 1, to: "Paris", wait: "10 min", cause: "Spain" }]
  expect Departures.of(world, :rome).rows == []
}

test "a flight that isn't due out yet is boarding" {
  var world = two_out_of_madrid()
  while world.dispatcher.fleet()[0] is :flying(_) { run(edit world, 1) }
  expect Departures.of(world, :rome).rows
    == [Departure { id: 0, to: world.dispatcher.flights[0].to.city, wait: "", cause: "Boarding" }]
}

test "every board agrees with its airport's dots, and has the earliest due first" {
  world = World.new()
  for apron in Census.of(world.dispatcher).aprons {
    rows = Departures.of(world, apron.airport).rows
    expect rows.map(row => row.cause == "Boarding")
      == List.filled(apron.held, false) + List.filled(apron.boarding, true)
    due = rows.map(row => world.dispatcher.flights[row.id].ready)
    expect due == due.sorted()
  }
}
