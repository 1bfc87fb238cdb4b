import ../rules/airports { Airport }
import ./dispatcher { due_out }

test "the unseen fleet doesn't send some other flight of the same aircraft" {
  var dispatcher = due_out(List.filled(30, (Airport.madrid, Airport.rome)))
  serve_some(edit dispatcher, 30)
  var fleet = UnseenFleet.new(dispatcher, Logbook.new(dispatcher))
  flight = dispatcher.flights[29]
  fleet.go_first(29, Flight { ..flight, to: :paris })
  fleet.go_first(29, Flight { ..flight, from: :lisbon })
  fleet.go_first(29, Flight { ..flight, leg: flight.leg.after_landing() })
  expect fleet.dispatcher == dispatcher
  fleet.go_first(29, flight)
  expect fleet.dispatcher.is_first(29)
}
