// The fleet as it would have flown if the viewer had left the borders and limits alone. It's only
// told of the ash, the time, and the flights that the viewer sends first.
import ../rules/forecast { Forecast }
import ./dispatcher { Dispatcher, serve_some }
import ./flight { Flight }
import ./logbook { Logbook }

pub type UnseenFleet { pub readonly dispatcher: Dispatcher, pub readonly logbook: Logbook }
  claim @dispatcher.is_pressed() and @dispatcher.has_usual_chart()

pub fn UnseenFleet.new(take dispatcher: Dispatcher, take logbook: Logbook) -> UnseenFleet {
  proved require dispatcher.is_pressed() and dispatcher.has_usual_chart()

  UnseenFleet { dispatcher, logbook }
}

pub fn UnseenFleet.serve_some(edit self, most: Size) { serve_some(edit @dispatcher, most) }

pub fn UnseenFleet.issue(edit self, take forecast: Forecast) { @dispatcher.issue(forecast) }

// By now this fleet's aircraft may be on another flight than the real one that was sent.
pub fn UnseenFleet.go_first(edit self, id: Size, sent: Flight) {
  claim @dispatcher.now() == old @dispatcher.now() and identical(@logbook, old @logbook)
  claim @dispatcher.airspace.forecast == old @dispatcher.airspace.forecast
  claim @dispatcher.flights.size == old @dispatcher.flights.size

  own = @dispatcher.flights[id]
  if (own.leg, own.from, own.to) == (sent.leg, sent.from, sent.to) { @dispatcher.go_first(id) }
}

pub fn UnseenFleet.advance(edit self) {
  claim @dispatcher.now() == old @dispatcher.now() + 1

  @logbook.record(@dispatcher)
  @dispatcher.advance()
}
