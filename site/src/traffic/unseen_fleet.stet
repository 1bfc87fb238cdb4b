// The fleet as it would have flown if the viewer had left the borders and limits alone. It's only
// told of the ash and the time.
import ../rules/forecast { Forecast }
import ./dispatcher { Dispatcher }
import ./logbook { Logbook }

pub type UnseenFleet { pub readonly dispatcher: Dispatcher, pub readonly logbook: Logbook }
  claim @dispatcher.is_pressed()

pub fn UnseenFleet.new(take dispatcher: Dispatcher, take logbook: Logbook) -> UnseenFleet {
  proved require dispatcher.is_pressed()

  UnseenFleet { dispatcher, logbook }
}

pub fn UnseenFleet.serve_one(edit self) -> ignorable Bool { @dispatcher.serve_one() }

pub fn UnseenFleet.issue(edit self, take forecast: Forecast) { @dispatcher.issue(forecast) }

pub fn UnseenFleet.advance(edit self) {
  @logbook.record(@dispatcher)
  @dispatcher.advance()
}
