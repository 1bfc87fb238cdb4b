// Where the airlines want to fly.
import random { Rng }
import ../rules/airports { Airport }

const shortest_flight: F32 = 450
const longest_flight: F32 = 2500

// Which of an aircraft's flights this is: how often it has landed, and how many flights have been
// called off since.
pub data Leg { landings: Int = 0, call_offs: Int = 0 }

pub fn Leg.after_landing(self) -> Leg { Leg { landings: @landings + 1 } }

pub fn Leg.after_call_off(self) -> Leg { Leg { ..self, call_offs: @call_offs + 1 } }

// Each leg of each aircraft has its own dice, so that no wait or call-off reshuffles another
// flight.
pub fn Leg.dice(self, seed: Int, id: Size) -> Rng {
  var rng = random.new(seed)
  for key in [id, @landings, @call_offs] { rng = random.stream(rng.next(), key) }
  rng
}

pub fn is_served(from: Airport, to: Airport) -> Bool {
  shortest_flight <= from.distance_to(to) <= longest_flight
}

// Busier airports are picked more often.
pub fn any_airport(edit rng: Rng) -> Airport { pick(edit rng, Airport.all) }

// `given_up` is where the aircraft had been waiting in vain to go, if anywhere.
pub fn destination(edit rng: Rng, from: Airport, given_up: Airport?) -> Airport {
  claim result != given_up

  pick(edit rng, Airport.all.filter(to => to != given_up and is_served(from, to)))
}

fn pick(edit rng: Rng, airports: [Airport]) -> Airport {
  weights = airports.map(airport => F64(airport.traffic))
  airports[rng.weighted(weights) else panic("there's nowhere to fly")]
}

test "every airport has several places to fly to" {
  expect Airport.all.all(from => Airport.all.count(to => is_served(from, to)) >= 5)
}
