// Where the airlines want to fly, and when.
import random { Rng }
import ../rules/airports { Airport }
import ../rules/route { Tick }
import ./flight { Flight, Leg }

must only panic explicitly

const shortest_flight: F32 = 450
const longest_flight: F32 = 2500

pub fn first_flight(seed: Int, id: Size, now: Tick) -> Flight {
  var dice = dice_for(seed, id, Leg {})
  base = any_airport(edit dice)
  draw_flight(edit dice, Leg {}, base, now + 1 + dice.below(50))
}

// The flight that follows a landing, after the aircraft has been turned around.
pub fn next_flight(seed: Int, id: Size, flown: Leg, from: Airport, now: Tick) -> Flight {
  leg = flown.after_landing()
  var dice = dice_for(seed, id, leg)
  draw_flight(edit dice, leg, from, now + 8 + dice.below(14))
}

// The flight that takes the place of one that's called off.
pub fn other_flight(seed: Int, id: Size, called_off: Flight, now: Tick) -> Flight {
  claim result.from == called_off.from and result.to != called_off.to and not result.is_threatened

  leg = called_off.leg.after_call_off()
  var dice = dice_for(seed, id, leg)
  draw_flight(edit dice, leg, called_off.from, now + 1, given_up: called_off.to)
}

fn draw_flight(
  edit dice: Rng,
  leg: Leg,
  from: Airport,
  ready: Size,
  given_up: Airport? = none,
) -> Flight {
  claim result.from == from and result.to != given_up and not result.is_threatened

  to = destination(edit dice, from, given_up)
  Flight { from, to, ready, next_look: ready - 1, lane: F32(dice.float()) * 0.09 - 0.025, leg }
}

// Each leg of each aircraft has its own dice, so that no wait or call-off reshuffles another
// flight.
fn dice_for(seed: Int, id: Size, leg: Leg) -> Rng {
  var rng = random.new(seed)
  for key in [id, leg.landings, leg.call_offs] { rng = random.stream(rng.next(), key) }
  rng
}

pub fn is_served(from: Airport, to: Airport) -> Bool {
  shortest_flight <= from.distance_to(to) <= longest_flight
}

// Busier airports are picked more often.
pub fn any_airport(edit rng: Rng) -> Airport { pick(edit rng, Airport.all) }

// `given_up` is where the aircraft had been waiting in vain to go, if anywhere.
pub fn destination(edit rng: Rng, from: Airport, given_up: Airport?) -> Airport {
  claim result != given_up

  pick(edit rng, Airport.all.filter(to => to != given_up and is_served(from, to)))
}

fn pick(edit rng: Rng, airports: [Airport]) -> Airport {
  weights = airports.map(airport => F64(airport.traffic))
  airports[rng.weighted(weights) else panic("there's nowhere to fly")]
}

test "every airport has several places to fly to" {
  expect Airport.all.all(from => Airport.all.count(to => is_served(from, to)) >= 5)
}

test "an aircraft whose flights keep being called off doesn't go back and forth between two" {
  var flight = Flight { from: :madrid, to: :rome, ready: 1, next_look: 0, lane: 0 }
  var tried = Set<Airport>()
  for _ in 0..10 {
    flight = other_flight(1, 0, flight, 0)
    tried.add(flight.to)
  }

  expect tried.size > 4
}
