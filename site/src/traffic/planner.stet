// Thinks of routes for a flight to consider. They're only proposals, which the airspace checks.
import shading { Vec2, direction }
import ../rules/airspace { Airspace, longest_wait }
import ../rules/route { Passage, Route, gate_of, stride }
import ./flight { Flight }
import ./pilot { Pilot, arch }
import ./scout { Quest, Scout }

const bulges: [F32; _] = [0, 0.13, -0.13, 0.28, -0.28]

// The direct route comes first, so that it wins a tie.
pub fn departures(
  scout: Scout,
  airspace: Airspace,
  id: Size,
  flight: Flight,
) -> List<Frozen<Route>> {
  (from, to, soonest) = (flight.from.place(), flight.to.place(), airspace.now() + 1)
  pilot = Pilot.at_gate(flight.from)
  var routes = bulges.filter_map(bulge => pilot.fly(arch(from, to, flight.lane + bulge), flight.to))
  is_open = routes.first() is some(route)
    and airspace.can_clear(id, flight.from, Passage { route, start: soonest })
  if is_open { return routes }

  // The way around the ash changes as it drifts, so a later one is worth a look too.
  start = first_chance(airspace, flight) else return routes
  for (delay, minds_traffic) in [(0, false), (0, true), (14, true)] {
    waypoints = scout.search(airspace, Quest { from, to, start: start + delay, minds_traffic })
    route = pilot.fly(in_lane(waypoints, flight.lane), flight.to) else continue
    if not routes.has(route) { routes.push(route) }
  }

  routes
}

// The first tick at which a flight could leave and find both of its airports open. If there's none,
// a search would be wasted.
fn first_chance(airspace: Airspace, flight: Flight) -> Int? {
  ticks_aloft = (flight.from.distance_to(flight.to) / stride).to_int_clamped(0, 999)
  for start in airspace.now() + 1..=airspace.now() + longest_wait {
    is_shut = airspace.forecast.has_ash(gate_of(flight.from).cell, start)
      or airspace.forecast.has_ash(gate_of(flight.to).cell, start + ticks_aloft)
    if not is_shut { return start }
  }

  none
}

// Moves each waypoint a little, and differently for each lane, so that the flights along one airway
// weave through each other.
fn in_lane(waypoints: [Vec2], lane: F32) -> List<Vec2> {
  waypoints.map(point => point + direction(lane * 900 + (point.x + point.y) / 260) * 30)
}
