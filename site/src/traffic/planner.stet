// Thinks of routes for a flight to consider. They're only proposals, which the airspace checks.
import shading { Vec2, direction }
import ../rules/airports { Airport }
import ../rules/airspace { Airspace, longest_wait }
import ../rules/route { Passage, Route, gate_of, ticks_to_fly }
import ./fence { Fence }
import ./flight { Flight }
import ./handover { Handover }
import ./pilot { Pilot, arch }
import ./scout { Quest, Scout }

const bulges: [F32; _] = [0, 0.13, -0.13, 0.28, -0.28]

// A flight's own idea of a straight line, which its delay in the air is measured against.
pub fn direct_route(flight: Flight) -> Frozen<Route> {
  Pilot.at_gate(flight.from)
      .fly(arch(flight.from.place(), flight.to.place(), flight.lane), flight.to)
    else panic("the timetable has no flight that's too long to fly")
}

// The direct route comes first, so that it wins a tie.
pub fn departures(
  scout: Scout,
  airspace: Airspace,
  handover: Handover,
  id: Size,
  flight: Flight,
) -> List<Frozen<Route>> {
  (from, to, soonest) = (flight.from.place(), flight.to.place(), airspace.now() + 1)
  pilot = Pilot.at_gate(flight.from)
  var routes = bulges.filter_map(bulge => pilot.fly(arch(from, to, flight.lane + bulge), flight.to))
  is_open = routes.first() is some(route)
    and handover.admits(route.value)
    and airspace.can_clear(id, flight.from, Passage { route, start: soonest })
  if is_open { return routes }

  start = first_chance(airspace, flight) else return routes
  fence = usual_fence(airspace, handover)

  // The way around the ash changes as it drifts, so a later one is worth a look too.
  for (delay, minds_traffic) in [(0, false), (0, true), (14, true)] {
    waypoints =
      scout.search(airspace, Quest { from, to, start: start + delay, minds_traffic, fence })
    route = pilot.fly(in_lane(waypoints, flight.lane), flight.to) else continue
    if not routes.has(route) { routes.push(route) }
  }

  routes
}

// What a flight has to keep out of, unless it's fleeing ash.
pub fn usual_fence(airspace: Airspace, handover: Handover) -> Frozen<Fence>? {
  Fence.around(cell => airspace.schedule.chart.is_closed(cell) or handover.is_draining(cell))
}

// A flight that's fleeing ash may enter a sector that's draining.
pub fn emergency_fence(airspace: Airspace) -> Frozen<Fence>? {
  Fence.around(cell => airspace.schedule.chart.is_closed(cell))
}

// The first tick at which a flight could leave and find both of its airports open. If there's none,
// a search would be wasted.
fn first_chance(airspace: Airspace, flight: Flight) -> Int? {
  ticks_aloft = ticks_to_fly(flight.from.distance_to(flight.to))
  for start in airspace.now() + 1..=airspace.now() + longest_wait {
    is_shut = airspace.forecast.has_ash(gate_of(flight.from).cell, start)
      or airspace.forecast.has_ash(gate_of(flight.to).cell, start + ticks_aloft)
    if not is_shut { return start }
  }

  none
}

// Other ways for a flight in the air to reach an airport. It may circle first, to let ash go by.
pub fn escapes(
  scout: Scout,
  airspace: Airspace,
  current: Passage,
  to: Airport,
  lane: F32,
  fence: Frozen<Fence>?,
) -> List<Frozen<Route>> {
  now = airspace.now()
  if not current.is_under_way(now + 1) { return [] }
  pilot = Pilot.in_flight(current.fix_at(now), current.fix_at(now + 1))
  var routes = bulges.filter_map(bulge => pilot.fly(arch(pilot.at, to.place(), bulge), to))
  for laps in 1..=2 {
    if pilot.after_circling(laps).fly([], to) is some(route) { routes.push(route) }
  }

  for minds_traffic in [false, true] {
    waypoints = scout.search(airspace, Quest {
      from: pilot.at,
      to: to.place(),
      start: now + 1,
      minds_traffic,
      fence,
    })

    if pilot.fly(in_lane(waypoints, lane), to) is some(route) { routes.push(route) }
  }

  routes
}

// Where a flight might land instead: the two airports that are nearest to it, and the two that are
// nearest to its destination, of those that would be open when it got there.
pub fn alternates(airspace: Airspace, at: Vec2, destination: Airport) -> List<Airport> {
  open = Airport.all.filter(airport => {
    arrival = airspace.now() + ticks_to_fly((airport.place() - at).length()) + 3
    cell = gate_of(airport).cell
    airport != destination
      and not airspace.forecast.has_ash(cell, arrival)
      and not airspace.schedule.chart.is_closed(cell)
  })

  var chosen = List<Airport>()
  for place in [at, destination.place()] {
    nearest = open.sorted_by(airport => (airport.place() - place).length())
    for airport in nearest[..min(nearest.size, 2)] {
      if not chosen.has(airport) { chosen.push(airport) }
    }
  }

  chosen
}

// Moves each waypoint a little, and differently for each lane, so that the flights along one airway
// weave through each other.
fn in_lane(waypoints: [Vec2], lane: F32) -> List<Vec2> {
  waypoints.map(point => point + direction(lane * 900 + (point.x + point.y) / 260) * 30)
}
