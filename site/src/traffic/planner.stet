// Thinks of routes for a flight to consider. They're only proposals, which the airspace checks.
import ../rules/route { Route }
import ./flight { Flight }
import ./pilot { Pilot, arch }

const bulges: [F32; _] = [0, 0.13, -0.13, 0.28, -0.28]

// The direct route comes first, so that it wins a tie.
pub fn departures(flight: Flight) -> List<Frozen<Route>> {
  (from, to) = (flight.from.place(), flight.to.place())
  bulges.filter_map(
    bulge => Pilot.at_gate(flight.from).fly(arch(from, to, flight.lane + bulge), flight.to)
  )
}
