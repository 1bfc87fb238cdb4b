import ../rules/airports { Airport }
import ../rules/chart { Chart, Sector }
import ../rules/fixtures { wall_with_a_gap }
import ../rules/route { Passage, stride }
import ./pilot { Pilot }

fn scouted(airspace: Airspace, from: Airport, to: Airport, minds_traffic: Bool = false) -> Passage {
  quest = Quest { from: from.place(), to: to.place(), start: 1, minds_traffic }
  waypoints = Scout.new(airspace.forecast).search(airspace, quest)
  Passage { route: Pilot.at_gate(from).fly(waypoints, to) else panic("it's too far"), start: 1 }
}

test "in a clear sky the way is nearly straight" {
  passage = scouted(Airspace.new(Chart.usual(), Forecast.clear(0), [], 0), :madrid, :warsaw)
  expect F32(passage.route.fixes.size) < Airport.madrid.distance_to(:warsaw) / stride + 4
}

test "it finds the gap in a wall of ash" {
  wall = wall_with_a_gap()
  expect wall.clears(scouted(Airspace.new(Chart.usual(), wall, [], 0), :bordeaux, :belgrade))
}

test "it goes around a full sector if it's asked to" {
  var closed = Chart.usual()
  closed.limits[Int(Sector.alps)] = 0
  airspace = Airspace.new(closed, Forecast.clear(0), [:paris], 0)
  expect not airspace.schedule.has_room(0, scouted(airspace, :paris, :belgrade))
  expect airspace.schedule.has_room(0, scouted(airspace, :paris, :belgrade, minds_traffic: true))
}
