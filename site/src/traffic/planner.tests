import ../rules/chart { Chart, Sector }
import ../rules/fixtures { ash_over }
import ../rules/forecast { Forecast }
import ./timetable

test "a flight's alternates are the open airports nearest to it and to its destination" {
  airspace = Airspace.new(Chart.usual(), ash_over(Airport.dublin.place(), 400), [], 0)
  expect alternates(airspace, Airport.bucharest.place(), :dublin)
    == [:bucharest, :istanbul, :london, :amsterdam]
}

test "an airport in a closed sector is no alternate" {
  var closed = Chart.usual()
  closed.limits[Int(Sector.england)] = 0
  airspace = Airspace.new(closed, ash_over(Airport.dublin.place(), 400), [], 0)
  expect alternates(airspace, Airport.bucharest.place(), :dublin)
    == [:bucharest, :istanbul, :amsterdam, :paris]
}

test "every flight of the timetable has a direct route, which is the first that it considers" {
  sky = Forecast.clear(0)
  (scout, lane) = (Scout.new(sky), each(F32(-0.025), F32(0.065)))
  for from in Airport.all {
    airspace = Airspace.new(Chart.usual(), sky, [from], 0)
    for to in Airport.all.filter(other => timetable.is_served(from, other)) {
      flight = Flight { from, to, ready: 1, next_look: 0, lane }
      expect departures(scout, airspace, Handover.new(), 0, flight)[0] == direct_route(flight)
    }
  }
}
