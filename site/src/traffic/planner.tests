import ../rules/chart { Chart, Sector }
import ../rules/fixtures { ash_over }

test "a flight's alternates are the open airports nearest to it and to its destination" {
  airspace = Airspace.new(Chart.usual(), ash_over(Airport.dublin.place(), 400), [], 0)
  expect alternates(airspace, Airport.bucharest.place(), :dublin)
    == [:bucharest, :istanbul, :london, :amsterdam]
}

test "an airport in a closed sector is no alternate" {
  var closed = Chart.usual()
  closed.limits[Int(Sector.england)] = 0
  airspace = Airspace.new(closed, ash_over(Airport.dublin.place(), 400), [], 0)
  expect alternates(airspace, Airport.bucharest.place(), :dublin)
    == [:bucharest, :istanbul, :amsterdam, :paris]
}
