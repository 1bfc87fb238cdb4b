import ../rules/chart { Chart }
import ../rules/fixtures { ash_over }

test "a flight's alternates are the open airports nearest to it and to its destination" {
  airspace = Airspace.new(Chart.usual(), ash_over(Airport.dublin.place(), 400), [], 0)
  expect alternates(airspace, Airport.bucharest.place(), :dublin)
    == [:bucharest, :istanbul, :london, :amsterdam]
}
