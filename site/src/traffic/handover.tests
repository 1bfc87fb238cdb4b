import ../rules/airports { Airport }
import ../rules/fixtures { straight }
import ../rules/forecast { Forecast }

// One flight has just left London for Rome, and a second is booked to follow.
fn two_for_rome() -> Airspace {
  var airspace = Airspace.new(Chart.usual(), Forecast.clear(0), [:london, :london], 0)
  airspace.book(0, :london, [straight(:london, :rome)])
  airspace.advance()
  airspace.book(1, :london, [straight(:london, :rome)])
  airspace
}

test "a border that overfills nothing moves at once, and can be restored" {
  var airspace = two_for_rome(), handover = Handover.new()
  paris = grid.cell_at(Airport.paris.place())
  handover.extend(:england, Airport.london.place(), Airport.paris.place())
  handover.press(edit airspace)
  expect airspace.schedule.chart.owner(paris) == :england and handover.draining.is_empty()
  expect airspace.schedule.fleet[1] is :booked(_, _)

  handover.restore()
  handover.press(edit airspace)
  expect airspace.schedule.chart == Chart.usual()
}

test "a sector drains before its limit falls, and doesn't hold up another's change" {
  var airspace = two_for_rome(), handover = Handover.new()
  handover.set_limit(:alps, 0)
  handover.set_limit(:spain, 3)
  handover.press(edit airspace)
  expect handover.draining == [:alps] and airspace.schedule.chart.limit(:spain) == 3
  expect airspace.schedule.fleet[1] == :parked(:london)
  expect not handover.admits(straight(:london, :rome).value)
    and handover.admits(straight(:london, :oslo).value)

  for _ in 0..50 {
    airspace.advance()
    handover.press(edit airspace)
  }

  expect airspace.schedule.chart == handover.wanted and handover.draining.is_empty()
}

test "a change that has to wait doesn't cost a booking elsewhere" {
  var airspace = two_for_rome(), handover = Handover.new()
  airspace.cancel(1)
  airspace.book(1, :london, [straight(:london, :oslo)])
  before = copy airspace.schedule.fleet
  handover.set_limit(:alps, 0)
  handover.extend(:aegean, Airport.athens.place(), Airport.istanbul.place())
  handover.press(edit airspace)
  expect handover.draining == [:alps]
  expect airspace.schedule.chart.owner(grid.cell_at(Airport.istanbul.place())) == :aegean
  expect before[1] is :booked(_, _) and airspace.schedule.fleet == before
}

test "while one change waits, a booking that fits all of the others is kept" {
  var airspace = two_for_rome(), handover = Handover.new()
  airspace.cancel(1)
  airspace.book(1, :london, [straight(:london, :oslo)])
  before = copy airspace.schedule.fleet
  handover.set_limit(:alps, 0)
  handover.set_limit(:north_sea, 0)
  handover.extend(:sweden, Airport.oslo.place(), Airport.london.place())
  handover.press(edit airspace)
  expect handover.draining == [:alps]
  expect airspace.schedule.fleet[1] is :booked(_, _) and airspace.schedule.fleet == before
}

test "a sector doesn't drain for a flight that another's new border takes off its hands" {
  var airspace = two_for_rome(), handover = Handover.new()
  handover.set_limit(:alps, 0)
  handover.set_limit(:england, 0)
  handover.extend(
    :france,
    Airport.london.place().mix(Airport.rome.place(), 0.4),
    Airport.london.place(),
  )
  handover.press(edit airspace)
  expect handover.draining == [:alps]
}

test "a booking isn't crowded out by one that a draining sector turns away" {
  var airspace = Airspace.new(Chart.usual(), Forecast.clear(0), [:milan, :london, :london], 0)
  airspace.book(0, :milan, [straight(:milan, :rome)])
  airspace.advance()
  airspace.book(1, :london, [straight(:london, :rome)])
  airspace.book(2, :london, [straight(:london, :oslo)])

  var handover = Handover.new()
  handover.set_limit(:alps, 0)
  handover.set_limit(:england, 1)
  handover.press(edit airspace)
  expect airspace.schedule.fleet[1] == :parked(:london)
  expect airspace.schedule.fleet[2] is :booked(_, _)
}
