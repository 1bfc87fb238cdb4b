import shading { Vec2, vec2 }
import ./chart
import ./fixtures { ash_over, one_sector, route_from, straight }

const halfway: Vec2 = Airport.london.place().mix(Airport.milan.place(), 0.5)

fn direct() -> Frozen<Route> { straight(:london, :milan) }

// This is eleven ticks longer than the direct route.
fn detour() -> Frozen<Route> {
  route_from(gate_of(:london), [halfway + vec2(-310, 310)], :milan)
}

fn two_in_london(limit: chart.Limit, take ash: Forecast) -> Airspace {
  Airspace.new(one_sector(limit), ash, [:london, :london], 0)
}

fn booked(route: Frozen<Route>, start: Size) -> Aircraft {
  :booked(:london, Passage { route, start })
}

test "under clear skies a flight leaves at once, by the shortest route" {
  var airspace = two_in_london(1, Forecast.clear(0))
  airspace.book(0, :london, [detour(), direct()])
  expect airspace.schedule.fleet[0] == booked(direct(), 1)
}

test "a flight waits for ash that will soon be gone, and goes around ash that will stay" {
  var brief = two_in_london(1, ash_over(halfway, 100, periods: 3))
  brief.book(0, :london, [detour(), direct()])
  expect brief.schedule.fleet[0] is :booked(_, waited)
    and waited.route == direct()
    and waited.start > 1

  var lasting = two_in_london(1, ash_over(halfway, 100, periods: 6))
  lasting.book(0, :london, [direct(), detour()])
  expect lasting.schedule.fleet[0] == booked(detour(), 1)
}

test "a flight waits until the one before it has left a full sector" {
  var airspace = two_in_london(1, Forecast.clear(0))
  airspace.book(0, :london, [direct()])
  airspace.book(1, :london, [direct()])
  expect airspace.schedule.fleet[1] == booked(direct(), 1 + direct().fixes.size)
}

test "a flight stays parked if its destination is under ash, or it has no route from its gate" {
  var airspace = two_in_london(1, ash_over(Airport.milan.place(), 60))
  airspace.book(0, :london, [direct(), detour(), straight(:paris, :madrid)])
  airspace.book(1, :london, [])
  expect airspace.schedule.fleet == [:parked(:london), :parked(:london)]
}

test "a new forecast cancels just the departures that it puts in ash" {
  var airspace = two_in_london(2, Forecast.clear(0))
  airspace.book(0, :london, [direct()])
  airspace.book(1, :london, [detour()])
  airspace.issue(ash_over(halfway, 100))
  expect airspace.schedule.fleet == [:parked(:london), booked(detour(), 1)]
}

test "canceling frees a booked place, but doesn't recall a flight" {
  var airspace = two_in_london(1, Forecast.clear(0))
  airspace.book(0, :london, [direct()])
  airspace.cancel(0)
  airspace.book(1, :london, [direct()])
  airspace.advance()
  airspace.cancel(1)
  expect airspace.schedule.fleet
    == [:parked(:london), :flying(Passage { route: direct(), start: 1 })]
}

// The first aircraft has just taken off for Milan, by the direct route.
fn just_airborne(limit: chart.Limit) -> (Airspace, Passage) {
  var airspace = two_in_london(limit, Forecast.clear(0))
  airspace.book(0, :london, [direct()])
  airspace.advance()
  (airspace, Passage { route: direct(), start: 1 })
}

test "a flight turns to avoid new ash, though it will arrive later" {
  var (airspace, current) = just_airborne(1)
  airspace.issue(ash_over(halfway, 100))
  airspace.reroute(0, current, [direct(), detour()])
  expect airspace.schedule.fleet[0] == :flying(Passage { route: detour(), start: 1 })
}

test "a flight can't turn onto a route that would take another's place, or that begins elsewhere" {
  var (airspace, current) = just_airborne(1)
  airspace.book(1, :london, [straight(:london, :dublin)])
  airspace.issue(ash_over(halfway, 100))
  airspace.reroute(0, current, [detour(), straight(:paris, :madrid)])
  expect airspace.schedule.fleet[0] == :flying(current)
}

// The first aircraft has just left for Milan, and has found ash in its way. The second is booked to
// leave as soon as it has landed, and the third as soon as the second has.
fn with_a_queue_behind() -> (Airspace, Passage) {
  var airspace = Airspace.new(one_sector(1), Forecast.clear(0), [:london, :london, :london], 0)
  airspace.book(0, :london, [direct()])
  for _ in 0..11 { airspace.advance() }
  for id in 1..3 { airspace.book(id, :london, [straight(:london, :paris)]) }
  airspace.issue(ash_over(Airport.london.place().mix(Airport.milan.place(), 0.65), 60))
  (airspace, Passage { route: direct(), start: 1 })
}

// A way around that ash, from where the first aircraft is.
fn swerve(airspace: Airspace, kilometers: F32) -> Frozen<Route> {
  route_from(airspace.fix_of(0), [halfway + vec2(100 - kilometers, 100 + kilometers)], :milan)
}

test "a flight that escapes the ash takes the place of the booking in its way, and no other" {
  var (airspace, current) = with_a_queue_behind()
  before = copy airspace.schedule.fleet
  (short, long) = (swerve(airspace, 200), swerve(airspace, 400))
  expect before[1] is :booked(_, _) and before[2] is :booked(_, _)
  airspace.escape(0, current, [long, short])
  expect airspace.schedule.fleet
    == [:flying(Passage { route: short, start: 11 }), :parked(:london), before[2]]
}

test "nobody gives up a booking for a route that has as much ash" {
  var (airspace, current) = with_a_queue_behind()
  airspace.issue(Forecast.clear(0))
  before = copy airspace.schedule.fleet
  airspace.escape(0, current, [swerve(airspace, 200)])
  expect airspace.schedule.fleet == before
}

test "a flight can't force its way into a closed sector, and nobody gives up a booking for that" {
  var (airspace, current) = with_a_queue_behind()
  route = swerve(airspace, 200)
  var fenced = one_sector(1)
  fenced.owners[route.fixes[12].cell] = :france
  fenced.limits[Int(chart.Sector.france)] = 0
  expect airspace.redraw(fenced)
  before = copy airspace.schedule.fleet
  airspace.escape(0, current, [route])
  expect before[1] is :booked(_, _) and airspace.schedule.fleet == before
}

test "a flight heads for its destination by the earliest clear way, and keeps its own on a tie" {
  var (airspace, current) = just_airborne(1)
  (short, long) = (straight(:london, :paris), straight(:london, :madrid))
  twin = route_from(gate_of(:london), [halfway + vec2(-5, 5)], :milan)
  expect twin != direct() and twin.fixes.size == direct().fixes.size
  airspace.head_for(0, current, :milan, [short, twin, detour()])
  expect airspace.schedule.fleet[0] == :flying(current)

  around = route_from(gate_of(:london), [Airport.dublin.place()], :madrid)
  var ashy = copy airspace
  airspace.head_for(0, current, :madrid, [short, around, long, around])
  expect airspace.schedule.fleet[0] == :flying(Passage { route: long, start: 1 })

  ashy.issue(ash_over(Airport.london.place().mix(Airport.madrid.place(), 0.4), 60))
  ashy.head_for(0, current, :madrid, [short, long, around])
  expect ashy.schedule.fleet[0] == :flying(Passage { route: around, start: 1 })
}

test "a lower limit cancels the bookings that don't fit, and can't shut out a flight" {
  var (airspace, current) = just_airborne(2)
  airspace.book(1, :london, [direct()])
  expect airspace.redraw(one_sector(3)) and airspace.schedule.fleet[1] == booked(direct(), 2)
  expect airspace.redraw(one_sector(1))
  expect airspace.schedule.fleet == [:flying(current), :parked(:london)]
  expect not airspace.redraw(one_sector(0))
  expect airspace.schedule.chart == one_sector(1)
}

test "a lower limit leaves as many bookings as still fit" {
  var airspace = Airspace.new(one_sector(3), Forecast.clear(0), [:london, :london, :london], 0)
  for id in 0..3 { airspace.book(id, :london, [direct()]) }
  expect airspace.redraw(one_sector(2))
  expect airspace.schedule.fleet == [booked(direct(), 1), booked(direct(), 1), :parked(:london)]
}

// ## Going first

// Aircraft that each ask in turn for the direct route, a tick before the first of them leaves.
fn queue_of(size: Size, limit: chart.Limit) -> Airspace {
  var airspace =
    Airspace.new(one_sector(limit), Forecast.clear(0), List.filled(size, Airport.london), 0)
  for id in 0..size { airspace.book(id, :london, [direct()]) }
  airspace
}

test "a flight that goes first takes the place of one at a gate, and not of one in the air" {
  var airspace = queue_of(3, 1)
  airspace.advance()
  before = copy airspace.schedule.fleet
  expect airspace.go_first(2, :london, [detour(), direct()], [false; 3])
  expect airspace.schedule.fleet == [before[0], :parked(:london), before[1]]
}

test "no more flights give way than have to" {
  var airspace = queue_of(4, 2)
  before = copy airspace.schedule.fleet
  expect airspace.go_first(3, :london, [direct()], [false; 4])
  expect airspace.schedule.fleet == [before[0], :parked(:london), before[2], before[0]]
}

test "nothing changes if it wouldn't land sooner, or if the flight in its way is already first" {
  var airspace = queue_of(2, 1)
  before = copy airspace
  expect not airspace.go_first(0, :london, [direct()], [false, false])
  expect not airspace.go_first(1, :london, [direct()], [true, false])
  expect not airspace.go_first(1, :london, [], [false, false])
  expect airspace == before
}

test "going first is no way into ash or a closed sector" {
  var ashy = two_in_london(1, ash_over(Airport.milan.place(), 60)), closed = queue_of(2, 0)
  expect not ashy.go_first(0, :london, [direct(), detour()], [false, false])
  expect not closed.go_first(0, :london, [direct(), detour()], [false, false])
}

// Ash lies halfway to Milan for 36 minutes, so the direct route has to wait 8.
fn with_passing_ash() -> Airspace { two_in_london(1, ash_over(halfway, 100, periods: 3)) }

// A way around that ash, which can leave at once and is 8 minutes longer.
fn as_long_as_the_wait() -> Frozen<Route> {
  List
      .filled_by(100, k => route_from(gate_of(:london), [halfway + vec2(-3, 3) * F32(k)], :milan))
      .last_where(route => route.fixes.size == direct().fixes.size + 4)
    else panic("there's a route of every length")
}

test "a flight that goes first waits if that lands sooner, and on a tie it leaves at once" {
  var airspace = with_passing_ash(), tied = copy airspace
  expect airspace.go_first(0, :london, [detour(), direct()], [false, false])
  expect airspace.schedule.fleet[0] == booked(direct(), 1 + 4)

  around = as_long_as_the_wait()
  expect tied.go_first(0, :london, [direct(), around], [false, false])
  expect tied.schedule.fleet[0] == booked(around, 1)
}

test "on the same tie, an ordinary booking takes the route that was offered first" {
  var airspace = with_passing_ash(), reversed = copy airspace
  around = as_long_as_the_wait()
  airspace.book(0, :london, [direct(), around])
  reversed.book(0, :london, [around, direct()])
  expect airspace.schedule.fleet[0] == booked(direct(), 1 + 4)
  expect reversed.schedule.fleet[0] == booked(around, 1)
}
