// Why a flight is losing time.
import ../rules/aircraft { Aircraft }
import ../rules/chart { Sector }
import ../rules/ledger { horizon }
import ../rules/route { Passage, Route, Tick }
import ./dispatcher { Dispatcher }

pub type Cause = ash | sector(Sector) | waiting | detours

pub fn Cause.title(self) -> Text {
  match self {
    :ash => "Ash"
    :sector(sector) => sector.title
    :waiting => "Waiting to ask again"
    :detours => "Detours"
  }
}

// What a held flight's own card and row call its cause. Its time is still charged to the cause.
pub fn Cause.title_for(self, craft: Aircraft, now: Tick) -> Text {
  is_leaving = craft is :booked(_, passage) and passage.start == now + 1
  if self == :waiting and is_leaving { "About to leave" } else { @title() }
}

// Whatever is in the way of a flight's taking off at the tick `start`.
pub fn Cause.at_gate(
  dispatcher: Dispatcher,
  id: Size,
  direct: Frozen<Route>,
  start: Size,
) -> Cause {
  require id < dispatcher.flights.size
  spec schedule = dispatcher.airspace.schedule
  claim result != :detours

  // Ash is blamed just when it's on the booked route, or else on every route that the flight has.
  claim (result == :ash) == match dispatcher.fleet()[id] {
    :booked(_, booked) => meets_ash(dispatcher, booked.route, start)
    else => meets_ash(dispatcher, direct, start)
      and every option in dispatcher.flights[id].options {
        meets_ash(dispatcher, option.route, start)
      }
  }

  // A sector that has room to spare, and isn't draining, is never blamed.
  claim if result is :sector(sector) {
    dispatcher.handover.draining.has(sector)
      or any tick in dispatcher.now()..dispatcher.now() + horizon {
        schedule.ledger.count(sector, tick) >= schedule.chart.limit(sector)
      }
  }

  route = clear_route(dispatcher, id, direct, start) else return :ash
  for i, fix in route.fixes {
    if dispatcher.handover.is_draining(fix.cell) {
      return :sector(dispatcher.handover.wanted.owner(fix.cell))
    }

    // A closed sector never has a place, and one that the flight has booked counts as free.
    sector = dispatcher.airspace.schedule.chart.owner(fix.cell)
    if not dispatcher.airspace.schedule.has_place(id, sector, start + i) { return :sector(sector) }
  }

  :waiting
}

spec fn meets_ash(dispatcher: Dispatcher, route: Frozen<Route>, start: Size) -> Bool {
  any i, fix in route.fixes { dispatcher.airspace.forecast.has_ash(fix.cell, start + i) }
}

// The route that a flight is judged by, unless ash rules that out. The direct one wins a tie.
fn clear_route(
  dispatcher: Dispatcher,
  id: Size,
  direct: Frozen<Route>,
  start: Size,
) -> Frozen<Route>? {
  require id < dispatcher.flights.size

  routes: List<Frozen<Route>> = match dispatcher.fleet()[id] {
    :booked(_, passage) => [passage.route]
    else => [direct] + dispatcher.flights[id].options.map(option => option.route)
  }

  routes
    .filter(route => dispatcher.airspace.forecast.clears(Passage { route, start }))
    .min_by(route => route.fixes.size)
}
