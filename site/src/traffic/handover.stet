// The borders and limits that the viewer has asked for. The airspace refuses a change that would
// overfill a sector, so that sector's change waits, and it takes no departures until it has
// drained.
import shading { Vec2 }
import ../brush { each_dab }
import ../rules/aircraft { Aircraft }
import ../rules/airspace { Airspace }
import ../rules/chart { Chart, Limit, Sector }
import ../rules/grid { Cell }
import ../rules/route { Route }
import ../rules/schedule { Schedule, overfills }

must only panic explicitly

// In kilometers.
const pen_radius: F32 = 115

pub type Handover {
  pub readonly wanted: Chart = Chart.usual(),
  pub readonly draining: List<Sector> = [],
}

pub fn Handover.new() -> Handover { Handover {} }

// Gives a sector the cells under a stroke.
pub fn Handover.extend(edit self, sector: Sector, from: Vec2, to: Vec2) {
  each_dab(
    from,
    to,
    (at, _) => grid.each_cell_near(at, pen_radius, cell => @wanted.owners[cell] = sector),
  )
}

pub fn Handover.set_limit(edit self, sector: Sector, limit: Limit) {
  @wanted.limits[Int(sector)] = limit
}

pub fn Handover.restore(edit self) { @wanted = Chart.usual() }

// Whether each sector either has its change or is draining for it, and no departure is booked
// through one that's draining.
pub spec fn Handover.is_pressed(self, airspace: Airspace) -> Bool {
  (every sector: Sector {
    @draining.has(sector) or @is_granted(sector, airspace.schedule.chart)
  })
    and every craft in airspace.schedule.fleet {
      if craft is :booked(_, passage) { @admits(passage.route.value) }
    }
}

// Whether a sector has the limit and all the cells that are wanted for it.
pub spec fn Handover.is_granted(self, sector: Sector, chart: Chart) -> Bool {
  chart.limit(sector) == @wanted.limit(sector) and every cell in 0..grid.cell_count {
    if @wanted.owner(cell) == sector { chart.owner(cell) == sector }
  }
}

// Whether a route keeps out of every sector whose new limit or border is still waiting.
pub spec fn Handover.is_respected_by(self, route: Route, chart: Chart) -> Bool {
  every fix in route.fixes { @is_granted(@wanted.owner(fix.cell), chart) }
}

// Whether an aircraft that was `craft` still has any booking that it had, unless that crosses a
// draining sector, or there's no room to give it back.
pub spec fn Handover.spares(self, craft: Aircraft, id: Size, schedule: Schedule) -> Bool {
  :booked(_, passage) = craft else return true
  schedule.fleet.get(id) == craft
    or not @admits(passage.route.value)
    or schedule.has_crowded_out(id, craft)
}

// Puts as much of the wanted chart into force as the airspace allows.
pub fn Handover.press(edit self, edit airspace: Airspace) {
  spec fleet = old airspace.schedule.fleet
  claim @wanted == old @wanted and @is_pressed(airspace)
  claim airspace.now() == old airspace.now() and airspace.forecast == old airspace.forecast

  // Flights in the air carry on, and no booking is touched unless there's a change to make.
  claim airspace.schedule.fleet.size == fleet.size and every id, craft in fleet {
    airspace.schedule.fleet[id] == craft or airspace.schedule.fleet[id] == craft.unbooked()
  }

  claim if old airspace.schedule.chart == @wanted { airspace.schedule.fleet == fleet }

  // No booking is lost without need.
  claim every id, craft in fleet { @spares(craft, id, airspace.schedule) }

  // A sector only drains if its change, on top of those that were made, would overfill a sector.
  claim every sector in @draining {
    overfills(fleet, @with_change_to(sector, airspace.schedule.chart), airspace.now())
  }

  // What a sector has been granted is never taken back.
  claim every sector: Sector {
    if @is_granted(sector, old airspace.schedule.chart) {
      @is_granted(sector, airspace.schedule.chart)
    }
  }

  // It all comes into force as soon as the flights in the air would fit.
  claim (airspace.schedule.chart == @wanted and @draining.is_empty())
    or overfills(fleet, @wanted, airspace.now())

  @draining.clear()
  if airspace.schedule.chart == @wanted or airspace.redraw(@wanted) { return }
  next = @as_much_as_fits(airspace.schedule)
  @draining = Sector.all.filter(sector => @with_change_to(sector, next) != next)

  // These go first, so that they don't crowd out a booking that could stay.
  @turn_away(edit airspace)
  if next != airspace.schedule.chart and not airspace.redraw(next) {
    panic("the flights in the air were found to fit")
  }
}

// The chart in force, with each sector's change that the flights in the air leave room for. One
// change can make room for another, so it looks again after each.
fn Handover.as_much_as_fits(self, schedule: Schedule) -> Chart {
  claim every sector: Sector {
    if @is_granted(sector, schedule.chart) { @is_granted(sector, result) }
  }

  claim every sector: Sector {
    spec further = @with_change_to(sector, result)
    further == result or overfills(schedule.fleet, further, schedule.now())
  }

  var chart = copy schedule.chart
  loop {
    sector = Sector.all.first_where(each => @can_change(each, chart, schedule)) else return chart
    chart = @with_change_to(sector, chart)
  }
}

fn Handover.can_change(self, sector: Sector, chart: Chart, schedule: Schedule) -> Bool {
  next = @with_change_to(sector, chart)
  next != chart and schedule.can_redraw(next)
}

// Cancels the departures that are booked through a sector that's draining, and no others.
fn Handover.turn_away(self, edit airspace: Airspace) {
  spec fleet = old airspace.schedule.fleet
  claim airspace.now() == old airspace.now() and airspace.forecast == old airspace.forecast
  claim airspace.schedule.chart == old airspace.schedule.chart
  claim airspace.schedule.fleet.size == fleet.size and every id, craft in fleet {
    airspace.schedule.fleet[id]
      == if craft is :booked(airport, passage) and not @admits(passage.route.value) {
        :parked(airport)
      } else {
        craft
      }
  }

  for id in 0..airspace.schedule.fleet.size {
    if airspace.schedule.fleet[id] is :booked(_, passage) and not @admits(passage.route.value) {
      airspace.cancel(id)
    }
  }
}

// A chart in which one sector has its wanted limit, and has gained its wanted cells.
fn Handover.with_change_to(self, sector: Sector, chart: Chart) -> Chart {
  claim @is_granted(sector, result)
  claim every other: Sector {
    if @is_granted(other, chart) { @is_granted(other, result) }
  }

  var next = copy chart
  next.limits[Int(sector)] = @wanted.limit(sector)
  for cell in 0..grid.cell_count {
    if @wanted.owner(cell) == sector { next.owners[cell] = sector }
  }

  next
}

// Whether a departure would keep out of the sectors that are draining.
pub fn Handover.admits(self, route: Route) -> Bool {
  claim result == every fix in route.fixes { not @draining.has(@wanted.owner(fix.cell)) }

  @draining.is_empty() or not route.fixes.any(fix => @is_draining(fix.cell))
}

pub fn Handover.is_draining(self, cell: Cell) -> Bool { @draining.has(@wanted.owner(cell)) }
