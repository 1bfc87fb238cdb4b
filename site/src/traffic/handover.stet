// The borders and limits that the viewer has asked for. The airspace refuses a change that would
// overfill a sector, so that sector's change waits, and it takes no departures until it has
// drained.
import shading { Vec2 }
import ../brush { each_dab }
import ../rules/airspace { Airspace }
import ../rules/chart { Chart, Limit, Sector }
import ../rules/grid
import ../rules/route { Route }

// In kilometers.
const pen_radius: F32 = 115

pub type Handover {
  pub readonly wanted: Chart = Chart.usual(),
  pub readonly draining: List<Sector> = [],
}

pub fn Handover.new() -> Handover { Handover {} }

// Gives a sector the cells under a stroke.
pub fn Handover.extend(edit self, sector: Sector, from: Vec2, to: Vec2) {
  each_dab(
    from,
    to,
    (at, _) => grid.each_cell_near(at, pen_radius, cell => @wanted.owners[cell] = sector),
  )
}

pub fn Handover.set_limit(edit self, sector: Sector, limit: Limit) {
  @wanted.limits[Int(sector)] = limit
}

pub fn Handover.restore(edit self) { @wanted = Chart.usual() }

// Puts as much of the wanted chart into force as the airspace allows.
pub fn Handover.press(edit self, edit airspace: Airspace) {
  @draining.clear()
  if airspace.schedule.chart == @wanted or airspace.redraw(@wanted) { return }
  for sector in Sector.all {
    next = @with_change_to(sector, airspace.schedule.chart)
    if next != airspace.schedule.chart and not airspace.redraw(next) { @draining.push(sector) }
  }

  for id in 0..airspace.schedule.fleet.size {
    if airspace.schedule.fleet[id] is :booked(_, passage) and not @admits(passage.route.value) {
      airspace.cancel(id)
    }
  }
}

// A chart in which one sector has its wanted limit, and has gained its wanted cells.
fn Handover.with_change_to(self, sector: Sector, chart: Chart) -> Chart {
  var next = copy chart
  next.limits[Int(sector)] = @wanted.limit(sector)
  for cell in 0..grid.cell_count {
    if @wanted.owner(cell) == sector { next.owners[cell] = sector }
  }

  next
}

// Whether a departure would keep out of the sectors that are draining.
pub fn Handover.admits(self, route: Route) -> Bool {
  @draining.is_empty() or not route.fixes.any(fix => @draining.has(@wanted.owner(fix.cell)))
}
