import shading { round }
import ../picture/aprons
import ../rules/airports { Airport }
import ../rules/grid

test "the steps can reach every airport, and a sector of one cell, in any window at any zoom" {
  window = each(vec2(360, 360), vec2(390, 800), vec2(1280, 800), vec2(3840, 2160))
  camera = Camera { window, zoom: each(0.8, 1, 5) }
  stride = step_in(camera) * camera.scale()
  for airport in Airport.all {
    nearest = camera.middle + ((airport.place() - camera.middle) / stride).map(round) * stride
    expect (nearest - airport.place()).length() < aprons.radius_for(0) * camera.unit()
  }

  for cell in 0..grid.cell_count {
    nearest = camera.middle + ((grid.center(cell) - camera.middle) / stride).map(round) * stride
    expect grid.cell_at(nearest) == cell
  }
}
