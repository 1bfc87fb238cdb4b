// The sky over Europe, cut into hexagonal cells. A cell is the smallest piece that ash can close,
// or that a border can go around. Places are in kilometers from the northwest corner, with y
// running south.
import math { tau }
import shading { Vec2, cos, floor, sin, sqrt, vec2 }

pub const columns = 80
pub const rows = 66
pub const cell_count = columns * rows

// Cells are numbered in rows from the top, and the odd rows are set half a cell to the right.
pub type Cell = Int where 0 <= it < cell_count
type Row = Int where 0 <= it < rows

pub const spacing: F32 = 70
pub const row_height: F32 = spacing * 0.8660254
pub const size: Vec2 = vec2(spacing * (columns - 1), row_height * (rows - 1))

const earth_radius: F32 = 6371
const degree: F32 = tau / 360

// The map is Lambert's equal-area projection, as the usual maps of Europe are. It touches the globe
// at this longitude and latitude, which are drawn at `tangent_place`.
const tangent_longitude: F32 = 10
const tangent_latitude: F32 = 52
const tangent_place: Vec2 = vec2(2900, 2020)

pub fn project(longitude: F32, latitude: F32) -> Vec2 {
  east = (longitude - tangent_longitude) * degree
  (north, tilt) = (latitude * degree, tangent_latitude * degree)
  scale = sqrt(2 / (1 + sin(tilt) * sin(north) + cos(tilt) * cos(north) * cos(east)))
  up = cos(tilt) * sin(north) - sin(tilt) * cos(north) * cos(east)
  tangent_place + vec2(cos(north) * sin(east), -up) * (earth_radius * scale)
}

pub fn is_inside(at: Vec2) -> Bool { 0 <= at.x <= size.x and 0 <= at.y <= size.y }

pub fn center(cell: Cell) -> Vec2 {
  (column, row) = (cell % columns, cell / columns)
  vec2((F32(column) + F32(row % 2) / 2) * spacing, F32(row) * row_height)
}

// The cell that a place is in. Beyond the edge of the sky, it's a cell on that edge.
pub fn cell_at(at: Vec2) -> Cell {
  row = floor(at.y / row_height).to_int_clamped(0, rows - 2)
  (above, below) = (nearest_in_row(row, at.x), nearest_in_row(row + 1, at.x))
  is_above = (center(above) - at).length_squared() <= (center(below) - at).length_squared()
  if is_above { above } else { below }
}

fn nearest_in_row(row: Row, x: F32) -> Cell {
  column = floor(x / spacing - F32(row % 2) / 2 + 0.5).to_int_clamped(0, columns - 1)
  row * columns + column
}

// Visits each cell whose center is within `radius` of a place.
pub fn each_cell_near(at: Vec2, radius: F32, visit: fn(Cell)) {
  top = ((at.y - radius) / row_height).to_int_clamped(0, rows - 1)
  bottom = ((at.y + radius) / row_height).to_int_clamped(0, rows - 1)
  for row in top..=bottom {
    for cell in nearest_in_row(row, at.x - radius)..=nearest_in_row(row, at.x + radius) {
      if (center(cell) - at).length_squared() <= radius * radius { visit(cell) }
    }
  }
}

// Visits each pair of cells that share a side, once.
pub fn each_side(visit: fn(Cell, Cell)) {
  for cell in 0..cell_count {
    (column, row) = (cell % columns, cell / columns)
    if column + 1 < columns { visit(cell, cell + 1) }
    if row + 1 == rows { continue }
    for below in column + row % 2 - 1..=column + row % 2 {
      if 0 <= below < columns { visit(cell, (row + 1) * columns + below) }
    }
  }
}
