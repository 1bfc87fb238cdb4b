fn distance(cell: Cell, at: Vec2) -> F32 { (center(cell) - at).length() }

fn place(x: u8, y: u8) -> Vec2 { size * vec2(F32(x), F32(y)) / 255 }

test "a place is in the cell whose center is nearest" (x: u8, y: u8) {
  at = place(x, y)
  nearest = distance(cell_at(at), at)
  for cell in 0..cell_count { expect nearest <= distance(cell, at) + 0.01 }
}

test "a place beyond the sky is in a cell on its edge" {
  expect cell_at(vec2(-500, -500)) == 0
  expect cell_at(size + 500) == cell_count - 1
}

test "the cells near a place are just those within the radius" (x: u8, y: u8, radius: u8) {
  at = place(x, y) * 1.1 - 200
  var found = List<Cell>(), wanted = List<Cell>()
  each_cell_near(at, F32(radius), cell => found.push(cell))
  for cell in 0..cell_count {
    if (center(cell) - at).length_squared() <= F32(radius).powi(2) { wanted.push(cell) }
  }

  expect found == wanted
}

test "sides join neighbors, and an inner cell has six" {
  var sides = List.filled(cell_count, 0)
  each_side((a, b) => {
    expect (distance(a, center(b)) - spacing).abs() < 0.01
    sides[a] += 1
    sides[b] += 1
  })

  expect sides.count(count => count == 6) == (columns - 2) * (rows - 2)
}

test "the map is to scale, with north at the top" {
  (london, rome) = (project(-0.1, 51.5), project(12.5, 41.9))
  expect 1420 < (rome - london).length() < 1450
  expect rome.x > london.x and rome.y > london.y
}
