fn erupted(periods: Int) -> Plume {
  var plume = Plume.new([:eyjafjallajokull])
  for _ in 0..periods { plume.advance() }
  plume
}

test "the forecast covers the edge of every puff, at every tick that it reaches" {
  var plume = erupted(50)
  ash = plume.forecast()
  for _ in 0..period_count {
    for puff in plume.puffs {
      for since in 0..period_ticks {
        edge = direction(puff.seed * 90 + F32(since)) * puff.radius(F32(since))
        place = puff.place(F32(since)) + edge
        expect not grid.is_inside(place) or ash.has_ash(grid.cell_at(place), plume.first + since)
      }
    }

    plume.advance()
  }
}

test "a forecast isn't revised as time passes" {
  (earlier, later) = (erupted(50).forecast(), erupted(51).forecast())
  expect earlier.closed.map(bits => bits >> 1) == later.closed.map(bits => bits & 0x7fff_ffff)
}

test "the plume closes a part of the sky, and doesn't build up without end" {
  for periods in [60, 200, 900] {
    plume = erupted(periods)
    closed = plume.forecast().closed.count(bits => (bits & 1) == 1)
    expect 150 < closed < grid.cell_count / 5
    expect plume.puffs.size < 130
  }
}
