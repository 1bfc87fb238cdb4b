fn erupted(periods: Int) -> Plume {
  var plume = Plume.new(:eyjafjallajokull)
  for _ in 0..periods { plume.advance() }
  plume
}

test "the forecast covers the edge of every puff, at every tick that it reaches" {
  var plume = erupted(50)
  ash = plume.forecast()
  for _ in 0..period_count {
    for puff in plume.puffs {
      for since in 0..period_ticks {
        edge = direction(puff.seed * 90 + F32(since)) * puff.radius(F32(since))
        place = puff.place(F32(since)) + edge
        expect not grid.is_inside(place) or ash.has_ash(grid.cell_at(place), plume.first + since)
      }
    }

    plume.advance()
  }
}

test "a forecast isn't revised as time passes" {
  (earlier, later) = (erupted(50).forecast(), erupted(51).forecast())
  expect earlier.closed.map(bits => bits >> 1) == later.closed.map(bits => bits & 0x7fff_ffff)
}

test "the plume closes a part of the sky, and doesn't build up without end" {
  for periods in [60, 200, 900] {
    plume = erupted(periods)
    closed = plume.forecast().closed.count(bits => (bits & 1) == 1)
    expect 150 < closed < grid.cell_count / 5
    expect plume.puffs.size < 130
  }
}

fn covers(plume: Plume, at: Vec2) -> Bool {
  plume.forecast().has_ash(grid.cell_at(at), plume.first + 3)
}

test "a stroke across a clear sky leaves an unbroken band of ash, and wiping removes it" {
  var plume = erupted(0)
  (from, to) = (grid.project(-5, 42), grid.project(30, 55))
  plume.smear(from, to, 3)
  for k in 0..=50 { expect covers(plume, from.mix(to, F32(k) / 50)) }
  expect not covers(plume, grid.project(15, 38))
  plume.wipe(from, to, 3)
  expect plume.puffs.is_empty()
}

test "a stroke drags the ash that it passes over, and leaves the rest" {
  before = erupted(30)
  var after = copy before
  grabbed = before.puffs[0].at
  after.smear(grabbed, grabbed + Vec2 { x: 0, y: 200 }, 0)
  expect after.puffs[0].at.y > grabbed.y + 60 and after.puffs[0].at.x == grabbed.x
  expect after.puffs[before.puffs.size - 1] == before.puffs[before.puffs.size - 1]
}

test "no amount of scribbling makes too many puffs" {
  var plume = erupted(0)
  for row in 0..40 {
    plume.smear(Vec2 { x: 0, y: F32(row) * 95 }, Vec2 { x: grid.size.x, y: F32(row) * 95 }, 0)
  }

  expect plume.puffs.size == most_puffs
}

test "a volcano that's woken erupts at once, and one that's stilled doesn't" {
  var plume = erupted(20)
  plume.toggle(:vesuvius)
  plume.toggle(:eyjafjallajokull)
  for _ in 0..12 { plume.advance() }
  expect covers(plume, Volcano.vesuvius.place())
  expect not covers(plume, Volcano.eyjafjallajokull.place())
}

type StepInPeriod = Int where 0 <= it < period_ticks * 16
type Touch = smear(from: (u8, u8), by: (i8, i8), when: StepInPeriod) | toggle(Volcano) | drift

test "whatever the viewer does to the ash, the forecast covers every puff's edge" (
  touches: [Touch; 4],
) {
  set_time_limit(2m)
  var plume = erupted(0)
  for touch in touches {
    match touch {
      :smear((x, y), (east, south), when) => {
        from = grid.size * Vec2 { x: F32(x), y: F32(y) } / 255
        plume.smear(from, from + Vec2 { x: F32(east), y: F32(south) } * 4, F32(when) / 16)
      }
      :toggle(volcano) => plume.toggle(volcano)
      :drift => for _ in 0..9 { plume.advance() }
    }
  }

  ash = plume.forecast()
  for _ in 0..period_count {
    for puff in plume.puffs {
      for since in [0, period_ticks - 1] {
        // The forecast is for the middle of a period, so its ends are where a puff could stick out.
        outward = puff.velocity.normalize_or_zero() * F32(if since == 0 { -1 } else { 1 })
        for turn in [F32(-0.5), 0, 0.5] {
          place = puff.place(F32(since)) + outward.rotate(direction(turn)) * puff.radius(F32(since))
          expect not grid.is_inside(place) or ash.has_ash(grid.cell_at(place), plume.first + since)
        }
      }
    }

    plume.advance()
  }

  expect ash.first + period_count * period_ticks == plume.first
}
