import ./fixtures { one_sector, straight }

// London to Paris is 14 fixes long.
fn to_paris(start: Size) -> Passage { Passage { route: straight(:london, :paris), start } }

fn book(edit schedule: Schedule, id: Size, passage: Passage) -> Bool {
  craft = Aircraft.booked(:london, passage)
  if id >= schedule.fleet.size or not craft.is_accounted_for(schedule.now()) { return false }
  if not schedule.has_room(id, passage) { return false }
  schedule.assign(id, craft)
  true
}

test "a booking holds its place from takeoff to landing, and no longer" {
  var schedule = Schedule.new(one_sector(1), [:london, :london], 0)
  expect book(edit schedule, 0, to_paris(20))
  expect [19, 20, 33, 34].map(tick => schedule.ledger.count(:alps, tick)) == [0, 1, 1, 0]
  expect [6, 7, 33, 34].map(start => schedule.has_room(1, to_paris(start)))
    == [true, false, false, true]
}

test "an aircraft can move its own booking in a full sector" {
  var schedule = Schedule.new(one_sector(1), [:london], 0)
  expect book(edit schedule, 0, to_paris(20)) and book(edit schedule, 0, to_paris(21))
  expect [20, 21, 34, 35].map(tick => schedule.ledger.count(:alps, tick)) == [0, 1, 1, 0]
}

test "nothing can be booked beyond the horizon" {
  schedule = Schedule.new(one_sector(1), [:london], 0)
  expect schedule.has_room(0, to_paris(horizon - 14))
  expect not schedule.has_room(0, to_paris(horizon - 13))
}

test "a flight waits at one gate, flies, and parks at the other" {
  var schedule = Schedule.new(one_sector(1), [:london], 0)
  expect book(edit schedule, 0, to_paris(2))
  for tick in 1..=16 {
    schedule.advance()
    expect schedule.fleet[0] == match tick {
      1 => Aircraft.booked(:london, to_paris(2))
      16 => Aircraft.parked(:paris)
      else => Aircraft.flying(to_paris(2))
    }
  }
}
