import random
import ../rules/airports { Airport }
import ../rules/fixtures { route_from, straight }
import ../rules/route { Passage, gate_of }
import ../tests/scenes { clear_world, held_by_sectors, queue_in_madrid, run, two_out_of_madrid }
import ../traffic/audit { cause_due }
import ../traffic/flight { Slot }
import ../traffic/timetable
import ./airport_card { Departures }

const to_paris: Flight = Flight {
  from: :london,
  to: :paris,
  ready: 10,
  next_look: 9,
  lane: 0,
  asked: 9,
}

// This is 14 fixes long.
fn direct() -> Passage { Passage { route: straight(:london, :paris), start: 30 } }

// This is 29 fixes long.
fn by_amsterdam() -> Passage {
  Passage { route: route_from(gate_of(:london), [Airport.amsterdam.place()], :paris), start: 10 }
}

test "the rows go from the shortest route, with a bar for the wait and one for the flight" {
  options: List<Option> = [
    Option { route: by_amsterdam().route, slot: :at(10), is_direct: false },
    Option { route: direct().route, slot: :at(30), is_direct: true },
  ]

  expect rows_of(Flight { ..to_paris, options }, :booked(:london, by_amsterdam())) == [
    Row { name: "Direct", outcome: "01:28", is_taken: false, wait: 58, flying: 41 },
    Row { name: "+30 min", outcome: "01:18", is_taken: true, wait: 0, flying: 85 },
  ]
}

test "a route that can't be flown says why" {
  options =
    [Slot.ash, Slot.full].map(slot => Option { route: direct().route, slot, is_direct: true })
  expect rows_of(Flight { ..to_paris, options }, :parked(:london)).map(row => row.outcome)
    == ["ash", "full"]
  expect rows_of(to_paris, :parked(:london)).is_empty()
}

test "the status says what the flight is doing" {
  expect status_of(to_paris, :parked(:london), 5) == "Boarding, to leave at 00:20."
  expect status_of(to_paris, :parked(:london), 15) == "Held for 10 min, with no way open."
  expect status_of(to_paris, :booked(:london, direct()), 15) == "Held at the gate until 01:00."
  expect status_of(to_paris, :booked(:london, by_amsterdam()), 9) == "Cleared for takeoff."
  expect status_of(to_paris, :flying(direct()), 31) == "Flying direct, to land at 01:28."
  expect status_of(Flight { ..to_paris, to: :rome, manner: :diverted }, :flying(direct()), 31)
    == "Diverted to Paris, to land at 01:28."
}

test "a flight that has lost its booking says so, and no longer shows when it could have landed" {
  flight = Flight {
    ..to_paris,
    options: [Option { route: direct().route, slot: :at(30), is_direct: true }],
    granted: :booking,
  }

  expect status_of(flight, :parked(:london), 15)
    == "Its booking was canceled, and it will look for another."
  expect rows_of(flight, :parked(:london)).is_empty()
}

test "a diverted flight that's caught by the ash says where it will land" {
  flight = Flight { ..to_paris, to: :rome, manner: :diverted, is_threatened: true }
  expect status_of(flight, :flying(direct()), 31)
    == "Caught by the ash and diverted to Paris, to land at 01:28."
}

fn expect_true_story(world: World, id: Size) {
  (story, passage) = (Story.of(world, id), world.dispatcher.fleet()[id].passage())
  expect story.cause is not none or not story.status.starts_with("Held")
  expect story.cause is none or world.dispatcher.fleet()[id] is not :flying(_)
  (words, landings) = ("{story.title} {story.status}", story.rows.filter(row => row.flying > 0))
  some(taken) = passage else {
    expect landings.is_empty()
    return
  }

  expect words.contains("to {taken.route.to.city}")
  expect story.rows.is_empty() or landings.any(row => row.is_taken)
  for row in landings {
    expect not row.is_taken or row.outcome == time_of(taken.arrival())
  }
}

test "every card agrees with its aircraft, as ash and limits upset their plans" {
  set_time_limit(2m)
  var world = World.new(), rng = random.new(each(1..=3))
  for _ in 0..8 {
    (from, to) = (timetable.any_airport(edit rng), timetable.any_airport(edit rng))
    world.smear(from.place(), to.place())
    world.set_limit(world.airspace().schedule.chart.owner(gate_of(to).cell), rng.below(20))
    for _ in 0..4 + rng.below(40) { world.step() }
    for id in 0..world.dispatcher.fleet().size { expect_true_story(world, id) }
  }
}

test "the card of a flight that has turned back gives its new landing time" {
  var world = World.new()
  (west, east) = (Airport.lisbon.place(), Airport.barcelona.place())
  world.smear(west, east)
  run(edit world, 4)
  id = world.dispatcher.flights.find_where(
    each => each.manner == :diverted and not each.is_threatened
  ) else panic("the smear diverts flights")
  diversion = copy world.dispatcher.fleet()[id].passage() else panic("it's in the air")
  expect Story.of(world, id).status.starts_with("Diverted to {diversion.route.to.city}")

  world.wipe(west, east)
  run(edit world, 6)
  taken = world.dispatcher.fleet()[id].passage() else panic("it's in the air")
  expect taken.route.to == world.dispatcher.flights[id].to
    and taken.arrival() != diversion.arrival()
  expect Story.of(world, id).status == "On a detour, to land at {time_of(taken.arrival())}."
}

test "a held flight's card names its cause, and it keeps its lost time once it has left" {
  var world = two_out_of_madrid()
  expect [0, 1].map(id => Story.of(world, id)).map(story => (story.cause, story.lost))
    == [(none, 0), (some("Spain"), 5)]

  takeoff = world.dispatcher.fleet()[1].passage()?.start else panic("it's booked")
  run(edit world, takeoff)
  expect Story.of(world, 1).cause is none and Story.of(world, 1).lost == takeoff - 1
}

test "a flight's cause follows the ash while the clock is stopped, and its lost time doesn't move" {
  var world = clear_world([(:madrid, :rome)])
  world.set_limit(:spain, 0)
  run(edit world, 31)
  expect Story.of(world, 0).cause == "Spain"
  world.smear(Airport.madrid.place(), Airport.madrid.place())
  world.take_edits()
  story = Story.of(world, 0)
  expect story.status == "Held for 1 h 00, with no way open."
  expect story.cause == "Ash" and duration_of(story.lost) == "1 h 00"
}

test "a flight that's sent first says when it leaves, and how many gave way" {
  var world = queue_in_madrid(3, limit: 1)
  expect Story.of(world, 2).sending == "" and world.go_first(2)
  story = Story.of(world, 2)
  expect story.sending == "It goes first, and leaves at 12:28. 1 flight gave way."
  expect story.rows.filter(row => row.is_taken).map(row => (row.name, row.wait)) == [("Direct", 0)]
  expect Story.of(world, 1).status == "Its booking was canceled, and it will look for another."

  // Only a card that has a cause has the button.
  run(edit world, 1)
  expect Story.of(world, 2).sending == "It went first. 1 flight gave way."
  expect Story.of(world, 2).cause is none and Story.of(world, 1).sending == ""
  while world.dispatcher.fleet()[2] is :flying(_) { run(edit world, 1) }
  expect Story.of(world, 2).sending == "" and Story.of(world, 2).cause is none
}

test "a flight that was sent first says no more of it once it has lost its booking" {
  var world = queue_in_madrid(3, limit: 1)
  expect world.go_first(2)
  world.set_limit(:spain, 0)
  world.take_edits()
  expect Story.of(world, 2).sending == ""
}

test "on every card and board, no flight that's about to take off is waiting to ask again" {
  set_time_limit(2m)
  var world = World.new(), rng = random.new(1), seen = Set<(Text, Bool, Bool)>()
  for _ in 0..150 {
    held = held_by_sectors(world)
    if not held.is_empty() { _ = world.go_first(held[rng.below(held.size)]) }
    var next = copy world.dispatcher
    next.advance()
    for airport in Airport.all {
      for row in Departures.of(world, airport).rows {
        if row.wait.is_empty() { continue }
        charged = cause_due(world.dispatcher, row.id, 0) else panic("it's late")
        is_leaving = next.fleet()[row.id] is :flying(_)
        shown = if charged == :waiting and is_leaving { "About to leave" } else { charged.title() }
        expect row.cause == shown and Story.of(world, row.id).cause == shown
        seen.add((shown, is_leaving, row.is_first))
      }
    }

    for _ in 0..=rng.below(30) { world.step() }
  }

  expect [true, false].all(is_first => seen.has(("About to leave", true, is_first)))
  expect seen.has(("Waiting to ask again", false, false)) and seen.has(("Alps", true, true))
}
