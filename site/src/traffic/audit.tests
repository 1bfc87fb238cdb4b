// A slow and plain judge of the dispatcher's decisions, written from README.md. It counts aircraft
// by walking their routes, and uses none of the airspace's own checks.
import ../rules/aircraft { Aircraft }
import ../rules/chart { Chart, Sector }
import ../rules/route { Passage, Route }
import ./cause { Cause }
import ./dispatcher { Dispatcher }
import ./flight { Flight, Slot }
import ./pilot { Pilot, arch }

const ticks_in_ninety_minutes = 45

// No passage ends further ahead than this.
const ticks_counted = 200

// How many aircraft are in each sector, or are booked to be, at each tick from `now` on.
type Crowd { chart: Chart, now: Int, counts: List<Int> }

// With `skips_queue`, it leaves out the flights at the gates that aren't first.
fn Crowd.of(dispatcher: Dispatcher, without: Size? = none, skips_queue: Bool = false) -> Crowd {
  (chart, now) = (dispatcher.airspace.schedule.chart, dispatcher.now())
  var counts = List.filled(Sector.all.size * ticks_counted, 0)
  for id, craft in dispatcher.fleet() {
    if id == without { continue }
    if skips_queue and craft is not :flying(_) and not dispatcher.is_first(id) { continue }
    passage = craft.passage() else continue
    for i, fix in passage.route.fixes {
      ahead = passage.start + i - now
      if ahead >= 0 {
        counts[Int(chart.owners[fix.cell]) * ticks_counted + ahead] += 1
      }
    }
  }

  Crowd { chart, now, counts }
}

fn Crowd.has_room_for(self, passage: Passage) -> Bool {
  for i, fix in passage.route.fixes {
    sector = Int(@chart.owners[fix.cell])
    count = @counts[sector * ticks_counted + passage.start + i - @now]
    if count >= @chart.limits[sector] { return false }
  }

  true
}

pub fn is_any_sector_overbooked(dispatcher: Dispatcher) -> Bool {
  crowd = Crowd.of(dispatcher)
  for k, count in crowd.counts {
    if count > crowd.chart.limits[k / ticks_counted] { return true }
  }

  false
}

fn ticks_in_ash(dispatcher: Dispatcher, passage: Passage) -> Int {
  var ticks = 0
  for i, fix in passage.route.fixes {
    tick = passage.start + i
    if tick >= dispatcher.now() and dispatcher.airspace.forecast.has_ash(fix.cell, tick) {
      ticks += 1
    }
  }

  ticks
}

// How often each kind of decision was seen, so that a test can tell that it met them all.
pub data Tally {
  waits: Int = 0,
  detours: Int = 0,
  refusals: Int = 0,
  called_off: Int = 0,
  spared: Int = 0,
  turns: Int = 0,
  given_up: Int = 0,
  turned_back: Int = 0,
  shortcuts: Int = 0,
  sent: Int = 0,
  no_sooner: Int = 0,
  gave_way: Int = 0,
}

// The flight whose turn it is: one with ash ahead, or else one that has lost its booking, or else
// one that's diverted, or else whichever has waited longest.
fn next_in_line(dispatcher: Dispatcher) -> Size? {
  var threatened = List<Size>(), canceled = List<Size>()
  var diverted = List<Size>(), routine = List<Size>()
  for id, flight in dispatcher.flights {
    is_due = flight.next_look <= dispatcher.now()
    match dispatcher.fleet()[id] {
      :flying(_) if flight.is_threatened => if is_due { threatened.push(id) }
      :flying(passage) if passage.route.to != flight.to => if is_due { diverted.push(id) }
      :flying(_) => {
        is_timely = dispatcher.opened is some(tick) and (flight.next_look - tick) * 2 <= 30
        if is_due and is_timely and flight.manner == :detour { routine.push(id) }
      }
      :parked(_) if flight.options.any(option => option.arrival() is not none) => canceled.push(id)
      else => if is_due { routine.push(id) }
    }
  }

  line = try [threatened, canceled, diverted, routine].first_where(ids => not ids.is_empty())
  line.min_by(id => dispatcher.flights[id].next_look)
}

// Makes every plan that's due, and judges each one.
pub fn judge_plans(take dispatcher: Dispatcher, edit tally: Tally) {
  var planning = dispatcher
  while next_in_line(planning) is some(id) {
    before = copy planning.fleet()
    looks = planning.flights.map(flight => flight.next_look)
    was = copy planning.flights[id]
    were_first = List.filled_by(before.size, other => planning.is_first(other))
    expect planning.serve_one()
    for other, craft in planning.fleet() {
      expect planning.is_first(other) == (were_first[other] and craft is :booked(_, _))
    }

    for other, flight in planning.flights { expect flight.next_look == looks[other] or other == id }

    expect planning.flights[id].next_look > planning.now()
    if before[id] is :flying(passage) {
      judge_look_aloft(planning, id, passage, was.is_threatened, before, edit tally)
    } else {
      judge_call_off(was, planning.flights[id], planning.now(), edit tally)
      judge_departure(planning, id, before, edit tally)
    }
  }

  expect not planning.serve_one()
}

// After four hours a flight is called off, unless it got a booking the last time that it asked.
fn judge_call_off(was: Flight, flight: Flight, now: Int, edit tally: Tally) {
  is_overdue = (now - was.ready) * 2 > 4 * 60
  if is_overdue and was.options.all(option => option.arrival() is none) {
    expect flight.to != was.to and flight.ready == now + 1
    tally.called_off += 1
  } else {
    expect (flight.to, flight.ready, flight.leg) == (was.to, was.ready, was.leg)
    if is_overdue { tally.spared += 1 }
  }
}

fn judge_departure(dispatcher: Dispatcher, id: Size, before: [Aircraft], edit tally: Tally) {
  (crowd, flight, craft) =
    (Crowd.of(dispatcher, without: id), dispatcher.flights[id], dispatcher.fleet()[id])
  expect flight.asked == dispatcher.now()
  for option in flight.options {
    var slot = Slot.ash
    for wait in reverse 0..ticks_in_ninety_minutes {
      passage = Passage { route: option.route, start: dispatcher.now() + 1 + wait }
      if ticks_in_ash(dispatcher, passage) > 0 { continue }
      if crowd.has_room_for(passage) {
        slot = :at(passage.start)
      } else if slot == :ash {
        slot = :full
      }
    }

    expect option.slot == slot and option.route.to == flight.to
  }

  arrival = craft.passage().map(passage => passage.arrival())
  expect arrival == flight.options.filter_map(option => option.arrival()).min()
  if before[id] is :booked(_, held) { expect arrival is some(tick) and tick <= held.arrival() }
  for other, was in before { expect other == id or dispatcher.fleet()[other] == was }

  :booked(_, taken) = craft else {
    tally.refusals += 1
    return
  }

  expect taken.start >= flight.ready
  if taken.start > dispatcher.now() + 1 { tally.waits += 1 }
  if flight.manner == :detour { tally.detours += 1 }
  expect (flight.manner == :direct)
    == flight.options.any(option => option.is_direct and option.route == taken.route)
}

// Whether a flight could take a passage without an emergency's rights.
fn is_free_way(dispatcher: Dispatcher, id: Size, passage: Passage) -> Bool {
  is_open(dispatcher, Crowd.of(dispatcher, without: id), passage)
}

fn is_open(dispatcher: Dispatcher, crowd: Crowd, passage: Passage) -> Bool {
  handover = dispatcher.handover
  ticks_in_ash(dispatcher, passage) == 0
    and crowd.has_room_for(passage)
    and not passage.route.fixes.any(fix => handover.draining.has(handover.wanted.owners[fix.cell]))
}

// The straightest way to its destination that a flight could have turned onto.
fn beeline(dispatcher: Dispatcher, id: Size, current: Passage) -> Passage? {
  (now, to) = (dispatcher.now(), dispatcher.flights[id].to)
  pilot = Pilot.in_flight(current.fix_at(now), try current.route.fixes.get(now + 1 - current.start))
  Passage { route: try pilot.fly(arch(pilot.at, to.place(), 0), to), start: now }
}

fn judge_look_aloft(
  dispatcher: Dispatcher,
  id: Size,
  current: Passage,
  was_threatened: Bool,
  before: [Aircraft],
  edit tally: Tally,
) {
  :flying(taken) = dispatcher.fleet()[id] else panic("it left the air")
  flight = dispatcher.flights[id]
  (ash, earlier_ash) = (ticks_in_ash(dispatcher, taken), ticks_in_ash(dispatcher, current))
  is_turning_back = current.route.to != flight.to
    and taken.route.to == flight.to
    and is_free_way(dispatcher, id, taken)
  if is_turning_back { tally.turned_back += 1 }
  expect is_turning_back or (ash, taken.arrival()) <= (earlier_ash, current.arrival())
  expect flight.is_threatened == (ash > 0)
  expect (flight.manner == :diverted) == (taken.route.to != flight.to)
  expect taken.route.to == flight.to or (flight.next_look - dispatcher.now()) * 2 <= 10

  // With no ash ahead, it only turns back or cuts its way short, and troubles nobody.
  if taken != current and not was_threatened {
    expect taken.route.to == flight.to and is_free_way(dispatcher, id, taken)
    expect is_turning_back or taken.arrival() < current.arrival()
    if not is_turning_back { tally.shortcuts += 1 }
  }

  if taken != current {
    // What it weighed at the gate no longer explains its route.
    expect flight.options.is_empty()
    tally.turns += 1
  }

  // No flight passes up a straight way to its destination. Bookings that it has just canceled may
  // have opened one, though.
  is_alone =
    before[..id] == dispatcher.fleet()[..id] and before[id + 1..] == dispatcher.fleet()[id + 1..]
  if is_alone
      and beeline(dispatcher, id, current) is some(way)
      and is_free_way(dispatcher, id, way) {
    expect taken.route.to == flight.to and taken.arrival() <= way.arrival()
  }

  for other, was in before {
    if other == id or dispatcher.fleet()[other] == was { continue }
    expect ash < earlier_ash
    expect was is :booked(_, lost) and not Crowd.of(dispatcher).has_room_for(lost)
    tally.given_up += 1
  }
}

// ## Going first

// Whether two passages are ever in one sector at the same tick.
pub fn meet(chart: Chart, one: Passage, other: Passage) -> Bool {
  for i, fix in one.route.fixes {
    rival = other.route.fixes.get(one.start + i - other.start) else continue
    if chart.owners[rival.cell] == chart.owners[fix.cell] { return true }
  }

  false
}

// The landing and the takeoff of a flight's best passage by these routes, if it went first.
fn best_ahead_of_queue(dispatcher: Dispatcher, id: Size, routes: [Frozen<Route>]) -> (Int, Int)? {
  crowd = Crowd.of(dispatcher, without: id, skips_queue: true)
  routes
    .flat_map(route => List.filled_by(ticks_in_ninety_minutes, wait => Passage {
      route,
      start: dispatcher.now() + 1 + wait,
    }))
    .filter(passage => is_open(dispatcher, crowd, passage))
    .map(passage => (passage.arrival(), Int(passage.start)))
    .min()
}

// Judges a press of Go first.
pub fn judge_send(
  before: Dispatcher,
  after: Dispatcher,
  id: Size,
  is_sent: Bool,
  edit tally: Tally,
) {
  (was, flight, held) = (before.flights[id], after.flights[id], before.fleet()[id].passage())
  if before.fleet()[id] is :flying(_) or max(before.now(), held?.start else 0) <= was.ready {
    expect not is_sent and after == before
    return
  }

  routes = [direct_route_of(was)] + (was.options + flight.options).map(option => option.route)
  best = best_ahead_of_queue(before, id, routes)
  expect is_sent
    == (best is some((landing, _)) and not (held is some(kept) and kept.arrival() <= landing))
  if not is_sent {
    expect after == before
    tally.no_sooner += 1
    return
  }

  :booked(_, taken) = after.fleet()[id] else panic("it was left unbooked")
  expect best == (taken.arrival(), taken.start) and taken.start >= was.ready
  expect taken.route.to == was.to and after.is_first(id) and not is_any_sector_overbooked(after)
  expect flight.options.filter_map(option => option.arrival()).min() == taken.arrival()
  expect (flight.manner == :direct) == (taken.route == direct_route_of(was))

  var gave_way = 0
  for other, craft in before.fleet() {
    expect other == id or after.flights[other] == before.flights[other]
    if other == id or after.fleet()[other] == craft { continue }
    :booked(airport, lost) = craft else panic("only a booking can be given up")
    expect after.fleet()[other] == :parked(airport) and not before.is_first(other)
    expect meet(after.airspace.schedule.chart, taken, lost)
      and not Crowd.of(after).has_room_for(lost)
    gave_way += 1
  }

  expect flight.granted == :first(gave_way)
  tally.sent += 1
  tally.gave_way += gave_way
}

// ## Delay

fn direct_route_of(flight: Flight) -> Frozen<Route> {
  waypoints = arch(flight.from.place(), flight.to.place(), flight.lane)
  Pilot.at_gate(flight.from).fly(waypoints, flight.to) else panic("it's too far")
}

// The cause that a flight's present tick is charged to, if it's lost. `takeoff` is when its
// aircraft last took off.
pub fn cause_due(dispatcher: Dispatcher, id: Size, takeoff: Int) -> Cause? {
  (flight, craft, now) = (dispatcher.flights[id], dispatcher.fleet()[id], dispatcher.now())
  if craft is :flying(_) {
    direct = Passage { route: direct_route_of(flight), start: takeoff }
    return if direct.is_under_way(now) { none } else { :detours }
  }

  if now < flight.ready { return none }
  var routes: List<Frozen<Route>> = [direct_route_of(flight)]
  for option in flight.options { routes.push(option.route) }
  if craft is :booked(_, passage) { routes = [passage.route] }
  route = routes
      .sorted_by(each => each.fixes.size)
      .first_where(each => ticks_in_ash(dispatcher, Passage { route: each, start: now }) == 0)
    else return :ash

  (crowd, handover) = (Crowd.of(dispatcher, without: id), dispatcher.handover)
  for i, fix in route.fixes {
    (sector, heir) = (crowd.chart.owners[fix.cell], handover.wanted.owners[fix.cell])
    if handover.draining.has(heir) { return :sector(heir) }
    if crowd.counts[Int(sector) * ticks_counted + i] >= crowd.chart.limits[Int(sector)] {
      return :sector(sector)
    }
  }

  :waiting
}
