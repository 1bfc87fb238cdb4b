// Lemmas about giving way.
part of schedule

// A booking had room before, so wherever it now lacks room, the new passage has taken its place.
proof fn only_the_newcomer_crowds(before: Schedule, after: Schedule, passage: Passage, id: Size) {
  require after.chart == before.chart, after.now() == before.now()
  require id < before.fleet.size, after.fleet.size == before.fleet.size
  require every k, craft in after.fleet {
    craft == before.fleet[k] or craft is :parked(_) or craft.passage() == passage
  }

  require after.has_crowded_out(id, before.fleet[id])
  claim shares_a_sector(before.fleet[id], passage, before.chart)

  :booked(_, lost) = before.fleet[id] else return
  prove every tick in lost.start..lost.arrival() {
    spec sector = before.chart.owner(lost.fix_at(tick).cell)
    if not passage.is_in(before.chart, sector, tick) { after.has_place(id, sector, tick) }
  } by {
    fewer_inside(
      before.fleet,
      after.fleet,
      before.chart,
      before.chart.owner(lost.fix_at(tick).cell),
      tick,
    )
  }
}

proof fn fewer_inside(
  before: [Aircraft],
  after: [Aircraft],
  chart: Chart,
  sector: Sector,
  tick: Int,
) {
  require after.size == before.size
  require every k, craft in after {
    if craft.is_in(chart, sector, tick) { before[k].is_in(chart, sector, tick) }
  }

  spec (was, is_now) = (
    before.count(craft => craft.is_in(chart, sector, tick)),
    after.count(craft => craft.is_in(chart, sector, tick)),
  )
  claim is_now <= was
  claim every k, craft in before {
    if craft.is_in(chart, sector, tick) and after[k] is :parked(_) { is_now < was }
  }

  if before.size > 0 {
    fewer_inside(before[..before.size - 1], after[..before.size - 1], chart, sector, tick)
  }
}
