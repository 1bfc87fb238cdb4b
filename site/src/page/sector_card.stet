// The card for a chosen sector: how full it is and is booked to be, and a slider for its limit.
import ../rules/chart { Limit, Sector, highest_limit }
import ../world { World }
import ./card { Card, Fact }
import ./clock { duration_of, span_before }
import ./pointer { Slider }
import ./session

// The card looks this many ticks ahead, which is three hours.
const ticks_ahead = 90

// `booked` has the number of aircraft at each tick, from now on. `delay` is the ticks that were
// charged to the sector over `span`, and `holding` is how many flights it's keeping at their gates.
pub data Outlook {
  sector: Sector,
  limit: Limit,
  wanted_limit: Limit,
  is_draining: Bool,
  booked: List<Int>,
  delay: Int,
  span: Text,
  holding: Int,
}

pub fn Outlook.of(world: World, sector: Sector) -> Outlook {
  (schedule, handover) = (world.airspace().schedule, world.dispatcher.handover)
  causes = List.filled_by(schedule.fleet.size, id => world.logbook.held_by(world.dispatcher, id))
  Outlook {
    sector,
    limit: schedule.chart.limit(sector),
    wanted_limit: handover.wanted.limit(sector),
    is_draining: handover.draining.has(sector),
    booked: List.filled_by(ticks_ahead, k => schedule.ledger.count(sector, world.now() + k)),
    delay: world.logbook.tolls.sum(toll => toll.due_to(:sector(sector))),
    span: span_before(world.now(), world.logbook.tolls.size),
    holding: causes.count(cause => cause == some(:sector(sector))),
  }
}

pub view SectorCard(outlook: Outlook) {
  <Card title="{outlook.sector.title} sector">
    <p class="summary">"{outlook.booked[0]} in the air, of {outlook.limit} allowed."</p>
    <Bookings outlook={outlook}/>
    <label class="limit">
      "Limit"
      <Slider
        aria-label="Limit"
        min="0"
        max={highest_limit}
        position={outlook.wanted_limit}
        on.slide={session.set_limit(outlook.sector, value)}
      />
      <output>{outlook.wanted_limit}</output>
    </label>
    if outlook.is_draining {
      <p role="status">
        "Your change would overfill it, so it takes no departures until it has drained."
      </p>
    }
    <dl class="facts">
      <Fact name="Delay {outlook.span}" figure={duration_of(outlook.delay)}/>
      <Fact name="Holding now" figure={outlook.holding.with_noun("flight", "flights")}/>
    </dl>
    <button class="link" on.click={session.restore_chart()}>
      "Restore every border and limit"
    </button>
  </Card>
}

// A bar for each tick. The top of the picture is the limit.
view Bookings(outlook: Outlook) {
  live top = max(outlook.limit, 1)

  <figure class="bookings">
    <svg
      viewBox="0 0 {ticks_ahead} {@top}"
      preserveAspectRatio="none"
      role="img"
      aria-label="Places booked over the next three hours"
    >
      for k, count in outlook.booked key k {
        <rect
          class.full={count == outlook.limit}
          x={k}
          y={@top - count}
          width="0.75"
          height={count}
        />
      }
    </svg>
    <figcaption><span>"Now"</span><span>"places booked"</span><span>"In 3 h"</span></figcaption>
  </figure>
}
