// The card for a chosen sector: how full it is and is booked to be, and a slider for its limit.
import ../rules/chart { Limit, Sector, highest_limit }
import ../world { World }
import ./card { Card }
import ./session

// The card looks this many ticks ahead, which is three hours.
const ticks_ahead = 90

// `booked` has the number of aircraft at each tick, from now on.
pub data Outlook {
  sector: Sector,
  limit: Limit,
  wanted_limit: Limit,
  is_draining: Bool,
  booked: List<Int>,
}

pub fn Outlook.of(world: World, sector: Sector) -> Outlook {
  (schedule, handover) = (world.airspace().schedule, world.dispatcher.handover)
  Outlook {
    sector,
    limit: schedule.chart.limit(sector),
    wanted_limit: handover.wanted.limit(sector),
    is_draining: handover.draining.has(sector),
    booked: List.filled_by(ticks_ahead, k => schedule.ledger.count(sector, world.now() + k)),
  }
}

pub view SectorCard(outlook: Outlook) {
  <Card title="{outlook.sector.title} sector">
    <p class="summary">"{outlook.booked[0]} in the air, of {outlook.limit} allowed."</p>
    <Bookings outlook={outlook}/>
    <label class="limit">
      "Limit"
      <input
        type="range"
        aria-label="Limit"
        min="0"
        max={highest_limit}
        value={outlook.wanted_limit}
        on.input={session.set_limit(outlook.sector, value)}
      />
      <output>{outlook.wanted_limit}</output>
    </label>
    if outlook.is_draining {
      <p role="status">
        "Your change would overfill it, so it takes no departures until it has drained."
      </p>
    }
    <button class="link" on.click={session.restore_chart()}>
      "Restore every border and limit"
    </button>
  </Card>
}

// A bar for each tick. The top of the picture is the limit.
view Bookings(outlook: Outlook) {
  live top = max(outlook.limit, 1)

  <figure class="bookings">
    <svg
      viewBox="0 0 {ticks_ahead} {@top}"
      preserveAspectRatio="none"
      role="img"
      aria-label="Places booked over the next three hours"
    >
      for k, count in outlook.booked key k {
        <rect
          class.full={count == outlook.limit}
          x={k}
          y={@top - count}
          width="0.75"
          height={count}
        />
      }
    </svg>
    <figcaption><span>"Now"</span><span>"places booked"</span><span>"In 3 h"</span></figcaption>
  </figure>
}
