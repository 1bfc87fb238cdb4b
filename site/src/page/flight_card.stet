// The card for a chosen flight: what it's doing, and how it weighed each route against a wait.
import ../rules/aircraft { Aircraft }
import ../rules/route { Tick }
import ../traffic/flight { Flight, Option }
import ../world { World }
import ./card { Card, Fact }
import ./clock { duration_of, time_of }
import ./session

// One route that the flight considered. `wait` and `flying` are its two bars, in percent.
pub data Row { name: Text, outcome: Text, is_taken: Bool, wait: Int = 0, flying: Int = 0 }

// `lost` is in ticks, and there's only a `cause` if the flight will leave late. `sending` is empty
// unless it was sent first.
pub data Story {
  id: Size,
  title: Text,
  status: Text,
  sending: Text,
  cause: Text?,
  lost: Int,
  rows: List<Row>,
}

pub fn Story.of(world: World, id: Size) -> Story {
  (flight, craft) = (world.dispatcher.flights[id], world.dispatcher.fleet()[id])
  Story {
    id,
    title: "{flight.from.city} to {flight.to.city}",
    status: status_of(flight, craft, world.now()),
    sending: sending_of(flight, craft),
    cause: if flight.will_leave_late(craft, world.now()) {
      world.logbook.cause_at_gate(world.dispatcher, id).title_for(craft, world.now())
    } else {
      none
    },
    lost: world.logbook.lost_by(world.dispatcher, id),
    rows: rows_of(flight, craft),
  }
}

fn status_of(flight: Flight, craft: Aircraft, now: Tick) -> Text {
  match craft {
    _ if flight.has_lost_its_booking(craft) =>
      "Its booking was canceled, and it will look for another."
    :parked(_) if flight.is_held(craft, now) =>
      "Held for {duration_of(now - flight.ready)}, with no way open."
    :parked(_) => "Boarding, to leave at {time_of(flight.ready)}."
    :booked(_, passage) if passage.start > flight.ready =>
      "Held at the gate until {time_of(passage.start)}."
    :booked(_, _) => "Cleared for takeoff."
    :flying(passage) => {
      doing = match flight.manner {
        :diverted if flight.is_threatened =>
          "Caught by the ash and diverted to {passage.route.to.city}"
        _ if flight.is_threatened => "Caught by the ash"
        :direct => "Flying direct"
        :detour => "On a detour"
        :diverted => "Diverted to {passage.route.to.city}"
      }

      "{doing}, to land at {time_of(passage.arrival())}."
    }
  }
}

// A flight often leaves too soon after it's sent for this to be read, so it's told in the air too.
fn sending_of(flight: Flight, craft: Aircraft) -> Text {
  :first(count) = flight.granted else return ""
  others = "{count.with_noun("flight", "flights")} gave way."
  match craft {
    :parked(_) => ""
    :booked(_, passage) => "It goes first, and leaves at {time_of(passage.start)}. {others}"
    :flying(_) => "It went first. {others}"
  }
}

// The bars all begin at the first moment that the flight could have left.
fn rows_of(flight: Flight, craft: Aircraft) -> List<Row> {
  if flight.has_lost_its_booking(craft) { return [] }
  shortest = flight.options.map(option => option.route.fixes.size).min() else return []
  soonest = flight.asked + 1
  span = flight.options
      .filter_map(option => option.arrival())
      .map(arrival => arrival - soonest)
      .max()
    else 1
  flight.options.sorted_by(option => option.route.fixes.size).map(option => {
    name = name_of(option, shortest)
    is_taken = craft.passage() is some(passage) and passage.route == option.route
    match option.slot {
      :ash => Row { name, is_taken, outcome: "ash" }
      :full => Row { name, is_taken, outcome: "full" }
      :at(start) => Row {
        name,
        is_taken,
        outcome: time_of(start + option.route.fixes.size),
        wait: (start - soonest) * 100 / span,
        flying: option.route.fixes.size * 100 / span,
      }
    }
  })
}

fn name_of(option: Option, shortest: Int) -> Text {
  if option.is_direct { return "Direct" }
  "+{duration_of(option.route.fixes.size - shortest)}"
}

pub view FlightCard(story: Story) {
  <Card title={story.title}>
    <p class="summary">{story.status}</p>
    if story.cause is not none {
      <button class="go-first" on.click={session.go_first()}>"Go first"</button>
    }
    <div class="sending" role="status">
      if not story.sending.is_empty() { <p>{story.sending}</p> }
      if session.is_refused {
        <p>"It wouldn't land any sooner, so nothing has changed."</p>
      }
    </div>
    <dl class="facts">
      if story.cause is some(cause) { <Fact name="Cause" figure={cause}/> }
      <Fact name="Time lost" figure={duration_of(story.lost)}/>
    </dl>
    if not story.rows.is_empty() {
      <p class="key">
        "It weighed "
        <span class="held">"waiting"</span>
        " against "
        <span class="direct">"flying"</span>
        ", and could land at:"
      </p>
      <ol class="options">
        for k, row in story.rows key k {
          <li class.taken={row.is_taken}>
            <span>{row.name}</span>
            <span class="bars">
              <i class="held" style.width="{row.wait}%"></i>
              <i class="direct" style.width="{row.flying}%"></i>
            </span>
            <span>{row.outcome}</span>
          </li>
        }
      </ol>
    }
  </Card>
}
