// The card for a chosen airport: its departure board.
import fields
import extra/data_table { Query }
import ../rules/airports { Airport }
import ../world { World }
import ./card { Card }
import ./clock { duration_of }
import ./session

// One flight at a gate. If it's boarding, it has no wait, and says so in place of a cause.
pub data Departure {
  id: Size,
  to: Text,
  wait: Text = "",
  cause: Text = "Boarding",
  is_first: Bool = false,
}

pub Departure is fields.Fields

// The flight that's due earliest comes first.
pub data Departures { airport: Airport, rows: List<Departure> }

pub fn Departures.of(world: World, airport: Airport) -> Departures {
  (flights, fleet) = (world.dispatcher.flights, world.dispatcher.fleet())
  rows = List<Size>
    .filled_by(flights.size, id => id)
    .filter(id => flights[id].from == airport and fleet[id] is not :flying(_))
    .sorted_by(id => flights[id].ready)
    .map(id => Departure.of(world, id))
  Departures { airport, rows }
}

fn Departure.of(world: World, id: Size) -> Departure {
  (flight, is_first) = (world.dispatcher.flights[id], world.dispatcher.is_first(id))
  cause = world.logbook.held_by(world.dispatcher, id)
    else return Departure { id, to: flight.to.city, is_first }
  Departure {
    id,
    to: flight.to.city,
    wait: duration_of(world.now() - flight.ready),
    cause: cause.title_for(world.dispatcher.fleet()[id], world.now()),
    is_first,
  }
}

pub view AirportCard(departures: Departures) {
  live columns = [
    data_table.column("to", "To", sortable: false, cell_class: "wrap"),
    data_table.column("wait", "Wait", sortable: false, numeric: true),
    data_table.column("cause", "Cause", sortable: false, cell_class: "wrap"),
  ]
  live table = data_table.table(departures.rows, row => "{row.id}", @columns, Query {
    page_size: max(departures.rows.size, 1),
  })

  <Card title="{departures.airport.city} departures">
    <data_table.Table
      table={@table}
      label="Departures"
      empty="No flights are at its gates."
      cards={false}
      class="rows"
      tabindex="-1"
    >
      view cell(row, field) {
        match field {
          "to" => {
            <button class="plain row-link" on.click={session.open_card(:flight(row.id))}>
              {row.to}
            </button>
            if row.is_first { " " <span class="first">"First"</span> }
          }
          "cause" if row.wait.is_empty() => <span class="muted">{row.cause}</span>
          else => "{@table.cell_text(row, field)}"
        }
      }
    </data_table.Table>
  </Card>
}
