// The Delays card: where the delay comes from, and what the viewer's borders and limits have saved.
import fields
import extra/data_table { Query }
import ../rules/chart { Sector }
import ../traffic/toll { Toll }
import ../world { World }
import ./card { Card, Fact }
import ./clock { duration_of, span_before }
import ./delay_chart { DelayChart, Plot }
import ./session

// One cause's part of the delay. It has a `sector` if it is one.
pub data Share { cause: Text, delay: Text, sector: Sector? }

pub Share is fields.Fields

// `real` and `unseen` are the two fleets' tolls over `span`.
pub data Delays { span: Text, real: Toll, unseen: Toll, plot: Plot }

pub fn Delays.of(world: World) -> Delays {
  Delays {
    span: span_before(world.now(), world.logbook.tolls.size),
    real: world.logbook.recent_toll(),
    unseen: world.unseen_logbook().recent_toll(),
    plot: Plot.of(world.logbook.tolls, world.unseen_logbook().tolls, world.now()),
  }
}

fn Delays.shares(self) -> List<Share> {
  @real.ranking().map(((cause, ticks)) => Share {
    cause: cause.title(),
    delay: duration_of(ticks),
    sector: if cause is :sector(sector) { sector } else { none },
  })
}

fn Delays.verdict(self) -> Text {
  saved = @unseen.total() - @real.total()
  if saved == 0 {
    return "Your borders and limits have neither saved nor cost any time."
  }

  "Your borders and limits have {if saved > 0 { "saved" } else { "cost" }} {duration_of(saved.abs())}."
}

fn Delays.unseen_counts(self) -> Text {
  "With the usual borders and limits, {@unseen.called_off.with_noun("flight", "flights")} would have been called off, "
    + "and {@unseen.landed_elsewhere} landed at an alternate."
}

// A small window only shows the top of the card, so the causes come before the chart.
pub view DelaysCard(delays: Delays) {
  <Card title="Delays">
    <p class="summary">"{duration_of(delays.real.total())} lost {delays.span}."</p>
    <p class="verdict">{delays.verdict()}</p>
    if not delays.real.delays.is_empty() { <Causes shares={delays.shares()}/> }
    <DelayChart plot={delays.plot}/>
    <dl class="facts">
      <Fact name="Called off" figure="{delays.real.called_off}"/>
      <Fact name="Landed at an alternate" figure="{delays.real.landed_elsewhere}"/>
    </dl>
    <p class="unseen-counts">{delays.unseen_counts()}</p>
  </Card>
}

view Causes(shares: List<Share>) {
  live columns = [
    data_table.column("cause", "Cause", sortable: false),
    data_table.column("delay", "Delay", sortable: false, numeric: true),
  ]
  live table = data_table.table(shares, share => share.cause, @columns, Query {
    page_size: max(shares.size, 1),
  })

  <data_table.Table table={@table} label="Causes" cards={false} class="rows causes" tabindex="-1">
    view cell(share, field) {
      if field == "cause" and share.sector is some(sector) {
        <button class="plain row-link" on.click={session.open_card(:sector(sector))}>
          {share.cause}
        </button>
      } else {
        "{@table.cell_text(share, field)}"
      }
    }
  </data_table.Table>
}
