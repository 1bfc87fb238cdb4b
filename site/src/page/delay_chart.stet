// A chart of the delay at each tick. The kinds of cause are stacked, so that its top is the total.
import ../rules/route { Tick, minutes_per_tick }
import ../traffic/cause { Cause }
import ../traffic/toll { Toll }
import ./clock { time_of }

// From the bottom up.
table Band | label: Str {
  ash      | "Ash"
  sectors  | "Sectors"
  detours  | "Detours"
  waiting  | "Waiting"
}

table band_of(cause: Cause) -> Band {
  :ash       => :ash
  :sector(_) => :sectors
  :detours   => :detours
  :waiting   => :waiting
}

// `stacks` has the height of each band's upper edge at each tick from `first` on, and `unseen` has
// the unseen fleet's total. They're all in minutes.
pub data Plot { first: Int, stacks: List<List<Int>>, unseen: List<Int> }

pub fn Plot.of(real: [Toll], unseen: [Toll], now: Tick) -> Plot {
  Plot {
    first: now - real.size,
    stacks: Band.all.map(band => real.map(toll => minutes_up_to(band, toll))),
    unseen: unseen.map(toll => toll.total() * minutes_per_tick),
  }
}

fn minutes_up_to(band: Band, toll: Toll) -> Int {
  var minutes = 0
  for cause, ticks in toll.delays {
    if Int(band_of(cause)) <= Int(band) { minutes += ticks * minutes_per_tick }
  }

  minutes
}

fn Plot.peak(self) -> Int { (@stacks[Int(Band.waiting)] + @unseen).max() else 0 }

// A step for each tick. In an SVG, up is negative.
fn steps_of(heights: [Int]) -> Text {
  List.filled_by(heights.size, k => "{k},{-heights[k]} {k + 1},{-heights[k]}").join(" ")
}

pub view DelayChart(plot: Plot) {
  live (ticks, peak) = (plot.unseen.size, plot.peak())

  <figure class="delay-chart">
    <svg
      viewBox="0 {-max(@peak, 1)} {max(@ticks, 1)} {max(@peak, 1)}"
      preserveAspectRatio="none"
      role="img"
      aria-label="The delay at each tick, by its cause, and the total with the usual borders and limits"
    >
      for band in Band.all.reversed() {
        <polygon
          class="band-{band.name}"
          points="0,0 {steps_of(plot.stacks[Int(band)])} {@ticks},0"
        />
      }
      <polyline points={steps_of(plot.unseen)}/>
    </svg>
    <figcaption>
      <span>{time_of(plot.first)}</span><span>"up to {@peak} min a tick"</span><span>"Now"</span>
    </figcaption>
  </figure>
  <ul class="chart-key">
    for band in Band.all { <li class="band-{band.name}">{band.label}</li> }
    <li class="unseen">"Total with the usual borders and limits"</li>
  </ul>
}

test "the bands are stacked, with every sector in one, and the chart is as tall as either fleet" {
  var busy = Toll {}, quiet = Toll {}
  for k, cause in [Cause.ash, :sector(:alps), :sector(:rhine), :detours, :waiting] {
    busy.charge(cause, k + 1)
  }

  quiet.charge(:detours, 3)
  plot = Plot.of([busy, quiet], [quiet, Toll {}], 50)
  expect plot == Plot { first: 48, stacks: [[2, 0], [12, 0], [20, 6], [30, 6]], unseen: [6, 0] }
  expect plot.peak() == 30 and Plot.of([quiet], [busy], 50).peak() == 30
  expect steps_of(plot.stacks[2]) == "0,-20 1,-20 1,-6 2,-6"
}
