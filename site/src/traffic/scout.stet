// Searches the airways for a way around ash, and around full or closed sectors. It only estimates
// when a flight would be where, so what it finds may still be refused.
import shading { Vec2 }
import ../rules/airspace { Airspace }
import ../rules/forecast { Forecast }
import ../rules/grid { Cell }
import ../rules/ledger { horizon }
import ../rules/route { ticks_to_fly }
import ./airways { Airway, Airways }
import ./fence { Fence }

// How many kilometers it would go out of its way to avoid one cell that has each trouble.
const fence_cost: F32 = 100_000
const near_fence_cost: F32 = 70
const ash_cost: F32 = 1500
const near_ash_cost: F32 = 70
const full_sector_cost: F32 = 60

// `near_ash` is the forecast with a margin around it, since a pilot cuts corners.
pub type Scout { airways: Airways, near_ash: Forecast }

pub fn Scout.new(forecast: Forecast) -> Scout {
  Scout { airways: Airways.new(), near_ash: forecast.widened() }
}

pub fn Scout.brief(edit self, forecast: Forecast) { @near_ash = forecast.widened() }

// `start` is the tick at which the flight would be at `from`.
pub data Quest {
  from: Vec2,
  to: Vec2,
  start: Int,
  minds_traffic: Bool,
  fence: Frozen<Fence>? = none,
}

// The cheapest way that's known to a beacon. `via` is the beacon before it.
data Way { cost: F32, length: F32, via: Size? }

// A beacon to go on from, with the least that a way through it could cost.
data Lead { beacon: Size, estimate: F32 }

// Returns the waypoints of the cheapest way, by the A* search. The destination counts as one more
// beacon, after the real ones.
pub fn Scout.search(self, airspace: Airspace, quest: Quest) -> List<Vec2> {
  if quest.fence is some(fence)
      and [quest.from, quest.to].any(end => fence.encloses(grid.cell_at(end))) {
    return []
  }

  goal = @airways.beacons.size
  var ways = List<Way?>.filled(goal + 1, none), is_settled = List.filled(goal + 1, false)
  var leads = Heap<Lead>()
  for airway in @airways.from(quest.from) {
    @follow(airspace, quest, Way { cost: 0, length: 0, via: none }, airway, edit ways, edit leads)
  }

  while leads.pop(is_more_promising) is some(Lead { beacon, .. }) and beacon != goal {
    if replace(edit is_settled[beacon], true) { continue }
    so_far = Way { ..ways[beacon] else panic("a lead has a way"), via: beacon }
    for airway in @airways.leaving[beacon] {
      if not is_settled[airway.to] {
        @follow(airspace, quest, so_far, airway, edit ways, edit leads)
      }
    }

    place = @airways.beacons[beacon]
    if (quest.to - place).length() <= airways.range {
      @follow(airspace, quest, so_far, Airway.between(place, quest.to, goal), edit ways, edit leads)
    }
  }

  @waypoints_to(goal, ways)
}

fn is_more_promising(lead: Lead, other: Lead) -> Bool { lead.estimate < other.estimate }

// Notes the way along one more airway, if it's the cheapest yet to where that leads.
fn Scout.follow(
  self,
  airspace: Airspace,
  quest: Quest,
  so_far: Way,
  airway: Airway,
  edit ways: List<Way?>,
  edit leads: Heap<Lead>,
) {
  to_beat = ways[airway.to]?.cost else 1e9
  var cost = so_far.cost + airway.length
  for k, cell in airway.cells {
    if cost >= to_beat { return }
    flown = so_far.length + airway.length * F32(k + 1) / F32(airway.cells.size)
    cost += quest.toll(cell) + @trouble(airspace, quest, cell, quest.start + ticks_to_fly(flown))
  }

  if cost >= to_beat { return }
  ways[airway.to] = Way { cost, length: so_far.length + airway.length, via: so_far.via }
  left = (quest.to - (@airways.beacons.get(airway.to) else quest.to)).length()
  leads.push(Lead { beacon: airway.to, estimate: cost + left }, is_more_promising)
}

fn Quest.toll(self, cell: Cell) -> F32 {
  some(around) = @fence else return 0
  if around.encloses(cell) {
    fence_cost
  } else if around.is_near(cell) {
    near_fence_cost
  } else {
    0
  }
}

fn Scout.trouble(self, airspace: Airspace, quest: Quest, cell: Cell, tick: Int) -> F32 {
  if @near_ash.has_ash(cell, tick) {
    return if airspace.forecast.has_ash(cell, tick) { ash_cost } else { near_ash_cost }
  }

  if not quest.minds_traffic or tick >= airspace.now() + horizon { return 0 }
  (chart, ledger) = (airspace.schedule.chart, airspace.schedule.ledger)
  sector = chart.owner(cell)
  if ledger.count(sector, tick) >= chart.limit(sector) { full_sector_cost } else { 0 }
}

fn Scout.waypoints_to(self, goal: Size, ways: [Way?]) -> List<Vec2> {
  var waypoints = List<Vec2>(), beacon = goal
  while ways[beacon] is some(way) and way.via is some(previous) {
    waypoints.push(@airways.beacons[previous])
    beacon = previous
  }

  waypoints.reversed()
}
