// The controllers' chart: the sectors' borders, a glow that rises as a sector fills, and hatching
// on the cells that ash has closed or soon will.
import gpu
import graphics as g
import shading {
  Camera2d, Rgb, Rgba, Vec2, abs, direction, fract, rgba, smoothstep, srgb, transparent,
}
import ../rules/airspace { Airspace }
import ../rules/chart { Chart, Sector }
import ../rules/forecast { period_ticks }
import ../rules/grid { Cell }
import ./lens { Lens }
import ./outline { side_between, smoothed }
import ./shapes { Line }

const border_color: Rgb = srgb(0x5fb0b4)
const full_color: Rgb = srgb(0x2cf0c4)
const chosen_color: Rgb = srgb(0xe8fffa)
const ash_color: Rgb = srgb(0xff3355)

// Ash is hatched this many periods before it comes, which is two hours.
const warning_periods = 10

// `threat` is 1 if the cell is closed now, and less the later that it will be.
pub data Tile { sector: u8, threat: F32 }

// A piece of border, and the sectors on its two sides. It's pending, and is drawn dotted, if the
// viewer has asked for it and it isn't yet in force.
pub data Border { line: Line, left: u8, right: u8, is_pending: Bool = false }

pub type Overlay { tiles: gpu.Buffer<Tile>, borders: gpu.Buffer<Border> }

pub fn Overlay.of(airspace: Airspace, wanted: Chart) -> Overlay {
  tiles = List.filled_by(grid.cell_count, cell => Tile {
    sector: number_of(airspace.schedule.chart.owner(cell)),
    threat: threat_to(cell, airspace),
  })

  chart = airspace.schedule.chart
  pending = borders_of(
    wanted,
    (a, b) => chart.owner(a) != wanted.owner(a) or chart.owner(b) != wanted.owner(b),
  )
  borders =
    borders_of(chart, (_, _) => true) + pending.map(border => Border { ..border, is_pending: true })
  Overlay { tiles: gpu.Buffer.of(tiles), borders: gpu.Buffer.of(borders) }
}

fn number_of(sector: Sector) -> u8 { u8(Int(sector)) }

fn threat_to(cell: Cell, airspace: Airspace) -> F32 {
  for period in 0..warning_periods {
    if airspace.forecast.has_ash(cell, airspace.now() + period * period_ticks) {
      return 1 - F32(period) / warning_periods
    }
  }

  0
}

// A chart's borders, between the pairs of cells that pass a test.
pub fn borders_of(chart: Chart, include: fn(Cell, Cell) -> Bool) -> List<Border> {
  var borders = List<Border>()
  grid.each_side((a, b) => {
    (left, right) = (number_of(chart.owner(a)), number_of(chart.owner(b)))
    if left != right and include(a, b) {
      borders.push(Border { line: side_between(a, b), left, right })
    }
  })

  for k, line in smoothed(borders.map(border => border.line)) { borders[k].line = line }
  borders
}

// How near a sector is to its limit, from 0 when it has room to spare, to 1 when it's full.
pub fn heat_of(airspace: Airspace, sector: Sector) -> F32 {
  load = airspace.schedule.ledger.count(sector, airspace.now())
  smoothstep(4, 0, F32(airspace.schedule.chart.limit(sector) - load))
}

// A small, blurred picture of the whole sky, in which red is heat and green is the threat of ash.
// `heats` has a number from `heat_of` for each sector.
pub fn Overlay.wash(self, edit frame: g.Frame, heats: gpu.Buffer<F32>) -> g.Texture {
  frame.render_to_texture(240, 170, transparent, (edit pass) => {
    pass.camera = Camera2d { top_left: Vec2.zero(), size: grid.size }
    pass.fill_with_alpha(:replace, pixel => {
      var sum = transparent
      for k in 0..7 {
        at = pixel.position_2d() + direction(F32(k) * 2.4) * (12 + F32(k) * 5)
        tile = @tiles.items().get(grid.cell_at(at)) else continue
        sum += rgba(heat_in(heats, tile.sector), tile.threat, 0, 0) / 7
      }

      sum
    })
  })
}

fn heat_in(heats: gpu.Buffer<F32>, sector: u8) -> F32 { heats.items().get(sector) else 0 }

// The light that the wash adds to the ground.
pub fn glow_at(wash: g.Texture, lens: Lens, at: Vec2) -> Rgb {
  Rgba { r: heat, g: threat, b: _, a: _ } = wash.sample(at / grid.size)
  spacing = lens.unit * 8
  stripe = lens.coverage((abs(fract((at.x + at.y) / spacing) - 0.5) - 0.07) * spacing * 0.7)
  (full_color * (heat * 0.014) + ash_color * (threat * threat * (0.008 + stripe * 0.1)))
    * inside_sky(at)
}

// This fades from 1 to 0 toward the edge of the sky.
fn inside_sky(at: Vec2) -> F32 {
  room = at.min(grid.size - at)
  smoothstep(0, 160, min(room.x, room.y))
}

pub fn Overlay.draw_borders(
  self,
  edit pass: g.RenderPass,
  lens: Lens,
  heats: gpu.Buffer<F32>,
  chosen: Sector?,
) {
  chosen_number = chosen.map(number_of) else u8.max_value()
  pass.draw_quads(
    @borders,
    :max,
    border => border.line.quad(lens.unit * 7),
    (pixel, border) => {
      at = pixel.position_2d()
      heat = max(heat_in(heats, border.left), heat_in(heats, border.right))
      is_chosen = border.left == chosen_number or border.right == chosen_number
      (border.color_at(lens, at, heat, is_chosen) * inside_sky(at)).opaque()
    },
  )
}

fn Border.color_at(self, lens: Lens, at: Vec2, heat: F32, is_chosen: Bool) -> Rgb {
  distance = @line.distance_to(at) / lens.unit
  if @is_pending {
    nearest_end = min((at - @line.from).length(), (at - @line.to).length())
    return chosen_color * lens.coverage(nearest_end - lens.unit * 1.6)
  }

  halo = smoothstep(7, 0, distance).powi(2)
  if is_chosen {
    return chosen_color * max(lens.coverage((distance - 0.8) * lens.unit) * 0.8, halo * 0.1)
  }

  line = lens.coverage((distance - 0.5 - heat * 0.15) * lens.unit) * (0.24 + heat * 0.2)
  border_color.mix(full_color, heat) * max(line, halo * heat * 0.09)
}
