// The controllers' chart: the sectors' borders, a glow that rises as a sector fills, and hatching
// on the cells that ash has closed or soon will.
import gpu
import graphics as g
import shading {
  Camera2d, Rgb, Rgba, Vec2, abs, direction, fract, rgba, smoothstep, srgb, transparent,
}
import ../rules/airspace { Airspace }
import ../rules/chart { Chart, Sector }
import ../rules/forecast { period_ticks }
import ../rules/grid { Cell }
import ./lens { Lens }
import ./outline { side_between, smoothed }
import ./shapes { Line }

const border_color: Rgb = srgb(0x5fb0b4)
const full_color: Rgb = srgb(0x2cf0c4)
const ash_color: Rgb = srgb(0xff3355)

// Ash is hatched this many periods before it comes, which is two hours.
const warning_periods = 10

// `threat` is 1 if the cell is closed now, and less the later that it will be.
pub data Tile { sector: u8, threat: F32 }

// A piece of border, and the sectors on its two sides.
pub data Border { line: Line, left: u8, right: u8 }

pub type Overlay { tiles: gpu.Buffer<Tile>, borders: gpu.Buffer<Border> }

pub fn Overlay.of(airspace: Airspace) -> Overlay {
  tiles = List.filled_by(grid.cell_count, cell => Tile {
    sector: number_of(airspace.schedule.chart.owner(cell)),
    threat: threat_to(cell, airspace),
  })

  Overlay {
    tiles: gpu.Buffer.of(tiles),
    borders: gpu.Buffer.of(borders_of(airspace.schedule.chart)),
  }
}

fn number_of(sector: Sector) -> u8 { u8(Int(sector)) }

fn threat_to(cell: Cell, airspace: Airspace) -> F32 {
  for period in 0..warning_periods {
    if airspace.forecast.has_ash(cell, airspace.now() + period * period_ticks) {
      return 1 - F32(period) / warning_periods
    }
  }

  0
}

pub fn borders_of(chart: Chart) -> List<Border> {
  var borders = List<Border>()
  grid.each_side((a, b) => {
    (left, right) = (number_of(chart.owner(a)), number_of(chart.owner(b)))
    if left != right {
      borders.push(Border { line: side_between(a, b), left, right })
    }
  })

  for k, line in smoothed(borders.map(border => border.line)) { borders[k].line = line }
  borders
}

// How near a sector is to its limit, from 0 when it has room to spare, to 1 when it's full.
pub fn heat_of(airspace: Airspace, sector: Sector) -> F32 {
  load = airspace.schedule.ledger.count(sector, airspace.now())
  smoothstep(4, 0, F32(airspace.schedule.chart.limit(sector) - load))
}

// A small, blurred picture of the whole sky, in which red is heat and green is the threat of ash.
// `heats` has a number from `heat_of` for each sector.
pub fn Overlay.wash(self, edit frame: g.Frame, heats: gpu.Buffer<F32>) -> g.Texture {
  frame.render_to_texture(240, 170, transparent, (edit pass) => {
    pass.camera = Camera2d { top_left: Vec2.zero(), size: grid.size }
    pass.fill_with_alpha(:replace, pixel => {
      var sum = transparent
      for k in 0..7 {
        at = pixel.position_2d() + direction(F32(k) * 2.4) * (12 + F32(k) * 5)
        tile = @tiles.items().get(grid.cell_at(at)) else continue
        sum += rgba(heat_in(heats, tile.sector), tile.threat, 0, 0) / 7
      }

      sum
    })
  })
}

fn heat_in(heats: gpu.Buffer<F32>, sector: u8) -> F32 { heats.items().get(sector) else 0 }

// The light that the wash adds to the ground.
pub fn glow_at(wash: g.Texture, lens: Lens, at: Vec2) -> Rgb {
  Rgba { r: heat, g: threat, b: _, a: _ } = wash.sample(at / grid.size)
  spacing = lens.unit * 8
  stripe = lens.coverage((abs(fract((at.x + at.y) / spacing) - 0.5) - 0.07) * spacing * 0.7)
  (full_color * (heat * 0.014) + ash_color * (threat * threat * (0.008 + stripe * 0.1)))
    * inside_sky(at)
}

// This fades from 1 to 0 toward the edge of the sky.
fn inside_sky(at: Vec2) -> F32 {
  room = at.min(grid.size - at)
  smoothstep(0, 160, min(room.x, room.y))
}

pub fn Overlay.draw_borders(self, edit pass: g.RenderPass, lens: Lens, heats: gpu.Buffer<F32>) {
  pass.draw_quads(
    @borders,
    :max,
    border => border.line.quad(lens.unit * 7),
    (pixel, border) => {
      heat = max(heat_in(heats, border.left), heat_in(heats, border.right))
      distance = border.line.distance_to(pixel.position_2d())
      line = lens.coverage(distance - lens.unit * (0.5 + heat * 0.15)) * (0.24 + heat * 0.2)
      halo = smoothstep(lens.unit * 7, 0, distance).powi(2) * heat * 0.09
      (
        border_color.mix(full_color, heat) * (max(line, halo) * inside_sky(pixel.position_2d()))
      ).opaque()
    },
  )
}
