// The airports. Each is a disc that swells to fit a dot for every aircraft at its gates.
import gpu
import graphics as g
import shading { Quad, Rgb, Rgba, Vec2, abs, direction, mix, smoothstep, sqrt, srgb }
import ../traffic/census { Apron }
import ./lens { Lens }

const held_color: Rgb = srgb(0xff8a3d)
const boarding_color: Rgb = srgb(0xa9bccb)
const closed_color: Rgb = srgb(0xff9aa6)
const tarmac: Rgb = srgb(0x0a0f18)

// In the lens's units.
const dot_spacing: F32 = 2.9

// `crowd` follows the number of aircraft smoothly, and `strain` goes from 0 to 1 as more are held.
pub data Disc { at: Vec2, crowd: F32 = 0, strain: F32 = 0, is_closed: Bool = false }

// `ease` is how much of the way to go, from 0 to 1.
pub fn Disc.follow(edit self, apron: Apron, ease: F32) {
  @crowd = mix(@crowd, F32(apron.held + apron.boarding), ease)
  @strain = mix(@strain, smoothstep(0, 12, F32(apron.held)), ease)
  @is_closed = apron.is_closed
}

// In the lens's units.
pub fn radius_for(crowd: F32) -> F32 { 3 + dot_spacing * sqrt(crowd) }

pub fn draw_discs(edit pass: g.RenderPass, lens: Lens, discs: [Disc]) {
  pass.draw_quads(
    gpu.Buffer.of(discs),
    :premultiplied,
    disc => Quad.square(disc.at, radius_for(disc.crowd) * lens.unit * 2.4),
    (pixel, disc) => disc.color_at(lens, pixel.position_2d()),
  )
}

fn Disc.color_at(self, lens: Lens, at: Vec2) -> Rgba {
  radius = radius_for(@crowd) * lens.unit
  outside = (at - @at).length() - radius
  halo = held_color.with_alpha(0)
    * (smoothstep(radius * 1.4, -radius * 0.3, outside).powi(3) * @strain * 0.4)
  rim = if @is_closed { closed_color } else { (boarding_color * 0.45).mix(held_color, @strain) }
  halo
    .mix(tarmac.mix(held_color, @strain * 0.04).opaque(), lens.coverage(outside) * 0.85)
    .mix(rim.opaque(), lens.coverage(abs(outside) - lens.unit * 0.5))
}

// One aircraft at a gate. `seat` counts outward from the middle of the disc.
pub data Dot { airport: Vec2, seat: F32, is_held: Bool }

pub fn dots_of(aprons: [Apron]) -> List<Dot> {
  aprons.flat_map(apron => List.filled_by(apron.held + apron.boarding, seat => Dot {
    airport: apron.airport.place(),
    seat: F32(seat),
    is_held: seat < apron.held,
  }))
}

// Turning by this much from each dot to the next packs them evenly, like a sunflower's seeds.
const golden_angle: F32 = 2.39996

pub fn Dot.place(self, unit: F32) -> Vec2 {
  @airport + direction(@seat * golden_angle) * (sqrt(@seat + 0.3) * dot_spacing * unit)
}

pub fn draw_dots(edit pass: g.RenderPass, lens: Lens, dots: gpu.Buffer<Dot>) {
  pass.draw_quads(
    dots,
    :alpha,
    dot => Quad.square(dot.place(lens.unit), lens.unit * 3),
    (pixel, dot) => {
      outside = (pixel.position_2d() - dot.place(lens.unit)).length() - lens.unit * 1.7
      (if dot.is_held { held_color } else { boarding_color }).with_alpha(lens.coverage(outside))
    },
  )
}
