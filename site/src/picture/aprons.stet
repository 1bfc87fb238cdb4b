// The airports. Each is a disc that swells to fit a dot for every aircraft at its gates.
import gpu
import graphics as g
import shading { Quad, Rgb, Rgba, Vec2, abs, direction, mix, smoothstep, sqrt, srgb }
import ../traffic/census { Apron }
import ./lens { Lens }

const held_color: Rgb = srgb(0xff8a3d)
const boarding_color: Rgb = srgb(0xa9bccb)
const closed_color: Rgb = srgb(0xff9aa6)
const tarmac: Rgb = srgb(0x0a0f18)

// In the lens's units.
const dot_spacing: F32 = 4.1

// A flight that's boarding takes this share of the room that a held one does.
const boarding_room: F32 = 0.3

pub fn crowd_of(apron: Apron) -> F32 { F32(apron.held) + F32(apron.boarding) * boarding_room }

// `crowd` follows `crowd_of` smoothly, and `strain` goes from 0 to 1 as more are held.
pub data Disc { at: Vec2, crowd: F32 = 0, strain: F32 = 0, is_closed: Bool = false }

// `ease` is how much of the way to go, from 0 to 1.
pub fn Disc.follow(edit self, apron: Apron, ease: F32) {
  @crowd = mix(@crowd, crowd_of(apron), ease)
  @strain = mix(@strain, smoothstep(0, 12, F32(apron.held)), ease)
  @is_closed = apron.is_closed
}

// In the lens's units.
pub fn radius_for(crowd: F32) -> F32 { 3 + dot_spacing * sqrt(crowd) }

pub fn draw_discs(edit pass: g.RenderPass, lens: Lens, discs: [Disc]) {
  pass.draw_quads(
    gpu.Buffer.of(discs),
    :premultiplied,
    disc => Quad.square(disc.at, radius_for(disc.crowd) * lens.unit * 2.4),
    (pixel, disc) => disc.color_at(lens, pixel.position_2d()),
  )
}

fn Disc.color_at(self, lens: Lens, at: Vec2) -> Rgba {
  radius = radius_for(@crowd) * lens.unit
  outside = (at - @at).length() - radius
  halo = held_color.with_alpha(0)
    * (smoothstep(radius * 1.4, -radius * 0.3, outside).powi(3) * @strain * 0.4)
  rim = if @is_closed { closed_color } else { (boarding_color * 0.45).mix(held_color, @strain) }
  halo
    .mix(tarmac.mix(held_color, @strain * 0.04).opaque(), lens.coverage(outside) * 0.85)
    .mix(rim.opaque(), lens.coverage(abs(outside) - lens.unit * 0.5))
}

// One aircraft at a gate. `offset` is from the middle of its airport, in the lens's units.
pub data Dot { airport: Vec2, offset: Vec2, is_held: Bool }

// Turning by this much from each dot to the next packs them evenly, like a sunflower's seeds.
const golden_angle: F32 = 2.39996

// The held flights are in the middle, and those that are boarding are around them.
pub fn dots_of(apron: Apron) -> List<Dot> {
  List.filled_by(apron.held + apron.boarding, k => {
    held_inside = min(k, apron.held)
    crowd_inside = F32(held_inside) + F32(k - held_inside) * boarding_room
    offset = direction(F32(k) * golden_angle) * (sqrt(crowd_inside + 0.2) * dot_spacing)
    Dot { airport: apron.airport.place(), offset, is_held: k < apron.held }
  })
}

pub fn Dot.place(self, unit: F32) -> Vec2 { @airport + @offset * unit }

pub fn draw_dots(edit pass: g.RenderPass, lens: Lens, dots: gpu.Buffer<Dot>) {
  pass.draw_quads(
    dots,
    :alpha,
    dot => Quad.square(dot.place(lens.unit), lens.unit * 4),
    (pixel, dot) => {
      radius = lens.unit * (if dot.is_held { 2.3 } else { 1.2 })
      outside = (pixel.position_2d() - dot.place(lens.unit)).length() - radius
      (if dot.is_held { held_color } else { boarding_color }).with_alpha(lens.coverage(outside))
    },
  )
}
