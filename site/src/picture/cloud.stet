// The ash cloud. Its puffs are piled up in a texture, which is then lit as if it were a landscape.
import gpu
import graphics as g
import shading {
  Camera2d, Quad, Rgb, Rgba, Vec2, abs, direction, exp, floor, fract, noise, rgba, saturate,
  smoothstep, sqrt, srgb, transparent, vec2,
}
import ../weather/plume { Puff }
import ./daylight
import ./lens { Lens }

// Wisps of a puff reach this many kilometers past its radius.
const fringe: F32 = 75

// Red is how deep the ash is, green is how hot, blue is the thin haze around it, and alpha is
// lightning.
pub fn pile_up(edit frame: g.Frame, bounds: Camera2d, puffs: [Puff], since: F32) -> g.Texture {
  (width, height) = (min(frame.width, 1400), min(frame.height, 1000))
  frame.render_to_texture(width, height, transparent, (edit pass) => {
    pass.camera = bounds
    pass.draw_quads(
      gpu.Buffer.of(puffs),
      :sum,
      puff => Quad.square(puff.place(since), reach(puff, since)),
      (pixel, puff) => thickness(puff, since, pixel.uv * 2 - 1),
    )
  })
}

fn reach(puff: Puff, since: F32) -> F32 {
  puff.radius(since) + fringe * saturate(0.2 + puff.radius(since) / 80)
}

// `offset` is from the puff's center, as a share of its reach. The billows belong to the puff, so
// they drift and turn with it.
fn thickness(puff: Puff, since: F32, offset: Vec2) -> Rgba? {
  if offset.length() > 1 { return none }
  age = puff.age + since
  turned = offset.rotate(direction(age * (puff.seed - 0.5) * 0.03))
  lumps = billows(turned * 1.7 + puff.seed * 97)
  body = smoothstep(1, 0, offset.length() + (1 - lumps) * 0.42)
  fade = smoothstep(0, 35, puff.life - age)
  depth = body * (0.35 + lumps) * fade
  haze = smoothstep(1, 0.3, offset.length()) * (0.3 + lumps) * fade
  rgba(
    depth,
    depth * smoothstep(45, 8, puff.radius(since)) * smoothstep(40, 0, age),
    haze,
    body * lightning(puff, age, offset),
  )
}

// Now and then, a young puff flashes from within, and the flash dies away over two ticks.
fn lightning(puff: Puff, age: F32, offset: Vec2) -> F32 {
  moment = age / 2 + puff.seed * 700
  if age > 150 or noise(vec2(floor(moment), 3)) < 0.988 { return 0 }
  (1 - fract(moment)).powi(3) * exp(-(offset - direction(floor(moment)) * 0.2).length() * 6)
}

// Round lumps with creases between them, like a cauliflower's.
fn billows(at: Vec2) -> F32 {
  abs(noise(at) - 0.5) * 1.5
    + abs(noise(at.rotate(vec2(1.8, 1.3))) - 0.5) * 0.6
    + abs(noise(at.rotate(vec2(1.5, 4.9))) - 0.5) * 0.22
    + 0.1
}

const shadow: Rgb = srgb(0x2c0514)
const crimson: Rgb = srgb(0xa50f33)
const highlight: Rgb = srgb(0xf0566a)
const spark: Rgb = srgb(0xffd0e0)
const ember: Rgb = srgb(0xff9a3c)

// The color is premultiplied.
pub fn color_at(pile: g.Texture, lens: Lens, pixel: g.Fragment) -> Rgba {
  (uv, sunward) = (pixel.uv, vec2(-5, -6) / lens.bounds.size)
  Rgba { r: depth, g: heat, b: haze, a: flash } = pile.sample(uv)
  near = top_of(depth) - top_of(pile.sample(uv + sunward).r)
  far = top_of(depth) - top_of(pile.sample(uv + sunward * 5).r)
  light = saturate(
    0.47 - daylight.darkness(lens.turn, pixel.position_2d()) * 0.13 + near * 1.5 + far * 0.6
  )
  color =
    shadow.mix(crimson, smoothstep(0, 0.75, light)).mix(highlight, smoothstep(0.5, 1.3, light))
  veil = crimson.mix(shadow, 0.5).opaque() * (1 - exp(-haze * 1.3)) * 0.5
  veil.mix(
    (color + ember * saturate(heat * 0.7) + spark * (flash * 2.5)).opaque(),
    (1 - exp(-depth * 1.9)) * 0.95,
  )
}

fn top_of(depth: F32) -> F32 { sqrt(max(depth, 0) + 0.02) }
