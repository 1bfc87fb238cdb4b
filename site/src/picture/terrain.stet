// The ground: Europe's coasts and mountains. They're drawn ahead into a texture, from the outlines
// in coasts.txt and ridges.txt.
import gpu
import graphics as g
import shading {
  Camera2d, Quad, Rgb, Rgba, Vec2, abs, fract, mix, modulo, noise, rgba, saturate, smoothstep, srgb,
  transparent, vec2,
}
import ../rules/airports { Airport }
import ../rules/grid
import ./daylight
import ./lens { Lens }
import ./shapes { Line, clouds }

const coast_text: [u8] = embed "coasts.txt"
const ridge_text: [u8] = embed "ridges.txt"
const coasts: List<Line> = read_outlines(coast_text, is_closed: true)
const ridges: List<Line> = read_outlines(ridge_text, is_closed: false)

const cities: List<Line> =
  Airport.all.map(port => Line { from: port.place(), to: port.place() + 1 })

fn read_outlines(text: [u8], is_closed: Bool) -> List<Line> {
  var lines = List<Line>()
  for paragraph in text.utf8_lossy().split_text("\n\n") {
    var points = List<Vec2>()
    for row in paragraph.lines() {
      if row.starts_with("#") { continue }
      for pair in row.words() {
        points.push(read_point(pair) else panic("a bad point: {pair}"))
      }
    }

    if is_closed and points.first() is some(first) { points.push(first) }
    for i in 1..points.size { lines.push(Line { from: points[i - 1], to: points[i] }) }
  }

  lines
}

fn read_point(pair: Str) -> Vec2? {
  (longitude, some(latitude)) = pair.cut(',') else return none
  grid.project(F32(try longitude.to_float()), F32(try latitude.to_float()))
}

// The ground is drawn this far beyond the edge of the sky, and fades out over that distance.
const margin: F32 = 420
const extent: Camera2d = Camera2d { top_left: vec2(-margin, -margin), size: grid.size + 2 * margin }

// A distance from the coast is only known up to this many kilometers.
const coast_reach: F32 = 160
const ridge_reach: F32 = 170
const city_reach: F32 = 450

const heartland: Vec2 = grid.project(12, 49)

const sketch_width = 1000

const data_sampler: g.Sampler = g.Sampler { repeats: false, mipmaps: false }

// Each pixel has its distance inland, how much its slope faces the light, its height, and how
// brightly it's lit at night.
pub type Terrain { texture: g.Texture }

// `pixel_size` is how many kilometers one pixel of the picture covers.
pub fn Terrain.new(pixel_size: F32) -> Terrain {
  sketch = g.create_texture_by_drawing(
    sketch_width,
    sketch_width * 3 / 4,
    transparent,
    (edit pass) => draw_sketch(edit pass),
    sampler: data_sampler,
  )
  width = width_for(pixel_size)
  texture = g.create_texture_by_drawing(width, width * 3 / 4, transparent, (edit pass) => {
    pass.camera = extent
    pass.fill_with_alpha(:replace, pixel => add_detail(sketch, pixel.position_2d()))
  }, sampler: data_sampler)

  Terrain { texture }
}

pub fn Terrain.is_sharp_enough(self, pixel_size: F32) -> Bool {
  @texture.width >= width_for(pixel_size)
}

fn width_for(pixel_size: F32) -> g.Extent {
  if pixel_size > 6 { 800 } else if pixel_size > 3 { 1600 } else { 3200 }
}

// Red is odd on land, and the other channels are nearness to a coast, a ridge and a city.
fn draw_sketch(edit pass: g.RenderPass) {
  pass.camera = extent
  shore = gpu.Buffer.of(coasts)
  pass.draw_quads(
    shore,
    :max,
    line => line.quad(coast_reach),
    (pixel, line) => rgba(0, nearness(line, pixel, coast_reach), 0, 0),
  )
  pass.draw_quads(
    gpu.Buffer.of(ridges),
    :max,
    line => line.quad(ridge_reach),
    (pixel, line) => rgba(0, 0, nearness(line, pixel, ridge_reach), 0),
  )
  pass.draw_quads(
    gpu.Buffer.of(cities),
    :sum,
    city => city.quad(city_reach),
    (pixel, city) => rgba(0, 0, 0, nearness(city, pixel, city_reach).powi(4)),
  )

  // Each piece of coast marks the pixels to its right, so those on land get an odd number of marks.
  pass.draw_quads(
    shore,
    :sum,
    line => everything_right_of(line),
    (pixel, line) => rgba(if line.is_left_of(exact_place(pixel)) { 1 } else { 0 }, 0, 0, 0),
  )
}

fn nearness(line: Line, pixel: g.Fragment, reach: F32) -> F32 {
  saturate(1 - line.distance_to(pixel.position_2d()) / reach)
}

// Each quad rounds a pixel's position differently, and two pieces of coast have to agree on which
// of them it's level with.
fn exact_place(pixel: g.Fragment) -> Vec2 {
  extent.top_left + vec2(pixel.x, pixel.y) * extent.size / (vec2(1, 0.75) * F32(sketch_width))
}

fn everything_right_of(line: Line) -> Quad {
  top_left = line.from.min(line.to) - 10
  bottom_right = vec2(extent.size.x, max(line.from.y, line.to.y) + 10)
  Quad.rectangle(top_left.mix(bottom_right, 0.5), bottom_right - top_left, 0)
}

fn uv_of(at: Vec2) -> Vec2 { (at - extent.top_left) / extent.size }

fn add_detail(sketch: g.Texture, at: Vec2) -> Rgba {
  rough = sketch.sample(uv_of(at))
  wobble = vec2(clouds(at / 45), clouds(at / 45 + 31.7)) - 0.5
  height = height_at(at, rough.b)
  slope = height - height_at(at - vec2(4, 4), sketch.sample(uv_of(at - vec2(4, 4))).b)
  inland = distance_inland(sketch, at + wobble * 34)
  rgba(inland, slope * 6, height, towns_at(at, rough) * smoothstep(0, 6, inland))
}

// Towns are specks, which crowd around the cities and along the coasts, and avoid the mountains.
fn towns_at(at: Vec2, sketched: Rgba) -> F32 {
  settled = saturate(
    sketched.a * 0.9
      + sketched.g.powi(6) * 0.12
      + smoothstep(2300, 600, (at - heartland).length()) * 0.22
  ) * (1 - sketched.b) * (0.3 + clouds(at / 110) * 1.4)
  speck = noise(at.rotate(vec2(0.12, 0.07))) * noise(at.rotate(vec2(0.03, 0.085)))
  smoothstep(0.62 - settled * 0.45, 1, speck) * settled * 0.9 + settled.powi(3) * 0.012
}

// The sketch only says which side of the coast each whole pixel is on, so this gives each of the
// four nearest its sign before it blends them.
fn distance_inland(sketch: g.Texture, at: Vec2) -> F32 {
  spot = uv_of(at) * vec2(F32(sketch.width), F32(sketch.height)) - 0.5
  (x, y) = (spot.x.to_int_clamped(0, 4000), spot.y.to_int_clamped(0, 4000))
  (across, down) = (fract(spot.x), fract(spot.y))
  upper = mix(signed(sketch.load(x, y)), signed(sketch.load(x + 1, y)), across)
  lower = mix(signed(sketch.load(x, y + 1)), signed(sketch.load(x + 1, y + 1)), across)
  mix(upper, lower, down)
}

fn signed(sketched: Rgba) -> F32 {
  (1 - sketched.g) * coast_reach * (modulo(sketched.r, 2) * 2 - 1)
}

fn height_at(at: Vec2, ridge: F32) -> F32 {
  crags = 1 - abs(clouds(at / 70) - 0.5) * 3.4
  ridge * ridge * (0.3 + crags * 0.7) + clouds(at / 170) * 0.3
}

const deep_sea: Rgb = srgb(0x060e19)
const shallows: Rgb = srgb(0x0a1c2c)
const lowland: Rgb = srgb(0x1a2731)
const highland: Rgb = srgb(0x36424e)
const lamplight: Rgb = srgb(0xffd9a8)
const shoreline: Rgb = srgb(0x54788a)

pub fn Terrain.color_at(self, lens: Lens, at: Vec2) -> Rgb {
  Rgba { r: inland, g: slope, b: height, a: towns } = @texture.sample(uv_of(at))
  sea = deep_sea.mix(shallows, smoothstep(-coast_reach, 30, inland).powi(2))
  land = lowland.mix(highland, smoothstep(0.2, 1.2, height)) * max(1 + slope * 1.1, 0.3)
  lit = sea.mix(land, lens.coverage(-inland)) * daylight.light_at(lens.turn, at)
  lamps = lamplight * (towns * daylight.darkness(lens.turn, at))
  ground = lit.mix(shoreline, smoothstep(1.1, 0, abs(inland / lens.pixel)) * 0.28) + lamps
  (deep_sea * 0.6).mix(ground, vignette(at))
}

// The map fades out at its edges. A wide window shows the left and right ones, so there it begins
// further in.
fn vignette(at: Vec2) -> F32 {
  inset = vec2(500, 0)
  outside = (at - at.max(inset).min(grid.size - inset)) / (inset + margin)
  smoothstep(1, 0, outside.length()).powi(2)
}
