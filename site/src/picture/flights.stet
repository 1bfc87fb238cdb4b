// Aircraft in the air, and their contrails.
import gpu
import graphics as g
import shading {
  Quad, Rgb, Rgba, Vec2, Vec4, abs, exp, noise, saturate, smoothstep, srgb, vec2, white,
}
import ../traffic/flight { Manner }
import ../traffic/trails { Stroke }
import ./lens { Lens }
import ./shapes { Line }

const ice: Rgb = srgb(0x8fd3ff)
const gold: Rgb = srgb(0xffc65c)
const violet: Rgb = srgb(0xe08bff)

fn color_of(manner: Manner) -> Rgb {
  match manner {
    :direct => ice
    :detour => gold
    :diverted => violet
  }
}

// Each stroke is a ribbon of this many quads, which are two triangles each.
const ribbon_quads = 2
const corners_per_stroke = ribbon_quads * 6

// The ribbons are one long list of triangles, since GPUs are slow at many tiny instances.
pub fn draw_contrails(edit pass: g.RenderPass, lens: Lens, strokes: gpu.Buffer<Stroke>) {
  pass.draw(
    :triangles,
    strokes.size * corners_per_stroke,
    1,
    :add,
    (vertex, _) => {
      stroke = try strokes.items().get(vertex / corners_per_stroke)
      (quad, corner) = (vertex % corners_per_stroke / 6, vertex % 6)
      ribbon_corner(lens, stroke, quad * 2 + corner / 3 + corner % 3)
    },
    (_, vapor, _) => vapor.color.with_alpha(smoothstep(1, 0, abs(vapor.across))),
  )
}

// `across` runs from -1 to 1 between a ribbon's edges.
data Vapor { color: Rgb, across: F32 }

// A contrail starts thin and bright, and then spreads, wanders and fades. Its corners are
// numbered in pairs along it.
fn ribbon_corner(lens: Lens, stroke: Stroke, corner: Size) -> (Vec4, Vapor) {
  flown = saturate(lens.time - stroke.tick)
  along = F32(corner / 2) / ribbon_quads * flown
  across = F32(corner % 2) * 2 - 1
  age = saturate((lens.time - stroke.tick - along) / trails.life)
  center = stroke.place(along)
  wander = (vec2(noise(center / 130), noise(center / 130 + 17)) - 0.5) * age * 22
  width = lens.unit * (0.8 + age * 1.5)
  drawn_width = max(width, lens.pixel * 1.2)
  strength = (1 - age).powi(2) * (0.2 + 0.5 * exp(-age * 7)) * width / drawn_width
  emphasis: F32 = if stroke.manner == :direct { 0.45 } else { 1.1 }
  place = center + wander + stroke.heading(along).perpendicular() * (across * drawn_width)
  (
    lens.bounds.project(place),
    Vapor { color: color_of(stroke.manner) * (strength * emphasis), across },
  )
}

pub fn draw_aircraft(edit pass: g.RenderPass, lens: Lens, strokes: gpu.Buffer<Stroke>) {
  pass.draw_quads(
    strokes,
    :alpha,
    stroke => aircraft_quad(lens, stroke),
    (pixel, stroke) => {
      outside = airliner(pixel.uv * 2 - 1) * half_span(lens)
      color_of(stroke.manner).mix(white, 0.55).with_alpha(lens.coverage(outside))
    },
  )
}

fn aircraft_quad(lens: Lens, stroke: Stroke) -> Quad {
  forward = stroke.heading(lens.progress) * half_span(lens)
  Quad { center: stroke.place(lens.progress), across: forward, down: forward.perpendicular() }
}

fn half_span(lens: Lens) -> F32 { lens.unit * 5.2 }

// The distance to an airliner that fills the square from -1 to 1, with its nose toward +x.
fn airliner(at: Vec2) -> F32 {
  half = vec2(at.x, abs(at.y))
  body = Line { from: vec2(-0.72, 0), to: vec2(0.76, 0) }.distance_to(half) - 0.11
  wing =
    Line { from: vec2(0.2, 0), to: vec2(-0.24, 0.8) }.distance_to(half) - (0.16 - half.y * 0.14)
  tail = Line { from: vec2(-0.62, 0), to: vec2(-0.8, 0.3) }.distance_to(half) - 0.05
  min(body, min(wing, tail))
}

test "an aircraft moves along its stroke nose first, with its wings swept back" {
  stroke = Stroke {
    from: vec2(0, 0),
    fix: vec2(0, 14),
    to: vec2(0, 28),
    tick: 0,
    id: 0,
    manner: :direct,
  }

  bounds = shading.Camera2d { top_left: Vec2.zero(), size: vec2(1, 1) }
  quad =
    aircraft_quad(Lens { bounds, pixel: 1, unit: 1, time: 0.25, progress: 0.25, turn: 0 }, stroke)
  expect quad.center == vec2(0, 7) and quad.across == vec2(0, 5.2)
  expect airliner(vec2(-0.2, 0.72)) < 0 < airliner(vec2(0.2, 0.72))
}
