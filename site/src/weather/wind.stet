// The wind at cruising height. It depends on the place and the time alone, which is why the ash can
// be forecast exactly.
import shading { Vec2, direction, sin, smoothstep, vec2 }
import ../rules/route { Tick }

// In kilometers a tick.
pub const speed: F32 = 8

// It blows from Iceland toward the continent, swinging slowly between Norway and France, and bends
// east over the Mediterranean. Waves travel along it and make it meander.
pub fn at(place: Vec2, tick: Tick) -> Vec2 {
  time = F32(tick)
  swing = sin(time / 260 + 2.6) * 0.26 + sin(time / 97 + 2) * 0.1
  meander = sin(place.dot(vec2(0.6, 0.8)) / 330 - time / 23) * 0.42
    + sin(place.dot(vec2(0.9, -0.4)) / 240 + time / 55) * 0.22
  bend = smoothstep(1900, 3500, place.y) * 1.25
  direction(0.86 + swing + meander - bend) * speed
}
