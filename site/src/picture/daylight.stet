// Day and night, which sweep across the map from east to west.
import math { tau }
import shading { Rgb, Vec2, cos, rgb, smoothstep }
import ../rules/route { Tick, minutes_per_tick }

const ticks_per_day = 24 * 60 / minutes_per_tick

// The clock keeps the time of this place, and these many kilometers east of it are a radian later.
const meridian: F32 = 2900
const kilometers_per_radian: F32 = 4300

// How far the earth has turned since midnight, in radians.
pub fn turn_at(tick: Tick, progress: F32) -> F32 {
  (F32(tick % ticks_per_day) + progress) / ticks_per_day * tau
}

// It's spring, so the day is longer than the night, and more so in the north.
fn sun_height(turn: F32, at: Vec2) -> F32 {
  0.4 - at.y / 14_000 - cos(turn + (at.x - meridian) / kilometers_per_radian)
}

// From 0 by day to 1 at night.
pub fn darkness(turn: F32, at: Vec2) -> F32 { smoothstep(0.12, -0.2, sun_height(turn, at)) }

// What to multiply the ground's color by.
pub fn light_at(turn: F32, at: Vec2) -> Rgb {
  day = rgb(1.7, 1.1, 1.05).mix(rgb(1.2, 1.35, 1.3), smoothstep(0, 0.55, sun_height(turn, at)))
  day.mix(rgb(0.3, 0.34, 0.56), darkness(turn, at))
}

test "it's light at noon and dark at midnight, and night falls first in the east" {
  (west, middle, east) =
    (Vec2 { x: 1200, y: 2000 }, Vec2 { x: 2900, y: 2000 }, Vec2 { x: 4600, y: 2000 })
  expect darkness(turn_at(360, 0), middle) == 0 and darkness(turn_at(720, 0), middle) == 1
  expect darkness(turn_at(575, 0), west) == 0 and darkness(turn_at(575, 0), east) == 1
}
