// Shapes and patterns that several shaders use.
import shading { Quad, Vec2, noise, saturate, smoothstep, vec2 }

pub data Line { from: Vec2, to: Vec2 }

// The quad that covers everything within `reach` of the line.
pub fn Line.quad(self, reach: F32) -> Quad { Quad.stroke(@from, @to, reach) }

pub fn Line.distance_to(self, at: Vec2) -> F32 {
  span = @to - @from
  along = saturate((at - @from).dot(span) / max(span.length_squared(), 1e-6))
  (at - @from.mix(@to, along)).length()
}

// Whether something that went left from this place would cross the line.
pub fn Line.is_left_of(self, at: Vec2) -> Bool {
  if (@from.y <= at.y) == (@to.y <= at.y) { return false }
  @from.x + (@to.x - @from.x) * (at.y - @from.y) / (@to.y - @from.y) < at.x
}

// Noise at three scales, from 0 to 1. Turning each one hides the grid that it's built on.
pub fn clouds(at: Vec2) -> F32 {
  noise(at) * 0.57
    + noise(at.rotate(vec2(1.7, 1.2))) * 0.29
    + noise(at.rotate(vec2(1.5, 4.2))) * 0.14
}
