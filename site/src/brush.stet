import shading { Vec2 }

// In kilometers.
const longest_shift: F32 = 25

// Cuts a stroke of the pointer into short moves, so that a quick drag does what a slow one would.
// `dab` is given where each move ends, and the move itself.
pub fn each_dab(from: Vec2, to: Vec2, dab: fn(Vec2, Vec2)) {
  count = ((to - from).length() / longest_shift).to_int_clamped(0, 999) + 1
  for k in 1..=count {
    dab(from.mix(to, F32(k) / F32(count)), (to - from) / F32(count))
  }
}
