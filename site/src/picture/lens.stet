import shading { Camera2d, saturate }

// What every shader needs to know about a frame. `pixel` is how many kilometers one of the canvas's
// pixels covers. `unit` is the same for one CSS pixel, but grows a little with the zoom, so marks
// that are measured in it stay readable. `time` is in ticks, and `progress` is its fraction.
// `turn` is the time of day, as an angle.
pub data Lens { bounds: Camera2d, pixel: F32, unit: F32, time: F32, progress: F32, turn: F32 }

// How much of a pixel a shape covers, from the distance to its edge, which is negative inside it.
pub fn Lens.coverage(self, distance: F32) -> F32 { saturate(0.5 - distance / @pixel) }
