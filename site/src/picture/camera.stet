// The part of the map that the window shows.
import browser
import shading { Camera2d, Vec2, vec2 }

// `window` is in CSS pixels, and `middle` is the place that's in the middle of it.
pub data Camera { window: Vec2 = vec2(1280, 800), middle: Vec2 = vec2(2640, 1990), zoom: F32 = 1 }

// How many kilometers one CSS pixel covers. At first the map's height fills the window.
pub fn Camera.scale(self) -> F32 { max(3900 / @window.y, 2400 / @window.x) / @zoom }

pub fn Camera.place_at(self, pixel: Vec2) -> Vec2 { @middle + (pixel - @window / 2) * @scale() }

pub fn Camera.pixel_of(self, place: Vec2) -> Vec2 { @window / 2 + (place - @middle) / @scale() }

pub fn Camera.bounds(self) -> Camera2d {
  Camera2d { top_left: @place_at(Vec2.zero()), size: @window * @scale() }
}

// How many kilometers one of the canvas's own pixels covers.
pub fn Camera.pixel_size(self, canvas: HTMLCanvasElement) -> F32 {
  @bounds().size.y / F32(max(canvas.height, 1))
}

// The size of the marks on the map, in kilometers. It's a CSS pixel on a laptop's screen, and grows
// more slowly than the map does.
pub fn Camera.unit(self) -> F32 { @scale() * (4.5 / @scale()).pow(0.45) }
