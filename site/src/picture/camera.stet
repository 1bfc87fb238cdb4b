// The part of the map that the window shows.
import browser
import shading { Camera2d, Vec2, clamp, vec2 }
import ../rules/grid

const widest_zoom: F32 = 0.8
const closest_zoom: F32 = 5

// These match style.css, which puts the panels down the left of a window unless it's narrow.
const narrow_window: F32 = 700
const panel_width: F32 = 288

// The keyboard's cursor keeps this many CSS pixels from the window's edge, so that all of it shows.
const cursor_margin: F32 = 16

// `window` is in CSS pixels, and `middle` is the place that's in the middle of the room for the
// map.
pub data Camera { window: Vec2 = vec2(1280, 800), middle: Vec2 = vec2(3080, 1990), zoom: F32 = 1 }

pub fn Camera.is_narrow(self) -> Bool { @window.x <= narrow_window }

// Whether the map is too small for all of its labels.
pub fn Camera.is_far(self) -> Bool { @scale() > 5.5 }

pub fn Camera.middle_pixel(self) -> Vec2 {
  if @is_narrow() { @window * vec2(0.55, 0.46) } else { (@window + vec2(panel_width, 0)) / 2 }
}

// How many kilometers one CSS pixel covers. At first the busy part of the map just fits.
pub fn Camera.scale(self) -> F32 {
  across = if @is_narrow() { 3600 / @window.x } else { 4000 / (@window.x - panel_width) }
  max(3900 / @window.y, across) / @zoom
}

pub fn Camera.place_at(self, pixel: Vec2) -> Vec2 { @middle + (pixel - @middle_pixel()) * @scale() }

pub fn Camera.pixel_of(self, place: Vec2) -> Vec2 { @middle_pixel() + (place - @middle) / @scale() }

pub fn Camera.bounds(self) -> Camera2d {
  Camera2d { top_left: @place_at(Vec2.zero()), size: @window * @scale() }
}

// How many kilometers one of the canvas's own pixels covers.
pub fn Camera.pixel_size(self, canvas: HTMLCanvasElement) -> F32 {
  @bounds().size.y / F32(max(canvas.height, 1))
}

// The size of the marks on the map, in kilometers. It's a CSS pixel on a laptop's screen, and grows
// more slowly than the map does.
pub fn Camera.unit(self) -> F32 { @scale() * (4.5 / @scale()).pow(0.45) }

// Zooms by a factor, and then brings a place under a pixel. The map can't be lost off the screen.
pub fn Camera.carry(edit self, place: Vec2, pixel: Vec2, factor: F32) {
  @zoom = clamp(@zoom * factor, widest_zoom, closest_zoom)
  @middle = (@middle + place - @place_at(pixel)).max(Vec2.zero()).min(grid.size)
}

// The nearest pixel to this one where the cursor can be.
pub fn Camera.confine(self, pixel: Vec2) -> Vec2 {
  pixel.min(@window - cursor_margin).max(vec2(cursor_margin, cursor_margin))
}

// Moves the cursor over the map by some pixels, and returns its new pixel. The map pans by as
// much of that as the window has no room for.
pub fn Camera.move_cursor(edit self, pixel: Vec2, shift: Vec2) -> Vec2 {
  wanted = pixel + shift
  confined = @confine(wanted)
  if confined != wanted { @carry(@place_at(wanted), confined, 1) }
  confined
}

test "the cursor moves evenly over the map, which only pans once it's at the window's edge" {
  var camera = Camera { zoom: 3 }, pixel = camera.middle_pixel()
  (start, shift) = (camera.middle, each(vec2(25, 0), vec2(-25, 0), vec2(0, 25), vec2(0, -25)))
  for k in 1..=40 {
    pixel = camera.move_cursor(pixel, shift)
    expect (camera.place_at(pixel) - (start + shift * (F32(k) * camera.scale()))).length() < 0.1
    is_at_edge = pixel.x == 16 or pixel.x == 1264 or pixel.y == 16 or pixel.y == 784
    expect (camera.middle != start) == is_at_edge
  }

  expect camera.middle != start
}

test "what's under the pointer stays under it through a zoom" {
  var camera = Camera {}
  (pixel, place) = (vec2(900, 200), camera.place_at(vec2(900, 200)))
  camera.carry(place, pixel, 2)
  expect camera.zoom == 2 and (camera.pixel_of(place) - pixel).length() < 0.01
}

test "the camera can't zoom without limit, or leave the map" {
  var camera = Camera {}
  camera.carry(vec2(-9000, 90_000), Vec2.zero(), 1000)
  expect camera.zoom == closest_zoom and camera.middle == vec2(0, grid.size.y)
}
