// Draws the world, from the ground up.
import browser
import graphics as g
import shading { black }
import ./camera { Camera }
import ./terrain { Terrain }

// What's kept on the GPU from one frame to the next. It's made again if the GPU is lost.
pub type Scene { terrain: Terrain }

pub fn Scene.new(canvas: HTMLCanvasElement, camera: Camera) -> Scene {
  Scene { terrain: Terrain.new(camera.pixel_size(canvas)) }
}

pub fn Scene.draw(edit self, canvas: HTMLCanvasElement, camera: Camera) {
  pixel_size = camera.pixel_size(canvas)
  if not @terrain.is_sharp_enough(pixel_size) { @terrain = Terrain.new(pixel_size) }

  frame = g.Frame.new(canvas)
  frame.render_to_screen(black, (edit pass) => {
    pass.camera = camera.bounds()
    pass.fill(pixel => @terrain.color_at(pixel.position_2d(), pixel_size))
  })
}
