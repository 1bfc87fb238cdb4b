// Draws the world, from the ground up.
import browser
import graphics as g
import shading { black, vec2 }
import ../world { World }
import ./camera { Camera }
import ./cloud
import ./terrain { Terrain }

// What's kept on the GPU from one frame to the next. It's made again if the GPU is lost.
pub type Scene { terrain: Terrain }

pub fn Scene.new(canvas: HTMLCanvasElement, camera: Camera) -> Scene {
  Scene { terrain: Terrain.new(camera.pixel_size(canvas)) }
}

pub fn Scene.draw(edit self, canvas: HTMLCanvasElement, camera: Camera, world: World) {
  pixel_size = camera.pixel_size(canvas)
  if not @terrain.is_sharp_enough(pixel_size) { @terrain = Terrain.new(pixel_size) }

  var frame = g.Frame.new(canvas)
  pile = cloud.pile_up(edit frame, camera.bounds(), world.plume.puffs, world.since())
  sunward = vec2(-5, -6) / camera.bounds().size
  frame.render_to_screen(black, (edit pass) => {
    pass.camera = camera.bounds()
    pass.fill(pixel => @terrain.color_at(pixel.position_2d(), pixel_size))
    pass.fill_with_alpha(:premultiplied, pixel => cloud.color_at(pile, pixel.uv, sunward))
  })
}
