// Draws the world, from the ground up.
import browser
import gpu
import graphics as g
import shading { black, vec2 }
import ../traffic/trails { Stroke }
import ../world { World }
import ./camera { Camera }
import ./cloud
import ./flights
import ./lens { Lens }
import ./terrain { Terrain }

// What's kept on the GPU from one frame to the next. It's made again if the GPU is lost.
pub type Scene { terrain: Terrain, snapshot: Snapshot }

// The parts of the world that only change at a tick.
data Snapshot { tick: Int, contrails: gpu.Buffer<Stroke>, aircraft: gpu.Buffer<Stroke> }

fn Snapshot.of(world: World) -> Snapshot {
  Snapshot {
    tick: world.now(),
    contrails: gpu.Buffer.of(world.trails.past + world.trails.present),
    aircraft: gpu.Buffer.of(world.trails.present),
  }
}

pub fn Scene.new(canvas: HTMLCanvasElement, camera: Camera, world: World) -> Scene {
  Scene { terrain: Terrain.new(camera.pixel_size(canvas)), snapshot: Snapshot.of(world) }
}

pub fn Scene.draw(edit self, canvas: HTMLCanvasElement, camera: Camera, world: World) {
  lens = Lens {
    bounds: camera.bounds(),
    pixel: camera.pixel_size(canvas),
    unit: camera.unit(),
    time: F32(world.now()) + world.progress(),
    progress: world.progress(),
  }

  if not @terrain.is_sharp_enough(lens.pixel) { @terrain = Terrain.new(lens.pixel) }
  if @snapshot.tick != world.now() { @snapshot = Snapshot.of(world) }

  var frame = g.Frame.new(canvas)
  pile = cloud.pile_up(edit frame, lens.bounds, world.plume.puffs, world.since())
  sunward = vec2(-5, -6) / lens.bounds.size
  frame.render_to_screen(black, (edit pass) => {
    pass.camera = lens.bounds
    pass.fill(pixel => @terrain.color_at(pixel.position_2d(), lens.pixel))
    flights.draw_contrails(edit pass, lens, @snapshot.contrails)
    pass.fill_with_alpha(:premultiplied, pixel => cloud.color_at(pile, pixel.uv, sunward))
    flights.draw_aircraft(edit pass, lens, @snapshot.aircraft)
  })
}
