// Draws the world, from the ground up.
import browser
import gpu
import graphics as g
import shading { black, exp, mix }
import ../rules/airports { Airport }
import ../rules/chart { Sector }
import ../traffic/census { Apron, Census }
import ../traffic/trails { Stroke }
import ../world { World }
import ./aprons { Disc, Dot }
import ./camera { Camera }
import ./choice { Choice }
import ./cloud
import ./daylight
import ./flights
import ./highlight
import ./lens { Lens }
import ./sectors { Overlay }
import ./terrain { Terrain }

// What's kept on the GPU from one frame to the next. It's made again if the GPU is lost.
pub type Scene { terrain: Terrain, snapshot: Snapshot, discs: List<Disc>, heats: List<F32> }

// The parts of the world that only change with its revision.
data Snapshot {
  revision: Int,
  contrails: gpu.Buffer<Stroke>,
  aircraft: gpu.Buffer<Stroke>,
  aprons: List<Apron>,
  dots: gpu.Buffer<Dot>,
  overlay: Overlay,
}

fn Snapshot.of(world: World) -> Snapshot {
  census = Census.of(world.dispatcher)
  Snapshot {
    revision: world.revision,
    contrails: gpu.Buffer.of(world.trails.past + world.trails.present),
    aircraft: gpu.Buffer.of(world.trails.present),
    dots: gpu.Buffer.of(census.aprons.flat_map(aprons.dots_of)),
    aprons: census.aprons,
    overlay: Overlay.of(world.airspace(), world.dispatcher.handover.wanted),
  }
}

pub fn Scene.new(canvas: HTMLCanvasElement, camera: Camera, world: World) -> Scene {
  var scene = Scene {
    terrain: Terrain.new(camera.pixel_size(canvas)),
    snapshot: Snapshot.of(world),
    discs: Airport.all.map(airport => Disc { at: airport.place() }),
    heats: List.filled(chart.sector_count, 0),
  }

  scene.follow(world, seconds: 10)
  scene
}

// Catches up with the world, after this many seconds. What would otherwise jump at a tick is eased.
pub fn Scene.follow(edit self, world: World, seconds: F32) {
  if @snapshot.revision != world.revision { @snapshot = Snapshot.of(world) }
  ease = 1 - exp(-seconds * 7)
  for k, apron in @snapshot.aprons { @discs[k].follow(apron, ease) }
  for k, sector in Sector.all {
    @heats[k] = mix(@heats[k], sectors.heat_of(world.airspace(), sector), 1 - exp(-seconds * 2.5))
  }
}

pub fn Scene.draw(
  edit self,
  canvas: HTMLCanvasElement,
  camera: Camera,
  world: World,
  chosen: Choice?,
) {
  lens = Lens {
    bounds: camera.bounds(),
    pixel: camera.pixel_size(canvas),
    unit: camera.unit(),
    time: F32(world.now()) + world.progress(),
    progress: world.progress(),
    turn: daylight.turn_at(world.now(), world.progress()),
  }

  if not @terrain.is_sharp_enough(lens.pixel) { @terrain = Terrain.new(lens.pixel) }

  chosen_sector = if chosen is some(:sector(sector)) { sector } else { none }
  var frame = g.Frame.new(canvas)
  heats = gpu.Buffer.of(@heats)
  wash = @snapshot.overlay.wash(edit frame, heats)
  pile = cloud.pile_up(edit frame, lens.bounds, world.plume.puffs, world.since())
  frame.render_to_screen(black, (edit pass) => {
    pass.camera = lens.bounds
    pass.fill(pixel => {
      at = pixel.position_2d()
      @terrain.color_at(lens, at) + sectors.glow_at(wash, lens, at)
    })

    @snapshot.overlay.draw_borders(edit pass, lens, heats, chosen_sector)
    flights.draw_contrails(edit pass, lens, @snapshot.contrails)
    pass.fill_with_alpha(:premultiplied, pixel => cloud.color_at(pile, lens, pixel))
    flights.draw_aircraft(edit pass, lens, @snapshot.aircraft)
    aprons.draw_discs(edit pass, lens, @discs)
    aprons.draw_dots(edit pass, lens, @snapshot.dots)
    if chosen is some(:flight(id)) { highlight.draw(edit pass, lens, world, id) }
  })
}
