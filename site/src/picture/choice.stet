// What the viewer has picked out to look into.
import shading { Vec2, round }
import ../rules/airports { Airport }
import ../rules/chart { Sector }
import ../rules/grid
import ../traffic/census { Apron, Census, Load }
import ../weather/volcano { Volcano }
import ../world { World }
import ./aprons
import ./camera { Camera }

pub type Choice = flight(Size) | sector(Sector) | airport(Airport) | delays

// What a tap acts on. Off the edge of the map it has no card to open, and closes any that is.
pub type Target = volcano(Volcano) | card(Choice?)

// This matches style.css, in which a volcano's button is a square of twice this many pixels.
const volcano_reach: F32 = 12

// Where a volcano's button lies over an airport's disc, the nearer middle wins.
pub fn target_at(pixel: Vec2, world: World, camera: Camera) -> Target {
  place = camera.place_at(pixel)
  if volcano_at(pixel, camera) is some(volcano) {
    is_nearest = Census.of(world.dispatcher).aprons.all(each => {
      not covers(each, place, camera)
        or (volcano.place() - place).length() < (each.airport.place() - place).length()
    })

    if is_nearest { return :volcano(volcano) }
  }

  :card(choice_at(place, world, camera))
}

// The volcano whose button covers a pixel.
fn volcano_at(pixel: Vec2, camera: Camera) -> Volcano? {
  Volcano.all.last_where(volcano => {
    offset = pixel - camera.pixel_of(volcano.place()).map(round)
    [offset.x, offset.y].all(along => -volcano_reach <= along < volcano_reach)
  })
}

// How near a tap has to be to a label or an aircraft, in CSS pixels.
const reach: F32 = 13

// Looks from the top down: at labels, airports, aircraft, and then the sector beneath.
pub fn choice_at(place: Vec2, world: World, camera: Camera) -> Choice? {
  census = Census.of(world.dispatcher)
  if label_near(place, census, camera) is some(sector) { return :sector(sector) }
  if airport_at(place, census, camera) is some(airport) { return :airport(airport) }
  if flying_near(place, world, reach * camera.scale()) is some(id) { return :flight(id) }
  sector_at(place, world).map(sector => Choice.sector(sector))
}

pub fn sector_at(place: Vec2, world: World) -> Sector? {
  if not grid.is_inside(place) { return none }
  world.dispatcher.handover.wanted.owner(grid.cell_at(place))
}

// Where a sector's label is, if it shows. From far away, a narrow window only has room for those
// that are full or draining.
pub fn label_of(load: Load, camera: Camera) -> Vec2? {
  is_cramped = camera.is_narrow() and camera.is_far()
  if is_cramped and load.count != load.limit and not load.is_draining { none } else { load.middle }
}

fn label_near(place: Vec2, census: Census, camera: Camera) -> Sector? {
  labels = census.loads.filter_map(
    load => label_of(load, camera).map(middle => (load.sector, (middle - place).length()))
  )
  (sector, distance) = try labels.min_by(label => label.1)
  if distance < reach * camera.scale() { sector } else { none }
}

fn airport_at(place: Vec2, census: Census, camera: Camera) -> Airport? {
  census.aprons.first_where(each => covers(each, place, camera))?.airport
}

// Whether an airport's disc covers a place.
fn covers(apron: Apron, place: Vec2, camera: Camera) -> Bool {
  (apron.airport.place() - place).length()
    < aprons.radius_for(aprons.crowd_of(apron)) * camera.unit()
}

fn flying_near(place: Vec2, world: World, near: F32) -> Size? {
  nearest =
    try world.trails.present.min_by(stroke => (stroke.place(world.progress()) - place).length())
  if (nearest.place(world.progress()) - place).length() < near { nearest.id } else { none }
}
