// A web of airways between beacons, which a flight can follow when the simple routes are closed.
import shading { Vec2, random, vec2 }
import ../rules/grid { Cell }

// The beacons are scattered over a lattice, and each is joined to the others within `range`.
const lattice: F32 = 190
pub const range: F32 = 440

// An airway is looked at for ash and traffic about this often, in kilometers.
const sample_spacing: F32 = 55

// A straight stretch that leads to the beacon `to`. `cells` are spaced evenly along it.
pub data Airway { to: Size, length: F32, cells: List<Cell> }

pub fn Airway.between(from: Vec2, to_place: Vec2, to: Size) -> Airway {
  length = (to_place - from).length()
  count = (length / sample_spacing).to_int_clamped(0, 100) + 1
  cells = List.filled_by(count, k => grid.cell_at(from.mix(to_place, F32(k + 1) / F32(count))))
  Airway { to, length, cells }
}

pub type Airways { pub readonly beacons: List<Vec2>, pub readonly leaving: List<List<Airway>> }

pub fn Airways.new() -> Airways {
  var beacons = List<Vec2>()
  for row in 0..(grid.size.y / lattice).to_int_clamped() {
    for column in 0..(grid.size.x / lattice).to_int_clamped() {
      scatter = vec2(random(beacons.size * 2), random(beacons.size * 2 + 1)) * 0.6 + 0.3
      beacons.push((vec2(F32(column), F32(row)) + scatter) * lattice)
    }
  }

  Airways { leaving: beacons.map(beacon => in_range(beacons, beacon)), beacons }
}

// The airways from any place to the beacons around it.
pub fn Airways.from(self, place: Vec2) -> List<Airway> { in_range(@beacons, place) }

fn in_range(beacons: [Vec2], place: Vec2) -> List<Airway> {
  var airways = List<Airway>()
  for to, beacon in beacons {
    if 0 < (beacon - place).length_squared() <= range * range {
      airways.push(Airway.between(place, beacon, to))
    }
  }

  airways
}
