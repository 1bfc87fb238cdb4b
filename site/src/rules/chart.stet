// The control sectors: which cells each one has, and how many aircraft it may hold.
import shading { Vec2 }
import ./grid { Cell }

pub const highest_limit = 60

pub type Limit = Int where 0 <= it <= highest_limit

// At first a sector has the cells that are nearest to its longitude and latitude.
pub table Sector | title: Str      | longitude: F32 | latitude: F32 | usual_limit: Limit {
  iceland        | "Iceland"       | -21            | 63            | 8
  atlantic       | "Atlantic"      | -24            | 50            | 10
  norwegian_sea  | "Norwegian Sea" | -2             | 65            | 8
  scotland       | "Scotland"      | -6             | 58            | 12
  ireland        | "Ireland"       | -10            | 51.5          | 12
  england        | "England"       | -1             | 52            | 26
  north_sea      | "North Sea"     | 5              | 57            | 22
  nordland       | "Nordland"      | 16             | 65            | 8
  sweden         | "Sweden"        | 14             | 58.5          | 26
  finland        | "Finland"       | 29             | 63            | 8
  baltic         | "Baltic"        | 25             | 56            | 20
  muscovy        | "Muscovy"       | 37             | 55            | 14
  volga          | "Volga"         | 52             | 56            | 8
  rhine          | "Rhine"         | 7.5            | 51            | 38
  poland         | "Poland"        | 17             | 52            | 34
  ukraine        | "Ukraine"       | 29             | 49.5          | 20
  caucasus       | "Caucasus"      | 41             | 45            | 8
  biscay         | "Biscay"        | -7             | 45.5          | 16
  france         | "France"        | 2.5            | 46.5          | 36
  alps           | "Alps"          | 11             | 45.8          | 36
  danube         | "Danube"        | 20.5           | 45.8          | 30
  bosporus       | "Bosporus"      | 29             | 42.5          | 22
  anatolia       | "Anatolia"      | 35             | 37            | 8
  portugal       | "Portugal"      | -12            | 38.5          | 8
  spain          | "Spain"         | -3             | 39            | 22
  balearics      | "Balearics"     | 5.5            | 39.5          | 22
  tyrrhenian     | "Tyrrhenian"    | 14             | 39.5          | 20
  aegean         | "Aegean"        | 23             | 38            | 16
}

pub const sector_count = Sector.all.size

pub data Chart { owners: List<Sector>, limits: List<Limit> }
  where owners.size == grid.cell_count, limits.size == sector_count

pub fn Chart.usual() -> Chart {
  centers = Sector.all.map(sector => grid.project(sector.longitude, sector.latitude))
  Chart {
    owners: List.filled_by(grid.cell_count, cell => nearest(centers, grid.center(cell))),
    limits: Sector.all.map(sector => sector.usual_limit),
  }
}

fn nearest(centers: [Vec2], at: Vec2) -> Sector {
  Sector.all.min_by(sector => (centers[Int(sector)] - at).length_squared())
    else panic("there are no sectors")
}

pub fn Chart.owner(self, cell: Cell) -> Sector { @owners[cell] }

pub fn Chart.limit(self, sector: Sector) -> Limit { @limits[Int(sector)] }

// Whether a cell is in a sector that takes no aircraft at all.
pub fn Chart.is_closed(self, cell: Cell) -> Bool { @limit(@owner(cell)) == 0 }

test "at first every sector has a share of the sky, around the place that it's named for" {
  chart = Chart.usual()
  expect Sector.all.all(sector => chart.owners.count(owner => owner == sector) > 50)
  expect chart.owner(grid.cell_at(grid.project(-0.1, 51.5))) == :england
  expect chart.limit(:england) == 26
}
