import shading { Vec2 }
import ../rules/grid

pub table Volcano  | title: Str         | longitude: F32 | latitude: F32 {
  eyjafjallajokull | "Eyjafjallajökull" | -19.0          | 63.6
  puy_de_dome      | "Puy de Dôme"      | 3.0            | 45.8
  vesuvius         | "Vesuvius"         | 14.6           | 40.8
}

pub fn Volcano.place(self) -> Vec2 { grid.project(@longitude, @latitude) }
