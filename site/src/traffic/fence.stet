// The cells that a flight can't be cleared into however long it waits, such as a closed sector's.
import ../rules/grid { Cell }

// `near` has a margin around those cells too, since a pilot cuts corners.
pub type Fence { inside: List<Bool>, near: List<Bool> }

// Returns none if no cell is shut.
pub fn Fence.around(is_shut: fn(Cell) -> Bool) -> Frozen<Fence>? {
  inside = List.filled_by(grid.cell_count, cell => is_shut(cell))
  if not inside.has(true) { return none }
  var near = copy inside
  grid.each_side((a, b) => {
    if inside[a] != inside[b] { (near[a], near[b]) = (true, true) }
  })

  Frozen.of(Fence { inside, near })
}

pub fn Fence.encloses(self, cell: Cell) -> Bool { @inside[cell] }

pub fn Fence.is_near(self, cell: Cell) -> Bool { @near[cell] }
