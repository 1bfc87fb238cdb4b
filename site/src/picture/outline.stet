// Outlines around groups of cells.
import shading { Vec2, round }
import ../rules/grid { Cell }
import ./shapes { Line }

pub fn side_between(a: Cell, b: Cell) -> Line {
  middle = grid.center(a).mix(grid.center(b), 0.5)
  half = (grid.center(b) - grid.center(a)).perpendicular() * (side_length / grid.spacing / 2)
  Line { from: middle - half, to: middle + half }
}

const side_length: F32 = grid.row_height * 2 / 3

// Irons the hexagons' zigzag out of an outline. In each pass, every corner moves to the average of
// the middles of the sides that meet there.
pub fn smoothed(sides: [Line]) -> List<Line> {
  var numbers = Map<Int, Size>()
  ends = sides.map(side => (number_of(edit numbers, side.from), number_of(edit numbers, side.to)))
  var lines: List<Line> = sides
  for _ in 0..3 {
    var sums = List.filled(numbers.size, Vec2.zero()), counts = List.filled(numbers.size, F32(0))
    for k, (from, to) in ends {
      for corner in [from, to] {
        sums[corner] += lines[k].from.mix(lines[k].to, 0.5)
        counts[corner] += 1
      }
    }

    lines =
      ends.map(((from, to)) => Line { from: sums[from] / counts[from], to: sums[to] / counts[to] })
  }

  lines
}

// Numbers the corners, so that sides which meet have the same number there.
fn number_of(edit numbers: Map<Int, Size>, corner: Vec2) -> Size {
  across = round(corner.x / (grid.spacing / 2)).to_int_clamped(-9, 999)
  down = round(corner.y / (side_length / 2)).to_int_clamped(-9, 999)
  next = numbers.size
  numbers.get_or_insert(down * 1024 + across, next)
}

test "a smoothed outline stays closed, and close to its cells" {
  middle = grid.size / 2
  var sides = List<Line>()
  grid.each_side((a, b) => {
    if ((grid.center(a) - middle).length() < 300) != ((grid.center(b) - middle).length() < 300) {
      sides.push(side_between(a, b))
    }
  })

  lines = smoothed(sides)
  for k, line in lines {
    expect (line.from - sides[k].from).length() < 25
    expect lines.count(other => other.from == line.from or other.to == line.from) == 2
  }
}
