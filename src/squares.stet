// The squares of a board, and when a visitor can be sure of the patch that goes on one.
import ./patches { Patch }
import ./puzzles { Puzzle }
import ./quilts { Length }

// Squares are numbered from 0, in reading order, as the slip shows the quilt.
pub type Square = Size

// The finished quilt as the slip shows it, with the patch that lies on each square.
pub type Quilt { pub readonly columns: Length, pub readonly patches: List<Patch> }

// The slip shows the answer after a clockwise quarter turn, so each of its rows is one of the
// answer's columns, read from the bottom up.
pub fn Quilt.of(puzzle: Puzzle) -> Quilt {
  shape = puzzle.shape
  patches = List.filled_by(shape.cells(), square => {
    cell = (shape.rows - 1 - square % shape.rows) * shape.columns + square / shape.rows
    puzzle.sheet.answer[cell].face(puzzle.sheet.patches).turned(1)
  })

  Quilt { columns: shape.rows, patches }
}

pub fn row_name(row: Size) -> Char { Char(u8('A' + row)) }

pub fn name(columns: Length, square: Square) -> Text {
  "{row_name(square / columns)}{square % columns + 1}"
}

// Whether the square is empty and beside a laid patch, and just one loose patch, turned just one
// way, matches all its laid neighbors.
pub fn Quilt.is_sure(self, laid: [Square], square: Square) -> Bool {
  require square < @patches.size

  if laid.has(square) { return false }
  has_north = square >= @columns and laid.has(square - @columns)
  has_east = (square + 1) % @columns > 0 and laid.has(square + 1)
  has_south = laid.has(square + @columns)
  has_west = square % @columns > 0 and laid.has(square - 1)
  if not (has_north or has_east or has_south or has_west) { return false }

  // The square's own patch matches, so another does if it has the same halves on those sides.
  own = @patches[square]
  for home, patch in @patches {
    if laid.has(home) { continue }
    for turns in 0..4 {
      face = patch.turned(turns)
      if (home != square or turns != 0)
          and (not has_north or face.north == own.north)
          and (not has_east or face.east == own.east)
          and (not has_south or face.south == own.south)
          and (not has_west or face.west == own.west) {
        return false
      }
    }
  }

  true
}
