// The answer on its side, which is how the slip, the boards and the hints all show it.
import ./layouts { Length, Shape, are_whole, cell_on_its_side, shown }
import ./patches { Motif, Patch, Replacement, has_motif }
import ./puzzles { Puzzle }

// Squares are numbered from 0, in reading order, as the slip shows the quilt.
pub type Square = Size

// The finished quilt as the slip shows it, with the patch that lies on each square.
pub type SlipQuilt { pub readonly columns: Length, pub readonly patches: List<Patch> }
  // Every inner edge completes a motif.
  claim every right in 1..@patches.size {
    if right % @columns > 0 { are_whole(@patches[right - 1].east, @patches[right].west) }
  }

  claim every below in @columns..@patches.size {
    are_whole(@patches[below - @columns].south, @patches[below].north)
  }

// cutting_page.finished_quilt draws the slip itself by rotating a picture of the upright answer.
// That has to be this same clockwise quarter turn, or the boards and hints would contradict the
// slip. test/read_boards.py compares them.
pub fn SlipQuilt.of(puzzle: Puzzle) -> SlipQuilt {
  // It's the puzzle's one quilt, made of the cut patches.
  claim result.columns == puzzle.shape.rows and result.patches.size == puzzle.shape.cells()
  claim every cell, placement in puzzle.sheet.answer {
    result.patches[cell_on_its_side(puzzle.shape, cell)]
      == shown(puzzle.sheet.patches, placement).turned(1)
  }

  shape = puzzle.shape
  patches = List.filled_by(shape.cells(), square => {
    puzzle.sheet.answer[upright_cell(shape, square)].face(puzzle.sheet.patches).turned(1)
  })

  SlipQuilt { columns: shape.rows, patches }
}

// Returns the cell of the answer that's shown on this square. Each of the slip's rows is one of the
// answer's columns, read from the bottom up.
fn upright_cell(shape: Shape, square: Square) -> Int {
  require square < shape.cells()

  claim 0 <= result < shape.cells() and cell_on_its_side(shape, result) == square

  (shape.rows - 1 - square % shape.rows) * shape.columns + square / shape.rows
}

pub fn SlipQuilt.replaced(self, replacement: Replacement) -> SlipQuilt {
  SlipQuilt { columns: @columns, patches: @patches.map(patch => patch.replaced(replacement)) }
}

// It makes no difference whether a motif is replaced before or after the quilt is laid out.
pub proof fn replacing_commutes(original: Puzzle, puzzle: Puzzle, replacement: Replacement) {
  require puzzle.shape == original.shape and puzzle.sheet.answer == original.sheet.answer
  require puzzle.sheet.patches == original.sheet.patches.map(patch => patch.replaced(replacement))

  claim SlipQuilt.of(puzzle) == SlipQuilt.of(original).replaced(replacement)

  (before, after, shape) = (SlipQuilt.of(original), SlipQuilt.of(puzzle), puzzle.shape)
  prove every square in 0..shape.cells() {
    after.patches[square] == before.patches[square].replaced(replacement)
  } by {
    cell = upright_cell(shape, square)
    placement = puzzle.sheet.answer[cell]
    prove before.patches[square] == shown(original.sheet.patches, placement).turned(1)
    prove after.patches[square] == shown(puzzle.sheet.patches, placement).turned(1)
  }
}

pub proof fn has_no_other_motif(puzzle: Puzzle, motif: Motif) {
  require not has_motif(puzzle.sheet.patches, motif)

  claim not has_motif(SlipQuilt.of(puzzle).patches, motif)
}
