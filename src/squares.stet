// The squares of a board, and when a visitor can be sure of the patch that goes on one.
import ./layouts { Length, Placement, are_whole, cell_on_its_side, shown, touch }
import ./patches { Half, Motif, Patch, Replacement, has_motif }
import ./puzzles { Puzzle }

// Squares are numbered from 0, in reading order, as the slip shows the quilt.
pub type Square = Size

// The finished quilt as the slip shows it, with the patch that lies on each square.
pub type Quilt { pub readonly columns: Length, pub readonly patches: List<Patch> }
  // Every inner edge completes a motif.
  claim every right in 1..@patches.size {
    if right % @columns > 0 { are_whole(@patches[right - 1].east, @patches[right].west) }
  }

  claim every below in @columns..@patches.size {
    are_whole(@patches[below - @columns].south, @patches[below].north)
  }

// The slip shows the answer after a clockwise quarter turn, so each of its rows is one of the
// answer's columns, read from the bottom up.
pub fn Quilt.of(puzzle: Puzzle) -> Quilt {
  // It's the puzzle's one quilt, made of the cut patches.
  claim result.columns == puzzle.shape.rows and result.patches.size == puzzle.shape.cells()
  claim every cell, placement in puzzle.sheet.answer {
    result.patches[cell_on_its_side(puzzle.shape, cell)]
      == shown(puzzle.sheet.patches, placement).turned(1)
  }

  shape = puzzle.shape
  patches = List.filled_by(shape.cells(), square => {
    cell = (shape.rows - 1 - square % shape.rows) * shape.columns + square / shape.rows
    puzzle.sheet.answer[cell].face(puzzle.sheet.patches).turned(1)
  })

  Quilt { columns: shape.rows, patches }
}

pub fn Quilt.replaced(self, replacement: Replacement) -> Quilt {
  Quilt { columns: @columns, patches: @patches.map(patch => patch.replaced(replacement)) }
}

// It makes no difference whether a motif is replaced before or after the quilt is laid out.
pub proof fn replacing_commutes(original: Puzzle, puzzle: Puzzle, replacement: Replacement) {
  require puzzle.shape == original.shape and puzzle.sheet.answer == original.sheet.answer
  require puzzle.sheet.patches == original.sheet.patches.map(patch => patch.replaced(replacement))

  claim Quilt.of(puzzle) == Quilt.of(original).replaced(replacement)

  (before, after, shape) = (Quilt.of(original), Quilt.of(puzzle), puzzle.shape)
  prove every square in 0..shape.cells() {
    after.patches[square] == before.patches[square].replaced(replacement)
  } by {
    cell = (shape.rows - 1 - square % shape.rows) * shape.columns + square / shape.rows
    prove 0 <= cell < shape.cells() and cell_on_its_side(shape, cell) == square
    placement = puzzle.sheet.answer[cell]
    prove before.patches[square] == shown(original.sheet.patches, placement).turned(1)
    prove after.patches[square] == shown(puzzle.sheet.patches, placement).turned(1)
  }
}

pub proof fn has_no_other_motif(puzzle: Puzzle, motif: Motif) {
  require not has_motif(puzzle.sheet.patches, motif)

  claim not has_motif(Quilt.of(puzzle).patches, motif)
}

pub fn row_name(row: Size) -> Char { Char(u8('A' + row)) }

pub fn name(columns: Length, square: Square) -> Text {
  "{row_name(square / columns)}{square % columns + 1}"
}

pub spec fn are_on(quilt: Quilt, laid: [Square]) -> Bool {
  every square in laid { square < quilt.patches.size }
}

// Whether a patch that faces this way on the square completes a motif with each laid neighbor.
pub spec fn matches_neighbors(quilt: Quilt, laid: [Square], square: Int, face: Patch) -> Bool {
  every other, neighbor in quilt.patches {
    if laid.has(other) {
      (other != square - quilt.columns or are_whole(neighbor.south, face.north))
        and (other != square + quilt.columns or are_whole(face.south, neighbor.north))
        and (other != square - 1
          or square % quilt.columns == 0
          or are_whole(neighbor.east, face.west))
        and (other != square + 1
          or other % quilt.columns == 0
          or are_whole(face.east, neighbor.west))
    }
  }
}

// Whether the choice is a loose patch that matches. It names a patch by the square that it belongs
// on.
pub spec fn is_a_match(quilt: Quilt, laid: [Square], square: Int, choice: Placement) -> Bool {
  choice.patch < quilt.patches.size
    and not laid.has(choice.patch)
    and matches_neighbors(quilt, laid, square, shown(quilt.patches, choice))
}

pub spec fn is_only_match(quilt: Quilt, laid: [Square], square: Int, choice: Placement) -> Bool {
  is_a_match(quilt, laid, square, choice) and every other: Placement {
    if is_a_match(quilt, laid, square, other) { other == choice }
  }
}

// Whether the square is empty and shares an edge with a laid patch, and just one loose patch,
// turned just one way, matches all its laid neighbors.
pub spec fn needs_no_guess(quilt: Quilt, laid: [Square], square: Int) -> Bool {
  0 <= square < quilt.patches.size
    and not laid.has(square)
    and (any other in laid { touch(quilt.columns, other, square) })
    and (any choice: Placement { is_only_match(quilt, laid, square, choice) })
}

pub proof fn own_patch_matches(quilt: Quilt, laid: [Square], square: Square) {
  require square < quilt.patches.size and not laid.has(square)

  claim is_a_match(quilt, laid, square, Placement { patch: square, turns: 0 })
}

// A visitor who lays the only match is never led astray: it's the slip's patch, facing the slip's
// way.
pub proof fn only_match_is_right(quilt: Quilt, laid: [Square], square: Square, choice: Placement) {
  require square < quilt.patches.size and not laid.has(square)
  require is_only_match(quilt, laid, square, choice)

  claim choice == Placement { patch: square, turns: 0 }

  own_patch_matches(quilt, laid, square)
}

// Laying other patches never spoils a sure square, so a visitor may take them in any order.
pub proof fn stays_sure(quilt: Quilt, laid: [Square], more: [Square], square: Square) {
  require needs_no_guess(quilt, laid, square)
  require not more.has(square) and every other in laid { more.has(other) }

  claim needs_no_guess(quilt, more, square)

  own = Placement { patch: square, turns: 0 }
  own_patch_matches(quilt, laid, square)
  own_patch_matches(quilt, more, square)
  prove is_only_match(quilt, laid, square, own)
  prove every other: Placement {
    if is_a_match(quilt, more, square, other) { is_a_match(quilt, laid, square, other) }
  }

  prove is_only_match(quilt, more, square, own)
}

// A motif that the quilt doesn't have makes no new match, so the same squares are sure.
pub proof fn new_motif_keeps_it_sure(
  quilt: Quilt,
  replacement: Replacement,
  laid: [Square],
  square: Int,
) {
  require not has_motif(quilt.patches, replacement.new_motif)

  spec redrawn = quilt.replaced(replacement)
  claim needs_no_guess(redrawn, laid, square) == needs_no_guess(quilt, laid, square)

  prove every choice: Placement {
    is_a_match(redrawn, laid, square, choice) == is_a_match(quilt, laid, square, choice)
  }
}

pub fn Quilt.is_sure(self, laid: [Square], square: Square) -> Bool {
  require square < @patches.size

  proved require are_on(self, laid)
  claim result == needs_no_guess(self, laid, square)

  if laid.has(square) { return false }
  needs = @needs_of(laid, square)
  if needs == SquareNeeds {} { return false }

  // The square's own patch matches, so it's sure unless another does.
  spec own = Placement { patch: square, turns: 0 }
  proof own_patch_matches(self, laid, square)
  for home, patch in @patches {
    invariant every other: Placement {
      if other.patch < home and is_a_match(self, laid, square, other) { other == own }
    }

    if laid.has(home) { continue }
    for turns in 0..4 {
      invariant every other: Placement {
        if other.patch == home and other.turns < turns and is_a_match(self, laid, square, other) {
          other == own
        }
      }

      if (home != square or turns != 0) and needs.are_met_by(patch.turned(turns)) {
        prove is_a_match(self, laid, square, Placement { patch: home, turns })
        return false
      }
    }
  }

  true
}

// The halves that a square's laid neighbors call for. A side with no neighbor takes anything.
data SquareNeeds {
  north: Half? = none,
  east: Half? = none,
  south: Half? = none,
  west: Half? = none,
}

fn SquareNeeds.are_met_by(self, face: Patch) -> Bool {
  (@north is none or @north == face.north)
    and (@east is none or @east == face.east)
    and (@south is none or @south == face.south)
    and (@west is none or @west == face.west)
}

fn Quilt.needs_of(self, laid: [Square], square: Square) -> SquareNeeds {
  require square < @patches.size

  proved require are_on(self, laid)
  claim (result != SquareNeeds {}) == any other in laid { touch(@columns, other, square) }
  claim every face: Patch {
    result.are_met_by(face) == matches_neighbors(self, laid, square, face)
  }

  var needs = SquareNeeds {}
  if square >= @columns and laid.has(square - @columns) {
    needs.north = @patches[square - @columns].south.partner()
  }

  if (square + 1) % @columns > 0 and laid.has(square + 1) {
    needs.east = @patches[square + 1].west.partner()
  }

  if laid.has(square + @columns) { needs.south = @patches[square + @columns].north.partner() }
  if square % @columns > 0 and laid.has(square - 1) {
    needs.west = @patches[square - 1].east.partner()
  }

  needs
}
