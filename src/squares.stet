// The squares of a board, and when a visitor can be sure of the patch that goes on one.
import ./layouts { Length, Placement, are_whole, shown, touch }
import ./patches { Half, Patch, Replacement, has_motif }
import ./slip_quilts { SlipQuilt, Square }

pub fn row_name(row: Size) -> Char { Char(u8('A' + row)) }

pub fn name(columns: Length, square: Square) -> Text {
  "{row_name(square / columns)}{square % columns + 1}"
}

pub spec fn are_on(quilt: SlipQuilt, laid: [Square]) -> Bool {
  every square in laid { square < quilt.patches.size }
}

// Whether a patch that faces this way on the square completes a motif with each laid neighbor.
pub spec fn matches_neighbors(quilt: SlipQuilt, laid: [Square], square: Int, face: Patch) -> Bool {
  every other, neighbor in quilt.patches {
    if laid.has(other) {
      (other != square - quilt.columns or are_whole(neighbor.south, face.north))
        and (other != square + quilt.columns or are_whole(face.south, neighbor.north))
        and (other != square - 1
          or square % quilt.columns == 0
          or are_whole(neighbor.east, face.west))
        and (other != square + 1
          or other % quilt.columns == 0
          or are_whole(face.east, neighbor.west))
    }
  }
}

// Whether the choice is a loose patch that matches. It names a patch by the square that it belongs
// on.
pub spec fn is_a_match(quilt: SlipQuilt, laid: [Square], square: Int, choice: Placement) -> Bool {
  choice.patch < quilt.patches.size
    and not laid.has(choice.patch)
    and matches_neighbors(quilt, laid, square, shown(quilt.patches, choice))
}

pub spec fn is_only_match(
  quilt: SlipQuilt,
  laid: [Square],
  square: Int,
  choice: Placement,
) -> Bool {
  is_a_match(quilt, laid, square, choice) and every other: Placement {
    if is_a_match(quilt, laid, square, other) { other == choice }
  }
}

// Whether the square is empty and shares an edge with a laid patch, and just one loose patch,
// turned just one way, matches all its laid neighbors.
pub spec fn needs_no_guess(quilt: SlipQuilt, laid: [Square], square: Int) -> Bool {
  0 <= square < quilt.patches.size
    and not laid.has(square)
    and (any other in laid { touch(quilt.columns, other, square) })
    and (any choice: Placement { is_only_match(quilt, laid, square, choice) })
}

pub proof fn own_patch_matches(quilt: SlipQuilt, laid: [Square], square: Square) {
  require square < quilt.patches.size and not laid.has(square)

  claim is_a_match(quilt, laid, square, Placement { patch: square, turns: 0 })
}

// A visitor who lays the only match is never led astray: it's the slip's patch, facing the slip's
// way.
pub proof fn only_match_is_right(
  quilt: SlipQuilt,
  laid: [Square],
  square: Square,
  choice: Placement,
) {
  require square < quilt.patches.size and not laid.has(square)
  require is_only_match(quilt, laid, square, choice)

  claim choice == Placement { patch: square, turns: 0 }

  own_patch_matches(quilt, laid, square)
}

// Laying other patches never spoils a sure square, so a visitor may take them in any order.
pub proof fn stays_sure(quilt: SlipQuilt, laid: [Square], more: [Square], square: Square) {
  require needs_no_guess(quilt, laid, square)
  require not more.has(square) and every other in laid { more.has(other) }

  claim needs_no_guess(quilt, more, square)

  own = Placement { patch: square, turns: 0 }
  own_patch_matches(quilt, laid, square)
  own_patch_matches(quilt, more, square)
  prove is_only_match(quilt, laid, square, own)
  prove every other: Placement {
    if is_a_match(quilt, more, square, other) { is_a_match(quilt, laid, square, other) }
  }

  prove is_only_match(quilt, more, square, own)
}

// A motif that the quilt doesn't have makes no new match, so the same squares are sure.
pub proof fn new_motif_keeps_it_sure(
  quilt: SlipQuilt,
  replacement: Replacement,
  laid: [Square],
  square: Int,
) {
  require not has_motif(quilt.patches, replacement.new_motif)

  spec redrawn = quilt.replaced(replacement)
  claim needs_no_guess(redrawn, laid, square) == needs_no_guess(quilt, laid, square)

  prove every choice: Placement {
    is_a_match(redrawn, laid, square, choice) == is_a_match(quilt, laid, square, choice)
  }
}

pub fn is_sure(quilt: SlipQuilt, laid: [Square], square: Square) -> Bool {
  require square < quilt.patches.size

  proved require are_on(quilt, laid)
  claim result == needs_no_guess(quilt, laid, square)

  if laid.has(square) { return false }
  needs = needs_of(quilt, laid, square)
  if needs == SquareNeeds {} { return false }

  // The square's own patch matches, so it's sure unless another does.
  spec own = Placement { patch: square, turns: 0 }
  proof own_patch_matches(quilt, laid, square)
  for home, patch in quilt.patches {
    invariant every other: Placement {
      if other.patch < home and is_a_match(quilt, laid, square, other) { other == own }
    }

    if laid.has(home) { continue }
    for turns in 0..4 {
      invariant every other: Placement {
        if other.patch == home and other.turns < turns and is_a_match(quilt, laid, square, other) {
          other == own
        }
      }

      if (home != square or turns != 0) and needs.are_met_by(patch.turned(turns)) {
        prove is_a_match(quilt, laid, square, Placement { patch: home, turns })
        return false
      }
    }
  }

  true
}

// The halves that a square's laid neighbors call for. A side with no neighbor takes anything.
data SquareNeeds {
  north: Half? = none,
  east: Half? = none,
  south: Half? = none,
  west: Half? = none,
}

fn SquareNeeds.are_met_by(self, face: Patch) -> Bool {
  (@north is none or @north == face.north)
    and (@east is none or @east == face.east)
    and (@south is none or @south == face.south)
    and (@west is none or @west == face.west)
}

fn needs_of(quilt: SlipQuilt, laid: [Square], square: Square) -> SquareNeeds {
  require square < quilt.patches.size

  proved require are_on(quilt, laid)
  claim (result != SquareNeeds {}) == any other in laid { touch(quilt.columns, other, square) }
  claim every face: Patch {
    result.are_met_by(face) == matches_neighbors(quilt, laid, square, face)
  }

  var needs = SquareNeeds {}
  if square >= quilt.columns and laid.has(square - quilt.columns) {
    needs.north = quilt.patches[square - quilt.columns].south.partner()
  }

  if (square + 1) % quilt.columns > 0 and laid.has(square + 1) {
    needs.east = quilt.patches[square + 1].west.partner()
  }

  if laid.has(square + quilt.columns) {
    needs.south = quilt.patches[square + quilt.columns].north.partner()
  }

  if square % quilt.columns > 0 and laid.has(square - 1) {
    needs.west = quilt.patches[square - 1].east.partner()
  }

  needs
}
