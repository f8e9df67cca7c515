// Decides which patches a board shows.
import ./layouts { Length }
import ./patches { Patch }
import ./slip_quilts { SlipQuilt, Square }
import ./starters { are_the_starters }

pub type Level = easy | medium | hard

// Has the starter that's shown on each square, if any. A board's page is drawn from this and not
// from the quilt, so that it can't give away another patch.
pub data Board { level: Level, columns: Length, squares: List<Patch?> }

// Whether the board has this level's starters, each as on the slip, and no other patch.
pub spec fn shows_only(board: Board, level: Level, quilt: SlipQuilt, given: [Square]) -> Bool {
  board.squares.size == quilt.patches.size and every square, patch in quilt.patches {
    is_shown = match level {
      :easy => given.has(square)
      :medium => given.first() == square
      :hard => false
    }

    if is_shown { board.squares[square] == patch } else { board.squares[square] is none }
  }
}

pub fn Board.of(quilt: SlipQuilt, level: Level) -> Board {
  claim result.level == level and result.columns == quilt.columns
  claim any given: List<Square> {
    are_the_starters(quilt, given) and shows_only(result, level, quilt, given)
  }

  given = starters.find(quilt)
  count = match level {
    :easy => given.size
    :medium => 1
    :hard => 0
  }

  var squares = List<Patch?>()
  for square, patch in quilt.patches {
    squares.push(if given.first_items(count).has(square) { patch } else { none })
  }

  Board { level, columns: quilt.columns, squares }
}
