// Decides which patches a board shows.
import ./patches { Patch }
import ./quilts { Length }
import ./squares { Quilt }
import ./starters

pub type Level = easy | medium | hard

// Has the starter that's shown on each square, if any. A board's page is drawn from this and not
// from the quilt, so that it can't give away another patch.
pub data Board { level: Level, columns: Length, squares: List<Patch?> }

pub fn Board.of(quilt: Quilt, level: Level) -> Board {
  given = starters.find(quilt)
  count = match level {
    :easy => given.size
    :medium => 1
    :hard => 0
  }

  var squares = List<Patch?>()
  for square, patch in quilt.patches {
    squares.push(if given.first_items(count).has(square) { patch } else { none })
  }

  Board { level, columns: quilt.columns, squares }
}
