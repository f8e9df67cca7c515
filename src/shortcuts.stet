// Proves that a visitor has no shortcut to a quilt, given what every Puzzle claims. Nothing imports
// this module, and none of it runs.
import ./cutting
import ./layouts { Layout, is_a_turning, is_finished }
import ./patches { Turns }
import ./puzzles { Puzzle }

// A visitor who lays the quilt on its side, as the slip shows it, finds no other one that way.
pub proof fn has_no_other_quilt_on_its_side(puzzle: Puzzle, sideways: Layout) {
  require is_finished(puzzle.shape.rows, puzzle.sheet.patches, sideways)

  spec upright = layouts.stood_upright(puzzle.shape, puzzle.sheet.patches, sideways)
  claim is_a_turning(puzzle.shape, puzzle.sheet.answer, upright)
}

// A visitor who leaves the patches in their printed order hasn't solved it, however they're turned.
pub proof fn is_never_printed_solved(puzzle: Puzzle, printed: Layout) {
  require puzzle.shape.columns >= 2
  require every cell, placement in printed { placement.patch == cell }

  claim not is_finished(puzzle.shape.columns, puzzle.sheet.patches, printed)

  // The first two patches on the sheet would be neighbors in the quilt.
  answer = puzzle.sheet.answer
  if is_finished(puzzle.shape.columns, puzzle.sheet.patches, printed) {
    (first, second) = layouts.turned_to_the_start(puzzle.shape, answer, printed)
    prove answer[first].patch == 0 and answer[second].patch == 1
    prove layouts.touch(cutting.columns(answer.size), 0, 1)
  }
}

// Nor has one who turns them where they lie, on a sheet that has the quilt's outline. A sheet of
// twelve has it on its side.
pub proof fn is_never_solved_where_it_lies(puzzle: Puzzle, printed: Layout) {
  spec width = cutting.columns(puzzle.sheet.patches.size)

  require puzzle.shape.columns >= 2
  require width == puzzle.shape.columns or width == puzzle.shape.rows
  require every cell, placement in printed { placement.patch == cell }

  claim not is_finished(width, puzzle.sheet.patches, printed)

  if width == puzzle.shape.columns {
    is_never_printed_solved(puzzle, printed)
  } else if is_finished(width, puzzle.sheet.patches, printed) {
    // The last patches of the sheet's first two rows would be neighbors in the quilt.
    answer = puzzle.sheet.answer
    upright = layouts.stood_upright(puzzle.shape, puzzle.sheet.patches, printed)
    (first, second) = layouts.turned_to_the_start(puzzle.shape, answer, upright)
    prove answer[first].patch == width - 1 and answer[second].patch == 2 * width - 1
    prove layouts.touch(width, width - 1, 2 * width - 1)
  }
}

// Nor has one who moves them about, but leaves them all facing the same way.
pub proof fn cannot_be_solved_without_turning(puzzle: Puzzle, moved: Layout, turns: Turns) {
  require puzzle.shape.cells() >= 2
  require every placement in moved { placement.turns == turns }

  claim not is_finished(puzzle.shape.columns, puzzle.sheet.patches, moved)

  // All of the answer's patches would face the same way too.
  if is_finished(puzzle.shape.columns, puzzle.sheet.patches, moved) {
    answer = puzzle.sheet.answer
    layouts.turning_keeps_one_facing(puzzle.shape, answer, moved, turns)
    prove answer.count(placement => placement.turns == answer[0].turns) == answer.size
  }
}

// Not even with the quilt on its side.
pub proof fn cannot_be_solved_sideways_without_turning(
  puzzle: Puzzle,
  moved: Layout,
  turns: Turns,
) {
  require puzzle.shape.cells() >= 2
  require every placement in moved { placement.turns == turns }

  claim not is_finished(puzzle.shape.rows, puzzle.sheet.patches, moved)

  if is_finished(puzzle.shape.rows, puzzle.sheet.patches, moved) {
    upright = layouts.stood_upright(puzzle.shape, puzzle.sheet.patches, moved)
    cannot_be_solved_without_turning(puzzle, upright, (turns + 3) % 4)
  }
}
