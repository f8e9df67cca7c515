// Replaces one motif on a puzzle's patches, and puts them through the final check again.
import ./cutting { Sheet }
import ./layouts { Layout, is_ever_whole, is_finished }
import ./patches { Motif, Patch, Replacement, are_all_different, has_motif }
import ./puzzles { Puzzle }

// Returns none if the patches would break a rule, as they may if they already have the new motif.
pub fn redraw(original: Puzzle, replacement: Replacement) -> Puzzle? {
  claim if result is some(puzzle) {
    puzzle.shape == original.shape
      and puzzle.sheet.answer == original.sheet.answer
      and puzzle.sheet.patches == original.sheet.patches.map(patch => patch.replaced(replacement))
  }

  claim if not has_motif(original.sheet.patches, replacement.new_motif) { result is not none }

  patches = original.sheet.patches.map(patch => patch.replaced(replacement))
  proof if not has_motif(original.sheet.patches, replacement.new_motif) {
    new_motif_keeps_the_rules(original, patches, replacement)
  }

  Puzzle.of(original.shape, Sheet { patches, answer: original.sheet.answer })
}

// A motif that the puzzle doesn't have makes no new match.
proof fn new_motif_keeps_the_rules(puzzle: Puzzle, patches: [Patch], replacement: Replacement) {
  require not has_motif(puzzle.sheet.patches, replacement.new_motif)
  require patches == puzzle.sheet.patches.map(patch => patch.replaced(replacement))

  claim puzzles.keeps_the_rules(puzzle.shape, Sheet { patches, answer: puzzle.sheet.answer })

  columns = puzzle.shape.columns
  prove every layout: Layout {
    is_finished(columns, patches, layout) == is_finished(columns, puzzle.sheet.patches, layout)
  }

  prove are_all_different(patches)
  prove cutting.has_no_match(cutting.columns(patches.size), patches)
  prove every motif: Motif {
    if has_motif(patches, motif) { is_ever_whole(columns, patches, puzzle.sheet.answer, motif) }
  } by {
    was = if motif == replacement.new_motif { replacement.old_motif } else { motif }
    if has_motif(patches, motif) {
      prove has_motif(puzzle.sheet.patches, was)
      prove is_ever_whole(columns, puzzle.sheet.patches, puzzle.sheet.answer, was)
    }
  }
}
