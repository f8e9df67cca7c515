// A puzzle as it's printed, with one of its motifs replaced if the host asked for that.
import ./patches { Replacement, has_motif, is_redrawn }
import ./puzzles { Puzzle }
import ./recipes { Recipe }
import ./replacing
import ./slip_quilts { SlipQuilt }
import ./starters

pub type Edition {
  pub readonly recipe: Recipe,
  original: Puzzle,                        // as the recipe makes it, which no output may go by
  pub readonly replacement: Replacement?,  // none if no edge has changed
  pub readonly puzzle: Puzzle,             // as it's drawn
}
  // Each patch keeps its place and facing, on the cutting sheet and in the answer.
  claim @puzzle.shape == @original.shape and @puzzle.sheet.answer == @original.sheet.answer
  claim match @replacement {
    some(change) => every at, patch in @original.sheet.patches {
      is_redrawn(patch, @puzzle.sheet.patches[at], change)
    }
    none => @puzzle == @original
  }

  // If it names a change, the old motif was there and none of it is left.
  claim if @replacement is some(change) {
    has_motif(@original.sheet.patches, change.old_motif)
      and not has_motif(@puzzle.sheet.patches, change.old_motif)
  }

  // The starters are on the same squares as before.
  claim starters.find(SlipQuilt.of(@puzzle)) == starters.find(SlipQuilt.of(@original))

pub fn Edition.plain(recipe: Recipe, puzzle: Puzzle) -> Edition {
  Edition { recipe, original: puzzle, replacement: none, puzzle }
}

// If the puzzle already has the new motif, halves that didn't match now do. This returns none if
// that spoils the puzzle or its starters.
pub fn Edition.replacing(recipe: Recipe, original: Puzzle, replacement: Replacement) -> Edition? {
  claim if not has_motif(original.sheet.patches, replacement.old_motif) {
    result == Edition.plain(recipe, original)
  } else if result is some(edition) {
    edition.recipe == recipe and edition.original == original and edition.replacement == replacement
  }

  // A motif that the puzzle doesn't have is never refused.
  claim if not has_motif(original.sheet.patches, replacement.new_motif) { result is not none }

  if not has_motif(original.sheet.patches, replacement.old_motif) {
    return Edition.plain(recipe, original)
  }

  // The starters go first, since it can take many seconds to count the quilts of three motifs.
  quilt = SlipQuilt.of(original)
  (before, after) = (starters.find(quilt), starters.find(quilt.replaced(replacement)))
  proof if not has_motif(original.sheet.patches, replacement.new_motif) {
    slip_quilts.has_no_other_motif(original, replacement.new_motif)
    starters.new_motif_keeps_the_starters(quilt, replacement, before, after)
  }

  if after != before { return none }
  puzzle = try replacing.redraw(original, replacement)
  proof slip_quilts.replacing_commutes(original, puzzle, replacement)
  Edition { recipe, original, replacement, puzzle }
}

// Returns the puzzle's number, with all else that a host needs to ask for the same edition again.
pub fn Edition.label(self) -> Text { "{@recipe.seed} ({@counts()})" }

pub fn Edition.counts(self) -> Text {
  counts = "{@recipe.size.shape.cells()} patches, {@recipe.motifs} motifs"
  change = @replacement else return counts
  "{counts}, {change.new_motif} for {change.old_motif}"
}
