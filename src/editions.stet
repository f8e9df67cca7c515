// A puzzle as it's printed, with one of its motifs replaced if the host asked for that.
import ./patches { Replacement, has_motif }
import ./puzzles { Puzzle, Recipe }
import ./squares { Quilt }
import ./starters

pub type Edition {
  pub readonly recipe: Recipe,
  pub readonly original: Puzzle,           // as the recipe makes it
  pub readonly replacement: Replacement?,  // none if no edge has changed
  pub readonly puzzle: Puzzle,             // as it's drawn
}

pub fn Edition.plain(recipe: Recipe, puzzle: Puzzle) -> Edition {
  Edition { recipe, original: puzzle, replacement: none, puzzle }
}

// If the puzzle already has the new motif, halves that didn't match now do. This returns none if
// that spoils the puzzle or its starters.
pub fn Edition.replacing(recipe: Recipe, original: Puzzle, replacement: Replacement) -> Edition? {
  if not has_motif(original.sheet.patches, replacement.old_motif) {
    return Edition.plain(recipe, original)
  }

  // The starters go first, since it can take many seconds to count the quilts of three motifs.
  quilt = Quilt.of(original)
  if starters.find(quilt.replaced(replacement)) != starters.find(quilt) { return none }
  Edition { recipe, original, replacement, puzzle: try original.replaced(replacement) }
}

// Returns the puzzle's number, with all else that a host needs to ask for the same edition again.
pub fn Edition.label(self) -> Text { "{@recipe.seed} ({@counts()})" }

pub fn Edition.counts(self) -> Text {
  counts = "{@recipe.size.shape.cells()} patches, {@recipe.motifs} motifs"
  change = @replacement else return counts
  "{counts}, {change.new_motif} for {change.old_motif}"
}
