// Makes a puzzle from a recipe: designs a quilt, scrambles its patches and checks the result.
import random
import ./cutting
import ./designer
import ./patches { Motif, has_motif }
import ./puzzles { Puzzle }
import ./recipes { Recipe }

pub data Outcome {
  puzzle: Puzzle,
  first_count: Int,  // how many quilts there were before any edge was altered
  alterations: Int,
}

// This uses no clock, file or outside randomness, so the recipe alone decides the puzzle.
pub fn make(recipe: Recipe) -> Outcome uses nothing {
  // The puzzle has the shape and the number of motifs that were asked for.
  claim result.puzzle.shape == recipe.size.shape
  claim Motif.all.count(motif => has_motif(result.puzzle.sheet.patches, motif)) == recipe.motifs

  shape = recipe.size.shape
  var rng = random.new(recipe.seed)
  motifs = rng.sample(Motif.all, recipe.motifs)
  design = designer.design(shape, motifs, edit rng)
  sheet = cutting.scramble(shape, design.patches, edit rng)
  puzzle = puzzles.check_new(shape, recipe.motifs, sheet)
    else panic("the designed puzzle failed its final check")
  Outcome { puzzle, first_count: design.first_count, alterations: design.alterations }
}
