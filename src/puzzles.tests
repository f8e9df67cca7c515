import ./samples { patch_list }

test "every size makes a puzzle with the motifs that were asked for" {
  size = each(QuiltSize.all)
  motifs = each(5, 6)
  patches = make(Recipe { size, motifs, seed: 1 }).puzzle.sheet.patches
  expect patches.size == size.shape.cells()
  expect Set.of(
    patches.flat_map(
      patch => [patch.north, patch.east, patch.south, patch.west].map(half => half.motif)
    )
  ).size == motifs
}

test "the same recipe makes the same puzzle, and another seed makes another" (seed: u32) {
  recipe = Recipe { size: :nine, motifs: 4, seed }
  expect make(recipe) == make(recipe)
  expect make(recipe).puzzle != make(Recipe { ..recipe, seed: recipe.seed + 1 }).puzzle
}

fn check(quilt: Str) -> Puzzle? {
  var rng = random.new(0)
  Puzzle.of(
    QuiltSize.nine.shape,
    cutting.scramble(QuiltSize.nine.shape, patch_list(quilt), edit rng),
  )
}

// No outer edge here has a partner, and the seams allow only one order.
const single = "FAAF FBBa FFCb aCDF bDEc cFAd dEFF eBFe aFFb"

test "the final check accepts patches that make one quilt" { expect check(single) is not none }

test "it refuses an answer with one broken seam" {
  expect check(single.replace("FBBa", "FBBA")) is none
}

test "it refuses a corner that also fits after a turn" {
  expect check(single.replace("FAAF", "AAAF")) is none
}

test "it refuses a sheet that isn't scrambled" {
  sheet = Sheet { patches: patch_list(single), answer: quilts.as_given(9) }
  expect Puzzle.of(QuiltSize.nine.shape, sheet) is none
}
