import ./cutting { Sheet }
import ./recipes { QuiltSize }
import ./samples { layout, patch_list }

test "every size makes a puzzle with the motifs that were asked for" {
  size = each(QuiltSize.all)
  motifs = each(5, 6)
  patches = make(Recipe { size, motifs, seed: 1 }).puzzle.sheet.patches
  expect patches.size == size.shape.cells()
  expect Set.of(
    patches.flat_map(
      patch => [patch.north, patch.east, patch.south, patch.west].map(half => half.motif)
    )
  ).size == motifs
}

test "the same recipe makes the same puzzle, and another seed makes another" (seed: u32) {
  recipe = Recipe { size: :nine, motifs: 4, seed }
  expect make(recipe) == make(recipe)
  expect make(recipe).puzzle != make(Recipe { ..recipe, seed: recipe.seed + 1 }).puzzle
}

// People hold pages with these numbers. If one of the next tests fails, a lost puzzle can no longer
// be printed again, so mend the code and not the test.
fn prints(recipe: Recipe, patches: Str, answer: Str) -> Bool {
  make(recipe).puzzle.sheet == Sheet { patches: patch_list(patches), answer: layout(answer) }
}

test "a number keeps its patches and its answer" {
  expect prints(
    Recipe { size: :nine, motifs: 4, seed: 7 },
    "bCCE bFce cBbF eFFf eCeb cfBE EcCB fbbe ffBe",
    "73 22 30 51 02 80 13 61 41",
  )
}

test "so does one where an alteration would have taken the last of a motif" {
  expect prints(
    Recipe { size: :nine, motifs: 6, seed: 278 },
    "cabe faCC BFDc AdEc DBfd CCAC ffcE bcFc dceF",
    "41 83 31 02 60 22 53 12 70",
  )
}

test "so does one whose first quilt is thrown away" {
  expect prints(
    Recipe { size: :ten, motifs: 4, seed: 259 },
    "ADBf dFBB dDdA ffBf FbBA abbd dBFb aaAD BfDa bABf",
    "63 30 92 43 11 70 83 50 21 02",
  )
}

test "so does one whose first quilt is thrown away though the last try left no rival" {
  expect prints(
    Recipe { size: :ten, motifs: 4, seed: 21113 },
    "CDfE CcCF dDdd dfCC EECd eEdF fecc efED dcED cFDe",
    "32 61 92 43 00 23 51 81 70 10",
  )
}
