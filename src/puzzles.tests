import ./recipes { QuiltSize, Recipe }
import ./samples { layout, patch_list }

test "every size makes a puzzle with the motifs that were asked for" {
  size = each(QuiltSize.all)
  motifs = each(5, 6)
  patches = make(Recipe { size, motifs, seed: 1 }).puzzle.sheet.patches
  expect patches.size == size.shape.cells()
  expect Set.of(
    patches.flat_map(
      patch => [patch.north, patch.east, patch.south, patch.west].map(half => half.motif)
    )
  ).size == motifs
}

test "the same recipe makes the same puzzle, and another seed makes another" (seed: u32) {
  recipe = Recipe { size: :nine, motifs: 4, seed }
  expect make(recipe) == make(recipe)
  expect make(recipe).puzzle != make(Recipe { ..recipe, seed: recipe.seed + 1 }).puzzle
}

// People hold pages with these numbers. If one of the next tests fails, a lost puzzle can no longer
// be printed again, so mend the code and not the test.
fn prints(recipe: Recipe, patches: Str, answer: Str) -> Bool {
  make(recipe).puzzle.sheet == Sheet { patches: patch_list(patches), answer: layout(answer) }
}

test "a number keeps its patches and its answer" {
  expect prints(
    Recipe { size: :nine, motifs: 4, seed: 7 },
    "bCCE bFce cBbF eFFf eCeb cfBE EcCB fbbe ffBe",
    "73 22 30 51 02 80 13 61 41",
  )
}

test "so does one where an alteration would have taken the last of a motif" {
  expect prints(
    Recipe { size: :nine, motifs: 6, seed: 278 },
    "cabe faCC BFDc AdEc DBfd CCAC ffcE bcFc dceF",
    "41 83 31 02 60 22 53 12 70",
  )
}

test "so does one whose first quilt is thrown away" {
  expect prints(
    Recipe { size: :ten, motifs: 4, seed: 259 },
    "ADBf dFBB dDdA ffBf FbBA abbd dBFb aaAD BfDa bABf",
    "63 30 92 43 11 70 83 50 21 02",
  )
}

test "so does one whose first quilt is thrown away though the last try left no rival" {
  expect prints(
    Recipe { size: :ten, motifs: 4, seed: 21113 },
    "CDfE CcCF dDdd dfCC EECd eEdF fecc efED dcED cFDe",
    "32 61 92 43 00 23 51 81 70 10",
  )
}

fn check(sewn: Str, motif_count: Int = 6) -> Puzzle? {
  var rng = random.new(0)
  check_new(
    QuiltSize.nine.shape,
    motif_count,
    cutting.scramble(QuiltSize.nine.shape, patch_list(sewn), edit rng),
  )
}

// These make one quilt, in which the last seam completes the only boat.
const single = "FAAF FBBa FFCb aCDF bDEc cFAd dEFF eFFe aFFf"

test "the final check accepts patches that make one quilt" { expect check(single) is not none }

test "it refuses an answer with one broken seam" {
  expect check(single.replace("FBBa", "FBBA")) is none
}

test "it refuses a corner that also fits after a turn" {
  expect check(single.replace("FAAF", "AAAF")) is none
}

test "it refuses a motif that's only on outer edges" {
  no_whole_boat = single.replace("eFFe aFFf", "eBFe aFFb")
  expect solver.solve(QuiltSize.nine.shape, patch_list(no_whole_boat)).size == 4
  expect check(no_whole_boat) is none
}

test "it refuses more or fewer motifs than were asked for" {
  five_motifs = single.replace("F", "E").replace("f", "e").replace("eEEe aEEe", "eBEe aEEb")
  expect check(five_motifs, 5) is not none
  expect check(five_motifs, each(4, 6)) is none
}

test "it refuses a sheet that isn't scrambled" {
  sheet = Sheet { patches: patch_list(single), answer: layouts.as_given(9) }
  expect check_new(QuiltSize.nine.shape, 6, sheet) is none
}
