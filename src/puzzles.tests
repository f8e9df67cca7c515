import random
import ./recipes { QuiltSize }
import ./samples { patch_list }

fn check(sewn: Str, motif_count: Int = 6) -> Puzzle? {
  var rng = random.new(0)
  check_new(
    QuiltSize.nine.shape,
    motif_count,
    cutting.scramble(QuiltSize.nine.shape, patch_list(sewn), edit rng),
  )
}

// These make one quilt, in which the last seam completes the only boat.
const single = "FAAF FBBa FFCb aCDF bDEc cFAd dEFF eFFe aFFf"

test "the final check accepts patches that make one quilt" { expect check(single) is not none }

test "it refuses an answer with one broken seam" {
  expect check(single.replace("FBBa", "FBBA")) is none
}

test "it refuses a corner that also fits after a turn" {
  expect check(single.replace("FAAF", "AAAF")) is none
}

test "it refuses a motif that's only on outer edges" {
  no_whole_boat = single.replace("eFFe aFFf", "eBFe aFFb")
  expect solver.solve(QuiltSize.nine.shape, patch_list(no_whole_boat)).size == 4
  expect check(no_whole_boat) is none
}

test "it refuses more or fewer motifs than were asked for" {
  five_motifs = single.replace("F", "E").replace("f", "e").replace("eEEe aEEe", "eBEe aEEb")
  expect check(five_motifs, 5) is not none
  expect check(five_motifs, each(4, 6)) is none
}

test "it refuses a sheet that isn't scrambled" {
  sheet = Sheet { patches: patch_list(single), answer: layouts.as_given(9) }
  expect check_new(QuiltSize.nine.shape, 6, sheet) is none
}
