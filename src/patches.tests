import ./samples { half, patch, patch_list }

expect half('A').partner() == half('a') and half('c').partner() == half('C')

test "a quarter turn is clockwise" {
  expect patch("ABcd").turned(1) == patch("dABc")
  expect patch("ABcd").turned(3) == patch("BcdA")
}

test "turns add up" (any_patch: Patch, first: Turns, second: Turns) {
  expect any_patch.turned(first).turned(second) == any_patch.turned((first + second) % 4)
}

test "a turned copy is the same patch" {
  expect not are_all_different(patch_list("ABcd aaaa " + each("ABcd", "dABc", "cdAB", "BcdA")))
}

test "a mirror image is a different patch, and so is one with the other half of a motif" {
  expect are_all_different(patch_list("ABcd AdcB aBcd"))
}

test "some patches' motifs are listed once each, in their usual order" {
  expect motifs_of(patch_list("FfCF cccA")) == [:heart, :tree, :boat]
}
