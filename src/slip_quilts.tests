import ./samples { patch_list, quilt_of }

test "the quilt lies on its side, as on the slip" {
  quilt = quilt_of(:ten, 6, 23)
  expect quilt == SlipQuilt {
    columns: 5,
    patches: patch_list("ccbB BdBC BACD FEfa efbe BceE bdCC cAcD FEAa BEde"),
  }
}

// Two rows of two squares.
pub fn small(words: Str) -> SlipQuilt { SlipQuilt { columns: 2, patches: patch_list(words) } }
