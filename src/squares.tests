import ./samples { patch_list, quilt_of }

expect [0, 1, 6, 7, 13].map(square => name(7, square)) == ["A1", "A2", "A7", "B1", "B7"]
expect name(4, 15) == "D4"

test "the quilt lies on its side, as on the slip" {
  quilt = quilt_of(:ten, 6, 23)
  expect quilt == Quilt {
    columns: 5,
    patches: patch_list("ccbB BdBC BACD FEfa efbe BceE bdCC cAcD FEAa BEde"),
  }
}

// Two rows of two squares.
fn small(words: Str) -> Quilt { Quilt { columns: 2, patches: patch_list(words) } }

fn sure_squares(quilt: Quilt, laid: [Square]) -> List<Int> {
  [0, 1, 2, 3].filter(square => quilt.is_sure(laid, square))
}

test "a square is sure only while it's empty and shares an edge with a laid patch" {
  quilt = small("EABE EECa bDEE cEEd")
  expect sure_squares(quilt, []) == []
  expect sure_squares(quilt, [0]) == [1, 2]
  expect sure_squares(quilt, [0, 1, 2, 3]) == []

  // The end of one row isn't beside the start of the next.
  expect sure_squares(quilt, [each(1, 2)]) == [0, 3]
}

test "a second patch that matches spoils it, until that patch is laid" {
  quilt = small("EABE EECa baEE cEEA")
  expect not quilt.is_sure([0], 1)
  expect quilt.is_sure([0, 2], 1)
}

test "so does a second way to turn the right patch, until another neighbor rules that out" {
  quilt = small("EABE aECa bDEE cEEd")
  expect not quilt.is_sure([0], 1)
  expect quilt.is_sure([0, 3], 1)
}
