import ./slip_quilts { small }

expect [0, 1, 6, 7, 13].map(square => name(7, square)) == ["A1", "A2", "A7", "B1", "B7"]
expect name(4, 15) == "D4"

fn sure_squares(quilt: SlipQuilt, laid: [Square]) -> List<Int> {
  [0, 1, 2, 3].filter(square => is_sure(quilt, laid, square))
}

test "a square is sure only while it's empty and shares an edge with a laid patch" {
  quilt = small("EABE EECa bDEE cEEd")
  expect sure_squares(quilt, []) == []
  expect sure_squares(quilt, [0]) == [1, 2]
  expect sure_squares(quilt, [0, 1, 2, 3]) == []

  // The end of one row isn't beside the start of the next.
  expect sure_squares(quilt, [each(1, 2)]) == [0, 3]
}

test "a second patch that matches spoils it, until that patch is laid" {
  quilt = small("EABE EECa baEE cEEA")
  expect not is_sure(quilt, [0], 1)
  expect is_sure(quilt, [0, 2], 1)
}

test "so does a second way to turn the right patch, until another neighbor rules that out" {
  quilt = small("EABE aECa bDEE cEEd")
  expect not is_sure(quilt, [0], 1)
  expect is_sure(quilt, [0, 3], 1)
}
