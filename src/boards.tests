import ./samples { patch, quilt_of }

// Reads a board's squares in reading order, with a dash for an empty one.
fn shown(words: Str) -> List<Patch?> {
  words.words().map(word => if word == "-" { none } else { patch(word) })
}

test "easy shows every starter, medium the first, and hard none" {
  quilt = quilt_of(:nine, 4, 7)
  expect Board.of(quilt, :easy).squares == shown("bFce - fbbe - - - - - feFF")
  expect Board.of(quilt, :medium).squares == shown("bFce - - - - - - - -")
  expect Board.of(quilt, :hard).squares == shown("- - - - - - - - -")
}

test "easy and medium show the same square when there's one starter" {
  quilt = quilt_of(:nine, 6, 6)
  expect Board.of(quilt, each(Level.easy, Level.medium)).squares == shown("- dEdD - - - - - - -")
}
