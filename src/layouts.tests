import ./samples { layout }

const square = Shape { columns: 2, rows: 2 }
const oblong = Shape { columns: 2, rows: 3 }

expect seams(9, 3).size == 12 and seams(16, 4).size == 24

test "a short last row has no seam where it has no cell" {
  expect seams(5, 3)
      .map(seam => "{seam.first.cell}{seam.first.side} {seam.second.cell}{seam.second.side}")
    == ["0east 1west", "1east 2west", "0south 3north", "3east 4west", "1south 4north"]
}

test "a square is the same quilt after any quarter turn" {
  turned = each("00 10 20 30", "21 01 31 11", "32 22 12 02", "13 33 03 23")
  expect is_same_quilt(square, as_given(4), layout(turned))
}

test "a mirror image, a swap or one turned patch makes another quilt" {
  other =
    each("10 00 30 20", "00 10 30 20", "00 10 20 31", "20 00 30 10", "23 03 33 13", "02 12 22 32")
  expect not is_same_quilt(square, as_given(4), layout(other))
}

test "an oblong is the same quilt only after a half turn" {
  expect is_same_quilt(oblong, as_given(6), layout("52 42 32 22 12 02"))
  expect not is_same_quilt(oblong, as_given(6), layout("50 40 30 20 10 00"))
  expect not is_same_quilt(oblong, as_given(6), layout("41 21 01 51 31 11"))
}
