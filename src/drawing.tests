import ./patches { Motif }
import ./samples { half, patch_list }

test "every motif has a picture" {
  expect fabrics.text().contains("<g id=\"{each(Motif.all)}\"")
}

test "a top half above a bottom half makes an upright motif" {
  expect draw_half(half('A'), :south).text()
    == `<use href="#heart" clip-path="url(#top)" transform="rotate(0) translate(0 50)"/>`
  expect draw_half(half('a'), :north).text()
    == `<use href="#heart" clip-path="url(#bottom)" transform="rotate(0) translate(0 -50)"/>`
}

test "the halves of a motif lie the same way across an upright seam" {
  expect draw_half(half('B'), :east).text().contains("rotate(-90)")
  expect draw_half(half('b'), :west).text().contains("rotate(270)")
}

test "patches are drawn in reading order" {
  drawn = grid(patch_list("AAAA BBBB CCCC"), 2, 10).text()
  expect drawn.contains(`translate(160 50)"><use href="#house"`)
  expect drawn.contains(`translate(50 160)"><use href="#tree"`)
}
