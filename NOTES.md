# Notes

## Open questions
- **Should there be quilts of 11 or 13 patches?** The spec says nine to sixteen, but those two counts
  make no rectangle other than a single strip. They're refused, with a message that lists the others.
- **Does "exactly one finished quilt" cover other outlines?** It's taken to mean one quilt of the size
  that's printed on the sheet. Twelve patches make one 3 by 4 quilt, but may also match as 2 by 6 or in
  one long row.
- **May the answer share a page with the patches?** The spec puts both in the SVG, and says that the
  cutting sheet never shows the answer. So the answer is on a slip that the host cuts off first.

## Rules that must always hold
1. The patches that I cut out can be made into a quilt in which every inner edge completes a motif.
2. There's only one such quilt, apart from turning the whole thing.
3. No two patches are the same, however I turn them.
4. The cutting sheet never shows me the answer, by the order of its patches or by the way they face.
5. The picture of the finished quilt is that one quilt, made of the very patches that I cut out.
6. The same options and seed make the same page, so I can print a lost puzzle again. A later
   version of the program prints the same patches for them, at the same size.

## Other rules
- Outer edges carry halves too, so nothing marks a patch as a corner or a side.
- Every motif in a puzzle is whole at least once in its finished quilt.
- A patch has no label or marking that shows which way is up.
- If a patch would fit its place in two ways, that counts as two quilts, even if they look alike.
- A line on standard error gives the puzzle's number, how many quilts there were at first, and how many
  alterations it took to leave one. Altering an inner edge changes the half across the seam too. If a
  quilt is thrown away because alterations stopped helping, both counts start again with the next.
- A file is saved whole or not at all.
