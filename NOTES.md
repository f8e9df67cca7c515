# Notes

## Open questions
- **Does "exactly one finished quilt" cover other outlines?** It's taken to mean one quilt of the size
  that's printed on the sheet, and other outlines often match too. Of numbers 0 to 199 with the default
  motifs, 118 puzzles of twelve patches also make a 2 by 6 quilt (no. 1 does), and 67 of sixteen make a
  2 by 8 one. All 200 of every size make one long row, so a visitor has to be told the size in any case.
  The alternative is to rule out 2 by 6 and 2 by 8 as well. That would change what those numbers print,
  against rule 6, and may put sixteen patches with four motifs out of reach.
- **Should there be quilts of 11 or 13 patches?** The spec says nine to sixteen, but those two counts
  make no rectangle other than a single strip. They're refused, with a message that lists the others.
- **May the answer share a page with the patches?** The spec puts both in the SVG, and says that the
  cutting sheet never shows the answer. So the answer is on a slip that the host cuts off first.
- **May a patch be printed where the slip shows it?** A patch never keeps its place in the upright quilt,
  but the slip shows the quilt on its side. On about two pages in three, some patch has the same place in
  reading order on both, as in any shuffle. Nothing marks it, and none of its neighbors is beside it, so
  this isn't taken to show the answer. Ruling it out would change what those numbers print.

## Rules that must always hold
1. The patches that I cut out can be made into a quilt in which every inner edge completes a motif.
2. There's only one such quilt of the size that the sheet asks for, apart from turning the whole thing.
3. No two patches are the same, however I turn them.
4. The cutting sheet never shows me the answer, by the order of its patches or by the way they face.
5. The picture of the finished quilt is that one quilt, made of the very patches that I cut out.
6. The same options and seed make the same page, so I can print a lost puzzle again. A later
   version of the program prints the same patches for them, at the same size.

## Other rules
- Outer edges carry halves too, so nothing marks a patch as a corner or a side.
- Every motif in a puzzle is whole at least once in its finished quilt.
- A patch has no label or marking that shows which way is up.
- If a patch would fit its place in two ways, that counts as two quilts, even if they look alike.
- A line on standard error gives the puzzle's number, how many quilts there were at first, and how many
  alterations it took to leave one. Altering an inner edge changes the half across the seam too. If a
  quilt is thrown away because alterations stopped helping, both counts start again with the next.
- A file is saved whole or not at all.
