# Notes

## Open questions
None.

## Rules that must always hold
1. The patches that I cut out can be made into a quilt in which every inner edge completes a motif.
2. There's only one such quilt of the size that the sheet asks for, apart from turning the whole thing.
3. No two patches are the same, however I turn them.
4. The cutting sheet never shows me the answer, by the order of its patches or by the way they face.
5. The picture of the finished quilt is that one quilt, made of the very patches that I cut out.
6. The same options and seed make the same page, so I can print a lost puzzle again. A later
   version of the program prints the same patches for them, at the same size.
7. An easy board can be finished without a guess, and couldn't be with fewer starters.
8. Every starter and hint is true of the one quilt that my cut patches make.
9. A board shows no patch but its level's starters, and my cut patches fit its squares.
10. A page, board or hint made with `--replace` shows nothing of the old motif, except its name in the
    words that give the change.
11. With the same options, the cutting sheet, the slip, the boards and the hints all agree on every patch.
12. Every page and board fits upright A4 or Letter paper at actual size.
13. Each "Then" hint is the first sure square at its turn, for the patches that the visitor holds, with
    or without `--replace`.
14. A motif that a refusal suggests is never refused itself.

## Other rules
- "Exactly one quilt" means one of the size on the sheet. The patches often match in other outlines too.
- 11 and 13 patches are refused, since they make no rectangle but a single strip.
- The answer may share a page with the patches, on a slip that the host cuts off first.
- A patch may happen to be printed where the slip shows it. Nothing marks it.
- Outer edges carry halves too, so nothing marks a patch as a corner or a side.
- Every motif in a puzzle is whole at least once in its finished quilt.
- A patch has no label or marking that shows which way is up.
- If a patch would fit its place in two ways, that counts as two quilts, even if they look alike.
- A line on standard error gives the puzzle's number, how many quilts there were at first, and how many
  alterations it took to leave one. Altering an inner edge changes the half across the seam too. If a
  quilt is thrown away because alterations stopped helping, both counts start again with the next.
- A file is saved whole or not at all.
- The cutting sheet gives the counts of patches and motifs beside its number, so that a host can ask
  for a handout's board and hints.
- Squares are named as the slip shows the quilt: rows A to D from the top, and columns from 1 at the left.
- An empty square is *sure* when it shares an edge with a laid patch, and just one loose patch, turned
  just one way, matches all its laid neighbors. The *starters* are the fewest squares that, laid as on
  the slip, let the quilt be finished by filling only sure squares. Among equally small sets, they're the
  one whose first square is earliest in reading order, then its second, and so on.
- An easy board shows all the starters, a medium one the first in reading order, and a hard one none.
  Each faces as on the slip, and the file holds nothing of any other patch.
- A board's squares touch, and each one's name can be read off it. It has the cutting sheet's upright
  page. The boards for 10 and 15 patches lie a quarter turn clockwise on it, words and key too.
- The 2 by 7 board comes in two parts, to cut out and tape together. The note on taping also says to keep
  the instructions and key beside the board. Each part has the puzzle's number, in the cutting sheet's
  words, and the level, inside its dashed line. These words are clear of the squares and lines, so a long
  number may be in smaller type.
- A board gives the puzzle's number, patches, motifs and level, says what to do, and shows each of the
  puzzle's motifs whole, with its name. The easy one says how to finish without guessing.
- The hints' second line says that a right quilt may face another way, and how to turn it. Then they have
  a line for each square: the starters in reading order, and then each time the first square in reading
  order that's sure.
- `--board` and `--hints` each need `--seed`, and can't be used together. `--hints` refuses `--no-answer`,
  and a board ignores it. A refusal names the options at fault.
- `--replace OLD=NEW` draws NEW wherever the puzzle has OLD, top for top and bottom for bottom. Each patch
  keeps its size, place and facing, and the starters stay. So does the order of the hints, unless the
  puzzle already had NEW. If the puzzle has no OLD, the output is just as without the option.
- Wherever a page, board or hint gives the counts of patches and motifs, it adds the change, as in "star
  for tulip". The summary on standard error doesn't.
- `--replace` needs `--seed`, takes two different motifs in lower case, and can be given just once.
- If the puzzle has both OLD and NEW, `--replace` is refused when the patches would make a second quilt,
  two would be the same, a motif would be whole across a gap on the cutting sheet, or the starters would
  no longer finish the quilt. The page, the boards and the hints are refused alike, with exit code 2, so
  that every handout has its boards.
- That refusal names the motifs that the puzzle doesn't have. If it has all six, a second line lists each
  that would be accepted in place of OLD, in the order heart, house, tree, star, tulip, boat. If none
  would, it says to choose a puzzle with 4 or 5 motifs. There's to be no seventh motif.
- If it has both and isn't refused, the count of motifs is still the one to ask for, though one fewer is
  drawn.
