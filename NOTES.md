# Notes

## Rules that must always hold
1. The patches that I cut out make exactly one quilt of the size that the sheet asks for, in which every
   inner edge completes a motif, apart from turning the whole thing.
2. No two patches are the same, however I turn them.
3. The cutting sheet never shows me the answer, by the order of its patches or by the way they face.
4. With the same options, the slip, every starter and every hint are true of that one quilt, and agree with
   the cutting sheet and each other on every patch.
5. The same options and seed make the same page, so I can print a lost puzzle again. A later version of the
   program prints the same patches for them, at the same size.
6. An easy board can be finished without a guess, and couldn't be with fewer starters.
7. A board's file holds nothing of any patch but its level's starters, which face as on the slip.
8. Every page and board fits upright A4 or Letter paper at actual size, and my cut patches fit a board's
   squares.
9. Each "Then" hint is the first sure square at its turn, for the patches that the visitor holds, with or
   without `--replace`.
10. A page, board or hint made with `--replace` shows nothing of the old motif, except its name in the words
    that give the change.
11. A motif that a refusal suggests is never refused itself.

## Other rules

### The puzzle
- 11 and 13 patches are refused, since they make no rectangle but a single strip.
- Nothing marks a patch as a corner or a side, or as one that happens to be printed where the slip shows it.
- If a patch would fit its place in two ways, that counts as two quilts, even if they look alike.
- The summary on standard error counts the quilts at first, and the alterations that it took to leave one.
  Altering an inner edge changes the half across the seam too. If a quilt is thrown away because alterations
  stopped helping, both counts start again with the next.

### Boards and hints
- A board gives the puzzle's number, patches, motifs and level, says what to do, and has a key that shows each
  of the puzzle's motifs whole, with its name. The easy one says how to finish without guessing.
- A board's squares touch, and each one's name can be read off it.
- A sideways board lies a quarter turn clockwise, with its words and key.
- Each part of the board for 14 has the puzzle's number, in the cutting sheet's words, and the level, inside
  its dashed line. These words are clear of the squares and lines, so a long number may be in smaller type.
- The hints give the starters in reading order.

### Options and refusals
- A refusal names the options at fault.
- A board ignores `--no-answer`.
- `--replace` takes two different motifs in lower case.
- Wherever a page, board or hint gives the counts of patches and motifs, it adds any change, as in "star for
  tulip". The summary doesn't.
- A replacement that would spoil the puzzle is refused for the page, the boards and the hints alike, so that
  every handout has its boards.
- That refusal gives motifs in the order heart, house, tree, star, tulip, boat. If the puzzle has all six,
  its advice is on a second line, which says to choose a puzzle with 4 or 5 motifs if none would work.
