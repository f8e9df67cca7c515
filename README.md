# Quilt Squares That Match

Makes an edge-matching puzzle to print, cut out and hand around. Each edge of each square patch has
the top or the bottom of a heart, house, tree, star, tulip or boat, and the patches make just one
quilt of the size on the sheet in which every inner edge completes its picture. They may match in other
outlines too, such as twelve patches in 2 by 6, so tell your visitors the size.

The program sews a random quilt, counts the ways that its patches can be placed and turned, and alters
edges until only one is left. It writes one SVG page, which fits A4 or Letter paper. The scrambled
patches are at the top, and the finished quilt is on a slip at the bottom, for the host to cut off.
For visitors who need help, it also makes a board to lay the patches on, and hints to read out.

## Running it

    stet build -o tmp/quilt
    tmp/quilt --out puzzle.svg
    tmp/quilt --patches 16 --seed 2027 > large.svg
    tmp/quilt --patches 16 --seed 2027 --no-answer --out handout.svg
    tmp/quilt --patches 16 --seed 2027 --board easy --out board.svg
    tmp/quilt --patches 16 --seed 2027 --hints
    tmp/quilt --seed 7 --replace tulip=star --out winter.svg

Open an SVG file in a browser to print it.

| Option | What it does |
|-|-|
| `-p`, `--patches N` | 9 (3 by 3, the default), 10 (2 by 5), 12 (3 by 4), 14 (2 by 7), 15 (3 by 5) or 16 (4 by 4) |
| `-m`, `--motifs N` | 4 to 6, where fewer is harder. The default is 4 for 9 or 10 patches, 5 for 12 or 14, and 6 for 15 or 16 |
| `-s`, `--seed N` | The puzzle's number, which is random by default. With the same patches and motifs, it makes the same page |
| `--no-answer` | Leaves off the slip with the finished quilt |
| `--board LEVEL` | Makes an `easy`, `medium` or `hard` board in place of the page. It needs `--seed` |
| `--hints` | Writes hints as plain text in place of the page. It needs `--seed`, and refuses `--board` and `--no-answer` |
| `--replace OLD=NEW` | Draws one motif in place of another, on the page, the board or the hints. It needs `--seed`, and can be given once |
| `-o`, `--out FILE` | Saves the output, replacing any file of that name, and doesn't print it |

Most puzzles take a blink. Sixteen patches with four motifs usually take about a second, and
sometimes ten. The exit code is 2 for a wrong option or a replacement that would spoil the puzzle, and 1
if the output can't be written.

## Boards and hints

Ask for them with the number, patches, motifs and any change that are printed under a handout's patches.
For "star for tulip", add `--replace tulip=star`.

Squares are named as the slip shows the quilt, with rows A to D and columns from 1. An empty square is
*sure* when it shares an edge with a laid patch, and just one loose patch, turned just one way, matches all
its laid neighbors. The *starters* are the fewest squares from which filling sure ones finishes the quilt.

- An easy board shows all the starters, a medium one the first in reading order, and a hard one none.
- Print the board and the patches on upright paper at actual size, or the patches won't fit the squares.
  The boards for 10 and 15 patches lie sideways on the page.
- The board for 14 comes in two parts, to cut out and tape together. Keep its instructions and key
  beside it.
- Hints give the starters, and then each square as it becomes sure. They face as the slip does. On a
  hard board a visitor may have the right quilt facing another way, so they begin by saying to turn it.

## Another motif

`--replace tulip=star` makes the same puzzle with stars where it had tulips. The motifs are heart, house,
tree, star, tulip and boat. The patches and the starters stay where they were. If the puzzle has no tulips,
nothing changes.

A motif that the puzzle doesn't have always works. With one that it has, halves that didn't match now do,
and that's usually refused: it would make a second quilt, two patches alike, a whole motif across a gap on
the cutting sheet, or an easy board that needs a guess. So to keep a motif spare, choose a puzzle with 4 or
5 motifs. Those with 15 or 16 patches have all six by default. Where it isn't refused, the page still gives
the count of motifs to ask for, and the hints may come in another order, as a square may be sure later.

A refusal names the spare motifs. If the puzzle has all six, it lists those that would work, or says that
none would.

## How sure it is

The proofs are about lists of patches and squares. Reading the options, drawing the SVG, writing the hints
and saving the file are only tested.

The slip and the boards show the quilt *on its side*, a quarter turn clockwise from *upright*. So a 3 by 4
quilt is 3 patches wide when it's upright, and 4 wide on the slip.

**Checked on every run,** before anything is drawn. If a puzzle failed this check, the program would stop
with no output.
- The patches make exactly one quilt of the size on the sheet, apart from turning the whole thing, and the
  answer is that quilt.
- No two patches are the same, however they're turned.
- There are as many motifs as were asked for, before any is replaced, and each is whole somewhere in the
  finished quilt.
- On the cutting sheet, no neighbors in the quilt are side by side or one above the other, and no motif is
  whole across a gap. At most a quarter of the patches, rounded up, need the same turn.
- No patch has the same place in reading order on the sheet as in the upright quilt. A few may be printed
  where the slip shows them.

With `--replace`, the new patches go through that check too, and have to have the same starters. If they
fail, the option is refused.

**Proved:**
- No puzzle skips that check, and it passes just the puzzles that keep those rules. Its search finds every
  way to lay the patches in the quilt's shape with all inner edges matched, once each, and nothing else.
- Laying the quilt on its side gives no second quilt.
- Laying the patches in their printed order never makes the upright quilt, however they're turned. With 9,
  12 or 16 patches, turning them where they lie on the sheet never makes the quilt either.
- The quilt can't be made, upright or on its side, without turning some patches differently from others.
- Boards and hints are worked out from the one quilt that the cut patches make, on its side.
- The program tells exactly which squares are sure. The one patch that matches there is the answer's,
  facing the answer's way, and the square stays sure while others are filled rightly.
- The quilt can be finished from the starters by filling only sure squares. It can't from any smaller set,
  in any order, and ties go to the set that's earliest in reading order.
- The order for the hints has every square once: the starters, and then each time the first that's sure.
  That's for the patches as they're printed, with or without `--replace`.
- The patches that are chosen for a board are its level's starters, and no others.
- Replacing a motif changes just its halves, top for top and bottom for bottom, and leaves none of them.
  Each patch keeps its place and facing on the sheet and in the answer. If the puzzle has no such motif,
  nothing changes.
- A new motif that the puzzle doesn't have is never refused, and leaves the starters on the same squares.
- A motif on the list of those that would work is never refused.

**Only tested:**
- That a puzzle is always found, and passes the check.
- The numbers in the summary. The count of quilts divides the proved list of layouts by the 2 or 4 ways
  that a quilt can face, and tests compare that with counting them one by one.
- That a number makes the same puzzle again. The compiler keeps clocks, files and outside randomness away
  from the page, and tests hold some numbers of every size and count of motifs to the patches that they
  print today.
- That the page shows those patches and their quilt. For every size and count of motifs,
  test/read_back.py reads them back from the SVG, and solves them with a search of its own.
- The ink. For every size, test/inspect_ink.py works out the shapes that the SVG paints. Each half fills
  its own triangle and meets its other half, no two halves are drawn alike, and nothing shows which way is
  up, labels a patch or covers one. It uses no browser, and refuses any SVG that test/ink.py can't read.
- That the printed hints and boards show what was worked out, with squares named and patches facing as on
  the slip, and that the cut patches fit a board's squares. For every size and count of motifs,
  test/read_boards.py finds the starters with a search of its own, compares the hints, and measures each
  level's board, its names and its key.
- That no hint contradicts a right quilt, however it faced, once it's turned as the hints say.
- That every page and board is 190 by 254 mm, with all its ink inside, and so fits upright A4 or Letter.
- That each part of the long board has the puzzle's number and level, and that its note says what else to
  keep. Those words are clear of the squares and lines, going by a generous width for each letter.
- That the page, boards and hints made with `--replace` agree, give the change and show nothing of the old
  motif, that a spare motif keeps the hints' order, and that a motif the puzzle already has is refused only
  where it would spoil it. test/read_replaced.py compares them with the usual ones for every size, and tries
  each pair of motifs in five puzzles with a search of its own.
- That a refusal prints its advice, and that the list of motifs that would work is complete and in order.
  test/read_replaced.py compares it with its own search, and runs each suggestion.
- That a file is saved whole or not at all.

Whether a heart looks like a heart was checked by eye. The scripts need Python 3.10 or later.
