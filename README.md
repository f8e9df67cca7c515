# Quilt Squares That Match

This program makes an edge-matching puzzle to print, cut out and hand around at a fair. Each edge of each
square patch has the top or the bottom of a motif: a heart, house, tree, star, tulip or boat. The patches make
just one quilt of the size on the sheet in which every inner edge completes its picture. They may match in
other outlines too, such as twelve patches in 2 by 6, so tell your visitors the size.

## From a puzzle to its handout, board and hints

Build the program with `stet build -o tmp/quilt`, and then run these four commands.

    $ tmp/quilt --seed 7 --out puzzle.svg
    Puzzle no. 7 has 9 patches and 4 motifs. They made 3 quilts at first, and one after 1 alteration.
    $ tmp/quilt --seed 7 --no-answer --out handout.svg
    Puzzle no. 7 has 9 patches and 4 motifs. They made 3 quilts at first, and one after 1 alteration.
    $ tmp/quilt --seed 7 --board easy --out board.svg
    Puzzle no. 7 has 9 patches and 4 motifs. They made 3 quilts at first, and one after 1 alteration.
    $ tmp/quilt --seed 7 --hints
    Hints for puzzle no. 7 (9 patches, 4 motifs). Edges go clockwise from the top.
    A right quilt may face another way. First turn it until one of its patches faces as below.
    Start A1: house bottom, boat top, tree bottom, tulip bottom
    Start A3: boat bottom, house bottom, house bottom, tulip bottom
    Start C3: boat bottom, tulip bottom, boat top, boat top
    Then A2: house top, tulip top, tree bottom, boat bottom
    Then B3: house top, house bottom, boat top, tree bottom
    Then B2: tree top, tree top, tulip top, house bottom
    Then B1: tree top, house top, tulip top, tree bottom
    Then C2: tulip bottom, boat bottom, boat bottom, house top
    Then C1: tulip bottom, house bottom, tulip bottom, tree top
    Puzzle no. 7 has 9 patches and 4 motifs. They made 3 quilts at first, and one after 1 alteration.

The first makes your own page. It has the scrambled patches on a *cutting sheet* at the top, and the finished
quilt on a *slip* at the bottom, for you to cut off. The second makes the same page without the slip, to hand
out. For visitors who need help, the third makes a board to lay the patches on, and the fourth gives hints to
read out. Each ends with a summary on standard error: the program sews a random quilt, counts the quilts that
its patches make, and alters edges until only one is left.

Open each SVG file in a browser, and print it on upright A4 or Letter paper at actual size, or the patches
won't fit the board. To get a handout's board or hints later, ask for the number, patches, motifs and any
change that are printed under its patches. For "star for tulip", add `--replace tulip=star`.

## Options

| Option | What it does |
|-|-|
| `-p`, `--patches N` | Makes 9 patches (3 by 3, the default), 10 (2 by 5), 12 (3 by 4), 14 (2 by 7), 15 (3 by 5) or 16 (4 by 4). |
| `-m`, `--motifs N` | Uses 4 to 6 motifs, where fewer is harder. The default is 4 for 9 or 10 patches, 5 for 12 or 14, and 6 for 15 or 16. |
| `-s`, `--seed N` | Gives the puzzle's number, which is random by default. With the same patches and motifs, it makes the same page. |
| `--no-answer` | Leaves off the slip. |
| `--board LEVEL` | Makes an `easy`, `medium` or `hard` board in place of the page. It needs `--seed`. |
| `--hints` | Writes hints in place of the page. It needs `--seed`, and refuses `--board` and `--no-answer`. |
| `--replace OLD=NEW` | Draws one motif in place of another, on the page, the board or the hints. It needs `--seed`, and can be given once. |
| `-o`, `--out FILE` | Saves the output, replacing any file of that name, and doesn't print it. |

Most puzzles take a blink. Sixteen patches with four motifs usually take about a second, and sometimes ten.
The exit code is 2 for a wrong option or a replacement that would spoil the puzzle, and 1 if the output can't
be written.

## Boards and hints

Squares are named as the slip shows the quilt, with rows A to D from the top and columns from 1 at the left.
An empty square is *sure* when it shares an edge with a laid patch, and just one loose patch, turned just one
way, matches all its laid neighbors. The *starters* are the fewest squares that, laid as on the slip, let the
quilt be finished by filling only sure squares. Among equally small sets, they're the one whose first square
is earliest in reading order, then its second, and so on.

An easy board shows all the starters, a medium one the first in reading order, and a hard one none. The hints
give the starters, and then each time the first square in reading order that's sure. The boards for 10 and 15
patches lie sideways on the page. The board for 14 comes in two parts, with a note that says to cut them out,
tape them together, and keep the instructions and key beside them.

## Another motif

`--replace tulip=star` makes the same puzzle with stars where it had tulips, top for top and bottom for
bottom. Each patch keeps its size, place and facing, and the starters stay where they were. If the puzzle has
no tulips, nothing changes.

A *spare* motif, which the puzzle doesn't have, always works and keeps the hints in their order. To have one
spare, choose a puzzle with 4 or 5 motifs. With a motif that the puzzle already has, halves that didn't match
now do, and that's usually refused: it would make a second quilt, two patches alike, a whole motif across a
gap on the cutting sheet, or an easy board that needs a guess. The refusal names the spare motifs. If there
are none, it lists those that would work, or says that none would. Where it isn't refused, the page still
gives the count of motifs to ask for, though one fewer is drawn, and the hints may come in another order.

## How sure it is

The proofs are about lists of patches and squares, and not about what's printed. Below, a quilt *on its side*
lies as on the slip and the boards, a quarter turn clockwise from *upright*. A 3 by 4 quilt is 3 patches wide
when it's upright.

**Checked on every run.** Before anything is drawn, a final check makes sure of these rules. If a puzzle
failed it, the program would stop with no output. With `--replace`, the new patches go through it too and have
to have the same starters, or the option is refused.
- The patches make exactly one quilt of the size on the sheet, apart from turning the whole thing, and the
  answer is that quilt. No two patches are the same, however they're turned.
- There are as many motifs as were asked for, before any is replaced, and each is whole somewhere in the quilt.
- On the cutting sheet, no neighbors in the quilt are side by side or one above the other, no motif is whole
  across a gap, and at most a quarter of the patches, rounded up, need the same turn. No patch has the same
  place in reading order as in the upright quilt, though a few may be printed where the slip shows them.

**Proved.**
- No puzzle skips that check, and it passes just the puzzles that keep those rules. Its search finds every
  way to lay the patches in the quilt's shape with all inner edges matched, once each, and nothing else.
- A visitor finds no second quilt on its side, and can't make the quilt either way without turning some
  patches differently from others. The printed order never makes the upright quilt, however the patches are
  turned. With 9, 12 or 16 patches, turning them where they lie on the sheet never makes the quilt.
- Boards and hints are worked out from that one quilt, with or without `--replace`. The sure squares, the
  starters, the patches chosen for each level and the order of the hints are as described above, with one hint
  for each square. A sure square takes the answer's patch, facing the answer's way, and stays sure while
  others are filled rightly.
- Replacing a motif changes just its halves and leaves none of them, and each patch keeps its place and
  facing. Nothing changes if the puzzle has no such motif. A spare motif is never refused and keeps the
  starters, and a motif on the list of those that would work is never refused.

**Only tested.** Everything else is only tested, including the following. The scripts in test/ read the
program's output back for every size, and solve it with searches of their own. They use no browser, and
whether a heart looks like a heart was checked by eye.
- A puzzle is always found and passes the check, a number makes the same puzzle again, and the summary's
  counts are right.
- The options are read rightly, and a file is saved whole or not at all.
- Pages, boards and hints show what was worked out, and agree with each other. No hint contradicts a right
  quilt, once it's turned as the hints say.
- Each half meets its other half, no two halves are drawn alike, and nothing labels a patch, covers it or
  shows which way is up. Every page fits the paper, the cut patches fit a board's squares, and each part of
  the board for 14 gives its number and level, clear of the squares and lines.
- With `--replace`, the output gives the change and shows nothing of the old motif, and a spare motif keeps
  the hints' order. A motif is refused only where it would spoil the puzzle, and the advice is complete and
  in order.

## Working on it

Start at src/main.stet, which reads the options, and at `make` in src/maker.stet, which makes a puzzle. The
final check is in src/puzzles.stet, and NOTES.md has the rules that a change has to keep. Run
`stet prove --thorough` for the proofs and `stet test --thorough --scripts` for the tests. The scripts need
Python 3.10 or later, and what they share is in test/helpers/.
