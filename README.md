# Quilt Squares That Match

Makes an edge-matching puzzle to print, cut out and hand around. Each edge of each square patch has
the top or the bottom of a heart, house, tree, star, tulip or boat, and the patches make just one
quilt in which every inner edge completes its picture.

The program sews a random quilt, counts the ways that its patches can be placed and turned, and alters
edges until only one is left. It writes one SVG page, which fits A4 or Letter paper. The scrambled
patches are at the top, and the finished quilt is on a slip at the bottom, for the host to cut off.

## Running it

    stet build -o tmp/quilt
    tmp/quilt --out puzzle.svg
    tmp/quilt --patches 16 --seed 2027 > large.svg
    tmp/quilt --patches 16 --seed 2027 --no-answer --out handout.svg

Open the file in a browser to print it.

| Option | What it does |
|-|-|
| `-p`, `--patches N` | 9 (3 by 3, the default), 10 (2 by 5), 12 (3 by 4), 14 (2 by 7), 15 (3 by 5) or 16 (4 by 4) |
| `-m`, `--motifs N` | 4 to 6, where fewer is harder. The default is 4 for 9 or 10 patches, 5 for 12 or 14, and 6 for 15 or 16 |
| `-s`, `--seed N` | The puzzle's number, which is random by default. With the same patches and motifs, it makes the same page |
| `--no-answer` | Leaves off the slip with the finished quilt |
| `-o`, `--out FILE` | Saves the page, replacing any file of that name, and doesn't print it |

Most puzzles take a blink. Sixteen patches with four motifs take from one to several seconds.
The exit code is 2 for a wrong option, and 1 if the page can't be written.

## How sure it is

**Proved:** the search finds every way to lay the patches in the quilt's shape with all inner edges
matched, and nothing else. The tests for "the same quilt, turned" and "the same patch, turned" are exact.

**Checked on every run,** by a check that's proved to come before any page is drawn:
- The patches make exactly one quilt of that shape, apart from turning the whole thing, and the answer
  is that quilt. This uses the proved search, on the patches as they're printed.
- No two patches are the same under rotation.
- The sheet is scrambled: no patch keeps its place in the order, no neighbors in the quilt are printed
  side by side, no motif is whole across a gap, and no turn suits more than a quarter of the patches,
  rounded up. It's proved that this rules out a sheet that's already solved. The rest of what this
  check looks for is only tested.

**Only tested:** that a puzzle is always found, the count of quilts in the summary, that a seed repeats,
and the drawing. For every size and number of motifs, test/read_back.py reads the patches and the answer
back from the SVG, and solves them with a search of its own. The artwork was checked by eye.
