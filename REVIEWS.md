# Reviews

The owner has since settled all six points below. NOTES.md has the rules that hold today.

## 2027-01-07, at 04d3efa: no bug found

### For the owner to decide
1. **Most puzzles with six motifs can't lose their tulips.** Six is the default for 15 and 16 patches.
   `-p 16 -s 2027 --replace tulip=star` is refused with exit code 2, and so are the other four choices.
   Of numbers 0 to 99 with 16 patches, just 15 take any motif in place of the tulip. The ticket lists no
   such refusal, but each one that I checked did save a rule. This is the open question in NOTES.md.
2. **Some are refused only because a motif would be whole across a gap on the cutting sheet,** such as
   `-m 6 -s 0 --replace heart=star`. It would still have one quilt, no twins and the same starters. Allowing
   these would let 84 more of 1,500 pairs through for 16 patches and six motifs, beside today's 44.
3. **When two motifs become one, a hint can come before its square is sure.** With
   `-m 6 -s 0 --hints --replace house=star`, "Then A3" comes while there's more than one way to fill A3.
   The hint is still true. It happened in 242 of the 706 such replacements that went through, since the
   ticket keeps the hints' order.
4. **On a hard board, the hints can contradict a visitor who's right.** The hints face as the slip does, and
   the board lets the quilt face two or four ways. README.md says so, but the printed hints don't.

Other outlines, and patches printed where the slip shows them, are as the owner has already settled.

### What I tried
- 23,800 pages, of every size and count of motifs, read back and solved with a separate search. Each had one
  quilt, which was the slip's, no twins and a scrambled sheet. None failed. The slowest,
  `-p 16 -m 4 -s 71`, takes 11 seconds.
- 16,823 replacements by a motif that the puzzle already has. Each was refused just when it broke a rule,
  and otherwise kept its hints. The slowest took 10 seconds.
- The project's checks of boards, hints and replacements, on 33 puzzles that its tests don't use.
- Two pages and four boards, by eye in Chromium. Nothing was printed on paper.
- Odd seeds and replacements, and repeated and clashing options. With no seed, `--hints --replace tulip=star`
  names `--hints` and `--seed` but not `--replace`. Adding the seed mends both, so I don't count it.
- Saving through a link, to a pipe, to a folder and from six runs at once, and printing to a full device.

## 2027-01-07, at d855529: no bug found

A second look, where the review above didn't go. Its four points for the owner are still open.

### For the owner to decide
1. **Cutting out the 2 by 7 board cuts away its instructions, its level and its key.** With
   `-p 14 -s 7 --board easy`, only the squares, their names and the puzzle's number are inside the dashed
   lines. Nothing tells the host to keep the rest, so a visitor may never see how to finish without guessing.
2. **A sideways board shrinks to 77% if the host forgets to choose landscape.** Chromium doesn't turn the
   paper by itself for `-p 15 -s 7 --board easy`, or for 10 patches. On upright Letter paper the board looks
   complete, but the patches don't fit it. The board and README.md both say to choose landscape.

### What I tried
- Printing to PDF from Chromium: the page and the three boards, for every size, on A4 and on Letter, facing
  as they ask. All 48 took one sheet, at actual size. Nothing was printed on paper.
- Those pages with the longest number and a replacement, measured in three fonts, though not in Georgia. No
  words ran off the page, over a patch or other words, or across a part's dashed line. One page in gray,
  by eye: the halves can still be told apart.
- 1,200 easy boards of every size, some with a replacement, played from the board and the handout alone, by
  filling sure squares in a random order. Each was finished, and agreed with the slip and the hints.
- 609 numbers of every size and count of motifs, against the first finished version, ebef8d2. Each had the
  same patches, places, size and answer. And 40 pages with a picked number were made again from their labels.
- The slowest work: hints for 3,120 puzzles of 14 to 16 patches with four motifs, and the 130 replacements
  among them that leave three motifs and keep the starters, so that their quilts have to be counted. All 130
  were refused, within 11 seconds and about 100 MB. The slowest puzzle, `-p 16 -m 4 -s 737132`, took 14 seconds.
- A save that's cut short by a limit on file size, an interrupt, and a refusal. Each left the old file as it
  was. Also long and odd file names, dangling and looping links, a private file, `/dev/stdout` while
  appending, closed streams, and shortened or misspelled options.
