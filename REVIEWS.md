# Reviews

## 2027-01-07, at 04d3efa: no bug found

### For the owner to decide
1. **Most puzzles with six motifs can't lose their tulips.** Six is the default for 15 and 16 patches.
   `-p 16 -s 2027 --replace tulip=star` is refused with exit code 2, and so are the other four choices.
   Of numbers 0 to 99 with 16 patches, just 15 take any motif in place of the tulip. The ticket lists no
   such refusal, but each one that I checked did save a rule. This is the open question in NOTES.md.
2. **Some are refused only because a motif would be whole across a gap on the cutting sheet,** such as
   `-m 6 -s 0 --replace heart=star`. It would still have one quilt, no twins and the same starters. Allowing
   these would let 84 more of 1,500 pairs through for 16 patches and six motifs, beside today's 44.
3. **When two motifs become one, a hint can come before its square is sure.** With
   `-m 6 -s 0 --hints --replace house=star`, "Then A3" comes while there's more than one way to fill A3.
   The hint is still true. It happened in 242 of the 706 such replacements that went through, since the
   ticket keeps the hints' order.
4. **On a hard board, the hints can contradict a visitor who's right.** The hints face as the slip does, and
   the board lets the quilt face two or four ways. README.md says so, but the printed hints don't.

Other outlines, and patches printed where the slip shows them, are as the owner has already settled.

### What I tried
- 23,800 pages, of every size and count of motifs, read back and solved with a separate search. Each had one
  quilt, which was the slip's, no twins and a scrambled sheet. None failed. The slowest,
  `-p 16 -m 4 -s 71`, takes 11 seconds.
- 16,823 replacements by a motif that the puzzle already has. Each was refused just when it broke a rule,
  and otherwise kept its hints. The slowest took 10 seconds.
- The project's checks of boards, hints and replacements, on 33 puzzles that its tests don't use.
- Two pages and four boards, by eye in Chromium. Nothing was printed on paper.
- Odd seeds and replacements, and repeated and clashing options. With no seed, `--hints --replace tulip=star`
  names `--hints` and `--seed` but not `--replace`. Adding the seed mends both, so I don't count it.
- Saving through a link, to a pipe, to a folder and from six runs at once, and printing to a full device.
