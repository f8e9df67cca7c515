import ./maker
import ./patches { Motif }
import ./recipes { Recipe }
import ./samples { patch_list }

fn replaced(recipe: Recipe, old_motif: Motif, new_motif: Motif) -> Edition? {
  Edition.replacing(recipe, maker.make(recipe).puzzle, Replacement { old_motif, new_motif })
}

// It has no heart and no star.
const seven = Recipe { size: :nine, motifs: 4, seed: 7 }

test "each patch keeps its place and facing, with top for top and bottom for bottom" {
  edition = replaced(seven, :tulip, :star) else panic("it has no star")
  expect edition.puzzle.sheet.patches == patch_list("bCCD bFcd cBbF dFFf dCdb cfBD DcCB fbbd ffBd")
  expect edition.puzzle.sheet.answer == edition.original.sheet.answer
}

test "replacing a motif that the puzzle doesn't have changes nothing" {
  expect replaced(seven, :heart, each(Motif.star, Motif.boat))
    == Edition.plain(seven, maker.make(seven).puzzle)
}

test "a motif that the puzzle doesn't have can replace any that it has" (
  seed: u16,
  has_five: Bool,
) {
  recipe = Recipe { size: :nine, motifs: if has_five { 5 } else { 4 }, seed }
  original = maker.make(recipe).puzzle
  used = Motif.all.filter(motif => has_motif(original.sheet.patches, motif))
  for old_motif in used {
    for new_motif in Motif.all.filter(motif => not used.has(motif)) {
      edition = Edition.replacing(recipe, original, Replacement { old_motif, new_motif })
        else panic("refused")
      expect not has_motif(edition.puzzle.sheet.patches, old_motif)
      back = Replacement { old_motif: new_motif, new_motif: old_motif }
      expect replacing.redraw(edition.puzzle, back) == original
    }
  }
}

fn with_all_six(seed: u64) -> Recipe { Recipe { size: :nine, motifs: 6, seed } }

test "two motifs can become one where that spoils nothing" {
  edition = replaced(with_all_six(0), :tulip, :star) else panic("it spoils nothing")
  expect Motif.all.filter(motif => not has_motif(edition.puzzle.sheet.patches, motif)) == [:tulip]
}

test "but not if there would be a second quilt" {
  expect replaced(with_all_six(2), :tulip, :star) is none
}

test "nor if two patches would be the same" {
  expect replaced(with_all_six(7), :heart, :star) is none
}

test "nor if a motif would be whole across a gap on the cutting sheet" {
  expect replaced(with_all_six(0), :heart, :tree) is none
}

test "nor if the starters would no longer finish the one quilt" {
  (recipe, replacement) = (with_all_six(0), Replacement { old_motif: :boat, new_motif: :house })
  original = maker.make(recipe).puzzle
  expect replacing.redraw(original, replacement) is not none
  expect Edition.replacing(recipe, original, replacement) is none
}

test "the label gives the change, after the counts to ask for" {
  expect replaced(seven, :tulip, :star)?.label() == "7 (9 patches, 4 motifs, star for tulip)"
  expect replaced(seven, :heart, :star)?.label() == "7 (9 patches, 4 motifs)"
  expect replaced(with_all_six(0), :tulip, :star)?.label()
    == "0 (9 patches, 6 motifs, star for tulip)"
}
