// The rules that every puzzle keeps, and the final check of them. Only patches that pass it can
// become a Puzzle, and a page can only be made from a Puzzle.
import ./cutting { Sheet }
import ./layouts { Layout, Shape, is_a_turning, is_ever_whole, is_finished }
import ./patches { Motif, Side, are_all_different, has_motif, motifs_of }
import ./solver

pub type Puzzle { pub readonly shape: Shape, pub readonly sheet: Sheet }
  // The printed patches make a quilt, and the answer is that quilt.
  claim @sheet.patches.size == @shape.cells()
  claim is_finished(@shape.columns, @sheet.patches, @sheet.answer)

  // They make no other of this shape.
  claim every layout: Layout {
    if is_finished(@shape.columns, @sheet.patches, layout) {
      is_a_turning(@shape, @sheet.answer, layout)
    }
  }

  // No two of them are the same, however they're turned.
  claim every a, first in @sheet.patches {
    every b, second in @sheet.patches {
      every turns in 0..4 { a == b or first.turned(turns) != second }
    }
  }

  // Every motif that's on a patch is whole somewhere in the quilt.
  claim every patch in @sheet.patches {
    every side: Side {
      is_ever_whole(@shape.columns, @sheet.patches, @sheet.answer, patch.edge(side).motif)
    }
  }

  // The sheet gives nothing away, by the order of its patches or by the way that they face.
  claim cutting.is_out_of_order(@sheet.answer)
  claim cutting.keeps_neighbors_apart(@shape, @sheet.answer)
  claim cutting.has_no_match(cutting.columns(@sheet.patches.size), @sheet.patches)
  claim cutting.faces_every_way(@sheet.answer)

pub spec fn keeps_the_rules(shape: Shape, sheet: Sheet) -> Bool {
  is_finished(shape.columns, sheet.patches, sheet.answer)
    and (every layout: Layout {
      if is_finished(shape.columns, sheet.patches, layout) {
        is_a_turning(shape, sheet.answer, layout)
      }
    })
    and are_all_different(sheet.patches)
    and cutting.hides_answer(shape, sheet)
    and every motif: Motif {
      if has_motif(sheet.patches, motif) {
        is_ever_whole(shape.columns, sheet.patches, sheet.answer, motif)
      }
    }
}

// Returns none unless the sheet keeps every rule.
pub fn Puzzle.of(shape: Shape, take sheet: Sheet) -> Puzzle? {
  require sheet.patches.size == shape.cells()

  spec given = old sheet
  claim if result is some(puzzle) { puzzle.shape == shape and puzzle.sheet == given }
  claim if keeps_the_rules(shape, given) { result is not none }

  found = solver.solve(shape, sheet.patches)
  if not found.has(sheet.answer) { return none }
  if not found.all(layout => layouts.is_same_quilt(shape, sheet.answer, layout)) { return none }
  if not are_all_different(sheet.patches) or not cutting.hides_answer(shape, sheet) { return none }
  for motif in motifs_of(sheet.patches) {
    if not layouts.is_on_a_seam(shape.columns, sheet.patches, sheet.answer, motif) { return none }
  }

  Puzzle { shape, sheet }
}

// The same, for a new puzzle, which also has to have as many motifs as were asked for.
pub fn check_new(shape: Shape, motif_count: Int, take sheet: Sheet) -> Puzzle? {
  require sheet.patches.size == shape.cells()

  spec given = old sheet
  spec has_the_count = Motif.all.count(motif => has_motif(given.patches, motif)) == motif_count
  claim if result is some(puzzle) {
    puzzle.shape == shape and puzzle.sheet == given and has_the_count
  }

  claim if keeps_the_rules(shape, given) and has_the_count { result is not none }

  if motifs_of(sheet.patches).size != motif_count { return none }
  Puzzle.of(shape, sheet)
}
