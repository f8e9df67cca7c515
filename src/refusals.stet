// Words the refusal of a replacement that would spoil the puzzle.
import ./editions { Edition }
import ./patches { Motif, Replacement, motifs_of }
import ./puzzles { Puzzle }
import ./recipes { Recipe }

// Says why it's refused and what to try instead. The first line begins and ends as cli's own
// refusals do.
pub fn message(recipe: Recipe, original: Puzzle, replacement: Replacement) -> Text uses nothing {
  Replacement { old_motif, new_motif } = replacement
  reason = "--replace {replacement} would spoil this puzzle, which already has the {new_motif}"

  // A spare motif is never refused, so those can be offered without trying them.
  used = motifs_of(original.sheet.patches)
  spare = Motif.all.filter(motif => not used.has(motif))
  if not spare.is_empty() {
    return "quilt: {reason}. Try {names(spare, " or ")} (see --help)"
  }

  // With none to spare, each has to be tried. There may be several or none, so this advice has a
  // line of its own.
  working = motifs_that_work(recipe, original, old_motif)
  advice = if working.is_empty() {
    "none. Choose a puzzle with 4 or 5 motifs"
  } else {
    names(working, ", ")
  }

  "quilt: {reason} (see --help)\nMotifs that would work: {advice}."
}

fn names(motifs: [Motif], separator: Str) -> Text {
  motifs.map(motif => motif.name).join(separator)
}

// Returns the motifs that can be drawn in place of this one, in their usual order.
fn motifs_that_work(recipe: Recipe, original: Puzzle, old_motif: Motif) -> List<Motif> {
  // A motif that's suggested is never refused.
  claim every new_motif in result {
    new_motif != old_motif
      and Edition.replacing(recipe, original, Replacement { old_motif, new_motif }) is not none
  }

  Motif.all.filter(new_motif => {
    new_motif != old_motif
      and Edition.replacing(recipe, original, Replacement { old_motif, new_motif }) is not none
  })
}
