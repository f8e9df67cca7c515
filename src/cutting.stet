// Scrambles a quilt's patches for the cutting sheet.
import random { Rng }
import ./layouts { Layout, Length, Placement, Shape, are_whole, touch }
import ./patches { Patch }

pub data Sheet {
  patches: List<Patch>,  // in the order that they're printed, and facing as they're printed
  answer: Layout,        // where each of those goes in the finished quilt
}

// How many patches are printed in a row.
pub fn columns(count: Size) -> Length {
  if count <= 9 { 3 } else { 4 }
}

// `sewn` has the patch in each cell of the upright quilt, facing as it does there.
pub fn scramble(shape: Shape, sewn: [Patch], edit rng: Rng) -> Sheet {
  require sewn.size == shape.cells()

  // With fewer patches, there may be no way to keep all neighbors apart.
  require sewn.size >= 9

  loop {
    sheet = deal(sewn, edit rng)
    if hides_answer(shape, sheet) { return sheet }
  }
}

fn deal(sewn: [Patch], edit rng: Rng) -> Sheet {
  first_turn = rng.below(4)
  var places = List.filled_by(sewn.size, place => place)
  var answer = List<Placement>()
  rng.shuffle(edit places)
  for at, place in places {
    answer.push(Placement { patch: place, turns: (first_turn + at) % 4 })
  }

  rng.shuffle(edit answer)

  var patches = copy sewn
  for cell, placement in answer {
    patches[placement.patch] = sewn[cell].turned((4 - placement.turns) % 4)
  }

  Sheet { patches, answer }
}

// No patch has the same place in reading order on the sheet as in the upright quilt.
pub spec fn is_out_of_order(answer: [Placement]) -> Bool {
  every cell, placement in answer { placement.patch != cell }
}

// Patches that touch in the quilt aren't printed side by side, or one above the other.
pub spec fn keeps_neighbors_apart(shape: Shape, answer: [Placement]) -> Bool {
  every a in 0..answer.size, b in 0..answer.size {
    if touch(shape.columns, a, b) {
      not touch(columns(answer.size), answer[a].patch, answer[b].patch)
    }
  }
}

// No two halves that face each other across a gap make a motif.
pub spec fn has_no_match(width: Length, printed: [Patch]) -> Bool {
  (every right in 1..printed.size {
    if right % width > 0 { not are_whole(printed[right - 1].east, printed[right].west) }
  })
    and (every below in width..printed.size {
      not are_whole(printed[below - width].south, printed[below].north)
    })
}

// No one turn suits more than a quarter of the patches, rounded up.
pub spec fn faces_every_way(answer: [Placement]) -> Bool {
  every turns in 0..4 {
    4 * answer.count(placement => placement.turns == turns) < answer.size + 4
  }
}

pub fn hides_answer(shape: Shape, sheet: Sheet) -> Bool {
  claim result
    == (is_out_of_order(sheet.answer)
      and keeps_neighbors_apart(shape, sheet.answer)
      and has_no_match(columns(sheet.patches.size), sheet.patches)
      and faces_every_way(sheet.answer))

  moves_every_patch(sheet.answer)
    and parts_all_neighbors(shape, sheet.answer)
    and shows_no_whole_motif(sheet.patches)
    and favors_no_turn(sheet.answer)
}

fn moves_every_patch(answer: [Placement]) -> Bool {
  claim result == is_out_of_order(answer)

  for cell, placement in answer {
    if placement.patch == cell { return false }
  }

  true
}

fn parts_all_neighbors(shape: Shape, answer: [Placement]) -> Bool {
  claim result == keeps_neighbors_apart(shape, answer)

  for a, first in answer {
    for b, second in answer {
      if are_neighbors(shape.columns, a, b)
          and are_neighbors(columns(answer.size), first.patch, second.patch) {
        return false
      }
    }
  }

  true
}

fn are_neighbors(width: Length, a: Size, b: Size) -> Bool {
  claim result == touch(width, a, b)

  (a / width - b / width).abs() + (a % width - b % width).abs() == 1
}

// Even a match that isn't in the answer would look like a hint.
fn shows_no_whole_motif(patches: [Patch]) -> Bool {
  claim result == has_no_match(columns(patches.size), patches)

  width = columns(patches.size)
  for place, patch in patches {
    if place % width > 0 and patches[place - 1].east.partner() == patch.west { return false }
    if place >= width and patches[place - width].south.partner() == patch.north { return false }
  }

  true
}

fn favors_no_turn(answer: [Placement]) -> Bool {
  claim result == faces_every_way(answer)

  for turns in 0..4 {
    if answer.count(placement => placement.turns == turns) > answer.size.ceil_div(4) {
      return false
    }
  }

  true
}
