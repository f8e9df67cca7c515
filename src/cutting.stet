// Scrambles a quilt's patches for the cutting sheet.
import random { Rng }
import ./patches { Patch }
import ./quilts { Layout, Length, Placement, Shape }

pub data Sheet {
  patches: List<Patch>,  // in the order that they're printed, and facing as they're printed
  answer: Layout,        // where each of those goes in the finished quilt
}

// How many patches are printed in a row.
pub fn columns(count: Size) -> Length {
  if count <= 9 { 3 } else { 4 }
}

pub fn scramble(shape: Shape, quilt: [Patch], edit rng: Rng) -> Sheet {
  require quilt.size == shape.cells()

  // With fewer patches, there may be no way to keep all neighbors apart.
  require quilt.size >= 9

  loop {
    sheet = deal(quilt, edit rng)
    if hides_answer(shape, sheet) { return sheet }
  }
}

fn deal(quilt: [Patch], edit rng: Rng) -> Sheet {
  first_turn = rng.below(4)
  var places = List.filled_by(quilt.size, place => place)
  var answer = List<Placement>()
  rng.shuffle(edit places)
  for at, place in places {
    answer.push(Placement { patch: place, turns: (first_turn + at) % 4 })
  }

  rng.shuffle(edit answer)

  var patches = copy quilt
  for cell, placement in answer {
    patches[placement.patch] = quilt[cell].turned((4 - placement.turns) % 4)
  }

  Sheet { patches, answer }
}

pub fn hides_answer(shape: Shape, sheet: Sheet) -> Bool {
  moves_every_patch(sheet.answer)
    and parts_all_neighbors(shape, sheet.answer)
    and shows_no_whole_motif(sheet.patches)
    and favors_no_turn(sheet.answer)
}

fn moves_every_patch(answer: [Placement]) -> Bool {
  for cell, placement in answer {
    if placement.patch == cell { return false }
  }

  true
}

// Whether patches that touch in the quilt are never printed side by side.
fn parts_all_neighbors(shape: Shape, answer: [Placement]) -> Bool {
  for a, first in answer {
    for b, second in answer {
      if are_neighbors(shape.columns, a, b)
          and are_neighbors(columns(answer.size), first.patch, second.patch) {
        return false
      }
    }
  }

  true
}

fn are_neighbors(width: Length, a: Size, b: Size) -> Bool {
  (a / width - b / width).abs() + (a % width - b % width).abs() == 1
}

// Even a match that isn't in the answer would look like a hint.
fn shows_no_whole_motif(patches: [Patch]) -> Bool {
  width = columns(patches.size)
  for place, patch in patches {
    if place % width > 0 and patches[place - 1].east.partner() == patch.west { return false }
    if place >= width and patches[place - width].south.partner() == patch.north { return false }
  }

  true
}

// Whether at most a quarter of the patches, rounded up, need the same turn.
fn favors_no_turn(answer: [Placement]) -> Bool {
  for turns in 0..4 {
    if answer.count(placement => placement.turns == turns) > answer.size.ceil_div(4) {
      return false
    }
  }

  true
}
