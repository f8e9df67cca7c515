// Finds the fewest squares that a visitor has to be given, to finish the quilt without a guess.
import ./squares { Quilt, Square }

// Returns them in reading order. Among equally small sets, it's the one whose first square comes
// earliest, then its second, and so on.
pub fn find(quilt: Quilt) -> List<Square> {
  for count in 0..=quilt.patches.size {
    if first_that_finishes(quilt, [], count) is some(found) { return found }
  }

  panic("a quilt with every square laid is finished")
}

// Tries each way to add later squares to `chosen` until there are `count`, earliest first. A quilt
// has at most 16 squares, so there are at most 65,536 sets to try in all.
fn first_that_finishes(quilt: Quilt, chosen: [Square], count: Size) -> List<Square>? {
  if chosen.size == count {
    return if fill(quilt, chosen).size == quilt.patches.size { copy chosen } else { none }
  }

  next = if chosen.last() is some(last) { last + 1 } else { 0 }
  for square in next..quilt.patches.size {
    if first_that_finishes(quilt, chosen + [square], count) is some(found) { return found }
  }

  none
}

// Returns the given squares, and then each time the first that's sure, until none is.
pub fn fill(quilt: Quilt, given: [Square]) -> List<Square> {
  var laid = copy given
  while first_sure(quilt, laid) is some(square) { laid.push(square) }
  laid
}

fn first_sure(quilt: Quilt, laid: [Square]) -> Square? {
  for square in 0..quilt.patches.size {
    if quilt.is_sure(laid, square) { return square }
  }

  none
}
