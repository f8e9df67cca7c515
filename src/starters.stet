// Finds the fewest squares that a visitor has to be given, to finish the quilt without a guess.
import ./patches { Replacement, has_motif }
import ./slip_quilts { SlipQuilt, Square }
import ./squares { are_on, needs_no_guess }

// Whether a visitor who's given some squares can go on to lay the others, in this order, without a
// guess.
pub spec fn follows_from(quilt: SlipQuilt, given: [Square], order: [Square]) -> Bool {
  given.is_prefix_of(order)
    and every at in given.size..order.size { needs_no_guess(quilt, order[..at], order[at]) }
}

pub spec fn covers(quilt: SlipQuilt, laid: [Square]) -> Bool {
  every square in 0..quilt.patches.size { laid.has(square) }
}

// Whether the quilt can be finished from these squares, by filling sure ones in some order.
pub spec fn can_finish(quilt: SlipQuilt, given: [Square]) -> Bool {
  any order: List<Square> { follows_from(quilt, given, order) and covers(quilt, order) }
}

// Whether these are some of the quilt's squares, each listed once, in reading order.
pub spec fn is_a_set(quilt: SlipQuilt, given: [Square]) -> Bool {
  are_on(quilt, given) and every b in 0..given.size, a in 0..b { given[a] < given[b] }
}

// Where two lists first differ, the first has the earlier square.
pub spec fn comes_first(first: [Square], second: [Square]) -> Bool {
  every at in 0..min(first.size, second.size) {
    if first[..at] == second[..at] { first[at] <= second[at] }
  }
}

// The starters are the fewest squares that the quilt can be finished from. Among equally small
// sets, they're the one whose first square comes earliest, then its second, and so on.
pub spec fn are_the_starters(quilt: SlipQuilt, given: [Square]) -> Bool {
  is_a_set(quilt, given) and can_finish(quilt, given) and every other: List<Square> {
    if is_a_set(quilt, other) and can_finish(quilt, other) {
      given.size < other.size or (given.size == other.size and comes_first(given, other))
    }
  }
}

pub fn find(quilt: SlipQuilt) -> List<Square> {
  claim are_the_starters(quilt, result)

  for count in 0..=quilt.patches.size {
    invariant every other: List<Square> {
      if is_a_set(quilt, other) and can_finish(quilt, other) { other.size >= count }
    }

    if first_that_finishes(quilt, [], count) is some(found) { return found }
  }

  panic("a quilt with every square laid is finished")
}

// Tries each way to add later squares to `chosen` until there are `count`, earliest first. A quilt
// has at most 16 squares, so there are at most 65,536 sets to try in all.
fn first_that_finishes(quilt: SlipQuilt, chosen: [Square], count: Size) -> List<Square>? {
  proved require is_a_set(quilt, chosen) and chosen.size <= count
  claim if result is some(found) { is_a_finishing_set(quilt, chosen, count, found) }
  claim every other: List<Square> {
    if is_a_finishing_set(quilt, chosen, count, other) {
      result is some(found) and comes_first(found, other)
    }
  }

  if chosen.size == count {
    return if is_enough(quilt, chosen) { copy chosen } else { none }
  }

  next = if chosen.last() is some(last) { last + 1 } else { 0 }
  for square in next..quilt.patches.size {
    invariant every other: List<Square> {
      if is_a_finishing_set(quilt, chosen, count, other) { other[chosen.size] >= square }
    }

    if first_that_finishes(quilt, chosen + [square], count) is some(found) { return found }
  }

  none
}

// Whether `given` is a set of `count` squares that begins with `chosen` and can finish the quilt.
spec fn is_a_finishing_set(
  quilt: SlipQuilt,
  chosen: [Square],
  count: Int,
  given: [Square],
) -> Bool {
  chosen.is_prefix_of(given)
    and given.size == count
    and is_a_set(quilt, given)
    and can_finish(quilt, given)
}

fn is_enough(quilt: SlipQuilt, given: [Square]) -> Bool {
  proved require is_a_set(quilt, given)
  claim result == can_finish(quilt, given)

  laid = fill(quilt, given)
  for square in 0..quilt.patches.size {
    if not laid.has(square) { return false }
  }

  true
}

// Returns the given squares, and then each time the first that's sure, until none is.
pub fn fill(quilt: SlipQuilt, given: [Square]) -> List<Square> {
  proved require is_a_set(quilt, given)
  claim follows_from(quilt, given, result) and takes_the_first(quilt, given.size, result)
  claim are_on(quilt, result) and result.all_distinct(square => square)

  // If any order finishes the quilt, this one does.
  claim if can_finish(quilt, given) { covers(quilt, result) }

  var laid = copy given
  while first_sure(quilt, laid) is some(square) { laid.push(square) }

  prove every order: List<Square> {
    if follows_from(quilt, given, order) {
      every square in order { laid.has(square) }
    }
  } by {
    gets_no_further(quilt, given, laid, order, order.size)
  }

  laid
}

// From `start` on, no square is laid while an earlier one in reading order is sure.
pub spec fn takes_the_first(quilt: SlipQuilt, start: Size, order: [Square]) -> Bool {
  every at in start..order.size {
    every earlier in 0..order[at] { not needs_no_guess(quilt, order[..at], earlier) }
  }
}

// If one order gets stuck, the first `count` squares of any other are among those that it laid.
proof fn gets_no_further(
  quilt: SlipQuilt,
  given: [Square],
  stuck: [Square],
  order: [Square],
  count: Int,
) {
  require given.is_prefix_of(stuck) and follows_from(quilt, given, order)
  require every square in 0..quilt.patches.size { not needs_no_guess(quilt, stuck, square) }
  require given.size <= count <= order.size

  claim every at in 0..count { stuck.has(order[at]) }

  decreases count

  if count > given.size {
    gets_no_further(quilt, given, stuck, order, count - 1)
    if not stuck.has(order[count - 1]) {
      squares.stays_sure(quilt, order[..count - 1], stuck, order[count - 1])
    }
  }
}

// Nobody can begin on a bare board without a guess, so a medium board has a starter to show.
pub proof fn needs_a_starter(quilt: SlipQuilt, given: [Square]) {
  require quilt.patches.size > 0 and can_finish(quilt, given)

  claim given.size > 0
}

// A motif that the quilt doesn't have leaves its starters where they were.
pub proof fn new_motif_keeps_the_starters(
  quilt: SlipQuilt,
  replacement: Replacement,
  before: [Square],
  after: [Square],
) {
  spec redrawn = quilt.replaced(replacement)

  require not has_motif(quilt.patches, replacement.new_motif)
  require are_the_starters(quilt, before) and are_the_starters(redrawn, after)

  claim after == before

  prove every given: List<Square>, order: List<Square> {
    follows_from(redrawn, given, order) == follows_from(quilt, given, order)
  } by {
    prove every at in 0..order.size {
      needs_no_guess(redrawn, order[..at], order[at])
        == needs_no_guess(quilt, order[..at], order[at])
    } by {
      squares.new_motif_keeps_it_sure(quilt, replacement, order[..at], order[at])
    }
  }

  // Each set finishes the other's quilt, so neither is smaller or earlier.
  prove before.size == after.size and comes_first(before, after) and comes_first(after, before)
  tied_lists_agree(before, after, before.size)
}

proof fn tied_lists_agree(first: [Square], second: [Square], count: Int) {
  require comes_first(first, second) and comes_first(second, first)
  require 0 <= count <= min(first.size, second.size)

  claim first[..count] == second[..count]

  decreases count

  if count > 0 { tied_lists_agree(first, second, count - 1) }
}

fn first_sure(quilt: SlipQuilt, laid: [Square]) -> Square? {
  proved require are_on(quilt, laid)
  claim if result is some(square) { needs_no_guess(quilt, laid, square) }
  claim every earlier in 0..(result else quilt.patches.size) {
    not needs_no_guess(quilt, laid, earlier)
  }

  for square in 0..quilt.patches.size {
    if squares.is_sure(quilt, laid, square) { return square }
  }

  none
}
