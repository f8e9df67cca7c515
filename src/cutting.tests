import ./designer
import ./patches { Motif }
import ./samples { layout, patch_list }

const nine = Shape { columns: 3, rows: 3 }

test "the answer puts the scrambled patches back as they were" (seed: u64) {
  shape = each(nine, Shape { columns: 2, rows: 5 })
  var rng = random.new(seed)
  sewn = designer.design(shape, Motif.all, edit rng).patches
  sheet = scramble(shape, sewn, edit rng)
  expect sheet.answer.map(placement => placement.face(sheet.patches)) == sewn
  expect Set.of(sheet.answer.map(placement => placement.patch)).size == sewn.size
}

const unmatched = "AAAA AAAA AAAA AAAA AAAA AAAA AAAA AAAA AAAA"
const scrambled = "10 31 52 63 20 71 42 83 00"

fn hides(patches: Str, answer: Str) -> Bool {
  hides_answer(nine, Sheet { patches: patch_list(patches), answer: layout(answer) })
}

test "a well scrambled sheet hides the answer" { expect hides(unmatched, scrambled) }

test "a sheet in the quilt's order gives it away, even upside down" {
  expect not hides(unmatched, each("00 11 22 33 40 51 62 73 80", "80 71 62 53 40 31 22 13 00"))
}

test "one pair of neighbors gives something away" {
  expect not hides(unmatched, "10 01 42 53 60 81 72 23 30")
}

test "so does one patch in its own place" {
  expect not hides(unmatched, "00 21 42 53 30 81 72 13 60")
}

test "so do four of nine patches that face the same way" {
  expect not hides(unmatched, scrambled.replace("1 ", "0 "))
}

test "so does one whole motif, across or down" {
  expect not hides(each("AaAA", "AAaA") + unmatched[4..], scrambled)
}
