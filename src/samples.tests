// Short ways for tests to write patches, layouts and quilts.
import ./layouts { Layout, Placement }
import ./maker
import ./patches { Half, Motif, Patch }
import ./recipes { MotifCount, QuiltSize, Recipe }
import ./slip_quilts { SlipQuilt }

// The letters a to f stand for the motifs. A capital is a top half, and a small letter a bottom
// one.
pub fn half(letter: u8) -> Half {
  motif = Motif.all[letter.lower_ascii() - 'a']
  Half { motif, end: if letter == letter.lower_ascii() { :bottom } else { :top } }
}

// Reads four letters, clockwise from the north.
pub fn patch(word: Str) -> Patch {
  Patch { north: half(word[0]), east: half(word[1]), south: half(word[2]), west: half(word[3]) }
}

pub fn patch_list(words: Str) -> List<Patch> { words.words().map(word => patch(word)) }

// Reads a layout such as "10 03": patch 1 as it is, and then patch 0 after three quarter turns.
pub fn layout(words: Str) -> Layout {
  words.words().map(word => Placement { patch: word[0] - '0', turns: word[1] - '0' })
}

pub fn quilt_of(size: QuiltSize, motifs: MotifCount, seed: u64) -> SlipQuilt {
  SlipQuilt.of(maker.make(Recipe { size, motifs, seed }).puzzle)
}
