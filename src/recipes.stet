// What a host can ask for: the size of the quilt, how many motifs it has and its number.
import ./layouts { Shape }

// Fewer motifs make more false starts, so the larger quilts usually get more of them.
pub table QuiltSize | shape: Shape                  | usual_motifs: MotifCount {
  nine              | Shape { columns: 3, rows: 3 } | 4
  ten               | Shape { columns: 2, rows: 5 } | 4
  twelve            | Shape { columns: 3, rows: 4 } | 5
  fourteen          | Shape { columns: 2, rows: 7 } | 5
  fifteen           | Shape { columns: 3, rows: 5 } | 6
  sixteen           | Shape { columns: 4, rows: 4 } | 6
}

pub fn QuiltSize.of_count(patches: Int) -> QuiltSize? {
  QuiltSize.all.first_where(size => size.shape.cells() == patches)
}

// With three motifs, the larger quilts have too many rivals to count.
pub type MotifCount = Int where 4 <= it <= 6

pub data Recipe { size: QuiltSize, motifs: MotifCount, seed: u64 }
