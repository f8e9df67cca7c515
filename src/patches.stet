// Square patches, and the half motifs on their edges.

pub type Motif = heart | house | tree | star | tulip | boat
pub type End = top | bottom
pub data Half { motif: Motif, end: End }

// Returns the half that makes a whole motif with this one.
pub fn Half.partner(self) -> Half {
  claim result.motif == @motif and result.end != @end

  Half { motif: @motif, end: if @end is :top { :bottom } else { :top } }
}

// The sides are in clockwise order, so a quarter turn takes each one to the next.
pub type Side = north | east | south | west

// A number of clockwise quarter turns.
pub type Turns = Int where 0 <= it <= 3

pub data Patch { north: Half, east: Half, south: Half, west: Half }

pub fn Patch.edge(self, side: Side) -> Half {
  match side {
    :north => @north
    :east => @east
    :south => @south
    :west => @west
  }
}

pub fn Patch.set_edge(edit self, side: Side, half: Half) {
  match side {
    :north => @north = half
    :east => @east = half
    :south => @south = half
    :west => @west = half
  }
}

pub fn Patch.turned(self, turns: Turns) -> Patch {
  // Each edge moves clockwise by that many sides.
  claim every from: Side, to: Side {
    if Int(to) == (Int(from) + turns) % 4 { result.edge(to) == @edge(from) }
  }

  match turns {
    0 => self
    1 => Patch { north: @west, east: @north, south: @east, west: @south }
    2 => Patch { north: @south, east: @west, south: @north, west: @east }
    else => Patch { north: @east, east: @south, south: @west, west: @north }
  }
}

// One motif that's drawn in place of another.
pub data Replacement { old_motif: Motif, new_motif: Motif } where old_motif != new_motif

// It's written as OLD=NEW, such as tulip=star.
pub Replacement is Shown {
  fn text(self) -> Text { "{@old_motif}={@new_motif}" }
}

pub Replacement is FromText {
  misfit =
    "must be OLD=NEW, with two different motifs from heart, house, tree, star, tulip and boat"

  fn read(text: Str) -> Replacement? {
    (old_name, new_name) = text.cut('=')
    old_motif = try Motif.from_name(old_name)
    new_motif = try Motif.from_name(try new_name)
    if old_motif == new_motif { none } else { Replacement { old_motif, new_motif } }
  }
}

pub fn Half.replaced(self, replacement: Replacement) -> Half {
  if @motif == replacement.old_motif { Half { ..self, motif: replacement.new_motif } } else { self }
}

// Whether the second patch has the new motif just where the first has the old one, top for top and
// bottom for bottom, and is otherwise the same.
pub spec fn is_redrawn(before: Patch, after: Patch, replacement: Replacement) -> Bool {
  every side: Side {
    (was, now) = (before.edge(side), after.edge(side))
    now.end == was.end
      and now.motif
        == if was.motif == replacement.old_motif { replacement.new_motif } else { was.motif }
  }
}

pub fn Patch.replaced(self, replacement: Replacement) -> Patch {
  claim is_redrawn(self, result, replacement)

  Patch {
    north: @north.replaced(replacement),
    east: @east.replaced(replacement),
    south: @south.replaced(replacement),
    west: @west.replaced(replacement),
  }
}

// Whether no patch can be turned to look like another.
pub fn are_all_different(patches: [Patch]) -> Bool {
  claim result == every a in 0..patches.size, b in 0..patches.size, turns in 0..4 {
    if a != b { patches[a].turned(turns) != patches[b] }
  }

  for a, first in patches {
    for b, second in patches {
      for turns in 0..4 {
        if a != b and first.turned(turns) == second { return false }
      }
    }
  }

  true
}

// Whether any edge has a half of this motif.
pub fn has_motif(patches: [Patch], motif: Motif) -> Bool {
  claim result == any patch in patches {
    any side: Side { patch.edge(side).motif == motif }
  }

  patches.any(patch => {
    patch.north.motif == motif
      or patch.east.motif == motif
      or patch.south.motif == motif
      or patch.west.motif == motif
  })
}

// Returns the motifs that these patches have, in their usual order.
pub fn motifs_of(patches: [Patch]) -> List<Motif> {
  Motif.all.filter(motif => has_motif(patches, motif))
}
