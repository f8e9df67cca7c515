// Draws patches as hourglass blocks: four triangles of fabric, each with half a motif on its edge.
import markup
import ./patches { Half, Patch, Side }

// Each motif is drawn whole and upright, on a diamond that's 100 units across, and has its name as
// its id. The clips "top" and "bottom" cut it in two. "trim" goes over each patch, and has to look
// the same after a quarter turn, or it would show which way is up. Its outline is as thick as the
// surrounding group says.
pub const fabrics: Html = embed "fabrics.svg"

pub const patch_units = 100

// Returns rows of patches, with the top left corner at the origin.
pub fn grid(patches: [Patch], columns: Int, gap: Int) -> Html {
  var drawn = List<Html>()
  for at, patch in patches {
    x = at % columns * (patch_units + gap) + patch_units / 2
    y = at / columns * (patch_units + gap) + patch_units / 2
    drawn.push(draw_patch(patch, x, y))
  }

  "{drawn}"
}

// Draws a patch with its middle at this point.
pub fn draw_patch(patch: Patch, x: Int, y: Int) -> Html {
  halves = Side.all.map(side => draw_half(patch.edge(side), side))
  "<g class=\"patch\" transform=\"translate({x} {y})\">{halves}<use href=\"#trim\"/></g>\n"
}

// A top half stands upright on the south edge, and a bottom half hangs from the north edge. From
// there, it's turned about the middle of the patch to reach its own side.
fn draw_half(half: Half, side: Side) -> Html {
  (home, y) = match half.end {
    :top => (Side.south, patch_units / 2)
    :bottom => (Side.north, -patch_units / 2)
  }

  degrees = 90 * (Int(side) - Int(home))
  "<use href=\"#{half.motif}\" clip-path=\"url(#{half.end})\" transform=\"rotate({degrees}) translate(0 {y})\"/>"
}
