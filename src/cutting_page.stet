// Lays the cutting sheet and the slip out on one page. Lengths are in millimeters.
import markup
import ./colors
import ./cutting
import ./drawing { patch_units }
import ./editions { Edition }
import ./paper { page_width, rounded }
import ./puzzles { Puzzle }

data Area { left: F64, top: F64, width: F64, height: F64 }

const patches_area = Area { left: 3.0, top: 27.0, width: 184.0, height: 168.0 }
const answer_area = Area { left: 83.0, top: 205.0, width: 104.0, height: 47.0 }

// Room for scissors between the patches, in a patch's own units.
const cutting_gap = 6

// The width of the finished quilt's border, in the same units.
const binding = 12

pub fn svg(edition: Edition, has_answer: Bool) -> Text uses nothing {
  slip: Html = if has_answer { answer_slip(edition) } else { "" }
  paper.document(edition.recipe, "{cutting_sheet(edition)}{slip}")
}

fn cutting_sheet(edition: Edition) -> Html {
  puzzle = edition.puzzle
  patches = puzzle.sheet.patches
  columns = cutting.columns(patches.size)
  (width, height) = grid_size(patches.size)
  middle = page_width / 2
  """
    <g id="cutting-sheet" text-anchor="middle" stroke-width="0.5">
    {paper.heading(middle)}
    <text x="{middle}" y="16.5">Cut out the {patches.size} patches. Move and turn them to make a {puzzle.shape.columns} by {puzzle.shape.rows} quilt, so that wherever</text>
    <text x="{middle}" y="21.5">two patches meet, a top and a bottom make a whole picture. There is just one such quilt.</text>
    {centered(patches_area, width, height, drawing.grid(patches, columns, cutting_gap))}<text x="{middle}" y="199.5" font-size="2.6">Puzzle no. {edition.label()}</text>
    </g>

    """
}

// Returns the width and height of the patches to cut out, in a patch's own units.
fn grid_size(count: Size) -> (Int, Int) {
  columns = cutting.columns(count)
  step = patch_units + cutting_gap
  (columns * step - cutting_gap, count.ceil_div(columns) * step - cutting_gap)
}

// Returns the length of a cut patch's unit, on a sheet of this many.
pub fn patch_scale(count: Size) -> F64 {
  (width, height) = grid_size(count)
  rounded(scale_to_fit(patches_area, width, height))
}

fn answer_slip(edition: Edition) -> Html {
  """
    <g id="answer">
    <path d="M0 202.5H{page_width}" stroke="{colors.ink}" stroke-width="0.3" stroke-dasharray="2.5 1.5"/>
    <text x="5" y="216" font-size="5.5" fill="{colors.red}">The finished quilt</text>
    <text x="5" y="224">Before you hand the puzzle around, cut</text>
    <text x="5" y="229">this slip off along the dashed line.</text>
    <text x="5" y="234">The whole quilt may face any way.</text>
    <text x="5" y="242" font-size="2.6">Puzzle no. {edition.recipe.seed}</text>
    <text x="5" y="246" font-size="2.6">{edition.counts()}</text>
    {finished_quilt(edition.puzzle)}</g>

    """
}

// The slip is wide, so the upright quilt is drawn and then rotated a quarter turn clockwise. The
// boards and hints go by SlipQuilt.of, which has to make the same turn.
fn finished_quilt(puzzle: Puzzle) -> Html {
  faces = puzzle.sheet.answer.map(placement => placement.face(puzzle.sheet.patches))
  width = puzzle.shape.rows * patch_units + 2 * binding
  height = puzzle.shape.columns * patch_units + 2 * binding
  picture: Html = """
    <rect width="{width}" height="{height}" rx="{binding}" fill="{colors.red}"/>
    <rect x="{binding / 2}" y="{binding / 2}" width="{width - binding}" height="{height - binding}" rx="{binding / 2}" fill="none" stroke="{colors.cream}" stroke-width="1.5" stroke-dasharray="6 4"/>
    <g transform="translate({width - binding} {binding}) rotate(90)" stroke-width="1.8">
    {drawing.grid(faces, puzzle.shape.columns, 0)}</g>

    """

  centered(answer_area, width, height, picture)
}

// Makes a picture of this width and height as large as the area allows.
fn centered(area: Area, width: Int, height: Int, picture: Html) -> Html {
  scale = scale_to_fit(area, width, height)
  left = area.left + (area.width - scale * F64(width)) / 2.0
  top = area.top + (area.height - scale * F64(height)) / 2.0
  "<g transform=\"translate({rounded(left)} {rounded(top)}) scale({rounded(scale)})\">\n{picture}</g>\n"
}

fn scale_to_fit(area: Area, width: Int, height: Int) -> F64 {
  min(area.width / F64(width), area.height / F64(height))
}
