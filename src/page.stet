// Lays the puzzle out on one page. Lengths are in millimeters.
import markup
import ./cutting
import ./drawing { patch_units }
import ./editions { Edition }
import ./puzzles { Puzzle, Recipe }

data Area { left: F64, top: F64, width: F64, height: F64 }

// This fits inside a printer's margins on both A4 and Letter paper.
pub const page_width = 190
pub const page_height = 254

const patches_area = Area { left: 3.0, top: 27.0, width: 184.0, height: 168.0 }
const answer_area = Area { left: 83.0, top: 205.0, width: 104.0, height: 47.0 }

// Room for scissors between the patches, in a patch's own units.
const cutting_gap = 6

// The width of the finished quilt's border, in the same units.
const binding = 12

pub fn svg(edition: Edition, has_answer: Bool) -> Text uses nothing {
  slip: Html = if has_answer { answer_slip(edition) } else { "" }
  document(edition.recipe, "{cutting_sheet(edition)}{slip}")
}

// Returns a whole SVG file, with this on white paper. Every page is the same size and upright, so
// that they all print with the same settings.
pub fn document(recipe: Recipe, content: Html) -> Text {
  page: Html = """
    <svg xmlns="http://www.w3.org/2000/svg" width="{page_width}mm" height="{page_height}mm" viewBox="0 0 {page_width} {page_height}" font-family="Georgia, 'DejaVu Serif', serif" font-size="3.4" fill="#3d3229">
    <title>Quilt Squares That Match, no. {recipe.seed}</title>
    {drawing.fabrics}<rect width="{page_width}" height="{page_height}" fill="#fff"/>
    {content}</svg>

    """

  page.xml()
}

fn cutting_sheet(edition: Edition) -> Html {
  puzzle = edition.puzzle
  patches = puzzle.sheet.patches
  columns = cutting.columns(patches.size)
  (width, height) = grid_size(patches.size)
  """
    <g id="cutting-sheet" text-anchor="middle" stroke-width="0.5">
    <text x="95" y="9" font-size="7.5" fill="#841a2a">Quilt Squares That Match</text>
    <text x="95" y="16.5">Cut out the {patches.size} patches. Move and turn them to make a {puzzle.shape.columns} by {puzzle.shape.rows} quilt, so that wherever</text>
    <text x="95" y="21.5">two patches meet, a top and a bottom make a whole picture. There is just one such quilt.</text>
    {centered(patches_area, width, height, drawing.grid(patches, columns, cutting_gap))}<text x="95" y="199.5" font-size="2.6">Puzzle no. {edition.label()}</text>
    </g>

    """
}

// Returns the width and height of the patches to cut out, in a patch's own units.
fn grid_size(count: Size) -> (Int, Int) {
  columns = cutting.columns(count)
  step = patch_units + cutting_gap
  (columns * step - cutting_gap, count.ceil_div(columns) * step - cutting_gap)
}

// Returns the length of a cut patch's unit, on a sheet of this many.
pub fn patch_scale(count: Size) -> F64 {
  (width, height) = grid_size(count)
  rounded(scale_to_fit(patches_area, width, height))
}

fn answer_slip(edition: Edition) -> Html {
  """
    <g id="answer">
    <path d="M0 202.5H{page_width}" stroke="#3d3229" stroke-width="0.3" stroke-dasharray="2.5 1.5"/>
    <text x="5" y="216" font-size="5.5" fill="#841a2a">The finished quilt</text>
    <text x="5" y="224">Before you hand the puzzle around, cut</text>
    <text x="5" y="229">this slip off along the dashed line.</text>
    <text x="5" y="234">The whole quilt may face any way.</text>
    <text x="5" y="242" font-size="2.6">Puzzle no. {edition.recipe.seed}</text>
    <text x="5" y="246" font-size="2.6">{edition.counts()}</text>
    {finished_quilt(edition.puzzle)}</g>

    """
}

// The slip is wide, so the quilt is drawn lying on its side.
fn finished_quilt(puzzle: Puzzle) -> Html {
  faces = puzzle.sheet.answer.map(placement => placement.face(puzzle.sheet.patches))
  width = puzzle.shape.rows * patch_units + 2 * binding
  height = puzzle.shape.columns * patch_units + 2 * binding
  picture: Html = """
    <rect width="{width}" height="{height}" rx="{binding}" fill="#841a2a"/>
    <rect x="{binding / 2}" y="{binding / 2}" width="{width - binding}" height="{height - binding}" rx="{binding / 2}" fill="none" stroke="#fffaf0" stroke-width="1.5" stroke-dasharray="6 4"/>
    <g transform="translate({width - binding} {binding}) rotate(90)" stroke-width="1.8">
    {drawing.grid(faces, puzzle.shape.columns, 0)}</g>

    """

  centered(answer_area, width, height, picture)
}

// Makes a picture of this width and height as large as the area allows.
fn centered(area: Area, width: Int, height: Int, picture: Html) -> Html {
  scale = scale_to_fit(area, width, height)
  left = area.left + (area.width - scale * F64(width)) / 2.0
  top = area.top + (area.height - scale * F64(height)) / 2.0
  "<g transform=\"translate({rounded(left)} {rounded(top)}) scale({rounded(scale)})\">\n{picture}</g>\n"
}

fn scale_to_fit(area: Area, width: Int, height: Int) -> F64 {
  min(area.width / F64(width), area.height / F64(height))
}

pub fn rounded(number: F64) -> F64 { (number * 10_000.0).round() / 10_000.0 }
