// What every page has in common, whether it's a cutting sheet or a board. Lengths are in
// millimeters.
import markup
import ./colors
import ./drawing
import ./recipes { Recipe }

// This fits inside a printer's margins on both A4 and Letter paper.
pub const page_width = 190
pub const page_height = 254

const title = "Quilt Squares That Match"

// Fonts differ, so this is a generous width for an average letter, as a share of the font's size.
const letter_width = 0.6

// Returns a whole SVG file, with this on white paper. Every page is the same size and upright, so
// that they all print with the same settings.
pub fn document(recipe: Recipe, content: Html) -> Text {
  page: Html = """
    <svg xmlns="http://www.w3.org/2000/svg" width="{page_width}mm" height="{page_height}mm" viewBox="0 0 {page_width} {page_height}" font-family="Georgia, 'DejaVu Serif', serif" font-size="3.4" fill="{colors.ink}">
    <title>{title}, no. {recipe.seed}</title>
    {drawing.fabrics}<rect width="{page_width}" height="{page_height}" fill="{colors.white}"/>
    {content}</svg>

    """

  page.xml()
}

// Draws the page's first line, for a group that centers its text.
pub fn heading(middle: Int) -> Html {
  "<text x=\"{middle}\" y=\"9\" font-size=\"7.5\" fill=\"{colors.red}\">{title}</text>"
}

// With a long number and a replaced motif, a line may be too wide at its usual size. The width and
// the sizes can be in any one unit.
pub fn font_size_to_fit(line: Str, width: Int, usual: F64) -> F64 {
  min(usual, rounded(F64(width) / (letter_width * F64(line.size))))
}

// Keeps four decimal places, which is finer than a printer can draw.
pub fn rounded(number: F64) -> F64 { (number * 10_000.0).round() / 10_000.0 }
