// The colors of the pages, apart from the fabrics. fabrics.svg has the last three too, in each
// patch's trim.

pub const white = "#fff"
pub const ink = "#3d3229"      // words and cutting lines
pub const red = "#841a2a"      // headings, notes to the host and the finished quilt's binding
pub const cream = "#fffaf0"    // the binding's stitches and a board's squares
pub const outline = "#4a3f35"  // around a board's squares
pub const faint = "#8a7a68"    // the names on empty squares, and the line through the key
