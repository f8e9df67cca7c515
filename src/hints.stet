// Writes the hints that a host reads out, one for each square.
import ./editions { Edition }
import ./patches { Patch, Side }
import ./slip_quilts { SlipQuilt, Square }
import ./squares
import ./starters { are_the_starters, covers, follows_from, takes_the_first }

// `order` has every square, and begins with the starters, which are `given`.
data Hints { quilt: SlipQuilt, given: List<Square>, order: List<Square> }

pub fn text(edition: Edition) -> Text uses nothing {
  Hints { quilt, given, order } = Hints.of(edition)
  var lines = """
    Hints for puzzle no. {edition.label()}. Edges go clockwise from the top.
    A right quilt may face another way. First turn it until one of its patches faces as below.

    """

  for at, square in order {
    word = if at < given.size { "Start" } else { "Then" }
    lines.add("{word} {squares.name(quilt.columns, square)}: {edges(quilt.patches[square])}\n")
  }

  lines
}

fn Hints.of(edition: Edition) -> Hints {
  // For the patches that the visitor holds, each square has one hint: the starters, and then each
  // time the first square that's sure.
  spec printed = SlipQuilt.of(edition.puzzle)
  claim result.quilt == printed
  claim are_the_starters(printed, result.given)
    and follows_from(printed, result.given, result.order)
  claim takes_the_first(printed, result.given.size, result.order)
  claim covers(printed, result.order) and result.order.all_distinct(square => square)

  quilt = SlipQuilt.of(edition.puzzle)
  given = starters.find(quilt)
  order = starters.fill(quilt, given)
  Hints { quilt, given, order }
}

fn edges(patch: Patch) -> Text {
  Side.all.map(side => "{patch.edge(side).motif} {patch.edge(side).end}").join(", ")
}
