// Writes the hints that a host reads out, one for each square.
import ./editions { Edition }
import ./patches { Patch, Side }
import ./slip_quilts { SlipQuilt, Square }
import ./squares
import ./starters { are_the_starters, covers, follows_from, takes_the_first }

pub fn text(edition: Edition) -> Text uses nothing {
  quilt = SlipQuilt.of(edition.puzzle)
  (given, order) = starters_and_order(edition)
  var lines = """
    Hints for puzzle no. {edition.label()}. Edges go clockwise from the top.
    A right quilt may face another way. First turn it until one of its patches faces as below.

    """

  for at, square in order {
    word = if at < given.size { "Start" } else { "Then" }
    lines.add("{word} {squares.name(quilt.columns, square)}: {edges(quilt.patches[square])}\n")
  }

  lines
}

fn starters_and_order(edition: Edition) -> (List<Square>, List<Square>) {
  // For the patches that the visitor holds, each square has one hint: the starters, and then each
  // time the first square that's sure.
  spec printed = SlipQuilt.of(edition.puzzle)
  claim are_the_starters(printed, result.0) and follows_from(printed, result.0, result.1)
  claim takes_the_first(printed, result.0.size, result.1)
  claim covers(printed, result.1) and result.1.all_distinct(square => square)

  quilt = SlipQuilt.of(edition.puzzle)
  given = starters.find(quilt)
  (given, starters.fill(quilt, given))
}

fn edges(patch: Patch) -> Text {
  Side.all.map(side => "{patch.edge(side).motif} {patch.edge(side).end}").join(", ")
}
