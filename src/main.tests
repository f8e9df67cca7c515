// These tests run the real main on a simulated machine.
import server/scenarios { CommandResult, check_all_or_nothing, read_file, run_command }

// The machine starts with old.svg, for a test to save over.
pub fn with_tool(scene: fn()) {
  scenarios.run(main, autostart: false, files: [("old.svg", "old")], scene)
}

test "prints a page of nine patches, or saves the same page" with scenarios {
  with_tool(() => {
    printed = run_command("--seed 7")
    expect printed.exit_code == 0 and printed.stdout.starts_with("<svg ")
    expect printed.stdout.contains("Cut out the 9 patches")
    expect run_command("--seed 7 --out old.svg") == CommandResult { stderr: printed.stderr }
    expect read_file("old.svg") == printed.stdout
  })
}

test "says how many quilts there were, and what it took to leave one" with scenarios {
  with_tool(() => {
    expect run_command("-s 7").stderr
      == "Puzzle no. 7 has 9 patches and 4 motifs. They made 3 quilts at first, and one after 1 alteration.\n"
    expect run_command("-s 7 -p 10").stderr
      == "Puzzle no. 7 has 10 patches and 4 motifs. They made 9 quilts at first, and one after 3 alterations.\n"
    expect run_command("-s 7 -p 12 -m 6").stderr
      == "Puzzle no. 7 has 12 patches and 6 motifs. They made just one quilt from the start.\n"
  })
}

test "a random puzzle can be made again from its number" with scenarios {
  with_tool(() => {
    first = run_command("")
    number = first.stderr.words().get(2) else panic("the summary has the number")
    expect first.stdout.contains("Puzzle no. {number}<")
    expect run_command("--seed {number}") == first
  })
}

test "the sheet and the slip each have all that a reprint needs" with scenarios {
  with_tool(() => {
    (sheet, slip) =
      run_command("-s 18446744073709551615 -p 10 -m 6").stdout.cut_text(`<g id="answer">`)
    expect sheet.contains(">Puzzle no. 18446744073709551615 (10 patches, 6 motifs)<")
    expect slip?.contains(">Puzzle no. 18446744073709551615<") == true
    expect slip?.contains(">10 patches, 6 motifs<") == true
  })
}

test "with no number given, each run makes a new puzzle" with scenarios {
  with_tool(() => { expect run_command("").stdout != run_command("").stdout })
}

test "--no-answer leaves off the slip, and nothing else" with scenarios {
  with_tool(() => {
    (sheet, slip) = run_command("-s 7").stdout.cut_text(`<g id="answer">`)
    expect sheet.count(`class="patch"`) == 9 and slip?.count(`class="patch"`) == 9
    expect run_command("-s 7 --no-answer").stdout == "{sheet}</svg>\n"
  })
}

test "says so when the page can't be saved" with scenarios {
  with_tool(() => {
    expect run_command("-o nowhere/page.svg") == CommandResult {
      exit_code: 1,
      stderr: "quilt: \"nowhere/page.svg\": no such file or folder\n",
    }
  })
}

test "whatever fails, the file has the old page or the new one" with scenarios {
  with_tool(() => check_all_or_nothing("-s 7 -m 6 -o old.svg"))
}

test "hints give the starters, and then each square as it becomes sure" with scenarios {
  with_tool(() => {
    expect run_command("--hints -s 7").stdout == """
      Hints for puzzle no. 7 (9 patches, 4 motifs). Edges go clockwise from the top.
      A right quilt may face another way. First turn it until one of its patches faces as below.
      Start A1: house bottom, boat top, tree bottom, tulip bottom
      Start A3: boat bottom, house bottom, house bottom, tulip bottom
      Start C3: boat bottom, tulip bottom, boat top, boat top
      Then A2: house top, tulip top, tree bottom, boat bottom
      Then B3: house top, house bottom, boat top, tree bottom
      Then B2: tree top, tree top, tulip top, house bottom
      Then B1: tree top, house top, tulip top, tree bottom
      Then C2: tulip bottom, boat bottom, boat bottom, house top
      Then C1: tulip bottom, house bottom, tulip bottom, tree top

      """
  })
}

test "hints say first that a right quilt may have to be turned" with scenarios {
  with_tool(() => {
    expect run_command("--hints -s 7").stdout.lines()[1]
      == "A right quilt may face another way. First turn it until one of its patches faces as below."
  })
}

test "hints may start from one square" with scenarios {
  with_tool(() => {
    expect run_command("--hints -m 6 -s 6").stdout == """
      Hints for puzzle no. 6 (9 patches, 6 motifs). Edges go clockwise from the top.
      A right quilt may face another way. First turn it until one of its patches faces as below.
      Start A2: star bottom, tulip top, star bottom, star top
      Then A1: heart top, star bottom, house top, tulip top
      Then B2: star top, heart bottom, tree top, heart top
      Then B1: house bottom, heart bottom, house bottom, tree bottom
      Then C1: house top, boat bottom, heart top, heart bottom
      Then B3: tree top, tree top, boat top, heart top
      Then A3: heart bottom, tulip bottom, tree bottom, tulip bottom
      Then C2: tree bottom, tree top, heart bottom, boat top
      Then C3: boat bottom, tulip top, tree bottom, tree bottom

      """
  })
}

test "hints for an oblong quilt name its squares as the slip shows them" with scenarios {
  with_tool(() => {
    expect run_command("--hints -p 10 -m 6 -s 23").stdout == """
      Hints for puzzle no. 23 (10 patches, 6 motifs). Edges go clockwise from the top.
      A right quilt may face another way. First turn it until one of its patches faces as below.
      Start A1: tree bottom, tree bottom, house bottom, house top
      Start A2: house top, star bottom, house top, tree top
      Start A3: house top, heart top, tree top, star top
      Start A4: boat top, tulip top, boat bottom, heart bottom
      Start A5: tulip bottom, boat bottom, house bottom, tulip bottom
      Then B2: house bottom, star bottom, tree top, tree top
      Then B1: house top, tree bottom, tulip bottom, tulip top
      Then B3: tree bottom, heart top, tree bottom, star top
      Then B4: boat top, tulip top, heart top, heart bottom
      Then B5: house top, tulip top, star bottom, tulip bottom

      """
  })
}

test "hints for a wide board name its squares as its words face" with scenarios {
  with_tool(() => {
    expect run_command("--hints -p 15 -s 7").stdout == """
      Hints for puzzle no. 7 (15 patches, 6 motifs). Edges go clockwise from the top.
      A right quilt may face another way. First turn it until one of its patches faces as below.
      Start A1: tree bottom, heart bottom, house top, house bottom
      Start A3: tulip bottom, star top, boat top, house top
      Start B4: tulip bottom, house top, house bottom, boat top
      Then A2: star top, house bottom, tulip top, heart top
      Then A4: boat bottom, boat top, tulip top, star bottom
      Then B3: boat bottom, boat bottom, heart top, tree bottom
      Then B2: tulip bottom, tree top, boat bottom, heart bottom
      Then B1: house bottom, heart top, tulip bottom, boat top
      Then C4: house top, tree bottom, star bottom, tree bottom
      Then C3: heart bottom, tree top, tree top, star bottom
      Then C2: boat top, star top, tulip bottom, tree bottom
      Then C1: tulip top, tree top, house bottom, boat top
      Then B5: tulip top, boat bottom, star top, house bottom
      Then A5: heart bottom, tulip top, tulip bottom, boat bottom
      Then C5: star bottom, star top, star top, tree top

      """
  })
}

test "hints for the largest quilt reach row D" with scenarios {
  with_tool(() => {
    expect run_command("--hints -p 16 -s 2027").stdout == """
      Hints for puzzle no. 2027 (16 patches, 6 motifs). Edges go clockwise from the top.
      A right quilt may face another way. First turn it until one of its patches faces as below.
      Start A2: tulip top, tulip bottom, star top, house bottom
      Start B3: tree bottom, boat top, house bottom, heart bottom
      Start D3: heart bottom, tulip top, boat bottom, heart top
      Then A3: star top, heart top, tree top, tulip top
      Then B2: star bottom, heart top, tree top, tree top
      Then C3: house top, tulip bottom, heart top, tree top
      Then C2: tree bottom, tree bottom, boat bottom, tulip top
      Then C4: house top, star bottom, star bottom, tulip top
      Then B4: star top, star top, house bottom, boat bottom
      Then A4: house top, heart top, star bottom, heart bottom
      Then D2: boat top, heart bottom, boat top, boat top
      Then D4: star top, house top, tulip bottom, tulip bottom
      Then C1: house top, tulip bottom, boat top, house top
      Then B1: star top, tree bottom, house bottom, star top
      Then A1: tree bottom, house top, star bottom, tree top
      Then D1: boat bottom, boat bottom, tree bottom, house top

      """
  })
}

test "hints and boards are printed or saved, with the usual summary" with scenarios {
  option = each("--hints", "--board easy")
  with_tool(() => {
    printed = run_command("{option} -s 7 -p 14")
    expect printed.exit_code == 0 and printed.stderr == run_command("-s 7 -p 14").stderr
    expect run_command("{option} -s 7 -p 14 -o old.svg") == CommandResult { stderr: printed.stderr }
    expect read_file("old.svg") == printed.stdout
  })
}

test "a board says which puzzle and level it's for, and shows that level's starters"
    with scenarios {
  (level, starters) = each(("easy", 3), ("medium", 1), ("hard", 0))
  with_tool(() => {
    printed = run_command("--board {level} -s 7").stdout
    expect printed.contains(">Puzzle no. 7 (9 patches, 4 motifs), {level} board.")
    expect printed.count(`class="patch"`) == starters
    expect printed.contains("To finish without") == (level == "easy")
  })
}

test "every board has the cutting sheet's upright page, and none mentions landscape"
    with scenarios {
  count = each(9, 10, 12, 14, 15, 16)
  with_tool(() => {
    printed = run_command("--board easy -p {count} -s 7").stdout
    expect printed.contains(`width="190mm" height="254mm" viewBox="0 0 190 254"`)
    expect printed.contains("Print it at actual size.<") and not printed.contains("landscape")
  })
}

test "both parts of the long board give its puzzle and level, and a note says what else to keep"
    with scenarios {
  level = each(Level.all)
  with_tool(() => {
    printed = run_command("--board {level} -p 14 -s 7").stdout
    expect printed.count(">Puzzle no. 7 (14 patches, 5 motifs), {level} board<") == 2
    expect printed.contains(">Keep the instructions and the key beside the board.<")
  })
}

test "--no-answer changes nothing on a board" with scenarios {
  with_tool(() => {
    expect run_command("--board easy -s 7 --no-answer") == run_command("--board easy -s 7")
  })
}

test "hints name the new motif, and give the change" with scenarios {
  with_tool(() => {
    expect run_command("--hints -s 7 --replace tulip=star").stdout == """
      Hints for puzzle no. 7 (9 patches, 4 motifs, star for tulip). Edges go clockwise from the top.
      A right quilt may face another way. First turn it until one of its patches faces as below.
      Start A1: house bottom, boat top, tree bottom, star bottom
      Start A3: boat bottom, house bottom, house bottom, star bottom
      Start C3: boat bottom, star bottom, boat top, boat top
      Then A2: house top, star top, tree bottom, boat bottom
      Then B3: house top, house bottom, boat top, tree bottom
      Then B2: tree top, tree top, star top, house bottom
      Then B1: tree top, house top, star top, tree bottom
      Then C2: star bottom, boat bottom, boat bottom, house top
      Then C1: star bottom, house bottom, star bottom, tree top

      """

    expect run_command("--hints -p 12 -s 23 --replace heart=boat").stdout == """
      Hints for puzzle no. 23 (12 patches, 5 motifs, boat for heart). Edges go clockwise from the top.
      A right quilt may face another way. First turn it until one of its patches faces as below.
      Start A1: boat top, boat bottom, house bottom, house bottom
      Start A3: house bottom, boat top, tree top, star bottom
      Start B1: house top, tree bottom, house top, tulip top
      Then A2: tree top, star top, house top, boat top
      Then B2: house bottom, boat top, star top, tree top
      Then B3: tree bottom, star bottom, tulip bottom, boat bottom
      Then C1: house bottom, tree bottom, tree top, tulip bottom
      Then C2: star bottom, boat top, star top, tree top
      Then C3: tulip top, tree top, star top, boat bottom
      Then B4: tulip bottom, tulip bottom, tulip bottom, star top
      Then A4: boat bottom, tulip bottom, tulip top, boat bottom
      Then C4: tulip top, star bottom, tulip top, tree bottom

      """
  })
}

pub fn any_output() -> Str {
  each("", "--no-answer", "--hints", "--board easy", "--board medium", "--board hard")
}

test "replacing a motif that the puzzle doesn't have changes no output" with scenarios {
  options = "{any_output()} -s 7"
  with_tool(() => {
    expect run_command("{options} --replace heart={each("star", "boat")}") == run_command(options)
  })
}

test "the sheet and the slip both give the change, and neither draws the old motif" with scenarios {
  with_tool(() => {
    printed = run_command("-s 7 --replace tulip=star").stdout
    expect printed.contains(">Puzzle no. 7 (9 patches, 4 motifs, star for tulip)<")
    expect printed.contains(">9 patches, 4 motifs, star for tulip<")
    expect printed.contains("#star") and not printed.contains("#tulip")
  })
}

test "output with a replaced motif is saved, with the usual summary" with scenarios {
  (options, change) = each(("-s 7", "boat=heart"), ("--board easy -p 14 -s 7", "tulip=heart"))
  with_tool(() => {
    expect run_command("{options} --replace {change} -o old.svg")
      == CommandResult { stderr: run_command(options).stderr }
    expect read_file("old.svg") == run_command("{options} --replace {change}").stdout
  })
}

test "when two motifs become one, each hint waits until its square is sure" with scenarios {
  with_tool(() => {
    expect run_command("--hints -m 6 -s 0 --replace house=star").stdout == """
      Hints for puzzle no. 0 (9 patches, 6 motifs, star for house). Edges go clockwise from the top.
      A right quilt may face another way. First turn it until one of its patches faces as below.
      Start A1: heart top, heart bottom, tulip top, tree top
      Start B3: star bottom, tree top, star top, tulip bottom
      Then B2: boat top, tulip top, star bottom, tree top
      Then A2: heart top, heart bottom, boat bottom, heart top
      Then A3: star bottom, tree bottom, star top, heart top
      Then B1: tulip bottom, tree bottom, star bottom, boat bottom
      Then C3: star bottom, tulip bottom, heart top, tree bottom
      Then C2: star top, tree top, heart bottom, boat bottom
      Then C1: star top, boat top, tulip bottom, tree top

      """

    expect run_command("--hints -m 6 -s 3 --replace heart=tree").stdout == """
      Hints for puzzle no. 3 (9 patches, 6 motifs, tree for heart). Edges go clockwise from the top.
      A right quilt may face another way. First turn it until one of its patches faces as below.
      Start A1: house bottom, tulip top, boat bottom, house bottom
      Start A3: house bottom, tree bottom, tulip top, boat top
      Then A2: tree bottom, boat bottom, house bottom, tulip bottom
      Then B3: tulip bottom, star top, tree bottom, star top
      Then B2: house top, star bottom, star top, tree top
      Then B1: boat top, tree bottom, tree bottom, tree bottom
      Then C2: star bottom, tree top, tree bottom, house bottom
      Then C3: tree top, house top, boat bottom, tree bottom
      Then C1: tree top, house top, tree bottom, boat top

      """

    expect run_command("--hints -p 16 -s 3 --replace star=tree").stdout == """
      Hints for puzzle no. 3 (16 patches, 6 motifs, tree for star). Edges go clockwise from the top.
      A right quilt may face another way. First turn it until one of its patches faces as below.
      Start A1: house bottom, tulip top, tulip top, boat bottom
      Start A2: house top, boat top, house top, tulip bottom
      Start A4: house bottom, heart bottom, tulip top, tree bottom
      Start C3: tree top, tree top, tulip top, tree top
      Then A3: house top, tree top, house top, boat bottom
      Then B3: house bottom, tree top, tree bottom, boat top
      Then B2: house bottom, boat bottom, house bottom, heart top
      Then B1: tulip bottom, heart bottom, heart bottom, tulip bottom
      Then B4: tulip bottom, tree top, heart top, tree bottom
      Then C2: house top, tree bottom, tree bottom, boat bottom
      Then C1: heart top, boat top, tree bottom, tree top
      Then C4: heart bottom, house top, boat bottom, tree bottom
      Then D4: boat top, tulip bottom, tree top, tree top
      Then D3: tulip bottom, tree bottom, tree top, heart bottom
      Then D2: tree top, heart top, house top, house top
      Then D1: tree top, house bottom, tulip top, tree top

      """
  })
}

test "any other option can be repeated, and its last value counts" with scenarios {
  with_tool(() => {
    expect run_command("-s 1 --replace=tulip=star -s 7") == run_command("-s 7 --replace tulip=star")
  })
}
