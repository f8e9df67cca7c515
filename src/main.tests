// These tests run the real main on a simulated machine.
import server/scenarios { CommandResult, check_all_or_nothing, read_file, run_command }

// The machine starts with old.svg, for a test to save over.
pub fn with_tool(scene: fn()) {
  scenarios.run(main, autostart: false, files: [("old.svg", "old")], scene)
}

test "prints a page of nine patches, or saves the same page" with scenarios {
  with_tool(() => {
    printed = run_command("--seed 7")
    expect printed.exit_code == 0 and printed.stdout.starts_with("<svg ")
    expect printed.stdout.contains("Cut out the 9 patches")
    expect run_command("--seed 7 --out old.svg") == CommandResult { stderr: printed.stderr }
    expect read_file("old.svg") == printed.stdout
  })
}

test "says how many quilts there were, and what it took to leave one" with scenarios {
  with_tool(() => {
    expect run_command("-s 7").stderr
      == "Puzzle no. 7 has 9 patches and 4 motifs. They made 3 quilts at first, and one after 1 alteration.\n"
    expect run_command("-s 7 -p 10").stderr
      == "Puzzle no. 7 has 10 patches and 4 motifs. They made 9 quilts at first, and one after 3 alterations.\n"
    expect run_command("-s 7 -p 12 -m 6").stderr
      == "Puzzle no. 7 has 12 patches and 6 motifs. They made just one quilt from the start.\n"
  })
}

test "a random puzzle can be made again from its number" with scenarios {
  with_tool(() => {
    first = run_command("")
    number = first.stderr.words().get(2) else panic("the summary has the number")
    expect first.stdout.contains("Puzzle no. {number}<")
    expect run_command("--seed {number}") == first
  })
}

test "the sheet and the slip each have all that a reprint needs" with scenarios {
  with_tool(() => {
    (sheet, slip) =
      run_command("-s 18446744073709551615 -p 10 -m 6").stdout.cut_text(`<g id="answer">`)
    expect sheet.contains(">Puzzle no. 18446744073709551615 (10 patches, 6 motifs)<")
    expect slip?.contains(">Puzzle no. 18446744073709551615<") == true
    expect slip?.contains(">10 patches, 6 motifs<") == true
  })
}

test "with no number given, each run makes a new puzzle" with scenarios {
  with_tool(() => { expect run_command("").stdout != run_command("").stdout })
}

test "--no-answer leaves off the slip, and nothing else" with scenarios {
  with_tool(() => {
    (sheet, slip) = run_command("-s 7").stdout.cut_text(`<g id="answer">`)
    expect sheet.count(`class="patch"`) == 9 and slip?.count(`class="patch"`) == 9
    expect run_command("-s 7 --no-answer").stdout == "{sheet}</svg>\n"
  })
}

test "says so when the page can't be saved" with scenarios {
  with_tool(() => {
    expect run_command("-o nowhere/page.svg") == CommandResult {
      exit_code: 1,
      stderr: "quilt: \"nowhere/page.svg\": no such file or folder\n",
    }
  })
}

test "whatever fails, the file has the old page or the new one" with scenarios {
  with_tool(() => check_all_or_nothing("-s 7 -m 6 -o old.svg"))
}

test "hints and boards are printed or saved, with the usual summary" with scenarios {
  option = each("--hints", "--board easy")
  with_tool(() => {
    printed = run_command("{option} -s 7 -p 14")
    expect printed.exit_code == 0 and printed.stderr == run_command("-s 7 -p 14").stderr
    expect run_command("{option} -s 7 -p 14 -o old.svg") == CommandResult { stderr: printed.stderr }
    expect read_file("old.svg") == printed.stdout
  })
}

test "a board says which puzzle and level it's for, and shows that level's starters"
    with scenarios {
  (level, starters) = each(("easy", 3), ("medium", 1), ("hard", 0))
  with_tool(() => {
    printed = run_command("--board {level} -s 7").stdout
    expect printed.contains(">Puzzle no. 7 (9 patches, 4 motifs), {level} board.")
    expect printed.count(`class="patch"`) == starters
    expect printed.contains("To finish without") == (level == "easy")
  })
}

test "every board has the cutting sheet's upright page, and none mentions landscape"
    with scenarios {
  count = each(9, 10, 12, 14, 15, 16)
  with_tool(() => {
    printed = run_command("--board easy -p {count} -s 7").stdout
    expect printed.contains(`width="190mm" height="254mm" viewBox="0 0 190 254"`)
    expect printed.contains("Print it at actual size.<") and not printed.contains("landscape")
  })
}

test "both parts of the long board give its puzzle and level, and a note says what else to keep"
    with scenarios {
  level = each(Level.all)
  with_tool(() => {
    printed = run_command("--board {level} -p 14 -s 7").stdout
    expect printed.count(">Puzzle no. 7 (14 patches, 5 motifs), {level} board<") == 2
    expect printed.contains(">Keep the instructions and the key beside the board.<")
  })
}

test "--no-answer changes nothing on a board" with scenarios {
  with_tool(() => {
    expect run_command("--board easy -s 7 --no-answer") == run_command("--board easy -s 7")
  })
}

pub fn any_output() -> Str {
  each("", "--no-answer", "--hints", "--board easy", "--board medium", "--board hard")
}

test "replacing a motif that the puzzle doesn't have changes no output" with scenarios {
  options = "{any_output()} -s 7"
  with_tool(() => {
    expect run_command("{options} --replace heart={each("star", "boat")}") == run_command(options)
  })
}

test "the sheet and the slip both give the change, and neither draws the old motif" with scenarios {
  with_tool(() => {
    printed = run_command("-s 7 --replace tulip=star").stdout
    expect printed.contains(">Puzzle no. 7 (9 patches, 4 motifs, star for tulip)<")
    expect printed.contains(">9 patches, 4 motifs, star for tulip<")
    expect printed.contains("#star") and not printed.contains("#tulip")
  })
}

test "output with a replaced motif is saved, with the usual summary" with scenarios {
  (options, change) = each(("-s 7", "boat=heart"), ("--board easy -p 14 -s 7", "tulip=heart"))
  with_tool(() => {
    expect run_command("{options} --replace {change} -o old.svg")
      == CommandResult { stderr: run_command(options).stderr }
    expect read_file("old.svg") == run_command("{options} --replace {change}").stdout
  })
}

test "any other option can be repeated, and its last value counts" with scenarios {
  with_tool(() => {
    expect run_command("-s 1 --replace=tulip=star -s 7") == run_command("-s 7 --replace tulip=star")
  })
}
