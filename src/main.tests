// These tests run the real main on a simulated machine.
import server/scenarios { CommandResult, check_all_or_nothing, read_file, run_command }

fn with_tool(scene: fn()) {
  scenarios.run(main, autostart: false, files: [("old.svg", "old")], scene)
}

test "prints a page of nine patches, or saves the same page" with scenarios {
  with_tool(() => {
    printed = run_command("--seed 7")
    expect printed.exit_code == 0 and printed.stdout.starts_with("<svg ")
    expect printed.stdout.contains("Cut out the 9 patches")
    expect run_command("--seed 7 --out old.svg") == CommandResult { stderr: printed.stderr }
    expect read_file("old.svg") == printed.stdout
  })
}

test "says how many quilts there were, and what it took to leave one" with scenarios {
  with_tool(() => {
    expect run_command("-s 7").stderr
      == "Puzzle no. 7 has 9 patches and 4 motifs. They made 3 quilts at first, and one after 1 alteration.\n"
    expect run_command("-s 7 -p 10").stderr
      == "Puzzle no. 7 has 10 patches and 4 motifs. They made 9 quilts at first, and one after 3 alterations.\n"
    expect run_command("-s 7 -p 12 -m 6").stderr
      == "Puzzle no. 7 has 12 patches and 6 motifs. They made just one quilt from the start.\n"
  })
}

test "a random puzzle can be made again from its number" with scenarios {
  with_tool(() => {
    first = run_command("")
    number = first.stderr.words().get(2) else panic("the summary has the number")
    expect first.stdout.contains("Puzzle no. {number}<")
    expect run_command("--seed {number}") == first
  })
}

test "the sheet and the slip each have all that a reprint needs" with scenarios {
  with_tool(() => {
    (sheet, slip) =
      run_command("-s 18446744073709551615 -p 10 -m 6").stdout.cut_text(`<g id="answer">`)
    expect sheet.contains(">Puzzle no. 18446744073709551615 (10 patches, 6 motifs)<")
    expect slip?.contains(">Puzzle no. 18446744073709551615<") == true
    expect slip?.contains(">10 patches, 6 motifs<") == true
  })
}

test "with no number given, each run makes a new puzzle" with scenarios {
  with_tool(() => { expect run_command("").stdout != run_command("").stdout })
}

test "--no-answer leaves off the slip, and nothing else" with scenarios {
  with_tool(() => {
    (sheet, slip) = run_command("-s 7").stdout.cut_text(`<g id="answer">`)
    expect sheet.count(`class="patch"`) == 9 and slip?.count(`class="patch"`) == 9
    expect run_command("-s 7 --no-answer").stdout == "{sheet}</svg>\n"
  })
}

test "refuses a count that makes no quilt" with scenarios {
  count = each(-1, 0, 8, 11, 13, 17)
  with_tool(() => {
    refused = run_command("--patches {count}")
    expect refused.exit_code == 2 and refused.stdout == ""
    expect refused.stderr.contains("must be 9, 10, 12, 14, 15 or 16")
  })
}

test "refuses other wrong options, and leaves the file alone" with scenarios {
  option = each("--motifs 3", "--motifs 7", "--seed -1", "--seed x", "extra")
  with_tool(() => {
    expect run_command("{option} -o old.svg").exit_code == 2
    expect read_file("old.svg") == "old"
  })
}

test "says so when the page can't be saved" with scenarios {
  with_tool(() => {
    expect run_command("-o nowhere/page.svg") == CommandResult {
      exit_code: 1,
      stderr: "quilt: \"nowhere/page.svg\": no such file or folder\n",
    }
  })
}

test "whatever fails, the file has the old page or the new one" with scenarios {
  with_tool(() => check_all_or_nothing("-s 7 -m 6 -o old.svg"))
}
