// These tests run the real main on a simulated machine. What it prints is tested beside the module
// that writes it, and what it refuses in refusals.tests.
import server/scenarios { CommandResult, check_all_or_nothing, read_file, run_command }

// The machine starts with old.svg, for a test to save over.
pub fn with_tool(scene: fn()) {
  scenarios.run(main, autostart: false, files: [("old.svg", "old")], scene)
}

pub fn any_output() -> Str {
  each("", "--no-answer", "--hints", "--board easy", "--board medium", "--board hard")
}

// Printing and saving.

test "prints a page of nine patches, or saves the same page" with scenarios {
  with_tool(() => {
    printed = run_command("--seed 7")
    expect printed.exit_code == 0 and printed.stdout.starts_with("<svg ")
    expect printed.stdout.contains("Cut out the 9 patches")
    expect run_command("--seed 7 --out old.svg") == CommandResult { stderr: printed.stderr }
    expect read_file("old.svg") == printed.stdout
  })
}

test "hints and boards are printed or saved, with the usual summary" with scenarios {
  option = each("--hints", "--board easy")
  with_tool(() => {
    printed = run_command("{option} -s 7 -p 14")
    expect printed.exit_code == 0 and printed.stderr == run_command("-s 7 -p 14").stderr
    expect run_command("{option} -s 7 -p 14 -o old.svg") == CommandResult { stderr: printed.stderr }
    expect read_file("old.svg") == printed.stdout
  })
}

test "output with a replaced motif is saved, with the usual summary" with scenarios {
  (options, change) = each(("-s 7", "boat=heart"), ("--board easy -p 14 -s 7", "tulip=heart"))
  with_tool(() => {
    expect run_command("{options} --replace {change} -o old.svg")
      == CommandResult { stderr: run_command(options).stderr }
    expect read_file("old.svg") == run_command("{options} --replace {change}").stdout
  })
}

test "says so when the page can't be saved" with scenarios {
  with_tool(() => {
    expect run_command("-o nowhere/page.svg") == CommandResult {
      exit_code: 1,
      stderr: "quilt: \"nowhere/page.svg\": no such file or folder\n",
    }
  })
}

test "whatever fails, the file has the old page or the new one" with scenarios {
  with_tool(() => check_all_or_nothing("-s 7 -m 6 -o old.svg"))
}

test "says how many quilts there were, and what it took to leave one" with scenarios {
  with_tool(() => {
    expect run_command("-s 7").stderr
      == "Puzzle no. 7 has 9 patches and 4 motifs. They made 3 quilts at first, and one after 1 alteration.\n"
    expect run_command("-s 7 -p 10").stderr
      == "Puzzle no. 7 has 10 patches and 4 motifs. They made 9 quilts at first, and one after 3 alterations.\n"
    expect run_command("-s 7 -p 12 -m 6").stderr
      == "Puzzle no. 7 has 12 patches and 6 motifs. They made just one quilt from the start.\n"
  })
}

// Choosing the puzzle.

test "with no number given, each run makes a new puzzle" with scenarios {
  with_tool(() => { expect run_command("").stdout != run_command("").stdout })
}

test "a random puzzle can be made again from its number" with scenarios {
  with_tool(() => {
    first = run_command("")
    number = first.stderr.words().get(2) else panic("the summary has the number")
    expect first.stdout.contains("Puzzle no. {number}<")
    expect run_command("--seed {number}") == first
  })
}

test "replacing a motif that the puzzle doesn't have changes no output" with scenarios {
  options = "{any_output()} -s 7"
  with_tool(() => {
    expect run_command("{options} --replace heart={each("star", "boat")}") == run_command(options)
  })
}

test "any other option can be repeated, and its last value counts" with scenarios {
  with_tool(() => {
    expect run_command("-s 1 --replace=tulip=star -s 7") == run_command("-s 7 --replace tulip=star")
  })
}
