// What the real main refuses, and what it says then.
import server/scenarios { read_file, run_command }
import ./main { any_output, with_tool }

// Returns the message. Any refusal exits with 2, prints nothing else and leaves the file alone.
fn refusal(options: Str) -> Text {
  refused = run_command(options)
  expect refused.exit_code == 2 and refused.stdout == ""
  expect run_command("{options} -o old.svg") == refused
  expect read_file("old.svg") == "old"
  refused.stderr
}

test "refuses a count that makes no quilt" with scenarios {
  count = each(-1, 0, 8, 11, 13, 17)
  with_tool(() => {
    expect refusal("--patches {count}").contains("must be 9, 10, 12, 14, 15 or 16")
  })
}

test "refuses other wrong options" with scenarios {
  option = each("--motifs 3", "--motifs 7", "--seed -1", "--seed x", "extra")
  with_tool(() => { expect refusal(option).starts_with("quilt: ") })
}

test "refuses options that don't go together, and names them" with scenarios {
  (options, at_fault) = each(
    ("--hints", "--hints --seed"),
    ("--board easy", "--board --seed"),
    ("--board medium --hints -s 7", "--board --hints"),
    ("--board tricky -s 7", "--board"),
    ("--hints --no-answer -s 7", "--hints --no-answer"),
    ("--replace tulip=star", "--replace --seed"),
    ("-s 7 --replace tulip=star --replace boat=heart", "--replace once"),
    ("-s 7 --replace=tulip=star --replace=tulip=star", "--replace once"),
  )

  with_tool(() => {
    message = refusal(options)
    expect at_fault.words().all(option => message.contains(option))
  })
}

test "refuses a replacement that isn't two different motifs" with scenarios {
  value = each(
    "tulip=whale",
    "whale=star",
    "star=star",
    "heart=heart",
    "Tulip=star",
    "tulip",
    "tulip=",
    "=star",
    "tulip=star=boat",
  )

  with_tool(() => {
    expect refusal("-s 7 --replace {value}").contains("--replace")
  })
}

test "refuses a replacement that would spoil the puzzle, and names the motifs that wouldn't"
    with scenarios {
  options = "{any_output()} -s 7 --replace tulip=boat"
  with_tool(() => {
    expect refusal(options)
      == "quilt: --replace tulip=boat would spoil this puzzle, which already has the boat. Try heart or star (see --help)\n"
  })
}

test "a refusal lists the motifs that would work, if the puzzle has all six" with scenarios {
  (options, advice) = each(
    ("-p 16 -s 2027 --replace tulip=star", "none. Choose a puzzle with 4 or 5 motifs."),
    ("-p 16 -s 10 --replace tulip=star", "house."),
    ("-m 6 -s 0 --replace tulip=house --hints", "heart, tree, star, boat."),
  )

  with_tool(() => {
    message = refusal(options)
    expect message.contains("would spoil this puzzle, which already has the")
    expect message.ends_with("\nMotifs that would work: {advice}\n")
  })
}
