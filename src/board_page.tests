// What a board from the real main says. test/read_boards.py measures what it draws.
import server/scenarios { run_command }
import ./main { with_tool }

test "a board says which puzzle and level it's for, and shows that level's starters"
    with scenarios {
  (level, starters) = each(("easy", 3), ("medium", 1), ("hard", 0))
  with_tool(() => {
    printed = run_command("--board {level} -s 7").stdout
    expect printed.contains(">Puzzle no. 7 (9 patches, 4 motifs), {level} board.")
    expect printed.count(`class="patch"`) == starters
    expect printed.contains("To finish without") == (level == "easy")
  })
}

test "every board has the cutting sheet's upright page, and none mentions landscape"
    with scenarios {
  count = each(9, 10, 12, 14, 15, 16)
  with_tool(() => {
    printed = run_command("--board easy -p {count} -s 7").stdout
    expect printed.contains(`width="190mm" height="254mm" viewBox="0 0 190 254"`)
    expect printed.contains("Print it at actual size.<") and not printed.contains("landscape")
  })
}

test "both parts of the long board give its puzzle and level, and a note says what else to keep"
    with scenarios {
  level = each(Level.all)
  with_tool(() => {
    printed = run_command("--board {level} -p 14 -s 7").stdout
    expect printed.count(">Puzzle no. 7 (14 patches, 5 motifs), {level} board<") == 2
    expect printed.contains(">Keep the instructions and the key beside the board.<")
  })
}

test "--no-answer changes nothing on a board" with scenarios {
  with_tool(() => {
    expect run_command("--board easy -s 7 --no-answer") == run_command("--board easy -s 7")
  })
}
