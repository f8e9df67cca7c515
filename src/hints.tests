// The whole text that the real main prints for --hints. test/read_boards.py checks that the boards
// name their squares the same way.
import server/scenarios { run_command }
import ./main { with_tool }

test "hints give the starters, and then each square as it becomes sure" with scenarios {
  with_tool(() => {
    expect run_command("--hints -s 7").stdout == """
      Hints for puzzle no. 7 (9 patches, 4 motifs). Edges go clockwise from the top.
      A right quilt may face another way. First turn it until one of its patches faces as below.
      Start A1: house bottom, boat top, tree bottom, tulip bottom
      Start A3: boat bottom, house bottom, house bottom, tulip bottom
      Start C3: boat bottom, tulip bottom, boat top, boat top
      Then A2: house top, tulip top, tree bottom, boat bottom
      Then B3: house top, house bottom, boat top, tree bottom
      Then B2: tree top, tree top, tulip top, house bottom
      Then B1: tree top, house top, tulip top, tree bottom
      Then C2: tulip bottom, boat bottom, boat bottom, house top
      Then C1: tulip bottom, house bottom, tulip bottom, tree top

      """
  })
}

test "hints may start from one square" with scenarios {
  with_tool(() => {
    expect run_command("--hints -m 6 -s 6").stdout == """
      Hints for puzzle no. 6 (9 patches, 6 motifs). Edges go clockwise from the top.
      A right quilt may face another way. First turn it until one of its patches faces as below.
      Start A2: star bottom, tulip top, star bottom, star top
      Then A1: heart top, star bottom, house top, tulip top
      Then B2: star top, heart bottom, tree top, heart top
      Then B1: house bottom, heart bottom, house bottom, tree bottom
      Then C1: house top, boat bottom, heart top, heart bottom
      Then B3: tree top, tree top, boat top, heart top
      Then A3: heart bottom, tulip bottom, tree bottom, tulip bottom
      Then C2: tree bottom, tree top, heart bottom, boat top
      Then C3: boat bottom, tulip top, tree bottom, tree bottom

      """
  })
}

test "hints for an oblong quilt name its squares as the slip shows them" with scenarios {
  with_tool(() => {
    expect run_command("--hints -p 10 -m 6 -s 23").stdout == """
      Hints for puzzle no. 23 (10 patches, 6 motifs). Edges go clockwise from the top.
      A right quilt may face another way. First turn it until one of its patches faces as below.
      Start A1: tree bottom, tree bottom, house bottom, house top
      Start A2: house top, star bottom, house top, tree top
      Start A3: house top, heart top, tree top, star top
      Start A4: boat top, tulip top, boat bottom, heart bottom
      Start A5: tulip bottom, boat bottom, house bottom, tulip bottom
      Then B2: house bottom, star bottom, tree top, tree top
      Then B1: house top, tree bottom, tulip bottom, tulip top
      Then B3: tree bottom, heart top, tree bottom, star top
      Then B4: boat top, tulip top, heart top, heart bottom
      Then B5: house top, tulip top, star bottom, tulip bottom

      """
  })
}

test "hints for fifteen patches have three rows of five" with scenarios {
  with_tool(() => {
    expect run_command("--hints -p 15 -s 7").stdout == """
      Hints for puzzle no. 7 (15 patches, 6 motifs). Edges go clockwise from the top.
      A right quilt may face another way. First turn it until one of its patches faces as below.
      Start A1: tree bottom, heart bottom, house top, house bottom
      Start A3: tulip bottom, star top, boat top, house top
      Start B4: tulip bottom, house top, house bottom, boat top
      Then A2: star top, house bottom, tulip top, heart top
      Then A4: boat bottom, boat top, tulip top, star bottom
      Then B3: boat bottom, boat bottom, heart top, tree bottom
      Then B2: tulip bottom, tree top, boat bottom, heart bottom
      Then B1: house bottom, heart top, tulip bottom, boat top
      Then C4: house top, tree bottom, star bottom, tree bottom
      Then C3: heart bottom, tree top, tree top, star bottom
      Then C2: boat top, star top, tulip bottom, tree bottom
      Then C1: tulip top, tree top, house bottom, boat top
      Then B5: tulip top, boat bottom, star top, house bottom
      Then A5: heart bottom, tulip top, tulip bottom, boat bottom
      Then C5: star bottom, star top, star top, tree top

      """
  })
}

test "hints for the largest quilt reach row D" with scenarios {
  with_tool(() => {
    expect run_command("--hints -p 16 -s 2027").stdout == """
      Hints for puzzle no. 2027 (16 patches, 6 motifs). Edges go clockwise from the top.
      A right quilt may face another way. First turn it until one of its patches faces as below.
      Start A2: tulip top, tulip bottom, star top, house bottom
      Start B3: tree bottom, boat top, house bottom, heart bottom
      Start D3: heart bottom, tulip top, boat bottom, heart top
      Then A3: star top, heart top, tree top, tulip top
      Then B2: star bottom, heart top, tree top, tree top
      Then C3: house top, tulip bottom, heart top, tree top
      Then C2: tree bottom, tree bottom, boat bottom, tulip top
      Then C4: house top, star bottom, star bottom, tulip top
      Then B4: star top, star top, house bottom, boat bottom
      Then A4: house top, heart top, star bottom, heart bottom
      Then D2: boat top, heart bottom, boat top, boat top
      Then D4: star top, house top, tulip bottom, tulip bottom
      Then C1: house top, tulip bottom, boat top, house top
      Then B1: star top, tree bottom, house bottom, star top
      Then A1: tree bottom, house top, star bottom, tree top
      Then D1: boat bottom, boat bottom, tree bottom, house top

      """
  })
}

test "hints name the new motif, and give the change" with scenarios {
  with_tool(() => {
    expect run_command("--hints -s 7 --replace tulip=star").stdout == """
      Hints for puzzle no. 7 (9 patches, 4 motifs, star for tulip). Edges go clockwise from the top.
      A right quilt may face another way. First turn it until one of its patches faces as below.
      Start A1: house bottom, boat top, tree bottom, star bottom
      Start A3: boat bottom, house bottom, house bottom, star bottom
      Start C3: boat bottom, star bottom, boat top, boat top
      Then A2: house top, star top, tree bottom, boat bottom
      Then B3: house top, house bottom, boat top, tree bottom
      Then B2: tree top, tree top, star top, house bottom
      Then B1: tree top, house top, star top, tree bottom
      Then C2: star bottom, boat bottom, boat bottom, house top
      Then C1: star bottom, house bottom, star bottom, tree top

      """

    expect run_command("--hints -p 12 -s 23 --replace heart=boat").stdout == """
      Hints for puzzle no. 23 (12 patches, 5 motifs, boat for heart). Edges go clockwise from the top.
      A right quilt may face another way. First turn it until one of its patches faces as below.
      Start A1: boat top, boat bottom, house bottom, house bottom
      Start A3: house bottom, boat top, tree top, star bottom
      Start B1: house top, tree bottom, house top, tulip top
      Then A2: tree top, star top, house top, boat top
      Then B2: house bottom, boat top, star top, tree top
      Then B3: tree bottom, star bottom, tulip bottom, boat bottom
      Then C1: house bottom, tree bottom, tree top, tulip bottom
      Then C2: star bottom, boat top, star top, tree top
      Then C3: tulip top, tree top, star top, boat bottom
      Then B4: tulip bottom, tulip bottom, tulip bottom, star top
      Then A4: boat bottom, tulip bottom, tulip top, boat bottom
      Then C4: tulip top, star bottom, tulip top, tree bottom

      """
  })
}

test "when two motifs become one, each hint waits until its square is sure" with scenarios {
  with_tool(() => {
    expect run_command("--hints -m 6 -s 0 --replace house=star").stdout == """
      Hints for puzzle no. 0 (9 patches, 6 motifs, star for house). Edges go clockwise from the top.
      A right quilt may face another way. First turn it until one of its patches faces as below.
      Start A1: heart top, heart bottom, tulip top, tree top
      Start B3: star bottom, tree top, star top, tulip bottom
      Then B2: boat top, tulip top, star bottom, tree top
      Then A2: heart top, heart bottom, boat bottom, heart top
      Then A3: star bottom, tree bottom, star top, heart top
      Then B1: tulip bottom, tree bottom, star bottom, boat bottom
      Then C3: star bottom, tulip bottom, heart top, tree bottom
      Then C2: star top, tree top, heart bottom, boat bottom
      Then C1: star top, boat top, tulip bottom, tree top

      """

    expect run_command("--hints -m 6 -s 3 --replace heart=tree").stdout == """
      Hints for puzzle no. 3 (9 patches, 6 motifs, tree for heart). Edges go clockwise from the top.
      A right quilt may face another way. First turn it until one of its patches faces as below.
      Start A1: house bottom, tulip top, boat bottom, house bottom
      Start A3: house bottom, tree bottom, tulip top, boat top
      Then A2: tree bottom, boat bottom, house bottom, tulip bottom
      Then B3: tulip bottom, star top, tree bottom, star top
      Then B2: house top, star bottom, star top, tree top
      Then B1: boat top, tree bottom, tree bottom, tree bottom
      Then C2: star bottom, tree top, tree bottom, house bottom
      Then C3: tree top, house top, boat bottom, tree bottom
      Then C1: tree top, house top, tree bottom, boat top

      """

    expect run_command("--hints -p 16 -s 3 --replace star=tree").stdout == """
      Hints for puzzle no. 3 (16 patches, 6 motifs, tree for star). Edges go clockwise from the top.
      A right quilt may face another way. First turn it until one of its patches faces as below.
      Start A1: house bottom, tulip top, tulip top, boat bottom
      Start A2: house top, boat top, house top, tulip bottom
      Start A4: house bottom, heart bottom, tulip top, tree bottom
      Start C3: tree top, tree top, tulip top, tree top
      Then A3: house top, tree top, house top, boat bottom
      Then B3: house bottom, tree top, tree bottom, boat top
      Then B2: house bottom, boat bottom, house bottom, heart top
      Then B1: tulip bottom, heart bottom, heart bottom, tulip bottom
      Then B4: tulip bottom, tree top, heart top, tree bottom
      Then C2: house top, tree bottom, tree bottom, boat bottom
      Then C1: heart top, boat top, tree bottom, tree top
      Then C4: heart bottom, house top, boat bottom, tree bottom
      Then D4: boat top, tulip bottom, tree top, tree top
      Then D3: tulip bottom, tree bottom, tree top, heart bottom
      Then D2: tree top, heart top, house top, house top
      Then D1: tree top, house bottom, tulip top, tree top

      """
  })
}
