fn problem(rows: [Text]) -> Text {
  _ = Pattern("studs", rows, 3) catch e { return e.message.trim_prefix(`the pattern for "studs" `) }
  "none"
}

test "a pattern repeats across and down" {
  pattern = Pattern("steps", ["#..", ".#."], 3)
  shown = Grid.new(7, 3, List.filled_by(21, at => pattern.is_raised(at % 7, at / 7)))
  expect shown.to_text(is_raised => if is_raised { "#" } else { "." }).replace(" ", "")
    == "#..#..#\n.#..#..\n#..#..#\n"
}

test "a mistake in a pattern names its texture" {
  expect problem([]) == "has no rows"
  expect problem([""]) == "has no raised dot"
  expect problem(["..", ".."]) == "has no raised dot"
  expect problem(["#.", "."]) == "has rows of different lengths"
  expect problem(["", "#"]) == "has rows of different lengths"
  expect problem(["#.", each("# ", "#o", "#é")]) == `may have only "#" and "."`
}

test "a pattern may be as large as a fingertip, and no larger" {
  expect problem(["#..", "...", "..."]) == "none"
  expect problem(["#..."]) == "is 4 by 1 dots, but a fingertip is only 3 across"
  expect problem(["#", ".", "#", "."]) == "is 1 by 4 dots, but a fingertip is only 3 across"
}
