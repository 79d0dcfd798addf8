const embosser_text =
  `{"min_width":2,"textures":["dots","lines"],"sheet":{"width":297,"height":420,`
    + `"margin":10,"dpi":100,"cell":4,"patterns":{"lines":["#","."],"dots":["#..","...","..."]}}}`

// What's wrong with the embosser's file after this change to it.
fn problem(before: Str, after: Str) -> Text {
  expect embosser_text.contains(before)
  _ = embosser.parse(embosser_text.replace(before, after)) catch e { return e.message }
  "none"
}

test "patterns are kept in the order of the textures" {
  sheet = embosser.parse(embosser_text).sheet else panic("there's a sheet")
  expect sheet.patterns.map(pattern => (pattern.dots.width, pattern.dots.height))
    == [(3, 3), (1, 2)]
}

test "each number has to be there, whole and in its range" {
  (name, given, low, high) = each(
    ("width", 297, 1, 1000),
    ("height", 420, 1, 1000),
    ("margin", 10, 0, 1000),
    ("dpi", 100, 20, 300),
    ("cell", 4, 1, 1000),
  )

  field = "\"{name}\":{given},"
  expect not problem(field, "\"{name}\":{each(low, high)},").contains(name)
  expect problem(field, "\"{name}\":{each(low - 1, high + 1)},").contains("sheet.{name}")
  expect problem(field, "\"{name}\":{given}.5,").contains("sheet.{name}")
  expect problem(field, "").contains(name)
}

test "patterns and textures match one to one" {
  expect problem(`"lines":["#","."],`, "") == `"patterns" has none for the texture "lines"`
  expect problem(`"lines":[`, `"waves":["#"],"lines":[`)
    == `"patterns" has "waves", which isn't one of the textures`
  expect problem(`"lines":[`, `"dots":["#"],"lines":[`).contains("dots")
  expect problem(`["#","."]`, each(`"#"`, "[1]", "null")).contains("lines")
}

test "an unknown field is named" {
  expect problem(`"dpi"`, `"paper":"A3","dpi"`).contains("sheet.paper")
}

test "a fingertip is the minimum width in dots" {
  expect problem(`["#","."]`, `["#......."]`) == "none"
  expect problem(`["#","."]`, `["#........"]`)
    == `the pattern for "lines" is 9 by 1 dots, but a fingertip is only 8 across`
}

test "lengths round to the nearest, and halves go up" {
  sheet =
    embosser.parse(embosser_text.replace(`"dpi":100`, `"dpi":127`)).sheet else panic("there's one")
  expect (sheet.dots(210), sheet.dots_from_tenths(15), sheet.dots_from_tenths(14)) == (1050, 8, 7)
  expect (sheet.millimeters(337), sheet.millimeters_from_halves(675)) == (67, 68)
}
