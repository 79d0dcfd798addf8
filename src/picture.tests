const sky = `{"label":"sky","color":"skyblue","importance":1}`
const sun = `{"label":"☀","name":"the sun","color":"#fd0","importance":9,"essential":true}`

fn file(regions: Str, rows: Str) -> Text { "\{\"regions\":[{regions}],\"grid\":[{rows}]}" }

fn problem(regions: Str, rows: Str) -> Text {
  _ = parse(file(regions, rows)) catch e { return e.message }
  "none"
}

test "reads the regions and the grid" {
  picture = parse(file("{sky},{sun}", `"sky ☀ sky", " sky   sky ☀ "`))
  expect picture.drawing.to_text(id => "{id}") == "0 1 0\n0 0 1\n"
  expect picture.regions.map(region => region.title()) == ["sky", "the sun (☀)"]
  expect picture.regions.map(region => region.essential) == [false, true]
}

test "a region is smooth only if its file says true" {
  (field, is_smooth) = each(("", false), (`"smooth":false,`, false), (`"smooth":true,`, true))
  picture = parse(file(sky.replace(`"color"`, field + `"color"`), `"sky"`))
  expect picture.regions[0].smooth == is_smooth
}

test "any other value for smooth is refused by name" {
  value = each(`"yes"`, `"true"`, "1", "0", "null", "[]")
  expect problem(sky.replace(`"color"`, `"smooth":` + value + `,"color"`), `"sky"`)
    .starts_with(`"regions[0].smooth": `)
}

test "a grid has to be a rectangle of known labels" {
  expect problem(sky, "") == "the grid has no rows"
  expect problem(sky, `" "`) == "row 1 of the grid is empty"
  expect problem(sky, `"sky sky", "sky"`) == "row 2 of the grid has 1 cell, but row 1 has 2"
  expect problem(sky, `"sky", "sky sky"`) == "row 2 of the grid has 2 cells, but row 1 has 1"
  expect problem(sky, `"sky", "sea"`) == "row 2 of the grid has the label sea, which no region has"
}

test "a label names one region" {
  expect problem("{sky},{sky}", `"sky"`) == "two regions have the label sky"
}

test "a label can't be mistaken for an unlabeled cell, or for two cells" {
  label = each(`"."`, `""`, `"a b"`, `"a\tb"`, `"a\u00a0b"`, `"\u001b"`)
  expect problem(sky.replace(`"sky"`, label), `"sky"`)
    == `"regions[0].label": must be one word, and not "."`
}

test "a name can't add a line to the key" {
  expect problem(sun.replace("the sun", each(`a\nb`, `a\rb`, " ")), `"☀"`)
    == `"regions[0].name": must be one line, and not blank`
}

test "a misspelled field, a bad color and a bad rating are refused" {
  expect problem(sun.replace("essential", "esential"), `"☀"`).contains("esential")
  expect problem(sun.replace("#fd0", "sunny"), `"☀"`).contains("regions[0].color")
  expect problem(sun.replace(":9", each(":0", ":101")), `"☀"`)
    == `"regions[0].importance": must be 1 to 100`
}
