fn problem(fields: Str) -> Text {
  _ = parse("\{{fields}}") catch e { return e.message }
  "none"
}

test "every two textures of a group feel alike, and each feels like itself" {
  embosser =
    parse(`{"min_width":2,"textures":["a","b","c","d","e"],"confused":[["c","a","b"],["c","d"]]}`)
  alike = List.filled_by(5, a => range_text(b => embosser.feel_alike(a, b)))
  expect alike == ["xxx..", "xxx..", "xxxx.", "..xx.", "....x"]
}

test "textures with one surface feel alike, and share what each is confused with" {
  embosser = parse(
    `{"min_width":2,"textures":["a","b","c","d","e"],"confused":[["b","c"],["d","e"]],"sheet":`
      + `{"width":9,"height":9,"margin":0,"dpi":20,"cell":2,"patterns":`
      + `{"a":["#","."],"b":["..","##"],"c":["#."],"d":[".#.#"],"e":["#"]}}}`
  )

  // The first two are one surface, and so are the next two. Being confused isn't passed on.
  alike = List.filled_by(5, a => range_text(b => embosser.feel_alike(a, b)))
  expect alike == ["xxxx.", "xxxx.", "xxxxx", "xxxxx", "..xxx"]
}

fn range_text(holds: fn(TextureId) -> Bool) -> Text {
  List.filled_by(5, id => if holds(id) { "x" } else { "." }).join("")
}

test "a gap is as wide as any other feature, unless the file says otherwise" {
  expect parse(`{"min_width":3,"textures":["a"]}`).gap == 3
  expect parse(`{"min_width":3,"gap":1,"textures":["a"]}`).gap == 1
}

test "mistakes in the file are refused" {
  expect problem(`"min_width":1,"textures":[]`) == "there are no textures"
  expect problem(`"min_width":1,"textures":["a","a"]`) == `the texture "a" is listed twice`
  expect problem(`"min_width":1,"textures":["a"],"confused":[["a","b"]]`)
    == `"confused" has "b", which isn't one of the textures`
  expect problem(`"min_width":1,"textures":["a","b"],"confused":[["a"],["b"]]`)
    == `each group in "confused" needs at least two textures`
  expect problem(`"min_width":0,"textures":["a"]`).contains("min_width")
  expect problem(`"min_width":1,"gap":0,"textures":["a"]`).contains("gap")
  expect problem(`"min_width":1,"textures":["a"],"confuse":[]`).contains("confuse")
}
