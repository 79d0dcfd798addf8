import ./sketches { plain_embosser, sketch }

// The labels of the key, and then of the removed regions.
fn labels(rows: Str, important: Str = "", textures: Size = 4) -> (Text, Text) {
  picture = sketch(rows, important)
  inventory = Inventory.of(relief.convert(picture, plain_embosser(2, textures: textures)))
  (
    inventory.kept.map(id => picture.regions[id].label).join(""),
    inventory.removed.map(id => picture.regions[id].label).join(""),
  )
}

test "exploration starts at an essential region, and takes the most important neighbor next" {
  expect labels("bbbRRggg bbbRRggg", important: "g") == ("Rgb", "")
  expect labels("bbbRRggg bbbRRggg", important: "b") == ("Rbg", "")
}

test "exploration doesn't jump over a region, but does cross a gap" {
  expect labels("RRRbbbbyyyyggg RRRbbbbyyyyggg", important: "g", textures: each(1, 4))
    == ("Rbyg", "")
}

test "an absorbed region is listed as removed" { expect labels("bbbb bbyb bbbb") == ("b", "y") }
