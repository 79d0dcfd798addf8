test "colors get the names that people would give them" {
  (css, name) = each(
    ("black", "black"),
    ("ivory", "white"),
    ("silver", "light gray"),
    ("gray", "gray"),
    ("red", "red"),
    ("crimson", "red"),
    ("maroon", "dark red"),
    ("pink", "pink"),
    ("orange", "orange"),
    ("brown", "brown"),
    ("sienna", "brown"),
    ("#604020", "dark brown"),
    ("gold", "yellow"),
    ("darkgreen", "dark green"),
    ("turquoise", "turquoise"),
    ("skyblue", "light blue"),
    ("navy", "dark blue"),
    ("darkviolet", "purple"),
  )
  expect color_name(colors.parse(css) else panic("it's a CSS color")) == name
}

test "an extent counts rows and columns from 1" {
  picture = Cell { x: 0, y: 0 }.square(9)
  expect extent([Cell { x: 8, y: 0 }], picture) == "top right, row 1, column 9"
  expect extent(Cell { x: 0, y: 6 }.square(3).cells().list(), picture)
    == "bottom left, rows 7 to 9, columns 1 to 3"
}

test "the only cell of a picture is at its center" {
  cell = Cell { x: 0, y: 0 }
  expect place_name(cell, cell.square(1)) == "center"
}

expect listed(["a"]) == "a" and listed(["a", "b", "c"]) == "a, b and c"

test "a color that's given by one of the key's own words is named by that word" {
  hues = List.filled_by(360, degrees => Text(hue_name(degrees)))
  grays = List.filled_by(256, lightness => Text(gray_name(lightness)))
  for name in Set.of(hues + grays + ["brown"]) {
    word = name.trim_prefix("dark ").trim_prefix("light ")
    expect color_name(colors.parse(word) else panic("it's a CSS color")).ends_with(word)
  }
}
