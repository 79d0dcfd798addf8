// Plain words for colors and places, for text that's read aloud or put into braille.
import colors { Color }
import ./grid { Area, Cell }

// An everyday name, such as "dark green".
pub fn color_name(color: Color) -> Text {
  (red, green, blue) = (Int(color.red()), Int(color.green()), Int(color.blue()))

  // CSS's "brown" is a dark red by its hue, but whoever wrote it meant brown.
  if (red, green, blue) == (165, 42, 42) { return "brown" }

  (high, low) = (max(red, max(green, blue)), min(red, min(green, blue)))
  lightness = (high + low) / 2
  if high - low < 24 { return gray_name(lightness) }

  spread = high - low
  degrees = if high == red {
    60 * (green - blue) / spread
  } else if high == green {
    120 + 60 * (blue - red) / spread
  } else {
    240 + 60 * (red - green) / spread
  }

  shade = if lightness < 80 { "dark " } else if lightness > 175 { "light " } else { "" }
  match hue_name(degrees.floor_mod(360)) {
    "red" if lightness > 175 => "pink"
    "orange" if high < 185 => "{shade}brown"
    hue => "{shade}{hue}"
  }
}

table gray_name(lightness: Int) -> Str {
  0..=35    => "black"
  36..=95   => "dark gray"
  96..=175  => "gray"
  176..=232 => "light gray"
  else      => "white"
}

table hue_name(degrees: Int) -> Str {
  15..=42   => "orange"
  43..=69   => "yellow"
  70..=164  => "green"
  165..=189 => "turquoise"
  190..=259 => "blue"
  260..=314 => "purple"
  315..=339 => "pink"
  else      => "red"
}

const ninths: List<List<Text>> = [
  ["top left", "top center", "top right"],
  ["middle left", "center", "middle right"],
  ["bottom left", "bottom center", "bottom right"],
]

// The ninth of the picture that a cell is in, such as "top left".
pub fn place_name(cell: Cell, picture: Area) -> Text {
  ninths[third(cell.y, picture.height())][third(cell.x, picture.width())]
}

// Goes by the middle of the cell, so that a picture's two sides are treated alike.
fn third(position: Int, size: Int) -> Int { 3 * (2 * position + 1) / (2 * size) }

// Where some cells are, as in "top left, rows 1 to 3, column 2".
pub fn extent(cells: [Cell], picture: Area) -> Text {
  (columns, rows) = (cells.map(cell => cell.x), cells.map(cell => cell.y))
  "{place_name(most_central(cells), picture)}, {span("row", rows)}, {span("column", columns)}"
}

fn span(noun: Str, positions: [Int]) -> Text {
  (some(low), some(high)) = (positions.min(), positions.max()) else panic("there's a cell")
  if low == high { "{noun} {low + 1}" } else { "{noun}s {low + 1} to {high + 1}" }
}

// The cell that's nearest to the average of them all, which itself may be in a hole.
fn most_central(cells: [Cell]) -> Cell {
  mean = Cell.average(cells)
  cells.min_by(cell => cell.walk_to(mean)) else panic("there's a cell")
}

// "a", "a and b", or "a, b and c".
pub fn listed(items: [Text]) -> Text {
  last = items.last() else return ""
  if items.size == 1 { last } else { "{items[..items.size - 1].join(", ")} and {last}" }
}
