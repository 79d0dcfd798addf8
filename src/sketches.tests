// Helpers for tests, which write a grid as one letter for each cell, with spaces between the rows.
import colors
import ./grid { Grid }
import ./picture { Picture, Region, RegionId }

// A capital letter is an essential region. The letter also chooses the color.
table color_of(letter: Char) -> Str {
  'b' or 'B' => "blue"
  'n' or 'N' => "navy"
  'g' or 'G' => "green"
  'l' or 'L' => "limegreen"
  'r' or 'R' => "red"
  'y' or 'Y' => "yellow"
  else => "gray"
}

// The regions have an importance of 1, or 9 if they're in `important`.
pub fn sketch(rows: Str, important: Str = "") -> Picture {
  letters = Set.of(rows.char_list().filter(letter => not letter.is_space())).keys()
  regions = letters.map(letter => Region {
    label: "{letter}",
    color: colors.parse(color_of(letter)) else panic("the table has CSS colors"),
    importance: if important.contains("{letter}") { 9 } else { 1 },
    essential: letter is 'A'..='Z',
  })
  Picture.new(regions, rows.words().map(row => row.char_list().map(letter => "{letter}").join(" ")))
}

pub fn show(picture: Picture, grid: Grid<RegionId>) -> Text {
  grid.to_text(id => picture.regions[id].label).replace(" ", "").trim().replace("\n", " ")
}
