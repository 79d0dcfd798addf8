// Helpers for tests, which write a grid as one letter for each cell, with spaces between the rows.
import colors
import ./embosser { Embosser, EmbosserFile, Length }
import ./grid { Grid }
import ./picture { Picture, Region, RegionId }

// A capital letter is an essential region. The letter also chooses the color.
table color_of(letter: Char) -> Str {
  'b' or 'B' => "blue"
  'n' or 'N' => "navy"
  'g' or 'G' => "green"
  'l' or 'L' => "limegreen"
  'r' or 'R' => "red"
  'y' or 'Y' => "yellow"
  else       => "gray"
}

// The regions have an importance of 1, or 9 if they're in `important`.
pub fn sketch(rows: Str, important: Str = "") -> Picture {
  letters = Set.of(rows.char_list().filter(letter => not letter.is_space())).keys()
  regions = letters.map(letter => Region {
    label: "{letter}",
    color: colors.parse(color_of(letter)) else panic("the table has CSS colors"),
    importance: if important.contains("{letter}") { 9 } else { 1 },
    essential: letter is 'A'..='Z',
  })

  Picture.new(regions, rows.words().map(row => row.char_list().map(letter => "{letter}").join(" ")))
}

// An embosser with this many textures, none of which are confused.
pub fn press(min_width: Length, gap: Length = 1, textures: Size = 4) -> Embosser {
  Embosser.new(EmbosserFile { min_width, gap, textures: List.filled_by(textures, id => "t{id}") })
}

pub fn show(picture: Picture, layout: Grid<RegionId?>) -> Text {
  text = layout.to_text(owner => if owner is some(id) { picture.regions[id].label } else { "." })
  text.replace(" ", "").trim().replace("\n", " ")
}
