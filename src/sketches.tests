// Helpers for tests, which write a grid as one letter for each cell, with spaces between the rows.
import colors
import math { tau }
import random
import ./embosser { Embosser, EmbosserFile, Length }
import ./grid { Area, Grid }
import ./picture { Importance, Name, Picture, Region, RegionId }
import ./sheet { SheetFile }

// A capital letter is an essential region. The letter also chooses the color.
table color_of(letter: Char) -> Str {
  'b' or 'B' => "blue"
  'n' or 'N' => "navy"
  'g' or 'G' => "green"
  'l' or 'L' => "limegreen"
  'r' or 'R' => "red"
  'y' or 'Y' => "yellow"
  else       => "gray"
}

// The regions have an importance of 1, or 9 if they're in `important`.
pub fn sketch(rows: Str, important: Str = "") -> Picture {
  letters = Set.of(rows.char_list().filter(letter => not letter.is_space())).keys()
  regions = letters.map(letter => Region {
    label: "{letter}",
    color: colors.parse(color_of(letter)) else panic("the table has CSS colors"),
    importance: if important.contains("{letter}") { 9 } else { 1 },
    essential: letter is 'A'..='Z',
  })

  Picture.new(regions, spaced(rows))
}

// The same picture, with the regions that have these letters marked smooth.
pub fn with_smooth(picture: Picture, letters: Str) -> Picture {
  regions =
    picture.regions.map(region => Region { ..region, smooth: letters.contains(region.label) })
  rows = picture.drawing.to_text(id => regions[id].label).lines().map(line => Text(line))
  Picture.new(regions, rows)
}

// A sketch that lists each region's letter, color and importance.
pub fn painting(listed: [(Char, Str, Importance)], rows: Str) -> Picture {
  regions = listed.map(((letter, color, importance)) => Region {
    label: "{letter}",
    color: colors.parse(color) else panic("a test gives CSS colors"),
    importance,
    essential: letter is 'A'..='Z',
  })

  Picture.new(regions, spaced(rows))
}

// A sketch's rows as a file has them, with a space between the cells.
pub fn spaced(rows: Str) -> List<Text> {
  rows.words().map(row => row.char_list().map(letter => "{letter}").join(" "))
}

// An embosser with this many textures, none of which are confused.
pub fn plain_embosser(min_width: Length, gap: Length = 1, textures: Size = 4) -> Embosser {
  Embosser.new(EmbosserFile { min_width, gap, textures: List.filled_by(textures, id => "t{id}") })
}

pub fn show(picture: Picture, layout: Grid<RegionId?>) -> Text {
  text = layout.to_text(owner => if owner is some(id) { picture.regions[id].label } else { "." })
  text.replace(" ", "").trim().replace("\n", " ")
}

// Blocks, lines and specks of these letters, on a grid of 4 to 16 cells each way.
pub fn random_sketch(seed: u32, letters: Str) -> Picture {
  var rng = random.stream(seed, 0)
  (width, height) = (rng.between(4, 16), rng.between(4, 16))
  var grid = Grid.new(width, height, List.filled(width * height, 0))
  for _ in 0..rng.between(1, 14) {
    (left, top, letter) = (rng.below(width), rng.below(height), rng.below(letters.size))
    (right, bottom) = (left + (1 << rng.below(4)), top + (1 << rng.below(4)))
    density = if rng.chance(0.25) { 0.5 } else { 1.0 }
    for cell in Area { left, top, right, bottom }.overlap(grid.area()).cells() {
      if rng.chance(density) { grid.at(cell) = letter }
    }
  }

  rows = grid.to_text(letter => letters[letter..letter + 1]).replace(" ", "")
  sketch(rows, important: letters[rng.below(letters.size)..])
}

// A random sketch with more of what the key and the losses print: names, several ratings, and
// sometimes a region that has no cell.
pub fn random_picture(seed: u32, letters: Str) -> Picture {
  var rng = random.stream(seed, 2)
  plain = random_sketch(seed, letters)
  var regions = plain.regions + if rng.chance(0.25) { sketch("z").regions } else { [] }
  for edit region in regions {
    region.importance = rng.between(1, 3)
    if rng.chance(0.5) { region.name = "the {region.label}" }
  }

  rng.shuffle(edit regions)
  rows = plain.drawing.to_text(id => plain.regions[id].label).lines().map(line => Text(line))
  Picture.new(regions, rows)
}

// A random picture in which about a third of the regions are smooth.
pub fn random_smooth_picture(seed: u32, letters: Str) -> Picture {
  var rng = random.stream(seed, 4)
  smooth = letters.char_list().filter(_ => rng.chance(0.35)).map(letter => "{letter}")
  with_smooth(random_picture(seed, letters), smooth.join(""))
}

// An essential rope R at any slope or curve, with a sail s along one side and a lesser sky a.
pub fn random_rope(seed: u32) -> Picture {
  var rng = random.stream(seed, 5)
  (angle, bend) = (tau * rng.float(), if rng.chance(0.5) { 0.0 } else { 0.2 * rng.float() - 0.1 })
  (rope, sail) = (F64(rng.between(1, 2)), F64(rng.between(3, 9)))
  letters = Area { left: -10, top: -10, right: 10, bottom: 10 }.cells().map(cell => {
    (x, y) = (F64(cell.x), F64(cell.y))
    across = x * angle.cos() + y * angle.sin() + bend * (x * x + y * y)
    if across < 0.0 or across >= rope + sail { "a" } else if across < rope { "R" } else { "s" }
  })

  sky = rng.between(1, 99)
  painting(
    [('a', "skyblue", sky), ('s', "white", rng.between(sky + 1, 100)), ('R', "brown", 5)],
    letters.chunks(20).map(row => row.join("")).join(" "),
  )
}

// The same picture with a square of this width for each cell, so that nothing in it is thinner.
pub fn enlarged(picture: Picture, width: Length) -> Picture {
  text = picture.drawing.to_text(id => "{picture.regions[id].label} ".repeat(width))
  Picture.new(picture.regions, text.lines().flat_map(row => List.filled(width, Text(row))))
}

pub fn random_embosser(seed: u32) -> Embosser {
  var rng = random.stream(seed, 1)
  textures = List.filled_by(rng.between(1, 4), id => Name("t{id}"))
  confused = List.filled_by(rng.below(textures.size), _ => rng.sample(textures, 2))
  Embosser.new(EmbosserFile {
    min_width: rng.between(1, 4),
    gap: rng.between(1, 3),
    textures,
    confused,
  })
}

// The rows of a pattern that's at most this many dots each way.
pub fn random_pattern(edit rng: random.Rng, largest: Size) -> List<Text> {
  (width, height) = (rng.between(1, largest), rng.between(1, largest))
  density = rng.float()
  var marks = List.filled_by(width * height, _ => if rng.chance(density) { "#" } else { "." })
  marks[rng.below(marks.size)] = "#"
  marks.chunks(width).map(row => row.join(""))
}

// A small sheet, with a random pattern for each of the textures t0, t1 and so on.
pub fn random_sheet(seed: u32, textures: Size, min_width: Length) -> SheetFile {
  var rng = random.stream(seed, 3)
  cell = rng.between(1, 5)
  largest = rng.between(1, min_width * cell)
  SheetFile {
    width: rng.between(30, 110),
    height: rng.between(30, 110),
    margin: rng.between(0, 12),
    dpi: rng.between(20, 45),
    cell,
    patterns: Map.of_pairs(List.filled_by(textures, id => {
      ("t{id}", random_pattern(edit rng, largest))
    })),
  }
}

// An embosser with a texture for each of the sheet's patterns, and none listed as confused.
pub fn sheet_embosser(min_width: Length, gap: Length, sheet: SheetFile) -> Embosser {
  textures = sheet.patterns.keys().map(name => Name(name))
  Embosser.new(EmbosserFile { min_width, gap, textures, sheet })
}
