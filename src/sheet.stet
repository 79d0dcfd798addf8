// The sheets that an embosser takes, and what each texture is made of on them.
import json { Json }
import ./embosser { Length }
import ./pattern { Pattern, Tile }
import ./picture { BadInput, Name }

// These are in millimeters.
pub type Side = Int where 1 <= it <= 1000
pub type Margin = Int where 0 <= it <= 1000

pub type Dpi = Int where 20 <= it <= 300

// A cell's side, in dots.
pub type CellSize = Int where 1 <= it <= 1000

pub data SheetFile is Json {
  width: Side,
  height: Side,
  margin: Margin,
  dpi: Dpi,
  cell: CellSize,
  patterns: Map<Text, List<Text>>,
}

pub type Sheet {
  pub readonly width: Side,
  pub readonly height: Side,
  pub readonly margin: Margin,
  pub readonly dpi: Dpi,
  pub readonly cell: CellSize,
  // One for each texture, in the embosser's order.
  pub readonly patterns: List<Pattern>,
  // What each of those repeats into. Textures with equal surfaces feel like one.
  pub readonly surfaces: List<Tile>,
}
  claim @surfaces.size == @patterns.size

pub fn Sheet.new(file: SheetFile, textures: [Name], min_width: Length) -> Sheet {
  claim if succeeds { result.patterns.size == textures.size }
  claim if succeeds {
    (result.width, result.height, result.margin, result.dpi, result.cell)
      == (file.width, file.height, file.margin, file.dpi, file.cell)
  }

  for name, _ in file.patterns {
    if not textures.any(texture => texture == name) {
      fail BadInput { message: "\"patterns\" has \"{name}\", which isn't one of the textures" }
    }
  }

  var patterns = List<Pattern>()
  for name in textures {
    rows = file.patterns.get(name)
      else fail BadInput { message: "\"patterns\" has none for the texture \"{name}\"" }

    patterns.push(Pattern(name, rows, min_width * file.cell))
  }

  Sheet {
    width: file.width,
    height: file.height,
    margin: file.margin,
    dpi: file.dpi,
    cell: file.cell,
    surfaces: patterns.map(pattern => pattern.surface()),
    patterns,
  }
}
