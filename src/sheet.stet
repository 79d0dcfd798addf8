// The sheets that an embosser takes, and what each texture is made of on them.
import json { Json }
import ./embosser { Length }
import ./grid { Area, Cell }
import ./pattern { Pattern, Surface }
import ./picture { BadInput, Name }
import ./png

// These are in millimeters.
pub type Side = Int where 1 <= it <= 1000
pub type Margin = Int where 0 <= it <= 1000

pub type Dpi = Int where 20 <= it <= 300

// A cell's side, in dots.
pub type CellSize = Int where 1 <= it <= 1000

pub data SheetFile is Json {
  width: Side,
  height: Side,
  margin: Margin,
  dpi: Dpi,
  cell: CellSize,
  patterns: Map<Text, List<Text>>,
}

pub type Sheet {
  pub readonly width: Side,
  pub readonly height: Side,
  pub readonly margin: Margin,
  pub readonly dpi: Dpi,
  pub readonly cell: CellSize,
  // One for each texture, in the embosser's order.
  pub readonly patterns: List<Pattern>,
  // What each of those repeats into. Textures with equal surfaces feel like one.
  pub readonly surfaces: List<Surface>,
}
  claim @surfaces.size == @patterns.size

// Why something is too large for a sheet, in words for the curator.
pub data DoesNotFit { message: Text }

pub fn Sheet.new(file: SheetFile, textures: [Name], min_width: Length) -> Sheet {
  claim if succeeds { result.patterns.size == textures.size }
  claim if succeeds {
    every id, pattern in result.patterns {
      max(pattern.dots.width, pattern.dots.height) <= min_width * file.cell
        and result.surfaces[id] == pattern.surface()
    }
  }

  claim if succeeds {
    (result.width, result.height, result.margin, result.dpi, result.cell)
      == (file.width, file.height, file.margin, file.dpi, file.cell)
  }

  for name, _ in file.patterns {
    if not textures.any(texture => texture == name) {
      fail BadInput { message: "\"patterns\" has \"{name}\", which isn't one of the textures" }
    }
  }

  var patterns = List<Pattern>()
  for name in textures {
    rows = file.patterns.get(name)
      else fail BadInput { message: "\"patterns\" has none for the texture \"{name}\"" }

    patterns.push(Pattern(name, rows, min_width * file.cell))
  }

  Sheet {
    width: file.width,
    height: file.height,
    margin: file.margin,
    dpi: file.dpi,
    cell: file.cell,
    surfaces: patterns.map(pattern => pattern.surface()),
    patterns,
  }
}

// The same sheet with its width and height swapped.
pub fn Sheet.turned(self) -> Sheet { Sheet { ..self, width: @height, height: @width } }

// Whether `rounded` is the whole number nearest to the fraction, where a half goes up.
spec fn is_nearest(rounded: Int, numerator: Int, denominator: Int) -> Bool {
  -denominator < 2 * (rounded * denominator - numerator) <= denominator
}

pub fn Sheet.dots(self, millimeters: Size) -> Size { @dots_from_tenths(10 * millimeters) }

// Converts a length that's in tenths of a millimeter.
pub fn Sheet.dots_from_tenths(self, tenths: Size) -> Size {
  claim is_nearest(result, tenths * @dpi, 254)

  (tenths * @dpi + 127) / 254
}

pub fn Sheet.millimeters(self, dots: Size) -> Size { @millimeters_from_halves(2 * dots) }

// Converts a length that's in halves of a dot.
pub fn Sheet.millimeters_from_halves(self, halves: Size) -> Size {
  claim is_nearest(result, halves * 254, 20 * @dpi)

  (halves * 127 + 5 * @dpi) / (10 * @dpi)
}

// All of the sheet's dots.
pub fn Sheet.area(self) -> Area {
  Area { left: 0, top: 0, right: @dots(@width), bottom: @dots(@height) }
}

// The dots within the margins. If the margins overlap, its width or height is negative.
pub fn Sheet.usable(self) -> Area { @area().grown(-@dots(@margin)) }

// As in "a sheet 210 by 297 mm".
pub fn Sheet.title(self) -> Text { "a sheet {@width} by {@height} mm" }

// The whole sheet as a PNG file. Nothing is raised outside `inked`.
pub fn Sheet.to_png(self, inked: Area, is_raised: fn(Cell) -> Bool) -> List<u8> {
  png.encode(@dots(@width), @dots(@height), @dots(1000), inked, is_raised)
}
