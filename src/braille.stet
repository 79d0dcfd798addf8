// Numbers in braille, as dots on a sheet.
import ./sheet { Sheet }

// A character lists its raised dots. Dots 1 to 3 go down its left column, and 4 to 6 down its
// right.
const number_sign = "3456"
const digits: List<Text> = ["245", "1", "12", "14", "145", "15", "124", "1245", "125", "24"]

// The lengths are in the sheet's dots.
pub type Braille { characters: List<Text>, diameter: Size, pitch: Size, advance: Size }
  // At any resolution, two dots of a character never run together, and nor do two characters.
  claim 0 < @diameter < @pitch and @pitch + @diameter < @advance

pub fn Braille.new(number: Size, sheet: Sheet) -> Braille {
  var characters: List<Text> = [number_sign]
  for digit in "{number}".bytes { characters.push(digits[digit - '0']) }
  Braille {
    characters,
    diameter: sheet.dots_from_tenths(15),
    pitch: sheet.dots_from_tenths(25),
    advance: sheet.dots(6),
  }
}

pub fn Braille.width(self) -> Int { @characters.size * @advance }

// Whether a dot is raised, this far across and down from the outer edges of the first dot 1.
pub fn Braille.is_raised(self, x: Int, y: Size) -> Bool {
  claim if result { 0 <= x < @width() }

  if not (0 <= x < @width()) { return false }
  across = x % @advance
  (column, row) = (across / @pitch, y / @pitch)
  column < 2
    and row < 3
    and is_in_circle(across % @pitch, y % @pitch, @diameter)
    and @characters[x / @advance].has('1' + u8(3 * column + row))
}

// Whether a dot's center is in the circle that touches the top and left edges.
fn is_in_circle(x: Size, y: Size, diameter: Size) -> Bool {
  (dx, dy) = (2 * x + 1 - diameter, 2 * y + 1 - diameter)
  dx * dx + dy * dy <= diameter * diameter
}
