// Comparing colors.
import colors { Color }

// How different two colors look: 0 if they're the same, and about 1,000 for black and white.
pub fn difference(a: Color, b: Color) -> Int {
  (first, second) = (a.to_oklab(), b.to_oklab())
  squares =
    (first.0 - second.0).powi(2) + (first.1 - second.1).powi(2) + (first.2 - second.2).powi(2)
  (squares.sqrt() * 1000.0).round().to_int() else panic("a color's coordinates are finite")
}
