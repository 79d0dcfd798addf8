// Comparing colors.
import ./picture { Region, RegionId }

// The regions' colors in Oklab, where distance follows how different two colors look.
pub type Palette { points: List<(F64, F64, F64)> }

pub fn Palette.new(regions: [Region]) -> Palette {
  Palette { points: regions.map(region => region.color.to_oklab()) }
}

// 0 if two regions have the same color, and about 1,000 for black and white.
pub fn Palette.difference(self, a: RegionId, b: RegionId) -> Int {
  (first, second) = (@points[a], @points[b])
  squares =
    (first.0 - second.0).powi(2) + (first.1 - second.1).powi(2) + (first.2 - second.2).powi(2)
  (squares.sqrt() * 1000.0).round().to_int() else panic("a color's coordinates are finite")
}
