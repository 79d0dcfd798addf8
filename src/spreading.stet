// The rule on how far an essential region may spread.
part of rules

// Whether the region that's raised at (x, y) was drawn at (u, v), and may have come from there. It
// may come from farther if it was pushed off that cell.
fn Comparison.is_source(self, x: Size, y: Size, u: Int, v: Int) -> Bool {
  (here, width) = (raised(@layout, x, y), @embosser.min_width)
  reach = if raised(@layout, u, v) == here { Int(width) } else { 2 * width + @embosser.gap }
  @drawn(u, v) == here and x - reach <= u <= x + reach and y - reach <= v <= y + reach
}

// An essential region is raised at most a minimum width from where it was drawn, or two and a gap
// from a cell that it was pushed off.
pub spec fn Comparison.essentials_stay_close(self) -> Bool {
  every y in 0..@layout.height, x in 0..@layout.width { @is_close(x, y) }
}

spec fn Comparison.is_close(self, x: Size, y: Size) -> Bool {
  if is_essential(@picture, raised(@layout, x, y)) { @has_source(x, y) }
}

spec fn Comparison.has_source(self, x: Size, y: Size) -> Bool {
  any v in 0..@picture.drawing.height, u in 0..@picture.drawing.width { @is_source(x, y, u, v) }
}
