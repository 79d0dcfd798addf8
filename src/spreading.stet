// The rule on how far an essential region may spread, and its check.
part of rules

// Whether the region that owns (x, y) was drawn at (u, v), and may have come from there. It
// may come from farther if it was pushed off that cell.
fn Comparison.is_source(self, x: Size, y: Size, u: Int, v: Int) -> Bool {
  (here, width) = (@owner(x, y), @embosser.min_width)
  reach = if @owner(u, v) == here { Int(width) } else { 2 * width + @embosser.gap }
  @drawn(u, v) == here and x - reach <= u <= x + reach and y - reach <= v <= y + reach
}

// An essential region owns only cells that are at most a minimum width from where it was drawn, or
// two and a gap from a cell that it was pushed off.
pub spec fn Comparison.essentials_stay_close(self) -> Bool {
  every y in 0..@layout.height, x in 0..@layout.width { @is_close(x, y) }
}

spec fn Comparison.is_close(self, x: Size, y: Size) -> Bool {
  if @is_essential(@owner(x, y)) { @has_source(x, y) }
}

spec fn Comparison.has_source(self, x: Size, y: Size) -> Bool {
  any v in 0..@picture.drawing.height, u in 0..@picture.drawing.width { @is_source(x, y, u, v) }
}

pub fn Comparison.check_spreading(self) -> Bool {
  claim result == @essentials_stay_close()

  // One source usually does for many cells in a row.
  var source = Cell { x: 0, y: 0 }
  for y in 0..@layout.height {
    for x in 0..@layout.width {
      invariant every u in 0..x { @is_close(u, y) }

      if not @is_essential(@owner(x, y)) { continue }
      if @is_source(x, y, x, y) or @is_source(x, y, source.x, source.y) { continue }
      source = @find_source(x, y, @embosser.min_width)
        else @find_source(x, y, 2 * @embosser.min_width + @embosser.gap)
        else return false
    }
  }

  true
}

// Searches from the right, since a source there lasts longest.
fn Comparison.find_source(self, x: Size, y: Size, reach: Size) -> Cell? {
  claim if result is some(cell) { @is_source(x, y, cell.x, cell.y) }
  claim if result is none {
    every v in 0..@picture.drawing.height, u in 0..@picture.drawing.width {
      if is_within(reach, u - x, v - y) { not @is_source(x, y, u, v) }
    }
  }

  for u in reverse max(x - reach, 0)..min(x + reach + 1, @picture.drawing.width) {
    for v in max(y - reach, 0)..min(y + reach + 1, @picture.drawing.height) {
      if @is_source(x, y, u, v) { return Cell { x: u, y: v } }
    }
  }

  none
}
