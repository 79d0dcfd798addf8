// The rule that nothing is too thin for a fingertip, and its check.
part of rules

// Every cell that a region owns lies in a square of the minimum width that's all one region.
pub spec fn Comparison.nothing_is_thin(self) -> Bool {
  every y in 0..@layout.height, x in 0..@layout.width { @owner(x, y) is none or @is_wide(x, y) }
}

spec fn Comparison.is_wide(self, x: Size, y: Size) -> Bool {
  width = @embosser.min_width
  any top in y - width + 1..y + 1, left in x - width + 1..x + 1 {
    @is_square_of(left, top, @owner(x, y))
  }
}

spec fn Comparison.is_square_of(self, left: Int, top: Int, region: RegionId?) -> Bool {
  width = @embosser.min_width
  every v in top..top + width, u in left..left + width { @owner(u, v) == region }
}

pub fn Comparison.check_widths(self) -> Bool {
  claim result == @nothing_is_thin()

  for y in 0..@layout.height {
    // A square vouches for all of its cells in this row.
    var wide_until = 0
    for x in 0..@layout.width {
      invariant every u in x..min(wide_until, @layout.width) { @is_wide(u, y) }

      if x < wide_until or @owner(x, y) is none { continue }
      wide_until = @end_of_square(x, y) else return false
    }
  }

  true
}

// The column after the rightmost square that makes this cell wide.
fn Comparison.end_of_square(self, x: Size, y: Size) -> Int? {
  claim (result is not none) == @is_wide(x, y)
  claim if result is some(end) {
    every u in x..min(end, @layout.width) { @is_wide(u, y) }
  }

  (here, width) = (@owner(x, y), @embosser.min_width)
  for left in reverse x - width + 1..x + 1 {
    for top in y - width + 1..y + 1 {
      invariant every v in y - width + 1..top { not @is_square_of(left, v, here) }

      if @check_square(left, top, here) {
        prove every u in x..min(left + width, @layout.width) { @is_wide(u, y) } by {
          prove @owner(u, y) == here
        }

        return left + width
      }
    }
  }

  none
}

fn Comparison.check_square(self, left: Int, top: Int, region: RegionId?) -> Bool {
  claim result == @is_square_of(left, top, region)

  width = @embosser.min_width

  // Along a slanted edge, nearly every square that fails does so at a corner.
  (right, bottom) = (left + width - 1, top + width - 1)
  @owner(right, top) == region
    and @owner(left, bottom) == region
    and @owner(right, bottom) == region
    and every v in top..top + width, u in left..left + width { @owner(u, v) == region }
}
