// The rule that regions which feel alike are a gap apart, and its check.
part of rules

// No two regions that feel alike come within the gap's width of each other, even diagonally.
pub spec fn Comparison.alike_are_apart(self) -> Bool {
  every y in 0..@layout.height, x in 0..@layout.width { @has_gap(x, y) }
}

spec fn Comparison.has_gap(self, x: Int, y: Int) -> Bool {
  every v in 0..@layout.height, u in 0..@layout.width {
    if is_within(@embosser.gap, u - x, v - y) { not @are_confusable(@owner(x, y), @owner(u, v)) }
  }
}

// So on a sheet, two textured regions that come that near each other never have the same surface.
pub proof fn Comparison.neighbors_differ(self, here: Cell, there: Cell) {
  require @alike_are_apart()
  require every texture in @textures {
    if texture is some(id) { id < @embosser.textures.size }
  }

  require is_within(@embosser.gap, there.x - here.x, there.y - here.y)
  claim if @embosser.sheet is some(sheet)
      and @owner(here.x, here.y) is some(a)
      and @owner(there.x, there.y) is some(b)
      and a != b {
    max(a, b) < @textures.size
      and if @textures[a] is some(p) and @textures[b] is some(q) {
        sheet.surfaces[p] != sheet.surfaces[q]
      }
  }

  if @layout.area().has(here) and @layout.area().has(there) {
    prove @has_gap(here.x, here.y)
    prove not @are_confusable(@owner(here.x, here.y), @owner(there.x, there.y))
  }
}

pub fn Comparison.check_gaps(self) -> Bool {
  claim result == @alike_are_apart()

  for y in 0..@layout.height {
    for x in 0..@layout.width {
      if not @check_gap_at(x, y) { return false }
    }
  }

  true
}

fn Comparison.check_gap_at(self, x: Size, y: Size) -> Bool {
  proved require x == 0 or @has_gap(x - 1, y)
  claim result == @has_gap(x, y)

  here = @owner(x, y)

  // If the cell to the left is the same, it has vouched for all but the last column.
  first = if x > 0 and @owner(x - 1, y) == here {
    x + @embosser.gap
  } else {
    max(x - @embosser.gap, 0)
  }

  for v in max(y - @embosser.gap, 0)..min(y + @embosser.gap + 1, @layout.height) {
    for u in first..min(x + @embosser.gap + 1, @layout.width) {
      if @are_confusable(here, @owner(u, v)) { return false }
    }
  }

  true
}
