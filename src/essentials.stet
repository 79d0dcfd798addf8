// The rule that an essential region is kept, and its check.
part of rules

// No ordinary region owns a cell that an essential one was drawn on, and the essential one owns
// that cell or one at most a minimum width and a gap away.
pub spec fn Comparison.essentials_are_kept(self) -> Bool {
  every y in 0..@picture.drawing.height, x in 0..@picture.drawing.width { @is_kept(x, y) }
}

spec fn Comparison.is_kept(self, x: Int, y: Int) -> Bool {
  drawn = @picture.drawing.at(Cell { x, y })
  here = @owner(x, y)
  if @is_essential(drawn) {
    (here is none or @is_essential(here))
      and @owns_cell_near(drawn, x, y, @embosser.min_width + @embosser.gap)
  }
}

spec fn Comparison.owns_cell_near(self, region: RegionId, x: Int, y: Int, distance: Int) -> Bool {
  any v in 0..@layout.height, u in 0..@layout.width {
    is_within(distance, u - x, v - y) and @owner(u, v) == region
  }
}

// So an essential region that has a cell in the drawing has one in the layout.
pub proof fn Comparison.essential_owns_a_cell(self, id: RegionId) {
  require @essentials_are_kept()
  require id < @picture.regions.size, @picture.regions[id].essential, @picture.sizes[id] != 0
  claim @layout.has(id)

  prove @picture.drawing.has(id)
}

pub fn Comparison.check_essentials(self) -> Bool {
  claim result == @essentials_are_kept()

  for y in 0..@picture.drawing.height {
    for x in 0..@picture.drawing.width {
      if not @check_kept_at(x, y) { return false }
    }
  }

  true
}

fn Comparison.check_kept_at(self, x: Size, y: Size) -> Bool {
  claim result == @is_kept(x, y)

  drawn = @picture.drawing.at(Cell { x, y })
  here = @owner(x, y)
  if not @is_essential(drawn) or here == drawn { return true }
  if here is not none and not @is_essential(here) { return false }

  reach = @embosser.min_width + @embosser.gap
  for v in max(y - reach, 0)..min(y + reach + 1, @layout.height) {
    for u in max(x - reach, 0)..min(x + reach + 1, @layout.width) {
      if @owner(u, v) == drawn { return true }
    }
  }

  false
}
