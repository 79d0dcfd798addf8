// The rule that a gap removes no region for one that matters less, and its check.
part of rules

// By importance, then by drawn cells, and then by which is listed first.
fn Comparison.matters_more(self, a: RegionId?, b: RegionId?) -> Bool {
  (some(first), some(second)) = (a, b) else return false
  (some(p), some(q)) = (@picture.regions.get(first), @picture.regions.get(second)) else return false
  (p.importance, @picture.sizes[first], second) > (q.importance, @picture.sizes[second], first)
}

// If a region owns no cell, each square that it was drawn on is needed by an essential region or
// one that matters more.
pub spec fn Comparison.removals_are_fair(self) -> Bool {
  width = @embosser.min_width
  every top in 0..@layout.height - width + 1, left in 0..@layout.width - width + 1 {
    @is_fair(left, top)
  }
}

spec fn Comparison.is_fair(self, left: Size, top: Size) -> Bool {
  if @is_one_region(left, top) {
    @layout.has(@drawn(left, top)) or @has(Comparison.is_outranked, left, top)
  }
}

// An essential region owns a cell of the square, or one that feels alike and matters more owns a
// cell within a gap of it.
fn Comparison.is_outranked(self, left: Size, top: Size, x: Int, y: Int) -> Bool {
  (own, other) = (@drawn(left, top), @owner(x, y))
  (@is_essential(other) and @is_by(left, top, 0, x, y))
    or (@is_by(left, top, @embosser.gap, x, y)
      and @are_confusable(own, other)
      and (@is_essential(other) or @matters_more(other, own)))
}

pub fn Comparison.check_removals(self) -> Bool {
  claim result == @removals_are_fair()

  sizes = cell_counts(@layout, @picture.regions.size)
  var outranked_by = Cell { x: 0, y: 0 }
  for top in 0..@layout.height - @embosser.min_width + 1 {
    for left in 0..@layout.width - @embosser.min_width + 1 {
      invariant every x in 0..left { @is_fair(x, top) }

      own = @drawn(left, top) else panic("a layout has its drawing's size")
      if sizes[own] > 0 { continue }
      outranked_by = @find(Comparison.is_outranked, left, top, outranked_by) else return false
    }
  }

  true
}
