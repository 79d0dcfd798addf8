// The rule that a gap removes no region for one that matters less.
part of rules

// By importance, then by drawn cells, and then by which is listed first.
fn matters_more(picture: Picture, a: RegionId?, b: RegionId?) -> Bool {
  (some(first), some(second)) = (a, b) else return false
  (some(p), some(q)) = (picture.regions.get(first), picture.regions.get(second)) else return false
  (p.importance, picture.sizes[first], second) > (q.importance, picture.sizes[second], first)
}

// If a region isn't raised at all, each square that it was drawn on is needed by an essential region
// or one that matters more.
pub spec fn Comparison.removals_are_fair(self) -> Bool {
  width = @embosser.min_width
  every top in 0..@layout.height - width + 1, left in 0..@layout.width - width + 1 {
    @is_fair(left, top)
  }
}

spec fn Comparison.is_fair(self, left: Size, top: Size) -> Bool {
  if @is_one_region(left, top) {
    @layout.has(@drawn(left, top)) or @has(:is_outranked, left, top)
  }
}
