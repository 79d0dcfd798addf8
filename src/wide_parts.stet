// The rule that a region keeps what's wide enough, and its check.
part of rules

// Every square that's drawn as one region is owned by that region, or is both needed and on the
// outskirts. The second stops a neighbor from taking over a region and then counting as the reason.
pub spec fn Comparison.wide_parts_are_kept(self) -> Bool {
  width = @embosser.min_width
  every top in 0..@layout.height - width + 1, left in 0..@layout.width - width + 1 {
    @keeps_square(left, top)
  }
}

spec fn Comparison.keeps_square(self, left: Size, top: Size) -> Bool {
  if @is_one_region(left, top) {
    @is_unchanged(left, left + @embosser.min_width, top)
      or (@has(Comparison.is_needed, left, top) and @has(Comparison.is_on_outskirts, left, top))
  }
}

// Another essential region owns a cell of the square, or one that feels alike owns a cell within a
// gap of it. An essential region leaves no gap for an ordinary one.
fn Comparison.is_needed(self, left: Size, top: Size, x: Int, y: Int) -> Bool {
  (own, other) = (@drawn(left, top), @owner(x, y))
  is_within_gap = @is_by(left, top, @embosser.gap, x, y)
  if other != own and @is_essential(other) {
    @is_by(left, top, 0, x, y) or (is_within_gap and @are_confusable(own, other))
  } else {
    is_within_gap and @are_confusable(own, other) and not @is_essential(own)
  }
}

// Another region was drawn within a gap of the square, or another essential one within reach.
fn Comparison.is_on_outskirts(self, left: Size, top: Size, x: Int, y: Int) -> Bool {
  (own, other) = (@drawn(left, top), @drawn(x, y))
  is_within_gap = @is_by(left, top, @embosser.gap, x, y)
  is_in_reach = @is_essential(other) and @is_by(left, top, @reach(), x, y)
  other is not none and other != own and (is_within_gap or is_in_reach)
}

// Whether these columns are still as they were drawn, for a square's height.
spec fn Comparison.is_unchanged(self, left: Size, right: Size, top: Size) -> Bool {
  every y in top..top + @embosser.min_width, x in left..right { @owner(x, y) == @drawn(x, y) }
}

pub fn Comparison.check_wide_parts(self) -> Bool {
  claim result == @wide_parts_are_kept()

  for top in 0..@layout.height - @embosser.min_width + 1 {
    if not @check_row_of_squares(top) { return false }
  }

  true
}

fn Comparison.check_row_of_squares(self, top: Size) -> Bool {
  proved require top + @embosser.min_width <= @layout.height
  claim result
    == every left in 0..@layout.width - @embosser.min_width + 1 { @keeps_square(left, top) }

  width = @embosser.min_width
  var unchanged_from: Size = 0
  var needed_by = Cell { x: 0, y: 0 }, outskirts_of = Cell { x: 0, y: 0 }
  for x in 0..@layout.width {
    // `unchanged_from` is just past the last column that lost a cell.
    invariant unchanged_from <= x and @is_unchanged(unchanged_from, x, top)
    invariant unchanged_from == 0 or not @is_unchanged(unchanged_from - 1, unchanged_from, top)

    if any y in top..top + width { @owner(x, y) != @drawn(x, y) } { unchanged_from = x + 1 }

    left = Size.of(x + 1 - width) else continue
    if unchanged_from <= left { continue }
    needed_by = @find(Comparison.is_needed, left, top, needed_by) else return false
    outskirts_of = @find(Comparison.is_on_outskirts, left, top, outskirts_of) else return false
  }

  true
}
