// The rule that a region keeps what's wide enough, and its check. A square here has the minimum
// width, and is named by its top left corner.
part of rules

// Whether a place is at most `margin` steps from the square.
fn Comparison.is_by(self, left: Size, top: Size, margin: Size, x: Int, y: Int) -> Bool {
  reach = @embosser.min_width + margin
  left - margin <= x < left + reach and top - margin <= y < top + reach
}

// How far an essential region's effect can go: it moves, it's widened, and it gets a gap.
fn Comparison.reach(self) -> Size { 2 * (@embosser.min_width + @embosser.gap) }

// The first two have to be true of a square that isn't kept. The second stops a neighbor from
// taking over a region and then counting as the reason. The third has to be true as well if the
// whole region is removed.
type Excuse = is_needed | is_on_outskirts | is_outranked

// Whether what's at (x, y) gives the square that excuse.
fn Comparison.gives(self, excuse: Excuse, left: Size, top: Size, x: Int, y: Int) -> Bool {
  own = @drawn(left, top)
  is_within_gap = @is_by(left, top, @embosser.gap, x, y)
  match excuse {
    // Another essential region owns a cell of it, or one that feels alike owns a cell within a gap
    // of it. An essential region leaves no gap for an ordinary one.
    :is_needed => {
      other = @owner(x, y)
      if other != own and @is_essential(other) {
        @is_by(left, top, 0, x, y) or (is_within_gap and @are_confusable(own, other))
      } else {
        is_within_gap and @are_confusable(own, other) and not @is_essential(own)
      }
    }

    // Another region was drawn within a gap of it, or another essential one within reach.
    :is_on_outskirts => {
      other = @drawn(x, y)
      is_in_reach = @is_essential(other) and @is_by(left, top, @reach(), x, y)
      other is not none and other != own and (is_within_gap or is_in_reach)
    }

    // An essential region owns a cell of it, or one that feels alike and matters more owns a cell
    // within a gap of it.
    :is_outranked => {
      other = @owner(x, y)
      (@is_essential(other) and @is_by(left, top, 0, x, y))
        or (is_within_gap
          and @are_confusable(own, other)
          and (@is_essential(other) or @matters_more(other, own)))
    }
  }
}

// Every square that's drawn as one region is owned by that region, or has both excuses.
pub spec fn Comparison.wide_parts_are_kept(self) -> Bool {
  width = @embosser.min_width
  every top in 0..@layout.height - width + 1, left in 0..@layout.width - width + 1 {
    @keeps_square(left, top)
  }
}

spec fn Comparison.keeps_square(self, left: Size, top: Size) -> Bool {
  if @is_one_region(left, top) {
    @is_unchanged(left, left + @embosser.min_width, top)
      or (@has(:is_needed, left, top) and @has(:is_on_outskirts, left, top))
  }
}

spec fn Comparison.is_one_region(self, left: Size, top: Size) -> Bool {
  every y in top..top + @embosser.min_width, x in left..left + @embosser.min_width {
    @drawn(x, y) == @drawn(left, top)
  }
}

// Whether these columns are still as they were drawn, for a square's height.
spec fn Comparison.is_unchanged(self, left: Size, right: Size, top: Size) -> Bool {
  every y in top..top + @embosser.min_width, x in left..right { @owner(x, y) == @drawn(x, y) }
}

spec fn Comparison.has(self, excuse: Excuse, left: Size, top: Size) -> Bool {
  any y in 0..@layout.height, x in 0..@layout.width { @gives(excuse, left, top, x, y) }
}

pub fn Comparison.check_wide_parts(self) -> Bool {
  claim result == @wide_parts_are_kept()

  for top in 0..@layout.height - @embosser.min_width + 1 {
    if not @check_row_of_squares(top) { return false }
  }

  true
}

fn Comparison.check_row_of_squares(self, top: Size) -> Bool {
  proved require top + @embosser.min_width <= @layout.height
  claim result
    == every left in 0..@layout.width - @embosser.min_width + 1 { @keeps_square(left, top) }

  width = @embosser.min_width
  var unchanged_from: Size = 0
  var needed_by = Cell { x: 0, y: 0 }, outskirts_of = Cell { x: 0, y: 0 }
  for x in 0..@layout.width {
    // `unchanged_from` is just past the last column that lost a cell.
    invariant unchanged_from <= x and @is_unchanged(unchanged_from, x, top)
    invariant unchanged_from == 0 or not @is_unchanged(unchanged_from - 1, unchanged_from, top)

    if any y in top..top + width { @owner(x, y) != @drawn(x, y) } { unchanged_from = x + 1 }

    left = Size.of(x + 1 - width) else continue
    if unchanged_from <= left { continue }
    needed_by = @find(:is_needed, left, top, needed_by) else return false
    outskirts_of = @find(:is_on_outskirts, left, top, outskirts_of) else return false
  }

  true
}

// Whether a cell gives the square that excuse, or shows that it needs none.
fn Comparison.settles(self, excuse: Excuse, left: Size, top: Size, x: Int, y: Int) -> Bool {
  0 <= x < @layout.width
    and 0 <= y < @layout.height
    and ((@is_by(left, top, 0, x, y) and @drawn(x, y) != @drawn(left, top))
      or @gives(excuse, left, top, x, y))
}

// Finds a cell that settles the square. One cell usually does for many squares in a row, so this
// tries the last one first, and otherwise searches from the right.
fn Comparison.find(self, excuse: Excuse, left: Size, top: Size, last: Cell) -> Cell? {
  proved require left + @embosser.min_width <= @layout.width
  proved require top + @embosser.min_width <= @layout.height
  claim (result is not none) == (not @is_one_region(left, top) or @has(excuse, left, top))

  if @settles(excuse, left, top, last.x, last.y) { return last }
  @search(excuse, left, top, 0)
    else @search(excuse, left, top, @embosser.gap)
    else @search(excuse, left, top, @reach())
}

fn Comparison.search(self, excuse: Excuse, left: Size, top: Size, margin: Size) -> Cell? {
  claim if result is some(cell) { @settles(excuse, left, top, cell.x, cell.y) }
  claim if result is none {
    every y in 0..@layout.height, x in 0..@layout.width {
      if @is_by(left, top, margin, x, y) { not @settles(excuse, left, top, x, y) }
    }
  }

  reach = @embosser.min_width + margin
  for x in reverse max(left - margin, 0)..min(left + reach, @layout.width) {
    for y in max(top - margin, 0)..min(top + reach, @layout.height) {
      if @settles(excuse, left, top, x, y) { return Cell { x, y } }
    }
  }

  none
}
