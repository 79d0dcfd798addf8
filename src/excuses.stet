// What the rules on wide parts and on removals share. Both let a region lose a square only if it
// has an *excuse*, which some cell nearby gives it. A square here has the minimum width, and is
// named by its top left corner.
part of rules

// Whether what's at (x, y) excuses the square at (left, top). It may look no farther than `reach`.
type Excuse = fn(Comparison, Size, Size, Int, Int) -> Bool

// Whether a place is at most `margin` steps from the square.
fn Comparison.is_by(self, left: Size, top: Size, margin: Size, x: Int, y: Int) -> Bool {
  reach = @embosser.min_width + margin
  left - margin <= x < left + reach and top - margin <= y < top + reach
}

// How far an essential region's effect can go: it moves, it's widened, and it gets a gap.
fn Comparison.reach(self) -> Size { 2 * (@embosser.min_width + @embosser.gap) }

spec fn Comparison.is_one_region(self, left: Size, top: Size) -> Bool {
  every y in top..top + @embosser.min_width, x in left..left + @embosser.min_width {
    @drawn(x, y) == @drawn(left, top)
  }
}

spec fn Comparison.has(self, excuse: Excuse, left: Size, top: Size) -> Bool {
  any y in 0..@layout.height, x in 0..@layout.width { excuse(self, left, top, x, y) }
}

// Whether a cell gives the square that excuse, or shows that it needs none.
fn Comparison.settles(self, excuse: Excuse, left: Size, top: Size, x: Int, y: Int) -> Bool {
  0 <= x < @layout.width
    and 0 <= y < @layout.height
    and ((@is_by(left, top, 0, x, y) and @drawn(x, y) != @drawn(left, top))
      or excuse(self, left, top, x, y))
}

// Finds a cell that settles the square. One cell usually does for many squares in a row, so this
// tries the last one first, and otherwise searches from the right.
fn Comparison.find(self, excuse: Excuse, left: Size, top: Size, last: Cell) -> Cell? {
  proved require left + @embosser.min_width <= @layout.width
  proved require top + @embosser.min_width <= @layout.height
  claim (result is not none) == (not @is_one_region(left, top) or @has(excuse, left, top))

  if @settles(excuse, left, top, last.x, last.y) { return last }
  @search(excuse, left, top, 0)
    else @search(excuse, left, top, @embosser.gap)
    else @search(excuse, left, top, @reach())
}

fn Comparison.search(self, excuse: Excuse, left: Size, top: Size, margin: Size) -> Cell? {
  claim if result is some(cell) { @settles(excuse, left, top, cell.x, cell.y) }
  claim if result is none {
    every y in 0..@layout.height, x in 0..@layout.width {
      if @is_by(left, top, margin, x, y) { not @settles(excuse, left, top, x, y) }
    }
  }

  reach = @embosser.min_width + margin
  for x in reverse max(left - margin, 0)..min(left + reach, @layout.width) {
    for y in max(top - margin, 0)..min(top + reach, @layout.height) {
      if @settles(excuse, left, top, x, y) { return Cell { x, y } }
    }
  }

  none
}
