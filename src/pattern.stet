// The raised dots that repeat to make a texture's surface.
import ./grid { Cell, Grid }
import ./picture { BadInput }

pub type Pattern { pub readonly dots: Grid<Bool> }
  claim @dots.width > 0 and @dots.height > 0
  claim @dots.has(true)

// A pattern that's larger than a fingertip is refused, since a small region could miss all its
// dots.
pub fn Pattern.new(texture: Str, rows: [Text], fingertip: Int) -> Pattern {
  claim if succeeds {
    result.dots.width <= fingertip and result.dots.height <= fingertip
  }

  first = rows.first() else fail mistake(texture, "has no rows")
  var dots = List<Bool>()
  for row in rows {
    if not row.bytes.all(mark => mark is '#' | '.') {
      fail mistake(texture, "may have only \"#\" and \".\"")
    }

    if row.size != first.size { fail mistake(texture, "has rows of different lengths") }
    for mark in row.bytes { dots.push(mark == '#') }
  }

  if not dots.has(true) { fail mistake(texture, "has no raised dot") }
  if max(first.size, rows.size) > fingertip {
    fail mistake(
      texture,
      "is {first.size} by {rows.size} dots, but a fingertip is only {fingertip} across",
    )
  }

  Pattern { dots: Grid.new(first.size, rows.size, dots) }
}

fn mistake(texture: Str, problem: Str) -> BadInput {
  BadInput { message: "the pattern for \"{texture}\" {problem}" }
}

// Whether a dot is raised, this far across and down from where the pattern starts to repeat.
pub fn Pattern.is_raised(self, x: Size, y: Size) -> Bool {
  @dots.at(Cell { x: x % @dots.width, y: y % @dots.height })
}

// Wherever a fingertip lands on a pattern that's no larger than it is, it feels a raised dot.
pub proof fn never_feels_blank(pattern: Pattern, fingertip: Size, left: Size, top: Size) {
  require pattern.dots.width <= fingertip, pattern.dots.height <= fingertip
  require left + fingertip <= Size.largest(), top + fingertip <= Size.largest()
  claim any y in top..top + fingertip, x in left..left + fingertip { pattern.is_raised(x, y) }

  prove every v in 0..pattern.dots.height, u in 0..pattern.dots.width {
    if pattern.dots.at(Cell { x: u, y: v }) {
      any y in top..top + fingertip, x in left..left + fingertip { pattern.is_raised(x, y) }
    }
  } by {
    spec x = next_repeat(u, pattern.dots.width, left)
    spec y = next_repeat(v, pattern.dots.height, top)
    if pattern.dots.at(Cell { x: u, y: v }) { feels_dot(pattern, fingertip, left, top, x, y) }
  }
}

proof fn feels_dot(pattern: Pattern, fingertip: Size, left: Size, top: Size, u: Size, v: Size) {
  require left + fingertip <= Size.largest(), top + fingertip <= Size.largest()
  require left <= u < left + fingertip, top <= v < top + fingertip, pattern.is_raised(u, v)
  claim any y in top..top + fingertip, x in left..left + fingertip { pattern.is_raised(x, y) }
}

// The first position from `start` on that's at this offset in its period.
spec fn next_repeat(offset: Int, period: Int, start: Int) -> Int {
  require 0 <= offset < period, 0 <= start
  claim start <= result < start + period and result % period == offset

  (start / period + if offset < start % period { 1 } else { 0 }) * period + offset
}

// A block that repeats into a surface, as rows of 1 for raised and 0 for flat.
pub type Surface = List<List<u8>>

// Two patterns give the same block exactly if they repeat into the same surface, even shifted. It's
// the surface's smallest block, in the shift that sorts first.
pub fn Pattern.surface(self) -> Surface {
  rows = @dots.values.chunks(@dots.width).map(row => row.map(dot => if dot { u8(1) } else { 0 }))
  width = least_period(@dots.width, period => rows.all(row => repeats(row, period)))
  height = least_period(@dots.height, period => repeats(rows, period))
  var block = rows[..height].map(row => copy row[..width]), first = copy block
  for _ in 0..width {
    for edit row in block { row.rotate_left(1) }
    block.rotate_left(first_rotation(block))
    if block < first { first = copy block }
  }

  first
}

fn least_period(size: Size, is_period: fn(Size) -> Bool) -> Size {
  for period in 1..size {
    if size % period == 0 and is_period(period) { return period }
  }

  size
}

fn repeats<T: Equal>(items: [T], period: Size) -> Bool {
  items[period..] == items[..items.size - period]
}

// The row to start from so that the rows sort first. Two starts are compared at a time, and the
// loser rules out every start in the run that matched, so this takes a few comparisons for each
// row.
fn first_rotation(rows: Surface) -> Size {
  var a = 0, b = 1, matched = 0
  while max(a, b) < rows.size and matched < rows.size {
    from_a = rows[(a + matched) % rows.size]
    from_b = rows[(b + matched) % rows.size]
    matched += 1
    if from_a == from_b { continue }
    if from_a > from_b { a += matched } else { b += matched }
    if a == b { b += 1 }
    matched = 0
  }

  min(a, b)
}
