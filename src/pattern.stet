// The raised dots that repeat to make a texture's surface.
import ./grid { Cell, Grid }
import ./picture { BadInput }

pub type Pattern { pub readonly dots: Grid<Bool> }
  claim @dots.width > 0 and @dots.height > 0
  claim @dots.has(true)

// A pattern that's larger than a fingertip is refused, since a small region could miss all its
// dots.
pub fn Pattern.new(texture: Str, rows: [Text], fingertip: Int) -> Pattern {
  claim if succeeds {
    result.dots.width <= fingertip and result.dots.height <= fingertip
  }

  first = rows.first() else fail mistake(texture, "has no rows")
  var dots = List<Bool>()
  for row in rows {
    if not row.bytes.all(mark => mark is '#' | '.') {
      fail mistake(texture, "may have only \"#\" and \".\"")
    }

    if row.size != first.size { fail mistake(texture, "has rows of different lengths") }
    for mark in row.bytes { dots.push(mark == '#') }
  }

  if not dots.has(true) { fail mistake(texture, "has no raised dot") }
  if max(first.size, rows.size) > fingertip {
    fail mistake(
      texture,
      "is {first.size} by {rows.size} dots, but a fingertip is only {fingertip} across",
    )
  }

  Pattern { dots: Grid.new(first.size, rows.size, dots) }
}

fn mistake(texture: Str, problem: Str) -> BadInput {
  BadInput { message: "the pattern for \"{texture}\" {problem}" }
}

// Whether a dot is raised, this far across and down from where the pattern starts to repeat.
pub fn Pattern.is_raised(self, x: Size, y: Size) -> Bool {
  @dots.at(Cell { x: x % @dots.width, y: y % @dots.height })
}
