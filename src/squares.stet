// Choosing where to lay a square of the minimum width.
//
// A region only ever grows by a whole square, so that it stays wide. The step that grows it says
// what each cell would cost, in a table of `Costs`, and `Costs.cheapest` finds the square. Three
// steps do that, and each has its own idea of a cost:
// - Widening goes by whose cell it would take. `HoldingCosts` keeps its table between searches.
// - Restoring, in gaps.stet, allows only the region's own drawn cells, and they cost nothing.
// - Filling goes by which detail was drawn on the cell, in `Holes.costs_of_growing`.
//
// All three make their tables with `Job.costs_with_gaps`, which adds no cost of its own. It only
// blocks the cells that have to stay clear for a gap.
import ./embosser { Length }
import ./fingertip
import ./grid { Area, Cell, Grid }

// Adds up a number for each cell over any rectangle, in constant time (a summed-area table).
pub type Tally { area: Area, sums: List<Int> }

pub fn Tally.new(area: Area, amount: fn(Cell) -> Int) -> Tally {
  stride = area.width() + 1
  var sums = List.filled(stride * (area.height() + 1), 0)
  for y in area.top..area.bottom {
    var at = (y - area.top + 1) * stride, in_row = 0
    for x in area.left..area.right {
      at += 1
      in_row += amount(Cell { x, y })
      sums[at] = sums[at - stride] + in_row
    }
  }

  Tally { area, sums }
}

// `part` has to overlap the tally's area, and what's outside that counts as 0.
pub fn Tally.total(self, part: Area) -> Int {
  Area { left, top, right, bottom } = part.overlap(@area)
  @before(right, bottom) - @before(left, bottom) - @before(right, top) + @before(left, top)
}

fn Tally.before(self, x: Int, y: Int) -> Int {
  @sums[(y - @area.top) * (@area.width() + 1) + x - @area.left]
}

// What makes one square cheaper than another.
pub type Measure =
  // Its cells cost less in all.
  | total
  // It has fewer cells of the highest cost, or else of the next highest, and so on.
  | dearest_first

// What it costs to cover each cell of an area.
pub type Costs {
  area: Area,
  values: List<Int>,
  // While it's false, a search needn't look for cells that can't be covered.
  may_be_blocked: Bool,
}

const blocked = Int.max_value()

// A cell whose cost is none can't be covered.
pub fn Costs.new(area: Area, cost: fn(Cell) -> Int?) -> Costs {
  values = area.cells().map(cell => cost(cell) else blocked)
  Costs { area, values, may_be_blocked: values.has(blocked) }
}

pub fn Costs.free(area: Area) -> Costs {
  Costs { area, values: List.filled(area.width() * area.height(), 0), may_be_blocked: false }
}

pub fn Costs.make_free(edit self, part: Area) {
  for y in part.top..part.bottom { @row(part, y).fill(0) }
}

pub fn Costs.paste(edit self, part: Costs) {
  if part.may_be_blocked { @may_be_blocked = true }
  for y in part.area.top..part.area.bottom { @row(part.area, y).copy_from(part.row(part.area, y)) }
}

// The part of a row that's in the window.
fn Costs.row(self, window: Area, y: Int) -> edit [Int] {
  require @area.left <= window.left and window.right <= @area.right

  start = (y - @area.top) * @area.width() + window.left - @area.left
  @values[start..start + window.width()]
}

// Finds the cheapest square inside the window, and among those the one that's best centered on
// `target`.
pub fn Costs.cheapest(
  self,
  window: Area,
  width: Length,
  target: Cell,
  measure: Measure = :total,
) -> Area? {
  if min(window.width(), window.height()) < width { return none }

  // A square goes by the position of its top left corner, in reading order.
  across = window.width() - width + 1
  var best = List.filled_by(across * (window.height() - width + 1), position => position)
  if @may_be_blocked {
    counts = @totals(window, width, cost => Int(cost == blocked))
    best.retain(position => counts[position] == 0)
  }

  match measure {
    :total =>
      keep_least(edit best, @totals(window, width, cost => if cost == blocked { 0 } else { cost }))
    :dearest_first => {
      var dearest = @dearest_below(window, blocked)
      while dearest > 0 and best.size > 1 {
        keep_least(edit best, @totals(window, width, cost => Int(cost == dearest)))
        dearest = @dearest_below(window, dearest)
      }
    }
  }

  corners = best.map(at => Cell { x: window.left + at % across, y: window.top + at / across })
  corners.map(corner => corner.square(width)).min_by(square => distance_from_center(square, target))
}

// For each cell of the part in reading order, whether any square that isn't blocked has it.
pub fn Costs.can_cover(self, part: Area, width: Length) -> List<Bool> {
  is_free = Grid.new(@area.width(), @area.height(), @values.map(cost => cost != blocked))
  is_wide = fingertip.wide_cells(is_free, width)
  part.cells().map(cell => {
    at = Cell { x: cell.x - @area.left, y: cell.y - @area.top }
    is_free.at(at) and is_wide.at(at)
  })
}

// The highest cost in the window that's less than `limit`, or 0 if none is higher.
simd fn Costs.dearest_below(self, window: Area, limit: Int) -> Int {
  var dearest = 0
  for y in window.top..window.bottom {
    for cost in @row(window, y) {
      dearest = max(dearest, if cost < limit { cost } else { 0 })
    }
  }

  dearest
}

// Adds up an amount for each cell's cost over each square in the window, in reading order.
simd fn Costs.totals(self, window: Area, width: Length, amount: fn(Int) -> Int) -> List<Int> {
  var columns = List.filled(window.width(), 0), totals = List<Int>()
  totals.reserve((window.width() - width + 1) * (window.height() - width + 1))
  for y in window.top..window.bottom {
    for x, cost in @row(window, y) { columns[x] += amount(cost) }
    if y - width + 1 < window.top { continue }

    var total = columns[..width - 1].sum()
    for x in 0..columns.size - width + 1 {
      total += columns[x + width - 1]
      totals.push(total)
      total -= columns[x]
    }

    for x, cost in @row(window, y - width + 1) { columns[x] -= amount(cost) }
  }

  totals
}

fn keep_least(edit positions: List<Int>, totals: [Int]) {
  var least = blocked
  for position in positions { least = min(least, totals[position]) }
  positions.retain(position => totals[position] == least)
}

// In half cells, so that it's exact for an even width.
fn distance_from_center(square: Area, cell: Cell) -> Int {
  (square.left + square.right - 1 - 2 * cell.x).abs()
    + (square.top + square.bottom - 1 - 2 * cell.y).abs()
}
