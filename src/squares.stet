// Choosing where to lay a square of the minimum width.
import ./grid { Area, Cell }

// Adds up a number for each cell over any rectangle, in constant time (a summed-area table).
pub type Tally { area: Area, sums: List<Int> }

pub fn Tally.new(area: Area, amount: fn(Cell) -> Int) -> Tally {
  stride = area.width() + 1
  var sums = List.filled(stride * (area.height() + 1), 0)
  for cell in area.cells() {
    at = (cell.y - area.top + 1) * stride + cell.x - area.left + 1
    sums[at] = amount(cell) + sums[at - 1] + sums[at - stride] - sums[at - stride - 1]
  }

  Tally { area, sums }
}

// `part` has to overlap the tally's area, and what's outside that counts as 0.
pub fn Tally.total(self, part: Area) -> Int {
  Area { left, top, right, bottom } = part.overlap(@area)
  @before(right, bottom) - @before(left, bottom) - @before(right, top) + @before(left, top)
}

fn Tally.before(self, x: Int, y: Int) -> Int {
  @sums[(y - @area.top) * (@area.width() + 1) + x - @area.left]
}

pub data Offer { square: Area, cost: Int }

// What makes one square cheaper than another.
pub type Measure =
  // Its cells cost less in all.
  | total
  // It has fewer cells of the highest cost, or else of the next highest, and so on.
  | dearest_first

// Finds the cheapest square inside the window, and among those the one that's best centered on
// `target`. A cell whose cost is none can't be covered.
pub fn cheapest(
  window: Area,
  width: Int,
  target: Cell,
  cost: fn(Cell) -> Int?,
  measure: Measure = :total,
) -> Offer? {
  costs = Tally(window, cell => cost(cell) else 0)
  blocked = Tally(window, cell => if cost(cell) is none { 1 } else { 0 })
  corners = Area { ..window, right: window.right - width + 1, bottom: window.bottom - width + 1 }
  var offers = corners.cells().filter_map(corner => {
    square = corner.square(width)
    if blocked.total(square) == 0 { Offer { square, cost: costs.total(square) } } else { none }
  })

  if measure is :dearest_first {
    prices = Set.of(window.cells().filter_map(cell => cost(cell))).keys().sorted()
    for price in reverse prices {
      if offers.size <= 1 or price == 0 { break }
      counts = Tally(window, cell => if cost(cell) == price { 1 } else { 0 })
      fewest = offers.map(offer => counts.total(offer.square)).min()
      offers.retain(offer => counts.total(offer.square) == fewest)
    }
  }

  offers.min_by(offer => (offer.cost, distance_from_center(offer.square, target)))
}

// In half cells, so that it's exact for an even width.
fn distance_from_center(square: Area, cell: Cell) -> Int {
  (square.left + square.right - 1 - 2 * cell.x).abs()
    + (square.top + square.bottom - 1 - 2 * cell.y).abs()
}
