import random
import ./grid { Grid }

const middle = Cell { x: 5, y: 5 }

test "a tally leaves out what's outside its area" {
  tally = Tally(middle.square(3), cell => cell.x)
  expect tally.total(middle.square(2)) == 22
  expect tally.total(middle.around(1)) == 22
  expect tally.total(middle.around(9)) == 54
}

fn cheapest(
  window: Area,
  width: Length,
  cost: fn(Cell) -> Int?,
  measure: Measure = :total,
) -> Area? {
  Costs(window.grown(1), cost).cheapest(window, width, middle, measure)
}

test "among equal squares, the centered one wins" {
  expect cheapest(middle.around(2), 3, _ => 1) == middle.around(1)
}

test "a square moves toward cheap cells, and off blocked ones" {
  square = cheapest(middle.around(2), 3, cell => if cell.y < 5 { none } else { cell.x })
  expect square == Cell { x: 3, y: 5 }.square(3)
}

test "with the dearest first, a square takes any number of cheaper cells to avoid a dear one" {
  (measure, left) = each((Measure.total, 0), (Measure.dearest_first, 2))
  window = Area { left: 0, top: 0, right: 5, bottom: 3 }
  expect cheapest(window, 3, cell => [0, 0, 3, 0, 2, 2, 0][cell.x + 1], measure)?.left == left
}

test "there's no square if all are blocked, or the window is too small" {
  expect cheapest(middle.around(2), 3, cell => if cell == middle { none } else { 0 }) is none
  expect cheapest(middle.square(2), each(3, 99), _ => 0) is none
}

test "the cheapest square is the one that a look at each of them finds" (seed: u32) {
  var rng = random.new(seed)
  (window, width) = (Cell { x: 1, y: 1 }.square(rng.between(4, 9)), rng.between(1, 4))
  costs = Grid.new(11, 11, List.filled_by(121, _ => if rng.chance(0.1) {
    none
  } else {
    some(rng.below(4))
  }))

  measure = each(Measure.all)
  free = window.cells().map(corner => corner.square(width)).filter(square => {
    square.cells().all(cell => window.has(cell) and costs.at(cell) is not none)
  })

  expect cheapest(window, width, cell => costs.at(cell), measure) == free.min_by(square => {
    covered = square.cells().filter_map(cell => costs.at(cell))
    price = if measure is :total { [covered.sum()] } else { covered.sorted_by(cost => -cost) }
    (price, distance_from_center(square, middle))
  })
}
