const middle = Cell { x: 5, y: 5 }

test "a tally leaves out what's outside its area" {
  tally = Tally(middle.square(3), cell => cell.x)
  expect tally.total(middle.square(2)) == 22
  expect tally.total(middle.around(1)) == 22
  expect tally.total(middle.around(9)) == 54
}

test "among equal squares, the centered one wins" {
  expect cheapest(middle.around(2), 3, middle, _ => 1)
    == Offer { square: middle.around(1), cost: 9 }
}

test "a square moves toward cheap cells, and off blocked ones" {
  offer = cheapest(middle.around(2), 3, middle, cell => if cell.y < 5 { none } else { cell.x })
  expect offer == Offer { square: Cell { x: 3, y: 5 }.square(3), cost: 36 }
}

test "with the dearest first, a square takes any number of cheaper cells to avoid a dear one" {
  (measure, left) = each((Measure.total, 0), (Measure.dearest_first, 2))
  window = Area { left: 0, top: 0, right: 5, bottom: 3 }
  offer = cheapest(window, 3, middle, cell => [0, 3, 0, 2, 2][cell.x], measure)
  expect offer?.square.left == left
}

test "there's no square if all are blocked, or the window is too small" {
  expect cheapest(middle.around(2), 3, middle, cell => if cell == middle { none } else { 0 })
    is none
  expect cheapest(middle.square(2), each(3, 99), middle, _ => 0) is none
}
