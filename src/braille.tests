import ./grid { Cell, Grid }
import ./sheet { Dpi, SheetFile }

fn shown(number: Size, dpi: Dpi, height: Size) -> Grid<Bool> {
  file = SheetFile { width: 1, height: 1, margin: 0, dpi, cell: 1, patterns: Map() }
  braille = Braille(number, Sheet(file, [], 1))
  width = braille.width()
  Grid.new(
    width,
    height,
    List.filled_by(width * height, at => braille.is_raised(at % width, at / width)),
  )
}

fn as_text(dots: Grid<Bool>) -> Text {
  dots.to_text(is_raised => if is_raised { "#" } else { "." }).replace(" ", "")
}

test "a number is the number sign and then its digits" {
  // Unicode's braille characters have a bit for each dot.
  dots = shown(1234567890, 20, 6)
  read_back = List.filled_by(11, index => {
    var code: u32 = 0x2800
    for bit in 0..6 {
      if dots.at(Cell { x: 5 * index + 2 * (bit / 3), y: 2 * (bit % 3) }) { code += 1 << bit }
    }

    "{Char.of(code) else panic("it's braille")}"
  })

  expect read_back.join("") == "⠼⠁⠃⠉⠙⠑⠋⠛⠓⠊⠚"
}

test "dots are round, 1.5 mm across and 2.5 mm apart, in characters of 6 mm" {
  expect as_text(shown(5, 60, 17)) == """
    .......##......##...........
    ......####....####..........
    ......####....####..........
    .......##......##...........
    ............................
    ............................
    .......##............##.....
    ......####..........####....
    ......####..........####....
    .......##............##.....
    ............................
    ............................
    .##....##...................
    ####..####..................
    ####..####..................
    .##....##...................
    ............................

    """
}

test "at any resolution, each dot is whole and apart from the others" (dpi: Dpi) {
  dots = shown(77, dpi, Int(dpi) / 2)
  raised = dots.pieces().filter(piece => dots.at(piece[0]))
  expect raised.size == 12 and raised.all(piece => piece.size == raised[0].size)
}
