import ./job { Job }
import ./sketches { plain_embosser, show, sketch }

fn absorbed(rows: Str, important: Str = "") -> Text {
  (picture, embosser) = (sketch(rows, important), plain_embosser(2))
  var grid = copy picture.drawing
  absorb_tiny_pieces(edit grid, picture.regions, 2, Outlines(Job { picture, embosser }))
  show(picture, grid.map(id => some(id)))
}

test "a speck is absorbed, and a piece of the minimum width stays" {
  expect absorbed("bbbbbb bbrbyy bbbbyy") == "bbbbbb bbbbyy bbbbyy"
}

test "a line is absorbed however long it is" {
  expect absorbed("bbbbb bbbbb rrrrr") == "bbbbb bbbbb bbbbb"
}

test "a piece goes to the neighbor whose color is closest" {
  expect absorbed("bbnyy bbnyy") == "bbbyy bbbyy"
  expect absorbed("yynbb yynbb") == "yybbb yybbb"
}

test "a neighbor that barely touches a piece doesn't get it for a slightly closer color" {
  expect absorbed("yyggggg yyggggg yylllll yyggggg yyggggg") == "yyggggg ".repeat(5).trim()
}

test "tiny pieces merge with each other into the more important one" {
  expect absorbed("bbglg bblgl", important: "g") == "bbggg bbggg"
  expect absorbed("bbglg bblgl", important: "l") == "bblll bblll"
}

test "a background survives specks that leave it no wide cell" {
  expect absorbed("bbbbb bybyb bbbbb") == "bbbbb bbbbb bbbbb"
}

test "an essential speck is left alone" { expect absorbed("bbbb bbRb bbbb") == "bbbb bbRb bbbb" }

test "a piece with no neighbor stays" { expect absorbed("bbb") == "bbb" }

test "an essential region absorbs a line only as far as the minimum width" {
  expect absorbed("RRrrrrr RRbbbbb RRbbbbb") == "RRRRbbb RRbbbbb RRbbbbb"
}

test "a patch inside an essential region merges with itself" {
  expect absorbed("RRRRRR RRRRRR RRglRR RRlgRR", important: "g") == "RRRRRR RRRRRR RRggRR RRggRR"
}
