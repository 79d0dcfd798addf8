import ./losses
import ./readback { Readback }
import ./sheet { SheetFile }
import ./sketches {
  painting, plain_embosser, random_embosser, random_picture, random_sheet, random_smooth_picture,
  sheet_embosser, sketch, with_smooth,
}

test "each entry says what to feel for, and how to get there" {
  converted = relief.convert(sketch("bbbRbbbb bbbRbbbb gggggggg gggggggg"), plain_embosser(2))
  expect write(converted, Inventory.of(converted)) == """
    Key, in exploration order. Rows and columns count from 1 at the top left.

    1. R
       Texture 2, t1. Its color is red. Essential. Thin parts are wider than in the original.
       Start at the top left: row 1, column 3.

    2. g
       Texture 3, t2. Its color is dark green.
       From number 1, go down and right to the center: row 3, column 4.

    3. b
       Texture 1, t0. Its color is blue. It has 2 separate pieces.
       From number 2, go up and right to the top right: row 1, column 6.

    """
}

test "a smooth region's entry differs only in how it feels" {
  picture = sketch("bbbRbbbb bbbRbbbb gggggggg gggggggg")
  converted = relief.convert(with_smooth(picture, "R"), plain_embosser(2))
  expect write(converted, Inventory.of(converted)).contains("""
    1. R
       Smooth. Its color is red. Essential. Thin parts are wider than in the original.
       Start at the top left: row 1, column 3.

    2. g
       Texture 2, t1. Its color is dark green.
       From number 1, go down and right to the center: row 3, column 4.
    """)
}

test "a finger starts inside a ring, and not in its hole" {
  converted = relief.convert(
    sketch("bbbbbbb ".repeat(3) + "bbbybbb " + "bbbbbbb ".repeat(3)),
    plain_embosser(1),
  )
  start = find_places(converted)[0][0].start
  expect converted.layout.near(start, 1).all(cell => converted.layout.at(cell) == 0)
}

test "a finger starts well inside the sky, and not beside the sun" {
  sky = "bbbbbbbbbbbbbbbbb ".repeat(3)
  picture =
    painting([('b', "skyblue", 1), ('y', "gold", 2)], sky + "bbbbbbbyyybbbbbbb ".repeat(3) + sky)
  converted = relief.convert(picture, plain_embosser(3, textures: 2))
  text = write(converted, Inventory.of(converted))
  expect text.contains("Start at the center: row 5, column 9.")
  expect text.contains("From number 1, go left to the middle left: row 5, column 4.")
}

test "directions" {
  (x, y, name) =
    each((0, -3, "up"), (5, 1, "right"), (-2, 3, "down and left"), (1, -1, "up and right"))
  expect direction(Cell { x: 0, y: 0 }, Cell { x, y }) == name
}

test "the order, the pieces and the way to each region match the new grid" (seed: u32) {
  picture = random_picture(seed, each("bngly", "bnglRY", "bGLRY"))
  embosser = random_embosser(seed)
  converted = relief.convert(picture, embosser) catch :no_room(_) | :no_room_for_gap(_) { return }
  readback = Readback(picture, embosser, converted.region_grid())
  readback.check_key(write(converted, Inventory.of(converted)), converted.texture_grid())
}

test "a smooth region is in the key or the losses, and is described like any other" (seed: u32) {
  (picture, embosser) = (random_smooth_picture(seed, each("bngly", "bnglR")), random_embosser(seed))
  converted = relief.convert(picture, embosser) catch :nothing_textured
      | :smooth_regions_touch(_)
      | :lost_in_a_gap(_, _) {
    return
  }

  readback = Readback(picture, embosser, converted.region_grid())
  readback.check_key(write(converted, Inventory.of(converted)), converted.texture_grid())
  readback.check_losses(losses.write(converted, Inventory.of(converted)))
}

test "a thin part that was only removed isn't said to be wider" {
  converted = relief.convert(sketch("YYYbbb YYRbbb"), plain_embosser(2))
  expect converted.region_grid() == "Y Y R R b b\n".repeat(2)
  expect write(converted, Inventory.of(converted)).contains("Its color is yellow. Essential.\n")
}

fn key_on_sheet(converted: Relief) -> Text {
  sheet = converted.embosser.sheet else panic("it has one")
  write(converted, Inventory.of(converted), PictureSheet(converted, sheet))
}

test "each piece has a place on the sheet, with the largest first and ties in reading order" {
  // A cell is 10 mm, and the sheet is turned, so the picture starts 10 mm from each edge.
  patterns: Map<Text, List<Text>> = Map.of_pairs([("t0", ["#."]), ("t1", ["#"])])
  sheet = SheetFile { width: 50, height: 90, margin: 10, dpi: 127, cell: 50, patterns }
  converted = relief.convert(sketch("bbbbbbR bbbRbbb RbbRbbb"), sheet_embosser(1, 1, sheet))
  expect key_on_sheet(converted).contains("""
     row 2, column 4.
       On the sheet: 45 mm from the left, 25 mm from the top.
       On the sheet: 75 mm from the left, 15 mm from the top.
       On the sheet: 15 mm from the left, 35 mm from the top.

    2. b
    """)
}

test "a sheet adds a place for each piece, and changes nothing else in the key" (seed: u32) {
  (picture, min_width) = (random_picture(seed, "bnglR"), 1 + Int(seed % 3))
  sheet = SheetFile { ..random_sheet(seed, 3, min_width), width: 150, height: 141 }
  embosser = sheet_embosser(min_width, 1, sheet)
  converted = relief.convert(picture, embosser)
  text = key_on_sheet(converted)
  expect text.lines().filter(line => not line.starts_with("   On the sheet: "))
    == write(converted, Inventory.of(converted)).lines()
  Readback(picture, embosser, converted.region_grid()).check_places(text, sheet)
}
