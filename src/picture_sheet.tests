import ./embossed { Embossed, pattern_has, to_dots }
import ./sheet { Margin, SheetFile, Side }
import ./sketches { random_sheet, random_sketch, sheet_embosser, sketch, with_smooth }

// At 25 dpi, a length of up to 30 mm has as many dots as millimeters.
fn embossed_on(width: Side, height: Side, margin: Margin) -> Text {
  patterns: Map<Text, List<Text>> = Map.of_pairs([("t0", ["#.", ".#"]), ("t1", ["###"])])
  embosser = sheet_embosser(1, 1, SheetFile { width, height, margin, dpi: 25, cell: 3, patterns })
  converted = relief.convert(sketch("bgb"), embosser)
  expect converted.texture_grid() == "2 1 2\n"
  placed = PictureSheet(converted, embosser.sheet else panic("it has one")) catch e {
    return e.message
  }

  embossed = Embossed(placed.to_png())
  embossed.show(embossed.dots.area())
}

test "a picture is centered, and each pattern repeats from the picture's corner" {
  expect embossed_on(12, 6, 1)
    == "............ .###.#.###.. .####.####.. .###.#.###.. ............ ............"
}

test "the sheet is turned only if it has to be" {
  expect embossed_on(5, 11, 1) == embossed_on(11, 5, 1)
  expect embossed_on(11, 12, 1).words().map(row => row.size) == List.filled(12, 11)
}

test "a picture that fits neither way is refused" {
  (width, height, margin) = each((10, 5, 1), (11, 4, 1), (4, 11, 1), (10, 10, 1), (20, 20, 1000))
  expect embossed_on(width, height, margin)
    == "the picture is 9 by 3 mm, and doesn't fit either way within the margins of a sheet "
      + "{width} by {height} mm. Use a larger sheet, or a smaller cell"
}

test "the sheet shows the grid of textures, and nothing else" (seed: u32) {
  min_width = 1 + Int(seed % 3)
  file = random_sheet(seed, 3, min_width)
  embosser = sheet_embosser(min_width, 1, file)
  smooth = each("", "b", "R")
  converted = relief.convert(
    with_smooth(random_sketch(seed, "bnglR"), smooth),
    embosser,
  ) catch :nothing_textured | :lost_in_a_gap(_, _) {
    expect smooth != ""
    return
  }

  textures = converted.texture_grid().lines().map(line => line.words().map(word => word.to_int()))

  (across, down) = (textures[0].size * file.cell, textures.size * file.cell)
  sides = [to_dots(file, F64(file.width)), to_dots(file, F64(file.height))]
  margin = to_dots(file, F64(file.margin))
  ways = [(sides[0], sides[1]), (sides[1], sides[0])].filter(
    way => across + 2 * margin <= way.0 and down + 2 * margin <= way.1
  )
  placed = PictureSheet(converted, embosser.sheet else panic("it has one")) catch _ {
    expect ways.is_empty()
    return
  }

  (width, height) = ways[0]
  var dots = grid.Grid.new(width, height, List.filled(width * height, false))
  for y in 0..down {
    for x in 0..across {
      number = textures[y / file.cell][x / file.cell] else continue
      dot = Cell { x: (width - across) / 2 + x, y: (height - down) / 2 + y }
      dots.at(dot) = pattern_has(file, number - 1, x, y)
    }
  }

  expect Embossed(placed.to_png()) == Embossed { dots, dots_per_meter: to_dots(file, 1000.0) }
}
