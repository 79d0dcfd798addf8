import ./embossed { Embossed, pattern_has, to_dots }
import ./grid { Grid }
import ./sheet { SheetFile, Side }
import ./sketches { enlarged, random_sheet, random_sketch, sheet_embosser, sketch, with_smooth }
import ./inventory

fn key_of(converted: Relief) -> KeySheets {
  sheet = converted.embosser.sheet else panic("it has one")
  KeySheets(converted, inventory.Inventory.of(converted).kept, sheet)
}

// The key of this many regions, at 5 dots to a millimeter and with margins of 10 mm.
fn pages_for(regions: Size, width: Side, height: Side) -> Text {
  patterns: Map<Text, List<Text>> = Map.of_pairs([("t0", ["#."]), ("t1", ["#"])])
  embosser =
    sheet_embosser(1, 1, SheetFile { width, height, margin: 10, dpi: 127, cell: 2, patterns })
  converted = relief.convert(sketch("abcdefghij"[..regions]), embosser)
  "{key_of(converted).page_count()}" catch DoesNotFit(e) { e.message }
}

test "an entry may reach the bottom margin, and starts a new sheet if it would cross it" {
  expect [pages_for(2, 99, 80), pages_for(2, 99, 79), pages_for(5, 99, 80)] == ["1", "2", "3"]
  expect pages_for(9, 99, 45) == "9"
}

test "an entry that fits no sheet is refused, even if it would fit a turned one" {
  expect pages_for(9, 63, 99) == "5"
  (regions, width, height, needed) = each((9, 62, 99, 43), (1, 99, 44, 43), (10, 68, 99, 49))
  expect pages_for(regions, width, height)
    == "an entry of the key is {needed} by 25 mm, and doesn't fit within the margins of a sheet "
      + "{width} by {height} mm"
}

// Draws the key one entry after another, as README.md describes it. It's none if an entry can't
// fit.
fn drawn_plainly(converted: Relief, file: SheetFile) -> List<Grid<Bool>>? {
  (width, height) = (to_dots(file, F64(file.width)), to_dots(file, F64(file.height)))
  margin = to_dots(file, F64(file.margin))
  side = max(to_dots(file, 25.0), converted.embosser.min_width * file.cell)
  var pages = List<Grid<Bool>>(), top = height
  for index, id in inventory.Inventory.of(converted).kept {
    if top + side > height - margin {
      pages.push(Grid.new(width, height, List.filled(width * height, false)))
      top = margin
    }

    characters = ['⠼'] + "{index + 1}".bytes.map(digit => "⠚⠁⠃⠉⠙⠑⠋⠛⠓⠊".char_list()[digit - '0'])
    right = margin + side + (1 + characters.size) * to_dots(file, 6.0)
    if right > width - margin or top + side > height - margin { return none }

    edit page = pages[pages.size - 1]
    for at in Cell { x: 0, y: 0 }.square(side).cells() {
      if converted.picture.regions[id].smooth { break }
      texture = converted.textures[id] else panic("it isn't smooth")
      page.at(Cell { x: margin + at.x, y: top + at.y }) = pattern_has(file, texture, at.x, at.y)
    }

    for place, character in characters {
      left = margin + side + (1 + place) * to_dots(file, 6.0)
      for bit in 0..6 {
        if (Int(character) >> bit) % 2 == 0 { continue }
        pitch = to_dots(file, 2.5)
        corner = Cell { x: left + bit / 3 * pitch, y: top + bit % 3 * pitch }

        // At these resolutions, a circle is too small to leave out its square's corners.
        for dot in corner.square(to_dots(file, 1.5)).cells() { page.at(dot) = true }
      }
    }

    top += side + max(to_dots(file, 10.0), converted.embosser.gap * file.cell)
  }

  pages
}

test "the key's sheets match a plain drawing of them" (seed: u32) {
  (min_width, gap) = (1 + Int(seed % 3) * 4, 1 + Int(seed / 3 % 4))
  file = random_sheet(seed, 4, min_width)
  picture = if seed % 5 == 0 { sketch("abcdefghijkl") } else { random_sketch(seed, "bnglR") }
  smooth = each("", "b")
  converted = relief.convert(
    enlarged(with_smooth(picture, smooth), min_width),
    sheet_embosser(min_width, gap, file),
  ) catch :nothing_textured {
    expect smooth != ""
    return
  }

  expected = drawn_plainly(converted, file)
  key = key_of(converted) catch _ {
    expect expected is none
    return
  }

  expect List.filled_by(key.page_count(), page => Embossed(key.to_png(page)).dots) == expected
}
