// These tests run the real main on a simulated machine.
import json
import ./embossed { Embossed }
import ./grid { Area, Cell }
import ./readback { Readback }
import ./sketches { random_sketch }
import server/scenarios {
  CommandResult, check_all_or_nothing, check_concurrent, read_file, read_file_bytes, run_command,
  write_file,
}

const shore = """
  \{
    "regions": [
      \{"label": "s", "name": "sky", "color": "skyblue", "importance": 1},
      \{"label": "w", "name": "water", "color": "navy", "importance": 2}
    ],
    "grid": ["s s s s", "s s s s", "w w w w", "w w w w"]
  }
  """

const press = `{"min_width": 2, "gap": 1, "textures": ["dots", "lines"]}`
const convert_shore = "shore.json -e press.json -o out"

fn with_tool(scene: fn()) {
  scenarios.run(
    main,
    autostart: false,
    files: [("shore.json", shore), ("press.json", press)],
    scene,
  )
}

fn failure(exit_code: u8, message: Str) -> CommandResult {
  CommandResult { exit_code, stderr: "tactile: {message}\n" }
}

test "writes the output folder" with scenarios {
  with_tool(() => {
    expect run_command(convert_shore) == CommandResult {}
    expect read_file("out/regions.txt") == "s s s s\ns s s s\nw w w w\nw w w w\n"
    expect read_file("out/textures.txt") == "1 1 1 1\n1 1 1 1\n2 2 2 2\n2 2 2 2\n"
  })
}

test "a refusal says why, and writes nothing" with scenarios {
  with_tool(() => {
    write_file("shore.json", shore.replace(`"importance"`, `"essential": true, "importance"`))
    write_file("press.json", `{"min_width": 3, "textures": ["dots", "lines"]}`)
    expect run_command(convert_shore) == failure(
      1,
      "refused: found no room to keep sky (s) near row 1, column 1 at the minimum width. "
        + "Draw the picture larger, or mark fewer regions as essential",
    )

    write_file("press.json", `{"min_width": 2, "textures": ["dots"]}`)
    expect run_command(convert_shore) == failure(
      1,
      "refused: found no room to keep sky (s) near row 1, column 1 apart from an essential "
        + "neighbor that feels alike. Draw the picture larger, or add a texture",
    )

    write_file("press.json", `{"min_width": 5, "textures": ["dots"]}`)
    expect run_command(convert_shore)
      == failure(1, "refused: the grid has 4 by 4 cells, and the minimum width is 5")
    expect read_file("out/regions.txt") is none
  })
}

test "smooth regions that would touch are named, and nothing is written" with scenarios {
  with_tool(() => {
    write_file(
      "shore.json",
      """
        \{"regions": [
          \{"label": "s", "name": "sky", "color": "skyblue", "importance": 1, "smooth": true},
          \{"label": "w", "name": "water", "color": "navy", "importance": 2, "smooth": true},
          \{"label": "c", "name": "cliff", "color": "gray", "importance": 3}
        ], "grid": ["c c s s", "c c s s", "c c w w", "c c w w"]}
        """,
    )
    expect run_command(convert_shore) == failure(
      1,
      "refused: water (w) would touch sky (s) near row 2, column 3, and both are smooth, so "
        + "they'd feel alike. Give them one label, or leave only one of them smooth",
    )
    expect read_file("out/regions.txt") is none
  })
}

test "a mistake in the input names its file" with scenarios {
  with_tool(() => {
    expect run_command("x -e press.json -o out") == failure(2, "x: no such file or folder")
    write_file("press.json", `{"min_width": 2, "textures": []}`)
    expect run_command(convert_shore) == failure(2, "press.json: there are no textures")
    expect run_command("shore.json").exit_code == 2
    expect read_file("out/regions.txt") is none
  })
}

test "nothing is overwritten" with scenarios {
  with_tool(() => {
    expect run_command(convert_shore) == CommandResult {}
    write_file("out/regions.txt", "edited")
    expect run_command(convert_shore) == failure(3, "out already exists, and isn't an empty folder")
    expect read_file("out/regions.txt") == "edited"

    expect run_command("shore.json -e press.json -o shore.json")
      == failure(3, "shore.json already exists, and isn't an empty folder")
    expect read_file("shore.json") == shore
  })
}

test "whatever fails, the folder is whole or missing" with scenarios {
  with_tool(() => check_all_or_nothing(convert_shore))
}

test "two runs into one folder don't mix their files" with scenarios {
  with_tool(() => {
    write_file("other.json", shore.replace("s s s s", "w w w w"))
    check_concurrent(convert_shore, "other.json -e press.json -o out", busy: ["busy"])
  })
}

test "damaged input is converted or refused, and never crashes" (position: u16, new_byte: u8?)
    with scenarios {
  (name, text) = each(("shore.json", shore[..]), ("press.json", press[..]))
  var damaged = copy text.bytes
  index = Int(position) % damaged.size
  if new_byte is some(byte) { damaged[index] = byte } else { damaged.truncate(index) }
  with_tool(() => {
    write_file(name, damaged)
    result = run_command(convert_shore)
    expect result.exit_code <= 2
    expect (result.exit_code == 0) == (read_file("out/regions.txt") is not none)
  })
}

fn read_grid(name: Str) -> List<List<Text>> {
  text = read_file("out/{name}") else panic("{name} wasn't written")
  text.lines().map(line => line.words().map(word => Text(word)))
}

// A section of losses.txt, as each label and the number of its cells that are described.
fn cells_described(section: Str) -> Map<Text, Int> {
  var counts = Map<Text, Int>()
  for entry in section.split_text("\n* ").list()[1..] {
    sizes = entry.lines().filter_map(line => (try line.strip_prefix("  - ")).cut(' ').0.to_int())
    counts[entry.cut(':').0] = sizes.sum()
  }

  counts
}

// This reads the four files as a curator would, and takes its rules from the spec.
test "the saved files keep every rule" (seed: u32) with scenarios {
  drawn = random_sketch(seed, "bnglyRY")
  before = drawn.drawing.to_text(id => drawn.regions[id].label).lines().map(line => Text(line))
  (width, gap) = (1 + Int(seed % 4), 1 + Int(seed / 4 % 2))
  limits =
    "\{\"min_width\":{width},\"gap\":{gap}," + `"textures":["p","q","r"],"confused":[["p","q"]]}`
  with_tool(() => {
    write_file(
      "p.json",
      "\{\"regions\":{json.encode(drawn.regions)},\"grid\":{json.encode(before)}}",
    )
    write_file("e.json", limits)
    outcome = run_command("p.json -e e.json -o out")
    if outcome.exit_code == 1 {
      expect drawn.regions.count(region => region.essential) > 1
      expect read_file("out/key.txt") is none
      return
    }

    expect outcome == CommandResult {}
    (labels, textures) = (read_grid("regions.txt"), read_grid("textures.txt"))
    key_text = read_file("out/key.txt") else panic("no key")
    losses_text = read_file("out/losses.txt") else panic("no losses")
    (removed_text, reduced_text) = losses_text.cut_text("Details removed")
    removed = cells_described(removed_text)
    reduced = cells_described(reduced_text else panic("no second section"))

    region_grid = read_file("out/regions.txt") else panic("no grid")
    readback = Readback(drawn, embosser.parse(limits), region_grid)
    readback.check_losses(losses_text)
    readback.check_key(key_text, read_file("out/textures.txt") else panic("no textures"))

    area = drawn.drawing.area()
    for cell in area.cells() {
      (label, texture) = (labels[cell.y][cell.x], textures[cell.y][cell.x])
      expect (label == ".") == (texture == ".")
      if label == "." { continue }
      expect key_text.contains(". {label}\n   Texture {texture},")
      expect cell.around(width - 1).cells().any(corner => {
        square = corner.square(width)
        square.has(cell) and square.cells().all(at => area.has(at) and labels[at.y][at.x] == label)
      })

      for at in drawn.drawing.near(cell, gap) {
        if labels[at.y][at.x] == label or labels[at.y][at.x] == "." { continue }
        expect (texture == "3") != (textures[at.y][at.x] == "3")  // Only r is unlike the others.
      }
    }

    for region in drawn.regions {
      label = region.label
      is_raised = labels.any(row => row.has(label))
      expect key_text.contains(". {label}\n") == is_raised and removed.has(label) != is_raised
      expect is_raised or not region.essential
      lost = area.cells()
        .filter(at => drawn.region_at(at).label == label and labels[at.y][at.x] != label)
      expect (removed.get(label) else reduced.get(label) else 0) == lost.size
      if region.essential { expect lost.all(at => "RY.".contains(labels[at.y][at.x])) }
    }
  })
}

const sun = `{"regions": [{"label": "b", "name": "sky", "color": "skyblue", "importance": 1},`
  + `{"label": "y", "name": "sun", "color": "gold", "importance": 2}], "grid": `
  + as_grid(
    ("b".repeat(17) + " ").repeat(3)
      + "bbbbbbbyyybbbbbbb ".repeat(3)
      + ("b".repeat(17) + " ").repeat(3)
  )
  + "}"

const face = `{"regions": [{"label": "F", "name": "face", "color": "#f0c8a8", "importance": 5},`
  + `{"label": "e", "name": "eyes", "color": "blue", "importance": 9, "essential": true},`
  + `{"label": "s", "name": "speck", "color": "black", "importance": 1}], "grid": `
  + as_grid(
    "FFFFFFFFFFFFFFFFF ".repeat(3)
      + "FFFeeeFFFFeeeeFFF ".repeat(3)
      + "FFFFFFFFFFFFFFFFF FFFFFFFsFFFFFFFFF FFFFFFFFFFFFFFFFF"
  )
  + "}"

fn as_grid(rows: Str) -> Text {
  json.encode(rows.words().map(row => row.char_list().map(letter => "{letter}").join(" ")))
}

// An embosser whose dots are 3 square in every 10, and whose lines are 2 thick in every 8.
fn embosser_with(width: Int, height: Int, dpi: Int, cell: Int, gap: Int = 1) -> Text {
  dots = as_grid("###....... ".repeat(3) + ".......... ".repeat(7)).replace(" ", "")
  lines = as_grid("# # . . . . . .")
  """
    \{"min_width": 3, "gap": {gap}, "textures": ["dots", "lines"], "sheet": \{
      "width": {width}, "height": {height}, "margin": 10, "dpi": {dpi}, "cell": {cell},
      "patterns": \{"dots": {dots}, "lines": {lines}}}}
    """
}

fn emboss(picture_text: Str, embosser_text: Str) -> CommandResult {
  write_file("p.json", picture_text)
  write_file("e.json", embosser_text)
  run_command("p.json -e e.json -o out")
}

fn printed(line: Str) -> CommandResult { CommandResult { stdout: "{line}\n" } }

fn read_sheet(name: Str) -> Embossed {
  Embossed(read_file_bytes("out/{name}") else panic("{name} wasn't written"))
}

// Whether the area has the texture's pattern, repeating from `origin`.
fn shows(sheet: Embossed, area: Area, texture: Str, origin: Cell) -> Bool {
  area.cells().all(dot => {
    (x, y) = (dot.x - origin.x, dot.y - origin.y)
    sheet.dots.at(dot) == if texture == "dots" { x % 10 < 3 and y % 10 < 3 } else { y % 8 < 2 }
  })
}

fn has_swatch(sheet: Embossed, corner: Cell, side: Int, texture: Str) -> Bool {
  swatch = corner.square(side)
  shows(sheet, swatch, texture, corner)
    and swatch.grown(20).cells().all(dot => swatch.has(dot) or not sheet.dots.at(dot))
}

test "a picture and its key are put on sheets" with scenarios {
  with_tool(() => {
    expect emboss(sun, embosser_with(210, 297, 127, 10))
      == printed("Picture 34 by 18 mm, on a sheet 210 by 297 mm. Key on 1 sheet.")
    expect read_file("out/key.txt") == """
      Key, in exploration order. Rows and columns count from 1 at the top left.

      1. sun (y)
         Texture 2, lines. Its color is yellow.
         Start at the center: row 5, column 9.
         On the sheet: 105 mm from the left, 148 mm from the top.

      2. sky (b)
         Texture 1, dots. Its color is light blue.
         From number 1, go left to the middle left: row 5, column 4.
         On the sheet: 95 mm from the left, 148 mm from the top.

      """

    (sheet, origin) = (read_sheet("picture.png"), Cell { x: 440, y: 697 })
    expect (sheet.dots.width, sheet.dots.height, sheet.dots_per_meter) == (1050, 1485, 5000)
    expect shows(sheet, Area { left: 440, top: 697, right: 610, bottom: 727 }, "dots", origin)
    expect shows(sheet, Cell { x: 510, y: 727 }.square(30), "lines", origin)
    expect sheet.dots.values.find(true) == 697 * 1050 + 440

    key_sheet = read_sheet("key-1.png")
    expect has_swatch(key_sheet, Cell { x: 50, y: 50 }, 125, "lines")
    expect has_swatch(key_sheet, Cell { x: 50, y: 225 }, 125, "dots")
    expect read_file_bytes("out/key-2.png") is none
  })
}

test "the picture's sheet may be turned, but the key's isn't" with scenarios {
  with_tool(() => {
    expect emboss(sun, embosser_with(210, 297, 100, 50))
      == printed("Picture 216 by 114 mm, on a sheet 297 by 210 mm. Key on 1 sheet.")
    (sheet, key_sheet) = (read_sheet("picture.png"), read_sheet("key-1.png"))
    expect (sheet.dots.width, sheet.dots.height, sheet.dots_per_meter) == (1169, 827, 3937)
    expect (key_sheet.dots.width, key_sheet.dots.height) == (827, 1169)
    expect has_swatch(key_sheet, Cell { x: 39, y: 39 }, 150, "lines")

    // The gap of one cell is 50 dots, which is more than 10 mm.
    expect has_swatch(key_sheet, Cell { x: 39, y: 239 }, 150, "dots")
  })
}

test "a short sheet or a wide gap takes the key onto a second sheet" with scenarios {
  (height, gap) = each((65, 1), (80, 3))
  with_tool(() => {
    expect emboss(sun, embosser_with(105, height, 127, 25, gap))
      == printed("Picture 85 by 45 mm, on a sheet 105 by {height} mm. Key on 2 sheets.")
    expect has_swatch(read_sheet("key-1.png"), Cell { x: 50, y: 50 }, 125, "lines")
    expect has_swatch(read_sheet("key-2.png"), Cell { x: 50, y: 50 }, 125, "dots")
  })
}

test "both eyes can be found, and a speck has no swatch" with scenarios {
  with_tool(() => {
    expect emboss(face, embosser_with(105, 80, 127, 25))
      == printed("Picture 85 by 45 mm, on a sheet 105 by 80 mm. Key on 1 sheet.")
    expect (read_file("out/key.txt") else panic("no key")).contains("""
         On the sheet: 68 mm from the left, 40 mm from the top.
         On the sheet: 33 mm from the left, 40 mm from the top.

      2. face (F)
      """)
  })
}

test "what can't be embossed is refused, and nothing is written" with scenarios {
  roof_and_gate = `{"regions": [`
    + `{"label": "R", "name": "roof", "color": "red", "importance": 5, "essential": true},`
    + `{"label": "G", "name": "gate", "color": "green", "importance": 5, "essential": true}],`
    + `"grid": ["R R G G", "R R G G"]}`
  twins = `{"min_width": 2, "gap": 1, "textures": ["lines", "stripes"], "sheet": {`
    + `"width": 210, "height": 297, "margin": 10, "dpi": 127, "cell": 10,`
    + `"patterns": {"lines": ["#", "."], "stripes": ["..", "##", "..", "##"]}}}`
  with_tool(() => {
    for (picture_text, embosser_text, exit_code, reason) in [
      (Text(sun), embosser_with(104, 65, 127, 25), 1, "the picture is 85 by 45 mm"),
      (Text(sun), embosser_with(62, 297, 127, 10), 1, "an entry of the key is 43 by 25 mm"),
      (roof_and_gate, twins, 1, "feels alike"),
      (Text(sun), embosser_with(210, 297, 127, 3).replace("dots", "studs"), 2, "studs"),
    ] {
      outcome = emboss(picture_text, embosser_text)
      expect Int(outcome.exit_code) == exit_code and outcome.stdout == ""
      expect outcome.stderr.contains(reason)
      expect read_file("out/regions.txt") is none and read_file_bytes("out/picture.png") is none
    }
  })
}

test "whatever fails, the sheets are saved with the rest or not at all" with scenarios {
  with_tool(() => {
    write_file("press.json", embosser_with(70, 50, 20, 4))
    write_file("shore.json", shore.replace(`"w w w w", "w w w w"`, `"s s s s"`))
    check_all_or_nothing(convert_shore)

    // Nothing is printed unless the folder was saved.
    write_file("taken", "mine")
    expect run_command("shore.json -e press.json -o taken")
      == failure(3, "taken already exists, and isn't an empty folder")
  })
}

fn picture_with(regions: [Text], rows: Str) -> Text {
  "\{\"regions\": [{regions.join(", ")}], \"grid\": {as_grid(rows)}}"
}

// `more` is any further fields, each with a comma before it.
fn region_with(label: Str, name: Str, color: Str, importance: Int, more: Str = "") -> Text {
  "\{\"label\": \"{label}\", \"name\": \"{name}\", \"color\": \"{color}\", \"importance\": {importance}{more}}"
}

const is_smooth = `, "smooth": true`
const sun_rows = "bbbbbbbbb ".repeat(3) + "bbbyyybbb ".repeat(3) + "bbbbbbbbb ".repeat(3)

fn sun_in_sky(more: Str) -> Text {
  picture_with(
    [region_with("b", "sky", "skyblue", 1, more), region_with("y", "sun", "gold", 2)],
    sun_rows,
  )
}

fn boat_on_water(more: Str) -> Text {
  picture_with(
    [
      region_with("B", "boat", "red", 9, `, "essential": true`),
      region_with("w", "water", "navy", 1, more),
    ],
    "BBBwww ".repeat(3),
  )
}

// An embosser whose dots are 2 square in every 4. Any lines are 1 thick in every 3.
fn fine_embosser(
  width: Int = 100,
  height: Int = 60,
  cell: Int = 25,
  has_lines: Bool = false,
) -> Text {
  (names, lines) = if has_lines { (`, "lines"`, `, "lines": ["#", ".", "."]`) } else { ("", "") }
  """
    \{"min_width": 3, "gap": 1, "textures": ["dots"{names}], "sheet": \{
      "width": {width}, "height": {height}, "margin": 10, "dpi": 127, "cell": {cell},
      "patterns": \{"dots": ["##..", "##..", "....", "...."]{lines}}}}
    """
}

fn read_text(name: Str) -> Text { read_file("out/{name}") else panic("{name} wasn't written") }

// A saved grid, with a space after each row and none between its cells.
fn read_rows(name: Str) -> Text { read_text(name).replace(" ", "").replace("\n", " ") }

fn raised_in(sheet: Embossed, area: Area) -> Int {
  area.cells().filter(dot => sheet.dots.at(dot)).size
}

test "a smooth sky is flat, and has a blank swatch beside its number" with scenarios {
  with_tool(() => {
    expect emboss(sun_in_sky(is_smooth), fine_embosser(210, 297, 10, has_lines: true))
      == printed("Picture 18 by 18 mm, on a sheet 210 by 297 mm. Key on 1 sheet.")
    expect read_rows("regions.txt") == sun_rows
    expect read_rows("textures.txt") == sun_rows.replace("b", ".").replace("y", "1")
    expect read_text("key.txt").contains("\n1. sun (y)\n   Texture 1, dots.")
    expect read_text("key.txt")
      .contains("\n2. sky (b)\n   Smooth. Its color is light blue.\n   From number 1, ")

    // The pattern starts 30 dots above and left of the sun, so 14 of its rows and columns have
    // dots.
    sheet = read_sheet("picture.png")
    expect raised_in(sheet, Cell { x: 510, y: 727 }.square(30)) == 14 * 14
    expect sheet.dots.values.count(dot => dot) == 14 * 14

    key_sheet = read_sheet("key-1.png")
    expect raised_in(key_sheet, Cell { x: 50, y: 50 }.square(125)) == 63 * 63
    expect raised_in(key_sheet, Cell { x: 50, y: 225 }.square(125)) == 0
    expect raised_in(key_sheet, Cell { x: 205, y: each(50, 225) }.square(60)) > 0
  })
}

test "smooth water needs no gap from a boat, so nothing is lost" with scenarios {
  with_tool(() => {
    expect emboss(boat_on_water(is_smooth), fine_embosser())
      == printed("Picture 30 by 15 mm, on a sheet 100 by 60 mm. Key on 2 sheets.")
    expect read_rows("regions.txt") == "BBBwww ".repeat(3)
    expect read_text("textures.txt") == "1 1 1 . . .\n".repeat(3)
    expect read_text("losses.txt").count(": none\n") == 2
  })
}

test "water that isn't smooth is still removed for the gap" with scenarios {
  with_tool(() => {
    expect emboss(boat_on_water(`, "smooth": false`), fine_embosser())
      == printed("Picture 30 by 15 mm, on a sheet 100 by 60 mm. Key on 1 sheet.")
    expect read_text("losses.txt").contains("Regions removed:\n\n* water (w)")
  })
}

test "a smooth glint that's too narrow is removed" with scenarios {
  glint = picture_with(
    [region_with("w", "water", "navy", 5), region_with("g", "glint", "white", 1, is_smooth)],
    "wwwwwwww ".repeat(3) + "wwwggwww " + "wwwwwwww ".repeat(3),
  )
  with_tool(() => {
    expect emboss(glint, fine_embosser(has_lines: true))
      == printed("Picture 40 by 35 mm, on a sheet 100 by 60 mm. Key on 1 sheet.")
    expect read_rows("regions.txt") == "wwwwwwww ".repeat(7)
    expect read_text("losses.txt").contains("Regions removed:\n\n* glint (g)")
    expect read_text("losses.txt").contains("too narrow to feel. Now water (w).")
  })
}

test "a hedge parts a smooth sky from a smooth path" with scenarios {
  garden = picture_with(
    [
      region_with("s", "sky", "skyblue", 1, is_smooth),
      region_with("h", "hedge", "green", 5),
      region_with("p", "path", "tan", 2, is_smooth),
    ],
    "ssshhhhppp ".repeat(3),
  )
  with_tool(() => {
    expect emboss(garden, fine_embosser())
      == printed("Picture 50 by 15 mm, on a sheet 100 by 60 mm. Key on 3 sheets.")
    expect read_rows("regions.txt") == "ssshhhhppp ".repeat(3)
    expect read_text("textures.txt") == ". . . 1 1 1 1 . . .\n".repeat(3)
  })
}

test "a smooth wall that absorbs its nail is refused, and so is a bad value for smooth"
    with scenarios {
  wall = picture_with(
    [region_with("a", "wall", "ivory", 1, is_smooth), region_with("n", "nail", "black", 2)],
    "aaaaaaa ".repeat(3) + "aaanaaa " + "aaaaaaa ".repeat(3),
  )
  with_tool(() => {
    for (picture_text, names, exit_code, reason) in [
      (wall, `"dots"`, 1, "nothing would be raised"),
      (sun_in_sky(`, "smooth": "yes"`), `"dots", "lines"`, 2, "regions[0].smooth"),
    ] {
      outcome = emboss(picture_text, "\{\"min_width\": 3, \"gap\": 1, \"textures\": [{names}]}")
      expect Int(outcome.exit_code) == exit_code and outcome.stdout == ""
      expect outcome.stderr.contains(reason)
      expect read_file("out/regions.txt") is none
    }
  })
}

const is_essential = `, "essential": true`
const three_textures = `{"min_width": 3, "textures": ["dots", "lines", "crosshatch"]}`

test "a slanted rope is widened into the sky, and its sail keeps every cell" with scenarios {
  (sky, sail) = (region_with("a", "sky", "skyblue", 1), region_with("s", "sail", "white", 2))
  rope = region_with("R", "rope", "brown", 5, is_essential)
  shallow = "aaaaaaaaaaaaaaa ".repeat(3)
    + "aaasssaaaaaaaaa aaassssssaaaaaa RRRsssssssssaaa aaaRRRsssssssss "
    + "aaaaaaRRRssssss aaaaaaaaaRRRsss aaaaaaaaaaaaRRR "
    + "aaaaaaaaaaaaaaa ".repeat(5)
  steep = [
    "aaaaaaaaaRaaaaa ", "aaaaaaaaRsssaaa ", "aaaaaaaRsssaaaa ", "aaaaaaRsssaaaaa ",
    "aaaaaRsssaaaaaa ",
  ]
    .map(row => row.repeat(3))
    .join("")
  (regions, rows) = each(([sky, sail, rope], shallow), ([sky, rope, sail], steep))
  with_tool(() => {
    expect emboss(picture_with(regions, rows), three_textures) == CommandResult {}
    expect read_rows("regions.txt").count("s") == 36
    expect read_rows("regions.txt").replace("R", "a") == rows.replace("R", "a")
    expect not read_text("losses.txt").contains("sail")
  })
}

fn brooch_on(rows: Str) -> Text {
  picture_with(
    [
      region_with("a", "coat", "navy", 5),
      region_with("b", "wall", "gray", 1),
      region_with("f", "brooch", "gold", 9, is_essential + is_smooth),
    ],
    rows,
  )
}

fn only_dots(min_width: Int, gap: Int) -> Text {
  "\{\"min_width\": {min_width}, \"textures\": [\"dots\"], \"gap\": {gap}}"
}

test "an essential smooth brooch that would be lost in a gap is refused" with scenarios {
  (plain, pinned, gap, column) =
    each(("aaaaaabbbbbbbb ", "aaaaaaffbbbbbb ", 2, 7), ("aaaaaaabbbbbbb ", "aaaaaaaffbbbbb ", 4, 8))
  brooch = brooch_on(plain.repeat(3) + pinned.repeat(2) + plain.repeat(3))
  with_tool(() => {
    expect emboss(brooch, only_dots(2, gap)) == failure(
      1,
      "refused: brooch (f) near row 4, column {column} is smooth, and would be lost in a gap between "
        + "regions that feel alike. Add a texture, draw it larger, or don't mark it smooth",
    )
    expect read_file("out/regions.txt") is none
  })
}

test "a smooth brooch that fills its whole gap is kept as it was drawn" with scenarios {
  with_tool(() => {
    expect emboss(brooch_on("aaaaaaffbbbbbb ".repeat(8)), only_dots(2, 2)) == CommandResult {}
    expect read_rows("regions.txt") == "aaaaaaffbbbbbb ".repeat(8)
  })
}

test "two blue eyes share a texture, and the mouth and the face have their own" with scenarios {
  (second_blue, left, right, mouth) = each(("blue", 3, 3, 2), ("mediumblue", 9, 8, 1))
  portrait = picture_with(
    [
      region_with("w", "face", "white", 1),
      region_with("a", "left eye", "blue", left),
      region_with("b", "right eye", second_blue, right),
      region_with("c", "mouth", "red", mouth),
    ],
    "wwwwwwwwwwwwwwwwwwwww ".repeat(3)
      + "wwwaaawwwbbbwwwcccwww ".repeat(3)
      + "wwwwwwwwwwwwwwwwwwwww ".repeat(3),
  )
  with_tool(() => {
    expect emboss(portrait, three_textures) == CommandResult {}
    expect read_text("losses.txt").count(": none\n") == 2
    row = read_grid("textures.txt")[4]
    expect row[4] == row[10] and Set.of([row[0], row[4], row[16]]).size == 3
  })
}

test "water that's removed for a gap lay too close to the boat" with scenarios {
  harbor = picture_with(
    [region_with("a", "boat", "red", 9), region_with("b", "water", "navy", 1)],
    "aaaaaabbb ".repeat(3),
  )
  with_tool(() => {
    expect emboss(harbor, only_dots(3, 1)) == CommandResult {}
    expect read_text("losses.txt")
      .contains(" A whole piece that lay too close to a neighbor that felt alike. Now boat (a).\n")
  })
}
