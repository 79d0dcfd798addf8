// These tests run the real main on a simulated machine.
import ./embossed { Embossed }
import ./grid { Area, Cell }
import ./input_files { Paper, Texture, embosser_file, picture_file, region }
import ./readback { Readback }
import ./sketches { random_sketch, show, spaced }
import server/scenarios {
  CommandResult, check_all_or_nothing, check_concurrent, read_file, read_file_bytes, run_command,
  write_file,
}

const dots = Texture { name: "dots", pattern: "###....... ".repeat(3) + ".......... ".repeat(7) }
const lines = Texture { name: "lines", pattern: "# # . . . . . ." }
const fine_dots = Texture { name: "fine dots", pattern: "##.. ##.. .... ...." }
const fine_lines = Texture { name: "fine lines", pattern: "# . ." }
const crosshatch = Texture { name: "crosshatch" }

const command = "picture.json -e embosser.json -o out"

fn with_tool(scene: fn()) { scenarios.run(main, autostart: false, scene) }

fn write_inputs(picture_text: Str, embosser_text: Str) {
  write_file("picture.json", picture_text)
  write_file("embosser.json", embosser_text)
}

fn run_on(picture_text: Str, embosser_text: Str) -> CommandResult {
  write_inputs(picture_text, embosser_text)
  run_command(command)
}

fn printed(line: Str) -> CommandResult { CommandResult { stdout: "{line}\n" } }

fn failure(exit_code: u8, message: Str) -> CommandResult {
  CommandResult { exit_code, stderr: "tactile: {message}\n" }
}

fn expect_failure(outcome: CommandResult, exit_code: Int, reason: Str) {
  expect outcome.exit_code == exit_code and outcome.stdout == ""
  expect outcome.stderr.contains(reason)
  expect is_nothing_saved()
}

fn saved_files() -> List<List<u8>> {
  names = ["regions.txt", "textures.txt", "key.txt", "losses.txt", "picture.png", "key-1.png"]
  names.filter_map(name => read_file_bytes("out/{name}"))
}

fn is_nothing_saved() -> Bool { saved_files().is_empty() }

fn read_text(name: Str) -> Text { read_file("out/{name}") else panic("{name} wasn't written") }

fn read_sheet(name: Str) -> Embossed {
  Embossed(read_file_bytes("out/{name}") else panic("{name} wasn't written"))
}

// A sketch, as a saved grid would show it.
fn grid_text(rows: Str) -> Text { spaced(rows).join("\n") + "\n" }

// Reading the input, and saving the folder

fn shore(rows: Str = "ssss ssss wwww wwww", essential: Bool? = none) -> Text {
  picture_file(
    [region("s", "sky", "skyblue", 1, essential), region("w", "water", "navy", 2, essential)],
    rows,
  )
}

const shore_embosser = embosser_file(2, [dots, lines], gap: 1)

test "writes the output folder" with scenarios {
  with_tool(() => {
    expect run_on(shore(), shore_embosser) == CommandResult {}
    expect read_text("regions.txt") == "s s s s\ns s s s\nw w w w\nw w w w\n"
    expect read_text("textures.txt") == "1 1 1 1\n1 1 1 1\n2 2 2 2\n2 2 2 2\n"
  })
}

test "a refusal says why, and writes nothing" with scenarios {
  crowded = shore(essential: true)
  with_tool(() => {
    expect run_on(crowded, embosser_file(3, [dots, lines])) == failure(
      1,
      "refused: found no room to keep sky (s) near row 1, column 1 at the minimum width. "
        + "Draw the picture larger, or mark fewer regions as essential",
    )

    expect run_on(crowded, embosser_file(2, [dots])) == failure(
      1,
      "refused: found no room to keep sky (s) near row 1, column 1 apart from an essential "
        + "neighbor that feels alike. Draw the picture larger, or add a texture",
    )

    expect run_on(crowded, embosser_file(5, [dots]))
      == failure(1, "refused: the grid has 4 by 4 cells, and the minimum width is 5")
    expect is_nothing_saved()
  })
}

test "an essential label with no cell is refused, and so is a grid that's too short"
    with scenarios {
  (sky, gull) = (region("s", "sky", "skyblue", 1), region("g", "gull", "white", 2, essential: true))
  with_tool(() => {
    expect run_on(picture_file([sky, gull], "ssss ssss"), embosser_file(2, [dots, lines]))
      == failure(1, "refused: gull (g) is essential, but has no cell in the grid")
    expect run_on(picture_file([sky], "ssssss ssssss"), embosser_file(3, [dots, lines]))
      == failure(1, "refused: the grid has 6 by 2 cells, and the minimum width is 3")
    expect is_nothing_saved()
  })
}

test "a misspelled field is a mistake" with scenarios {
  regions = [region("s", "sky", "skyblue", 1), region("m", "mast", "brown", 4, essential: true)]
  misspelled = picture_file(regions, "ssmss ssmss").replace("essential", "esential")
  with_tool(
    () => expect_failure(run_on(misspelled, embosser_file(2, [dots, lines])), 2, "esential")
  )
}

test "a mistake in the input names its file" with scenarios {
  with_tool(() => {
    write_inputs(shore(), shore_embosser)
    expect run_command("x -e embosser.json -o out") == failure(2, "x: no such file or folder")
    expect run_on(shore(), embosser_file(2, []))
      == failure(2, "embosser.json: there are no textures")
    expect run_command("picture.json").exit_code == 2
    expect is_nothing_saved()
  })
}

test "damaged input is converted or refused, and never crashes" (position: u16, new_byte: u8?)
    with scenarios {
  (name, text) = each(("picture.json", shore()), ("embosser.json", Text(shore_embosser)))
  var damaged = copy text.bytes
  index = Int(position) % damaged.size
  if new_byte is some(byte) { damaged[index] = byte } else { damaged.truncate(index) }
  with_tool(() => {
    write_inputs(shore(), shore_embosser)
    write_file(name, damaged)
    result = run_command(command)
    expect result.exit_code <= 2
    expect (result.exit_code == 0) == (read_file("out/regions.txt") is not none)
  })
}

test "nothing is overwritten" with scenarios {
  with_tool(() => {
    expect run_on(shore(), shore_embosser) == CommandResult {}
    write_file("out/regions.txt", "edited")
    expect run_command(command) == failure(3, "out already exists, and isn't an empty folder")
    expect read_text("regions.txt") == "edited"

    expect run_command("picture.json -e embosser.json -o picture.json")
      == failure(3, "picture.json already exists, and isn't an empty folder")
    expect read_file("picture.json") == shore()
  })
}

test "whatever fails, the folder is whole or missing" with scenarios {
  with_tool(() => {
    write_inputs(shore(), shore_embosser)
    check_all_or_nothing(command)
  })
}

test "whatever fails, the sheets are saved with the rest or not at all" with scenarios {
  paper = Paper { width: 70, height: 50, dpi: 20, cell: 4 }
  with_tool(() => {
    write_inputs(shore("ssss ssss ssss"), embosser_file(3, [dots, lines], gap: 1, paper: paper))
    check_all_or_nothing(command)

    // Nothing is printed unless the folder was saved.
    write_file("taken", "mine")
    expect run_command("picture.json -e embosser.json -o taken")
      == failure(3, "taken already exists, and isn't an empty folder")
  })
}

test "two runs into one folder don't mix their files" with scenarios {
  with_tool(() => {
    write_inputs(shore(), shore_embosser)
    write_file("other.json", shore("wwww ".repeat(4)))
    check_concurrent(command, "other.json -e embosser.json -o out", busy: ["busy"])
  })
}

// Shapes, textures and losses

// A section of losses.txt, as each label and the number of its cells that are described.
fn cells_described(section: Str) -> Map<Text, Int> {
  var counts = Map<Text, Int>()
  for entry in section.split_text("\n* ").list()[1..] {
    sizes = entry.lines().filter_map(line => (try line.strip_prefix("  - ")).cut(' ').0.to_int())
    counts[entry.cut(':').0] = sizes.sum()
  }

  counts
}

// This reads the four files as a curator would, and takes its rules from the spec.
test "the saved files keep every rule" (seed: u32) with scenarios {
  drawn = random_sketch(seed, "bnglyRY")
  picture_text = picture_file(
    drawn.regions.map(
      it => region(it.label, none, "{it.color}", it.importance, it.essential, false)
    ),
    show(drawn, drawn.drawing.map(id => some(id))),
  )

  (width, gap) = (1 + Int(seed % 4), 1 + Int(seed / 4 % 2))
  embosser_text = embosser_file(width, [dots, fine_dots, lines], gap, [["dots", "fine dots"]])
  with_tool(() => {
    outcome = run_on(picture_text, embosser_text)
    if outcome.exit_code == 1 {
      expect drawn.regions.count(listed => listed.essential) > 1
      expect is_nothing_saved()
      return
    }

    expect outcome == CommandResult {}
    (region_grid, texture_grid) = (read_text("regions.txt"), read_text("textures.txt"))
    (key_text, losses_text) = (read_text("key.txt"), read_text("losses.txt"))
    readback = Readback(drawn, embosser.parse(embosser_text), region_grid)
    readback.check_losses(losses_text)
    readback.check_key(key_text, texture_grid)

    labels = region_grid.lines().map(line => line.words().list())
    textures = texture_grid.lines().map(line => line.words().list())
    area = drawn.drawing.area()
    for cell in area.cells() {
      (label, texture) = (labels[cell.y][cell.x], textures[cell.y][cell.x])
      expect (label == ".") == (texture == ".")
      if label == "." { continue }
      expect key_text.contains(". {label}\n   Texture {texture},")
      expect cell.around(width - 1).cells().any(corner => {
        square = corner.square(width)
        square.has(cell) and square.cells().all(at => area.has(at) and labels[at.y][at.x] == label)
      })

      for at in drawn.drawing.near(cell, gap) {
        if labels[at.y][at.x] == label or labels[at.y][at.x] == "." { continue }

        // Only lines are unlike the others.
        expect (texture == "3") != (textures[at.y][at.x] == "3")
      }
    }

    (removed_text, reduced_text) = losses_text.cut_text("Details removed")
    removed = cells_described(removed_text)
    reduced = cells_described(reduced_text else panic("no second section"))
    for listed in drawn.regions {
      label = listed.label
      is_kept = labels.any(row => row.has(label))
      expect key_text.contains(". {label}\n") == is_kept and removed.has(label) != is_kept
      expect is_kept or not listed.essential
      lost = area.cells()
        .filter(at => drawn.region_at(at).label == label and labels[at.y][at.x] != label)
      expect (removed.get(label) else reduced.get(label) else 0) == lost.size
      if listed.essential { expect lost.all(at => "RY.".contains(labels[at.y][at.x])) }
    }
  })
}

test "a slanted rope is widened into the sky, and its sail keeps every cell" with scenarios {
  (sky, sail) = (region("a", "sky", "skyblue", 1), region("s", "sail", "white", 2))
  rope = region("R", "rope", "brown", 5, essential: true)
  shallow = "aaaaaaaaaaaaaaa ".repeat(3)
    + "aaasssaaaaaaaaa aaassssssaaaaaa RRRsssssssssaaa aaaRRRsssssssss "
    + "aaaaaaRRRssssss aaaaaaaaaRRRsss aaaaaaaaaaaaRRR "
    + "aaaaaaaaaaaaaaa ".repeat(5)
  steep = [
    "aaaaaaaaaRaaaaa ", "aaaaaaaaRsssaaa ", "aaaaaaaRsssaaaa ", "aaaaaaRsssaaaaa ",
    "aaaaaRsssaaaaaa ",
  ]
    .map(row => row.repeat(3))
    .join("")
  (regions, rows) = each(([sky, sail, rope], shallow), ([sky, rope, sail], steep))
  with_tool(() => {
    expect run_on(picture_file(regions, rows), embosser_file(3, [dots, lines, crosshatch]))
      == CommandResult {}
    expect read_text("regions.txt").count("s") == 36
    expect read_text("regions.txt").replace("R", "a") == grid_text(rows.replace("R", "a"))
    expect not read_text("losses.txt").contains("sail")
  })
}

test "two blue eyes share a texture, and the mouth and the face have their own" with scenarios {
  (second_blue, left, right, mouth) = each(("blue", 3, 3, 2), ("mediumblue", 9, 8, 1))
  portrait = picture_file(
    [
      region("w", "face", "white", 1),
      region("a", "left eye", "blue", left),
      region("b", "right eye", second_blue, right),
      region("c", "mouth", "red", mouth),
    ],
    "wwwwwwwwwwwwwwwwwwwww ".repeat(3)
      + "wwwaaawwwbbbwwwcccwww ".repeat(3)
      + "wwwwwwwwwwwwwwwwwwwww ".repeat(3),
  )
  with_tool(() => {
    expect run_on(portrait, embosser_file(3, [dots, lines, crosshatch])) == CommandResult {}
    expect read_text("losses.txt").count(": none\n") == 2
    textures = read_text("textures.txt")
    row = textures.lines()[4].words().list()
    expect row[4] == row[10] and Set.of([row[0], row[4], row[16]]).size == 3
  })
}

test "water that's removed for a gap lay too close to the boat" with scenarios {
  harbor = picture_file(
    [region("a", "boat", "red", 9), region("b", "water", "navy", 1)],
    "aaaaaabbb ".repeat(3),
  )
  with_tool(() => {
    expect run_on(harbor, embosser_file(3, [dots], gap: 1)) == CommandResult {}
    expect read_text("losses.txt")
      .contains(" A whole piece that lay too close to a neighbor that felt alike. Now boat (a).\n")
  })
}

// Sheets

fn sun_in_sky(rows: Str, smooth: Bool? = none) -> Text {
  picture_file(
    [region("b", "sky", "skyblue", 1, smooth: smooth), region("y", "sun", "gold", 2)],
    rows,
  )
}

const sun = sun_in_sky(
  "bbbbbbbbbbbbbbbbb ".repeat(3) + "bbbbbbbyyybbbbbbb ".repeat(3) + "bbbbbbbbbbbbbbbbb ".repeat(3)
)

// Whether the area has the texture's pattern, repeating from `origin`. Dots are 3 square in every
// 10, and lines are 2 thick in every 8.
fn shows(sheet: Embossed, area: Area, texture: Str, origin: Cell) -> Bool {
  area.cells().all(dot => {
    (x, y) = (dot.x - origin.x, dot.y - origin.y)
    sheet.dots.at(dot) == if texture == "dots" { x % 10 < 3 and y % 10 < 3 } else { y % 8 < 2 }
  })
}

fn has_swatch(sheet: Embossed, corner: Cell, side: Int, texture: Str) -> Bool {
  swatch = corner.square(side)
  shows(sheet, swatch, texture, corner)
    and swatch.grown(20).cells().all(dot => swatch.has(dot) or not sheet.dots.at(dot))
}

fn raised_in(sheet: Embossed, area: Area) -> Int {
  area.cells().filter(dot => sheet.dots.at(dot)).size
}

test "a picture and its key are put on sheets" with scenarios {
  paper = Paper { width: 210, height: 297, cell: 10 }
  with_tool(() => {
    expect run_on(sun, embosser_file(3, [dots, lines], gap: 1, paper: paper))
      == printed("Picture 34 by 18 mm, on a sheet 210 by 297 mm. Key on 1 sheet.")
    expect read_text("key.txt") == """
      Key, in exploration order. Rows and columns count from 1 at the top left.

      1. sun (y)
         Texture 2, lines. Its color is yellow.
         Start at the center: row 5, column 9.
         On the sheet: 105 mm from the left, 148 mm from the top.

      2. sky (b)
         Texture 1, dots. Its color is light blue.
         From number 1, go left to the middle left: row 5, column 4.
         On the sheet: 95 mm from the left, 148 mm from the top.

      """

    (sheet, origin) = (read_sheet("picture.png"), Cell { x: 440, y: 697 })
    expect (sheet.dots.width, sheet.dots.height, sheet.dots_per_meter) == (1050, 1485, 5000)
    expect shows(sheet, Area { left: 440, top: 697, right: 610, bottom: 727 }, "dots", origin)
    expect shows(sheet, Cell { x: 510, y: 727 }.square(30), "lines", origin)
    expect sheet.dots.values.find(true) == 697 * 1050 + 440

    key_sheet = read_sheet("key-1.png")
    expect has_swatch(key_sheet, Cell { x: 50, y: 50 }, 125, "lines")
    expect has_swatch(key_sheet, Cell { x: 50, y: 225 }, 125, "dots")
    expect read_file_bytes("out/key-2.png") is none
  })
}

test "the picture's sheet may be turned, but the key's isn't" with scenarios {
  paper = Paper { width: 210, height: 297, dpi: 100, cell: 50 }
  with_tool(() => {
    expect run_on(sun, embosser_file(3, [dots, lines], gap: 1, paper: paper))
      == printed("Picture 216 by 114 mm, on a sheet 297 by 210 mm. Key on 1 sheet.")
    (sheet, key_sheet) = (read_sheet("picture.png"), read_sheet("key-1.png"))
    expect (sheet.dots.width, sheet.dots.height, sheet.dots_per_meter) == (1169, 827, 3937)
    expect (key_sheet.dots.width, key_sheet.dots.height) == (827, 1169)
    expect has_swatch(key_sheet, Cell { x: 39, y: 39 }, 150, "lines")

    // The gap of one cell is 50 dots, which is more than 10 mm.
    expect has_swatch(key_sheet, Cell { x: 39, y: 239 }, 150, "dots")
  })
}

test "a short sheet or a wide gap takes the key onto a second sheet" with scenarios {
  (height, gap) = each((65, 1), (80, 3))
  with_tool(() => {
    expect run_on(sun, embosser_file(3, [dots, lines], gap, paper: Paper { width: 105, height }))
      == printed("Picture 85 by 45 mm, on a sheet 105 by {height} mm. Key on 2 sheets.")
    expect has_swatch(read_sheet("key-1.png"), Cell { x: 50, y: 50 }, 125, "lines")
    expect has_swatch(read_sheet("key-2.png"), Cell { x: 50, y: 50 }, 125, "dots")
  })
}

test "both eyes can be found, and a speck has no swatch" with scenarios {
  face = picture_file(
    [
      region("F", "face", "#f0c8a8", 5),
      region("e", "eyes", "blue", 9, essential: true),
      region("s", "speck", "black", 1),
    ],
    "FFFFFFFFFFFFFFFFF ".repeat(3)
      + "FFFeeeFFFFeeeeFFF ".repeat(3)
      + "FFFFFFFFFFFFFFFFF FFFFFFFsFFFFFFFFF FFFFFFFFFFFFFFFFF",
  )
  paper = Paper { width: 105, height: 80 }
  with_tool(() => {
    expect run_on(face, embosser_file(3, [dots, lines], gap: 1, paper: paper))
      == printed("Picture 85 by 45 mm, on a sheet 105 by 80 mm. Key on 1 sheet.")
    expect read_text("key.txt").contains("""
         On the sheet: 68 mm from the left, 40 mm from the top.
         On the sheet: 33 mm from the left, 40 mm from the top.

      2. face (F)
      """)
  })
}

test "a label with no cell has no swatch, and a second run leaves the folder as it was"
    with scenarios {
  seascape = picture_file(
    [
      region("s", "sky", "skyblue", 1),
      region("g", "gull", "white", 2),
      region("w", "water", "navy", 2),
    ],
    "ssswww ".repeat(3),
  )
  textures = [
    Texture { name: "dots", pattern: "#. .." },
    Texture { name: "lines", pattern: "# . ." },
  ]
  with_tool(() => {
    expect run_on(seascape, embosser_file(3, textures, gap: 1, paper: Paper {
      width: 100,
      height: 80,
    })) == printed("Picture 30 by 15 mm, on a sheet 100 by 80 mm. Key on 1 sheet.")

    expect read_text("losses.txt").contains(
      "Regions removed:\n\n* gull (g): white, importance 2\n  It has no cell in the drawing.\n"
    )

    // A sheet holds two swatches, and the sky and the water need both.
    expect not read_text("key.txt").contains("gull") and read_file_bytes("out/key-2.png") is none

    before = saved_files()
    expect run_command(command) == failure(3, "out already exists, and isn't an empty folder")
    expect saved_files() == before
  })
}

test "what can't be embossed is refused, and nothing is written" with scenarios {
  (paper, exit_code, reason) = each(
    (Paper { width: 104, height: 65 }, 1, "the picture is 85 by 45 mm"),
    (Paper { width: 62, height: 297, cell: 10 }, 1, "an entry of the key is 43 by 25 mm"),
    (Paper { width: 210, height: 297, cell: 3 }, 2, "studs"),
  )
  textures = [Texture { ..dots, name: "studs" }, lines]
  with_tool(() => {
    expect_failure(run_on(sun, embosser_file(3, textures, gap: 1, paper: paper)), exit_code, reason)
  })
}

test "essential neighbors are refused if the only two patterns are one surface" with scenarios {
  roof_and_gate = picture_file(
    [
      region("R", "roof", "red", 5, essential: true),
      region("G", "gate", "green", 5, essential: true),
    ],
    "RRGG RRGG",
  )
  twins = embosser_file(
    2,
    [
      Texture { name: "lines", pattern: "# ." },
      Texture { name: "stripes", pattern: ".. ## .. ##" },
    ],
    gap: 1,
    paper: Paper { width: 210, height: 297, cell: 10 },
  )
  with_tool(() => expect_failure(run_on(roof_and_gate, twins), 1, "feels alike"))
}

// Smooth regions

const small_paper = Paper { width: 100, height: 60 }
const square_sky = "bbbbbbbbb ".repeat(3) + "bbbyyybbb ".repeat(3) + "bbbbbbbbb ".repeat(3)

fn boat_on_water(smooth: Bool) -> Text {
  picture_file(
    [
      region("B", "boat", "red", 9, essential: true),
      region("w", "water", "navy", 1, smooth: smooth),
    ],
    "BBBwww ".repeat(3),
  )
}

fn brooch_on(rows: Str) -> Text {
  picture_file(
    [
      region("a", "coat", "navy", 5),
      region("b", "wall", "gray", 1),
      region("f", "brooch", "gold", 9, essential: true, smooth: true),
    ],
    rows,
  )
}

test "a smooth sky is flat, and has a blank swatch beside its number" with scenarios {
  paper = Paper { width: 210, height: 297, cell: 10 }
  with_tool(() => {
    expect run_on(
      sun_in_sky(square_sky, smooth: true),
      embosser_file(3, [fine_dots, fine_lines], gap: 1, paper: paper),
    ) == printed("Picture 18 by 18 mm, on a sheet 210 by 297 mm. Key on 1 sheet.")
    expect read_text("regions.txt") == grid_text(square_sky)
    expect read_text("textures.txt") == grid_text(square_sky.replace("b", ".").replace("y", "1"))
    expect read_text("key.txt").contains("\n1. sun (y)\n   Texture 1, fine dots.")
    expect read_text("key.txt")
      .contains("\n2. sky (b)\n   Smooth. Its color is light blue.\n   From number 1, ")

    // The pattern starts 30 dots above and left of the sun, so 14 of its rows and columns have
    // dots.
    sheet = read_sheet("picture.png")
    expect raised_in(sheet, Cell { x: 510, y: 727 }.square(30)) == 14 * 14
    expect sheet.dots.values.count(dot => dot) == 14 * 14

    key_sheet = read_sheet("key-1.png")
    expect raised_in(key_sheet, Cell { x: 50, y: 50 }.square(125)) == 63 * 63
    expect raised_in(key_sheet, Cell { x: 50, y: 225 }.square(125)) == 0
    expect raised_in(key_sheet, Cell { x: 205, y: each(50, 225) }.square(60)) > 0
  })
}

test "smooth water needs no gap from a boat, so nothing is lost" with scenarios {
  with_tool(() => {
    expect run_on(
      boat_on_water(smooth: true),
      embosser_file(3, [fine_dots], gap: 1, paper: small_paper),
    ) == printed("Picture 30 by 15 mm, on a sheet 100 by 60 mm. Key on 2 sheets.")
    expect read_text("regions.txt") == grid_text("BBBwww ".repeat(3))
    expect read_text("textures.txt") == grid_text("111... ".repeat(3))
    expect read_text("losses.txt").count(": none\n") == 2
  })
}

test "water that isn't smooth is still removed for the gap" with scenarios {
  with_tool(() => {
    expect run_on(
      boat_on_water(smooth: false),
      embosser_file(3, [fine_dots], gap: 1, paper: small_paper),
    ) == printed("Picture 30 by 15 mm, on a sheet 100 by 60 mm. Key on 1 sheet.")
    expect read_text("losses.txt").contains("Regions removed:\n\n* water (w)")
  })
}

test "a smooth glint that's too narrow is removed" with scenarios {
  glint = picture_file(
    [region("w", "water", "navy", 5), region("g", "glint", "white", 1, smooth: true)],
    "wwwwwwww ".repeat(3) + "wwwggwww " + "wwwwwwww ".repeat(3),
  )
  with_tool(() => {
    expect run_on(glint, embosser_file(3, [fine_dots, fine_lines], gap: 1, paper: small_paper))
      == printed("Picture 40 by 35 mm, on a sheet 100 by 60 mm. Key on 1 sheet.")
    expect read_text("regions.txt") == grid_text("wwwwwwww ".repeat(7))
    expect read_text("losses.txt").contains("Regions removed:\n\n* glint (g)")
    expect read_text("losses.txt").contains("too narrow to feel. Now water (w).")
  })
}

test "a hedge parts a smooth sky from a smooth path" with scenarios {
  garden = picture_file(
    [
      region("s", "sky", "skyblue", 1, smooth: true),
      region("h", "hedge", "green", 5),
      region("p", "path", "tan", 2, smooth: true),
    ],
    "ssshhhhppp ".repeat(3),
  )
  with_tool(() => {
    expect run_on(garden, embosser_file(3, [fine_dots], gap: 1, paper: small_paper))
      == printed("Picture 50 by 15 mm, on a sheet 100 by 60 mm. Key on 3 sheets.")
    expect read_text("regions.txt") == grid_text("ssshhhhppp ".repeat(3))
    expect read_text("textures.txt") == grid_text("...1111... ".repeat(3))
  })
}

test "smooth regions that would touch are named, and nothing is written" with scenarios {
  coast = picture_file(
    [
      region("s", "sky", "skyblue", 1, smooth: true),
      region("w", "water", "navy", 2, smooth: true),
      region("c", "cliff", "gray", 3),
    ],
    "ccss ccss ccww ccww",
  )
  with_tool(() => {
    expect run_on(coast, embosser_file(2, [dots, lines], gap: 1)) == failure(
      1,
      "refused: water (w) would touch sky (s) near row 2, column 3, and both are smooth, so "
        + "they'd feel alike. Give them one label, or leave only one of them smooth",
    )
    expect is_nothing_saved()
  })
}

test "smooth regions that would meet only at a corner are refused too" with scenarios {
  coast = picture_file(
    [
      region("c", "cliff", "gray", 3),
      region("s", "sky", "skyblue", 1, smooth: true),
      region("w", "water", "navy", 2, smooth: true),
    ],
    "ccss ccss wwcc wwcc",
  )
  with_tool(() => expect_failure(run_on(coast, embosser_file(2, [dots, lines])), 1, "would touch"))
}

test "a smooth wall that absorbs its nail is refused, and so is a bad value for smooth"
    with scenarios {
  wall = picture_file(
    [region("a", "wall", "ivory", 1, smooth: true), region("n", "nail", "black", 2)],
    "aaaaaaa ".repeat(3) + "aaanaaa " + "aaaaaaa ".repeat(3),
  )
  mistaken = sun_in_sky(square_sky, smooth: true).replace("true", `"yes"`)
  with_tool(() => {
    expect_failure(run_on(wall, embosser_file(3, [dots], gap: 1)), 1, "nothing would be raised")
    expect_failure(
      run_on(mistaken, embosser_file(3, [dots, lines], gap: 1)),
      2,
      "regions[0].smooth",
    )
  })
}

test "an essential smooth brooch that would be lost in a gap is refused" with scenarios {
  (plain, pinned, gap, column) =
    each(("aaaaaabbbbbbbb ", "aaaaaaffbbbbbb ", 2, 7), ("aaaaaaabbbbbbb ", "aaaaaaaffbbbbb ", 4, 8))
  brooch = brooch_on(plain.repeat(3) + pinned.repeat(2) + plain.repeat(3))
  with_tool(() => {
    expect run_on(brooch, embosser_file(2, [dots], gap)) == failure(
      1,
      "refused: brooch (f) near row 4, column {column} is smooth, and would be lost in a gap between "
        + "regions that feel alike. Add a texture, draw it larger, or don't mark it smooth",
    )
    expect is_nothing_saved()
  })
}

test "a brooch where two gaps meet is refused as lost, before the sheet is found too small"
    with scenarios {
  brooch = picture_file(
    [
      region("a", "coat", "navy", 5),
      region("b", "wall", "gray", 2),
      region("c", "table", "brown", 1),
      region("f", "brooch", "gold", 9, essential: true, smooth: true),
    ],
    "aaaaffbbbb ".repeat(6) + "aaaaffcccc ".repeat(6),
  )
  textures = [Texture { name: "dots", pattern: "#. .." }]
  with_tool(() => {
    outcome =
      run_on(brooch, embosser_file(2, textures, gap: 2, paper: Paper { width: 40, height: 40 }))
    expect_failure(
      outcome,
      1,
      "brooch (f) near row 1, column 5 is smooth, and would be lost in a gap",
    )
  })
}

test "a smooth brooch that fills its whole gap is kept as it was drawn" with scenarios {
  rows = "aaaaaaffbbbbbb ".repeat(8)
  with_tool(() => {
    expect run_on(brooch_on(rows), embosser_file(2, [dots], gap: 2)) == CommandResult {}
    expect read_text("regions.txt") == grid_text(rows)
  })
}
