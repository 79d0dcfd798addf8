// These tests run the real main on a simulated machine.
import json
import ./readback { Readback }
import ./sketches { random_sketch }
import server/scenarios {
  CommandResult, check_all_or_nothing, check_concurrent, read_file, run_command, write_file,
}

const shore = """
  \{
    "regions": [
      \{"label": "s", "name": "sky", "color": "skyblue", "importance": 1},
      \{"label": "w", "name": "water", "color": "navy", "importance": 2}
    ],
    "grid": ["s s s s", "s s s s", "w w w w", "w w w w"]
  }
  """

const press = `{"min_width": 2, "gap": 1, "textures": ["dots", "lines"]}`
const convert_shore = "shore.json -e press.json -o out"

fn with_tool(scene: fn()) {
  scenarios.run(
    main,
    autostart: false,
    files: [("shore.json", shore), ("press.json", press)],
    scene,
  )
}

fn failure(exit_code: u8, message: Str) -> CommandResult {
  CommandResult { exit_code, stderr: "tactile: {message}\n" }
}

test "writes the output folder" with scenarios {
  with_tool(() => {
    expect run_command(convert_shore) == CommandResult {}
    expect read_file("out/regions.txt") == "s s s s\ns s s s\nw w w w\nw w w w\n"
    expect read_file("out/textures.txt") == "1 1 1 1\n1 1 1 1\n2 2 2 2\n2 2 2 2\n"
  })
}

test "a refusal says why, and writes nothing" with scenarios {
  with_tool(() => {
    write_file("shore.json", shore.replace(`"importance"`, `"essential": true, "importance"`))
    write_file("press.json", `{"min_width": 3, "textures": ["dots", "lines"]}`)
    expect run_command(convert_shore) == failure(
      1,
      "refused: found no room to keep sky (s) near row 1, column 1 at the minimum width. "
        + "Draw the picture larger, or mark fewer regions as essential",
    )

    write_file("press.json", `{"min_width": 2, "textures": ["dots"]}`)
    expect run_command(convert_shore) == failure(
      1,
      "refused: found no room to keep sky (s) near row 1, column 1 apart from an essential "
        + "neighbor that feels alike. Draw the picture larger, or add a texture",
    )

    write_file("press.json", `{"min_width": 5, "textures": ["dots"]}`)
    expect run_command(convert_shore)
      == failure(1, "refused: the grid has 4 by 4 cells, and the minimum width is 5")
    expect read_file("out/regions.txt") is none
  })
}

test "a mistake in the input names its file" with scenarios {
  with_tool(() => {
    expect run_command("x -e press.json -o out") == failure(2, "x: no such file or folder")
    write_file("press.json", `{"min_width": 2, "textures": []}`)
    expect run_command(convert_shore) == failure(2, "press.json: there are no textures")
    expect run_command("shore.json").exit_code == 2
    expect read_file("out/regions.txt") is none
  })
}

test "nothing is overwritten" with scenarios {
  with_tool(() => {
    expect run_command(convert_shore) == CommandResult {}
    write_file("out/regions.txt", "edited")
    expect run_command(convert_shore) == failure(3, "out already exists, and isn't an empty folder")
    expect read_file("out/regions.txt") == "edited"

    expect run_command("shore.json -e press.json -o shore.json")
      == failure(3, "shore.json already exists, and isn't an empty folder")
    expect read_file("shore.json") == shore
  })
}

test "whatever fails, the folder is whole or missing" with scenarios {
  with_tool(() => check_all_or_nothing(convert_shore))
}

test "two runs into one folder don't mix their files" with scenarios {
  with_tool(() => {
    write_file("other.json", shore.replace("s s s s", "w w w w"))
    check_concurrent(convert_shore, "other.json -e press.json -o out", busy: ["busy"])
  })
}

test "damaged input is converted or refused, and never crashes" (position: u16, new_byte: u8?)
    with scenarios {
  (name, text) = each(("shore.json", shore[..]), ("press.json", press[..]))
  var damaged = copy text.bytes
  index = Int(position) % damaged.size
  if new_byte is some(byte) { damaged[index] = byte } else { damaged.truncate(index) }
  with_tool(() => {
    write_file(name, damaged)
    result = run_command(convert_shore)
    expect result.exit_code <= 2
    expect (result.exit_code == 0) == (read_file("out/regions.txt") is not none)
  })
}

fn read_grid(name: Str) -> List<List<Text>> {
  text = read_file("out/{name}") else panic("{name} wasn't written")
  text.lines().map(line => line.words().map(word => Text(word)))
}

// A section of losses.txt, as each label and the number of its cells that are described.
fn cells_described(section: Str) -> Map<Text, Int> {
  var counts = Map<Text, Int>()
  for entry in section.split_text("\n* ").list()[1..] {
    sizes = entry.lines().filter_map(line => (try line.strip_prefix("  - ")).cut(' ').0.to_int())
    counts[entry.cut(':').0] = sizes.sum()
  }

  counts
}

// This reads the four files as a curator would, and takes its rules from the spec.
test "the saved files keep every rule" (seed: u32) with scenarios {
  drawn = random_sketch(seed, "bnglyRY")
  before = drawn.drawing.to_text(id => drawn.regions[id].label).lines().map(line => Text(line))
  (width, gap) = (1 + Int(seed % 4), 1 + Int(seed / 4 % 2))
  limits =
    "\{\"min_width\":{width},\"gap\":{gap}," + `"textures":["p","q","r"],"confused":[["p","q"]]}`
  with_tool(() => {
    write_file(
      "p.json",
      "\{\"regions\":{json.encode(drawn.regions)},\"grid\":{json.encode(before)}}",
    )
    write_file("e.json", limits)
    outcome = run_command("p.json -e e.json -o out")
    if outcome.exit_code == 1 {
      expect drawn.regions.count(region => region.essential) > 1
      expect read_file("out/key.txt") is none
      return
    }

    expect outcome == CommandResult {}
    (labels, textures) = (read_grid("regions.txt"), read_grid("textures.txt"))
    key_text = read_file("out/key.txt") else panic("no key")
    losses_text = read_file("out/losses.txt") else panic("no losses")
    (removed_text, reduced_text) = losses_text.cut_text("Details removed")
    removed = cells_described(removed_text)
    reduced = cells_described(reduced_text else panic("no second section"))

    region_grid = read_file("out/regions.txt") else panic("no grid")
    readback = Readback(drawn, embosser.parse(limits), region_grid)
    readback.check_losses(losses_text)
    readback.check_key(key_text, read_file("out/textures.txt") else panic("no textures"))

    area = drawn.drawing.area()
    for cell in area.cells() {
      (label, texture) = (labels[cell.y][cell.x], textures[cell.y][cell.x])
      expect (label == ".") == (texture == ".")
      if label == "." { continue }
      expect key_text.contains(". {label}\n   Texture {texture},")
      expect cell.around(width - 1).cells().any(corner => {
        square = corner.square(width)
        square.has(cell) and square.cells().all(at => area.has(at) and labels[at.y][at.x] == label)
      })

      for at in drawn.drawing.near(cell, gap) {
        if labels[at.y][at.x] == label or labels[at.y][at.x] == "." { continue }
        expect (texture == "3") != (textures[at.y][at.x] == "3")  // Only r is unlike the others.
      }
    }

    for region in drawn.regions {
      label = region.label
      is_raised = labels.any(row => row.has(label))
      expect key_text.contains(". {label}\n") == is_raised and removed.has(label) != is_raised
      expect is_raised or not region.essential
      lost = area.cells()
        .filter(at => drawn.region_at(at).label == label and labels[at.y][at.x] != label)
      expect (removed.get(label) else reduced.get(label) else 0) == lost.size
      if region.essential { expect lost.all(at => "RY.".contains(labels[at.y][at.x])) }
    }
  })
}
