import random
import ./embosser { Embosser, EmbosserFile }
import ./picture { Name }
import ./relief
import ./sheet { SheetFile }
import ./sketches { random_pattern, random_sheet, random_sketch }

fn problem(rows: [Text]) -> Text {
  _ = Pattern("studs", rows, 3) catch e { return e.message.trim_prefix(`the pattern for "studs" `) }
  "none"
}

test "a pattern repeats across and down" {
  pattern = Pattern("steps", ["#..", ".#."], 3)
  shown = Grid.new(7, 3, List.filled_by(21, at => pattern.is_raised(at % 7, at / 7)))
  expect shown.to_text(is_raised => if is_raised { "#" } else { "." }).replace(" ", "")
    == "#..#..#\n.#..#..\n#..#..#\n"
}

test "a mistake in a pattern names its texture" {
  expect problem([]) == "has no rows"
  expect problem([""]) == "has no raised dot"
  expect problem(["..", ".."]) == "has no raised dot"
  expect problem(["#.", "."]) == "has rows of different lengths"
  expect problem(["", "#"]) == "has rows of different lengths"
  expect problem(["#.", each("# ", "#o", "#é")]) == `may have only "#" and "."`
}

test "a pattern may be as large as a fingertip, and no larger" {
  expect problem(["#..", "...", "..."]) == "none"
  expect problem(["#..."]) == "is 4 by 1 dots, but a fingertip is only 3 across"
  expect problem(["#", ".", "#", "."]) == "is 1 by 4 dots, but a fingertip is only 3 across"
}

fn surface_of(rows: Str) -> Surface {
  Pattern("t", rows.words().map(row => Text(row)), 9).surface()
}

test "a surface is the same however it's shifted or repeated, but not if it's turned" {
  expect surface_of("# .") == surface_of(".. ## .. ##")
  expect surface_of("#. .#") == surface_of(".#.# #.#.")
  expect surface_of("#") == surface_of("### ###")
  expect surface_of("# .") != surface_of("#.")
  expect surface_of("# .") != surface_of("# . .")
  expect surface_of("#.. .#. ..#") != surface_of("..# .#. #..")
  expect surface_of("#.#") != surface_of("#.")
}

// Tries every shift, over an area in which both patterns have come round.
fn are_one_surface(a: Pattern, b: Pattern) -> Bool {
  (width, height) = (a.dots.width * b.dots.width, a.dots.height * b.dots.height)
  any down in 0..b.dots.height, across in 0..b.dots.width {
    every y in 0..height, x in 0..width { a.is_raised(x, y) == b.is_raised(x + across, y + down) }
  }
}

test "every two small patterns have one surface exactly if a shift makes them match" {
  var patterns = List<Pattern>()
  for (width, height) in [(1, 1), (2, 1), (1, 3), (2, 2), (3, 2), (2, 3), (1, 6), (4, 1)] {
    for bits in 1..1 << (width * height) {
      dots = List.filled_by(width * height, at => (bits >> at) % 2 == 1)
      patterns.push(Pattern { dots: Grid.new(width, height, dots) })
    }
  }

  surfaces = patterns.map(pattern => pattern.surface())
  for a in 0..patterns.size {
    for b in 0..a {
      expect (surfaces[a] == surfaces[b]) == are_one_surface(patterns[a], patterns[b])
    }
  }
}

test "a shifted and repeated copy has the same surface, until a dot changes" (seed: u32) {
  var rng = random.new(seed)
  for _ in 0..20 {
    pattern = Pattern("t", random_pattern(edit rng, 8), 8)
    width = pattern.dots.width * rng.between(1, 3)
    height = pattern.dots.height * rng.between(1, 3)
    (across, down) = (rng.below(8), rng.below(8))
    var dots = List.filled_by(width * height, at => {
      pattern.is_raised(at % width + across, at / width + down)
    })

    expect Pattern { dots: Grid.new(width, height, dots) }.surface() == pattern.surface()

    dots.swap(rng.below(dots.size), rng.below(dots.size))
    moved = Pattern { dots: Grid.new(width, height, dots) }
    expect (moved.surface() == pattern.surface()) == are_one_surface(moved, pattern)
  }
}

test "a sheet changes a conversion only by listing its twins as confused" (seed: u32) {
  var rng = random.new(seed)
  textures = List.filled_by(5, id => Name("t{id}"))
  rows = textures.map(_ => random_pattern(edit rng, 2))
  patterns = rows.map(each_rows => Pattern("t", each_rows, 2))
  twins_of = patterns.map(pattern => {
    List
      .filled_by(5, id => id)
      .filter(id => are_one_surface(pattern, patterns[id]))
      .map(id => textures[id])
  })

  (a, b) = (rng.below(2), rng.between(2, 4))
  file = EmbosserFile { min_width: 2, gap: 1, textures, confused: [[textures[a], textures[b]]] }
  sheet = SheetFile {
    ..random_sheet(seed, 0, 2),
    patterns: Map.of_pairs(List.filled_by(5, id => (Text(textures[id]), rows[id]))),
  }

  groups = twins_of.filter(twins => twins.size > 1) + [twins_of[a] + twins_of[b]]
  picture = random_sketch(seed, "bnglyR")
  on_sheet = relief.convert(picture, Embosser(EmbosserFile { ..file, sheet }))
  listed = relief.convert(picture, Embosser(EmbosserFile { ..file, confused: groups }))
  expect (on_sheet.layout, on_sheet.textures) == (listed.layout, listed.textures)
}
