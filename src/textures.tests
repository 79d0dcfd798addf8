import colors
import random
import ./embosser { EmbosserFile }
import ./picture { Importance, Name, Region }
import ./sketches { painting, plain_embosser, random_sketch, sketch, with_smooth }

fn assigned(rows: Str, embosser: Embosser, important: Str = "") -> List<TextureId> {
  textures_of(sketch(rows, important), embosser)
}

// For a picture with no smooth region.
fn textures_of(picture: Picture, embosser: Embosser) -> List<TextureId> {
  assign(picture, embosser, picture.drawing.map(id => some(id)))
    .map(texture => texture else panic("each region has a texture"))
}

test "each region has a texture of its own while there are enough" {
  expect assigned("bgry", plain_embosser(1, textures: 4)).sorted() == [0, 1, 2, 3]
}

test "a smooth region leaves every texture for the others, even if it matters most" {
  picture = with_smooth(sketch("bgry", important: "g"), "g")
  expect assign(picture, plain_embosser(1, textures: 3), picture.drawing.map(id => some(id)))
    == [some(0), none, some(1), some(2)]
}

test "when they run out, close colors share" {
  [blue, yellow, red, navy] =
    assigned("bbyyrrn", plain_embosser(1, textures: 3)) else panic("four regions")
  expect navy == blue and blue != yellow and blue != red and yellow != red
}

test "close colors don't share if they'd need a gap" {
  [blue, navy, red] = assigned("bnr", plain_embosser(1, textures: 2)) else panic("three regions")
  expect blue != navy and blue == red
}

test "neighbors move to let close colors share" {
  [blue, yellow, red, navy] = assigned(
    "byrn",
    plain_embosser(1, textures: 3),
    important: each("", "bn", "yr"),
  ) else panic("four regions")
  expect navy == blue and Set.of([blue, yellow, red]).size == 3
}

test "hundreds of spots share by their colors, though the blue ones all matter most" {
  shades = ["#0000f0", "#f00000", "#00f000", "#0000ff", "#ff0000", "#00ff00"]
  spots = List.filled_by(300, id => Region {
    label: "s{id}",
    color: colors.parse(shades[id % 6]) else panic("it's a CSS color"),
    importance: 3 - id % 3,
  })

  picture = Picture.new(spots + sketch("w").regions, [spots.map(spot => spot.label).join(" w ")])
  textures = textures_of(picture, plain_embosser(1, textures: 4))
  expect every id in 0..300 { textures[id] == textures[id % 3] }
  expect Set.of(textures).size == 4
}

test "neighbors avoid textures that are confused" {
  embosser = Embosser.new(EmbosserFile {
    min_width: 1,
    textures: ["dots", "fine dots", "lines"],
    confused: [["dots", "fine dots"]],
  })

  expect assigned("bg", embosser).has(2)
}

test "a clash that can't be avoided isn't put between essential regions" {
  [red, green, _] = assigned("RG bb", plain_embosser(1, textures: 2)) else panic("three regions")
  expect red != green
}

fn has_clash(picture: Picture, embosser: Embosser, textures: [TextureId]) -> Bool {
  drawing = picture.drawing
  drawing.cells().any(a => drawing.near(a, 1).any(b => {
    drawing.at(a) != drawing.at(b)
      and embosser.feel_alike(textures[drawing.at(a)], textures[drawing.at(b)])
  }))
}

test "a small picture has no clash if any choice of textures avoids one" (seed: u32) {
  var rng = random.new(seed)
  letters = ["a", "b", "C", "d", "E", "f"]
  rows =
    List.filled_by(rng.between(1, 2), _ => List.filled_by(5, _ => letters[rng.below(6)]).join(""))
  picture = sketch(rows.join(" "))
  embosser = Embosser.new(EmbosserFile {
    min_width: 1,
    textures: ["p", "q", "r", "s"],
    confused: if rng.chance(0.5) { [["p", "q"], ["q", "r"]] } else { [] },
  })

  count = picture.regions.size
  choices =
    List.filled_by(4.pow(count), n => List.filled_by(count, id => TextureId(n / 4.pow(id) % 4)))
  can_avoid = choices.any(choice => not has_clash(picture, embosser, choice))
  textures = textures_of(picture, embosser)
  expect has_clash(picture, embosser, textures) == not can_avoid
}

test "a region moves to an unused texture that the one it shares with can't use" {
  embosser = Embosser.new(EmbosserFile {
    min_width: 1,
    textures: ["lines", "dots", "grid", "fine dots"],
    confused: [["dots", "fine dots"]],
  })

  expect assigned("bgyR", embosser).sorted() == [0, 1, 2, 3]
}

test "no region shares a texture while an unused one would suit it" (seed: u32) {
  picture = random_sketch(seed, "bnglR")
  var rng = random.new(seed)
  names = List.filled_by(rng.between(3, 6), id => Name("t{id}"))
  confused = List.filled_by(rng.below(names.size), _ => rng.sample(names, 2))
  embosser = Embosser.new(EmbosserFile { min_width: 1, textures: names, confused })

  drawing = picture.drawing
  textures = textures_of(picture, embosser)
  for id, texture in textures {
    if textures.count(other => other == texture) == 1 { continue }
    for unused in 0..names.size {
      expect textures.has(unused) or drawing.cells().any(a => drawing.near(a, 1).any(b => {
        drawing.at(a) == id
          and drawing.at(b) != id
          and embosser.feel_alike(unused, textures[drawing.at(b)])
      }))
    }
  }
}

// No other choice may let two regions share, unless it needs another gap, uses fewer textures, or
// parts two colors that are at least as close.
test "the closest colors share first, on any small picture" (seed: u32) {
  var rng = random.new(seed)
  letters = ['a', 'b', 'c', 'd', 'E', 'f'][..rng.between(4, 6)]
  shades = ["blue", "mediumblue", "navy", "red", "crimson", "white", "gold"]
  listed =
    letters.map(letter => (letter, shades[rng.below(shades.size)], Importance(rng.between(1, 9))))
  var row = letters + List.filled_by(rng.below(4), _ => letters[rng.below(letters.size)])
  rng.shuffle(edit row)
  picture = painting(listed, row.map(letter => "{letter}").join(""))
  count = rng.between(2, 4)
  names = List.filled_by(count, id => Name("t{id}"))
  confused = List.filled_by(rng.below(2), _ => rng.sample(names, 2))
  embosser = Embosser.new(EmbosserFile { min_width: 1, textures: names, confused })

  (chosen, palette, drawn) =
    (textures_of(picture, embosser), Palette(picture.regions), picture.drawing.values)
  for n in 0..count.pow(letters.size) {
    other = List.filled_by(letters.size, id => TextureId(n / count.pow(id) % count))
    needs_another_gap = any x in 1..drawn.size {
      embosser.feel_alike(other[drawn[x - 1]], other[drawn[x]])
        and not embosser.feel_alike(chosen[drawn[x - 1]], chosen[drawn[x]])
    }

    if needs_another_gap or Set.of(other).size < Set.of(chosen).size { continue }
    joined = closest_parted(palette, other, chosen) else continue
    expect closest_parted(palette, chosen, other) is some(parted) and parted <= joined
  }
}

// The least difference between two regions that share a texture in one choice, and not in the next.
fn closest_parted(palette: Palette, one: [TextureId], next: [TextureId]) -> Int? {
  var differences = List<Int>()
  for a in 0..one.size {
    for b in 0..a {
      if one[a] == one[b] and next[a] != next[b] { differences.push(palette.difference(a, b)) }
    }
  }

  differences.min()
}
