// What the embossing system can do, and the file that says so.
import json { Json }
import ./pattern { Surface }
import ./picture { BadInput, Name }
import ./sheet { Sheet, SheetFile }

// A length in cells. The upper limit is there only so that sums of lengths can't overflow.
pub type Length = Int where 1 <= it <= 1_000_000_000

// A position in an embosser's list of textures.
pub type TextureId = Size

pub type Pairs = Set<(TextureId, TextureId)>

pub type Embosser {
  pub readonly min_width: Length,
  pub readonly gap: Length,
  pub readonly textures: List<Name>,
  pub readonly confused: Pairs,
  pub readonly sheet: Sheet?,
}
  claim not @textures.is_empty()
  claim if @sheet is some(sheet) { sheet.patterns.size == @textures.size }
  // Textures with one surface are confused with each other, and with the same others.
  claim if @sheet is some(sheet) { goes_by_surface(@confused, sheet.surfaces) }

pub data EmbosserFile is Json {
  min_width: Length,
  gap: Length? = none,
  textures: List<Name>,
  confused: List<List<Name>> = [],
  sheet: SheetFile? = none,
}

pub fn parse(source: [u8]) -> Embosser {
  file = json.decode_strict<EmbosserFile>(source) catch e {
    // The error's own text leaves out the name of a texture, or of an unknown field.
    is_in_sheet = e.path.starts_with("sheet.")
    fail BadInput { message: if is_in_sheet { "\"{e.path}\": {e.reason}" } else { "{e}" } }
  }

  Embosser.new(file)
}

pub fn Embosser.new(file: EmbosserFile) -> Embosser {
  claim if succeeds {
    result.textures == file.textures
      and result.min_width == file.min_width
      and result.gap == (file.gap else file.min_width)
  }

  // Any two textures that the file puts in one group feel alike.
  claim if succeeds {
    every group in file.confused { are_paired(result.confused, file.textures, group) }
  }

  if file.textures.is_empty() { fail BadInput { message: "there are no textures" } }
  for id, name in file.textures {
    if file.textures[..id].has(name) {
      fail BadInput { message: "the texture \"{name}\" is listed twice" }
    }
  }

  var confused = Pairs()
  for done, group in file.confused {
    invariant every g in 0..done { are_paired(confused, file.textures, file.confused[g]) }

    if group.size < 2 {
      fail BadInput { message: "each group in \"confused\" needs at least two textures" }
    }

    var ids = List<TextureId>()
    for at, name in group {
      invariant every g in 0..done { are_paired(confused, file.textures, file.confused[g]) }
      invariant ids.size == at and every i in 0..at { file.textures.find(group[i]) == ids[i] }
      invariant every j in 0..at, i in 0..j { confused.has((ids[i], ids[j])) }

      id = file.textures.find(name) else fail BadInput {
        message: "\"confused\" has \"{name}\", which isn't one of the textures",
      }

      spec before = confused
      for count, earlier in ids {
        invariant every pair in before { confused.has(pair) }
        invariant every i in 0..count { confused.has((ids[i], id)) }

        confused.add((earlier, id))
      }

      ids.push(id)
    }
  }

  sheet = file.sheet.map(given => Sheet(given, file.textures, file.min_width))
  if sheet is some(given) { confused = with_twins(confused, given.surfaces) }
  Embosser {
    min_width: file.min_width,
    gap: file.gap else file.min_width,
    textures: file.textures,
    confused,
    sheet,
  }
}

// Textures with equal surfaces are *twins*. This pairs each with its twins, and lets it stand in
// for them in each listed pair.
fn with_twins(listed: Pairs, surfaces: [Surface]) -> Pairs {
  claim every pair in listed { result.has(pair) }
  claim goes_by_surface(result, surfaces)

  firsts = surfaces.map(surface => surfaces.find(surface) else panic("it's in the list"))
  prove every a in 0..surfaces.size, b in 0..surfaces.size {
    (firsts[a] == firsts[b]) == (surfaces[a] == surfaces[b])
  }

  var between_firsts = Pairs()
  for (a, b) in listed { between_firsts.add((firsts[a], firsts[b])) }
  prove every (a, b) in listed {
    a < firsts.size and b < firsts.size and between_firsts.has((firsts[a], firsts[b]))
  }

  var pairs = Pairs()
  for a in 0..surfaces.size {
    invariant every p in 0..surfaces.size, q in 0..surfaces.size {
      pairs.has((p, q))
        == (p < a and (firsts[p] == firsts[q] or between_firsts.has((firsts[p], firsts[q]))))
    }

    for b in 0..surfaces.size {
      invariant every p in 0..surfaces.size, q in 0..surfaces.size {
        pairs.has((p, q))
          == ((p < a or (p == a and q < b))
            and (firsts[p] == firsts[q] or between_firsts.has((firsts[p], firsts[q]))))
      }

      if firsts[a] == firsts[b] or between_firsts.has((firsts[a], firsts[b])) { pairs.add((a, b)) }
    }
  }

  pairs
}

spec fn goes_by_surface(pairs: Pairs, surfaces: [Surface]) -> Bool {
  every a in 0..surfaces.size, twin in 0..surfaces.size, b in 0..surfaces.size {
    if surfaces[a] == surfaces[twin] {
      pairs.has((a, twin))
        and pairs.has((a, b)) == pairs.has((twin, b))
        and pairs.has((b, a)) == pairs.has((b, twin))
    }
  }
}

// Whether every two names in the group are a pair, by their positions among the textures.
spec fn are_paired(pairs: Pairs, textures: [Name], group: [Name]) -> Bool {
  every j in 0..group.size, i in 0..j {
    textures.find(group[i]) is some(a) and textures.find(group[j]) is some(b) and pairs.has((a, b))
  }
}

// Whether a finger could miss the border between these two textures.
pub fn Embosser.feel_alike(self, a: TextureId, b: TextureId) -> Bool {
  a == b or @confused.has((a, b)) or @confused.has((b, a))
}

// It makes no difference which way round a pair was listed.
pub proof fn confusion_is_mutual(embosser: Embosser, a: TextureId, b: TextureId) {
  claim embosser.feel_alike(a, b) == embosser.feel_alike(b, a)
}
