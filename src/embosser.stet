// What the embossing system can do, and the file that says so.
import json { Json }
import ./picture { BadInput, Name }
import ./sheet { Sheet, SheetFile }

// A length in cells. The upper limit is there only so that sums of lengths can't overflow.
pub type Length = Int where 1 <= it <= 1_000_000_000

// A position in an embosser's list of textures.
pub type TextureId = Size

pub type Embosser {
  pub readonly min_width: Length,
  pub readonly gap: Length,
  pub readonly textures: List<Name>,
  pub readonly confused: Set<(TextureId, TextureId)>,
  pub readonly sheet: Sheet?,
}
  claim not @textures.is_empty()
  claim if @sheet is some(sheet) { sheet.patterns.size == @textures.size }

pub data EmbosserFile is Json {
  min_width: Length,
  gap: Length? = none,
  textures: List<Name>,
  confused: List<List<Name>> = [],
  sheet: SheetFile? = none,
}

pub fn parse(source: [u8]) -> Embosser {
  file = json.decode_strict<EmbosserFile>(source) catch e {
    // The error's own text leaves out the name of a texture, or of an unknown field.
    is_in_sheet = e.path.starts_with("sheet.")
    fail BadInput { message: if is_in_sheet { "\"{e.path}\": {e.reason}" } else { "{e}" } }
  }

  Embosser.new(file)
}

pub fn Embosser.new(file: EmbosserFile) -> Embosser {
  claim if succeeds {
    result.textures == file.textures
      and result.min_width == file.min_width
      and result.gap == (file.gap else file.min_width)
  }

  // Any two textures that the file puts in one group feel alike.
  claim if succeeds {
    every group in file.confused { are_paired(result.confused, file.textures, group) }
  }

  if file.textures.is_empty() { fail BadInput { message: "there are no textures" } }
  for id, name in file.textures {
    if file.textures[..id].has(name) {
      fail BadInput { message: "the texture \"{name}\" is listed twice" }
    }
  }

  var confused = Set<(TextureId, TextureId)>()
  for done, group in file.confused {
    invariant every g in 0..done { are_paired(confused, file.textures, file.confused[g]) }

    if group.size < 2 {
      fail BadInput { message: "each group in \"confused\" needs at least two textures" }
    }

    var ids = List<TextureId>()
    for at, name in group {
      invariant every g in 0..done { are_paired(confused, file.textures, file.confused[g]) }
      invariant ids.size == at and every i in 0..at { file.textures.find(group[i]) == ids[i] }
      invariant every j in 0..at, i in 0..j { confused.has((ids[i], ids[j])) }

      id = file.textures.find(name) else fail BadInput {
        message: "\"confused\" has \"{name}\", which isn't one of the textures",
      }

      spec before = confused
      for count, earlier in ids {
        invariant every pair in before { confused.has(pair) }
        invariant every i in 0..count { confused.has((ids[i], id)) }

        confused.add((earlier, id))
      }

      ids.push(id)
    }
  }

  sheet = file.sheet.map(given => Sheet(given, file.textures, file.min_width))
  Embosser {
    min_width: file.min_width,
    gap: file.gap else file.min_width,
    textures: file.textures,
    confused,
    sheet,
  }
}

// Whether every two names in the group are a pair, by their positions among the textures.
spec fn are_paired(pairs: Set<(TextureId, TextureId)>, textures: [Name], group: [Name]) -> Bool {
  every j in 0..group.size, i in 0..j {
    textures.find(group[i]) is some(a) and textures.find(group[j]) is some(b) and pairs.has((a, b))
  }
}

// Whether a finger could miss the border between these two textures.
pub fn Embosser.feel_alike(self, a: TextureId, b: TextureId) -> Bool {
  a == b or @confused.has((a, b)) or @confused.has((b, a))
}

// It makes no difference which way round a pair was listed.
pub proof fn confusion_is_mutual(embosser: Embosser, a: TextureId, b: TextureId) {
  claim embosser.feel_alike(a, b) == embosser.feel_alike(b, a)
}
