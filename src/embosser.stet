// What the embossing system can do, and the file that says so.
import json { Json }
import ./picture { BadInput, Name }

// A length in cells. The upper limit is there only so that sums of lengths can't overflow.
pub type Length = Int where 1 <= it <= 1_000_000_000

// A position in an embosser's list of textures.
pub type TextureId = Size

pub type Embosser {
  pub readonly min_width: Length,
  pub readonly gap: Length,
  pub readonly textures: List<Name>,
  pub readonly confused: Set<(TextureId, TextureId)>,
}
  claim not @textures.is_empty()

pub data EmbosserFile is Json {
  min_width: Length,
  gap: Length? = none,
  textures: List<Name>,
  confused: List<List<Name>> = [],
}

pub fn parse(source: [u8]) -> Embosser {
  file = json.decode_strict<EmbosserFile>(source) catch e { fail BadInput { message: "{e}" } }
  Embosser.new(file)
}

pub fn Embosser.new(file: EmbosserFile) -> Embosser {
  if file.textures.is_empty() { fail BadInput { message: "there are no textures" } }
  for id, name in file.textures {
    if file.textures[..id].has(name) {
      fail BadInput { message: "the texture \"{name}\" is listed twice" }
    }
  }

  var confused = Set<(TextureId, TextureId)>()
  for group in file.confused {
    if group.size < 2 {
      fail BadInput { message: "each group in \"confused\" needs at least two textures" }
    }

    var ids = List<TextureId>()
    for name in group {
      id = file.textures.find(name) else fail BadInput {
        message: "\"confused\" has \"{name}\", which isn't one of the textures",
      }

      for earlier in ids { confused.add((earlier, id)) }
      ids.push(id)
    }
  }

  Embosser {
    min_width: file.min_width,
    gap: file.gap else file.min_width,
    textures: file.textures,
    confused,
  }
}

// Whether a finger could miss the border between these two textures.
pub fn Embosser.feel_alike(self, a: TextureId, b: TextureId) -> Bool {
  a == b or @confused.has((a, b)) or @confused.has((b, a))
}

// It makes no difference which way round a pair was listed.
pub proof fn confusion_is_mutual(embosser: Embosser, a: TextureId, b: TextureId) {
  claim embosser.feel_alike(a, b) == embosser.feel_alike(b, a)
}
