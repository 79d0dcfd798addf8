// A choice of textures, which each step of `textures.assign` improves in its own way.
import ./embosser { Embosser, TextureId }
import ./picture { RegionId }

pub type Choice {
  // Whether each two textures feel alike. Copies of a choice share it.
  alike: Frozen<List<List<Bool>>>,
  // The regions that need a texture, with those that matter most first.
  pub readonly regions: List<RegionId>,
  // A texture for each of the picture's regions, even one that needs none.
  pub readonly textures: List<TextureId>,
  // How many of `regions` have each texture.
  pub readonly users: List<Int>,
}
  claim every texture in @textures { texture < @users.size }

// Every region starts with the first texture.
pub fn Choice.new(embosser: Embosser, region_count: Size, take regions: List<RegionId>) -> Choice {
  count = embosser.textures.size
  alike = List.filled_by(count, a => List.filled_by(count, b => embosser.feel_alike(a, b)))
  users = List.filled_by(count, texture => if texture == 0 { regions.size } else { 0 })
  Choice { alike: Frozen.of(alike), regions, textures: List.filled(region_count, 0), users }
}

pub fn Choice.texture_count(self) -> Size { @users.size }

pub fn Choice.all_textures(self) -> List<TextureId> {
  List.filled_by(@texture_count(), id => TextureId(id))
}

// How many textures have a user.
pub fn Choice.in_use(self) -> Int { @users.count(count => count > 0) }

// Whether a region with this texture would feel like the other region.
pub fn Choice.feels_like(self, texture: TextureId, other: RegionId) -> Bool {
  @alike[texture][@textures[other]]
}

// The region has to be one of `regions`.
pub fn Choice.give(edit self, region: RegionId, texture: TextureId) {
  require texture < @users.size

  @users[@textures[region]] -= 1
  @users[texture] += 1
  @textures[region] = texture
}

// Takes one of `regions` out, so that it's no longer counted as a user.
pub fn Choice.leave_out(edit self, region: RegionId) {
  @regions.retain(other => other != region)
  @users[@textures[region]] -= 1
}
