// Keeps neighbors from feeling alike. Two of them *clash* if their textures do, and then need a
// gap.
import random
import ./choice { Choice }
import ./color { Palette }
import ./embosser { Embosser, TextureId }
import ./layout { Layout }
import ./neighbors
import ./picture { Picture, RegionId }

// `harm` says how much a gap toward this neighbor would spoil the picture.
data Neighbor { region: RegionId, harm: Int }

// For each region, the neighbors that it could clash with.
pub type Borders { neighbors: List<List<Neighbor>> }

const cooling_stages = 40

// A gap does more harm the longer it is, and the larger a share it takes of the region that gives
// way. One between essential regions is worst, since it can get the picture refused. `sizes` says
// how many cells each region has in the layout.
pub fn Borders.new(picture: Picture, embosser: Embosser, layout: Layout, sizes: [Int]) -> Borders {
  var weighed = List.filled(sizes.size, List<Neighbor>())
  for region, lengths in neighbors.borders(layout, sizes.size, embosser.gap, embosser.min_width) {
    for other, length in lengths {
      if picture.regions[region].smooth or picture.regions[other].smooth { continue }
      if not picture.gives_way(region, other) { continue }
      factor = if picture.regions[region].essential { 100 } else { 1 }
      harm = factor * (length + 1000 * length / sizes[region])
      weighed[region].push(Neighbor { region: other, harm })
      weighed[other].push(Neighbor { region, harm })
    }
  }

  Borders { neighbors: weighed }
}

// The harm of the clashes that the region would have with this texture.
pub fn Borders.harm(self, choice: Choice, region: RegionId, texture: TextureId) -> Int {
  @neighbors[region].sum(other => {
    if choice.feels_like(texture, other.region) { other.harm } else { 0 }
  })
}

// For each region, the neighbors that it doesn't clash with.
pub fn Borders.without_clash(self, choice: Choice) -> List<Set<RegionId>> {
  List.filled_by(@neighbors.size, region => {
    Set.of(
      @neighbors[region]
        .map(other => other.region)
        .filter(other => not choice.feels_like(choice.textures[region], other))
    )
  })
}

// Leaves no clash if it finds such a choice, and otherwise the least harmful ones that it found.
pub fn lessen_harm(edit choice: Choice, borders: Borders, palette: Palette) {
  pick_least_harmful(edit choice, borders, palette)
  anneal(edit choice, borders)

  // Annealing moves regions at random, so this settles them again. It can't add to the harm.
  pick_least_harmful(edit choice, borders, palette)
}

// Gives each region in turn its least harmful texture. Color only breaks ties: it takes a texture
// that's still unused, or else the one whose first user is closest. That's a first guess at who
// shares, which sharing.stet overrules unless the picture is beyond its limits.
fn pick_least_harmful(edit choice: Choice, borders: Borders, palette: Palette) {
  textures = choice.all_textures()
  var first_users = List<RegionId?>.filled(textures.size, none)
  for region in copy choice.regions {
    best = textures.min_by(texture => {
      difference = first_users[texture].map(user => palette.difference(region, user))
      (borders.harm(choice, region, texture), difference else -1)
    }) else panic("an embosser has a texture")

    choice.give(region, best)
    if first_users[best] is none { first_users[best] = region }
  }
}

// Simulated annealing, for the clashes that no change to a single region removes.
fn anneal(edit choice: Choice, borders: Borders) {
  (regions, count) = (copy choice.regions, choice.texture_count())
  var harm = regions.sum(region => borders.harm(choice, region, choice.textures[region])) / 2
  var least_harm = harm, best = copy choice, rng = random.new(1)
  hottest = F64(borders.neighbors.flat_map(row => row.map(other => other.harm)).max() else return)
  steps = 1000 + 10 * regions.size * count
  for stage in 0..=cooling_stages {
    temperature = hottest.pow(1.0 - F64(stage) / F64(cooling_stages))
    for _ in 0..steps {
      if harm == 0 { return }
      (region, texture) = (regions[rng.below(regions.size)], rng.below(count))
      change = borders.harm(choice, region, texture)
        - borders.harm(choice, region, choice.textures[region])
      if change <= 0 or rng.float() < (F64(-change) / temperature).exp() {
        choice.give(region, texture)
        harm += change
      }
    }

    if harm < least_harm {
      least_harm = harm
      best = copy choice
    }
  }

  choice = best
}
