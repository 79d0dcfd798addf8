// Gives a texture to each region that isn't smooth. Two neighbors *clash* if theirs feel alike, and
// then need a gap.
import random
import ./color { Palette }
import ./embosser { Embosser, TextureId }
import ./layout { Layout, cell_counts }
import ./neighbors
import ./picture { Picture, RegionId }
import ./sharing

// `harm` says how much a gap toward this neighbor would spoil the picture.
data Neighbor { region: RegionId, harm: Int }

type Search { neighbors: List<List<Neighbor>>, alike: List<List<Bool>>, chosen: List<TextureId> }
  claim every texture in @chosen { texture < @alike.size }

const cooling_stages = 40

// Returns each region's texture, with no clash if the search finds such a choice, and otherwise
// with the least harmful clashes that it found. The same input always gives the same answer.
pub fn assign(picture: Picture, embosser: Embosser, layout: Layout) -> List<TextureId?> {
  claim result.size == picture.regions.size
  claim every id, texture in result { (texture is none) == picture.regions[id].smooth }
  claim every texture in result {
    if texture is some(id) { id < embosser.textures.size }
  }

  count = embosser.textures.size
  sizes = cell_counts(layout, picture.regions.size)
  var search = Search {
    neighbors: weigh_borders(picture, embosser, layout, sizes),
    alike: List.filled_by(count, a => List.filled_by(count, b => embosser.feel_alike(a, b))),
    chosen: List.filled(picture.regions.size, 0),
  }

  var present = List
    .filled_by(sizes.size, id => RegionId(id))
    .filter(id => sizes[id] > 0 and not picture.regions[id].smooth)
  present.sort_by(id => picture.rank(id))

  palette = Palette(picture.regions)
  search.improve_each(present, palette)
  search.anneal(present)
  search.improve_each(present, palette)
  while search.take_an_unused_texture(present) {}

  // Moving regions can leave one of them free to take a texture that none could before.
  search.share_closest(present, palette)
  while search.take_an_unused_texture(present) { search.share_closest(present, palette) }
  List.filled_by(sizes.size, id => if picture.regions[id].smooth {
    none
  } else {
    some(search.chosen[id])
  })
}

// A gap does more harm the longer it is, and the larger a share it takes of the region that gives
// way. One between essential regions is worst, since it can get the picture refused.
fn weigh_borders(
  picture: Picture,
  embosser: Embosser,
  layout: Layout,
  sizes: [Int],
) -> List<List<Neighbor>> {
  var weighed = List.filled(sizes.size, List<Neighbor>())
  for region, borders in neighbors.borders(layout, sizes.size, embosser.gap, embosser.min_width) {
    for other, length in borders {
      if picture.regions[region].smooth or picture.regions[other].smooth { continue }
      if not picture.gives_way(region, other) { continue }
      factor = if picture.regions[region].essential { 100 } else { 1 }
      harm = factor * (length + 1000 * length / sizes[region])
      weighed[region].push(Neighbor { region: other, harm })
      weighed[other].push(Neighbor { region, harm })
    }
  }

  weighed
}

// The harm of the clashes that the region would have with this texture.
fn Search.harm(self, region: RegionId, texture: TextureId) -> Int {
  @neighbors[region].sum(other => if @alike[texture][@chosen[other.region]] {
    other.harm
  } else {
    0
  })
}

// Gives each region in turn its least harmful texture. Among equals, it takes one that's still
// unused, or else shares with the closest color.
fn Search.improve_each(edit self, regions: [RegionId], palette: Palette) {
  var first_users = List<RegionId?>.filled(@alike.size, none)
  textures = List.filled_by(@alike.size, id => TextureId(id))
  for region in regions {
    best = textures.min_by(texture => {
      sharing = first_users[texture].map(user => palette.difference(region, user))
      (@harm(region, texture), sharing else -1)
    }) else panic("an embosser has a texture")

    @chosen[region] = best
    if first_users[best] is none { first_users[best] = region }
  }
}

// Moves a region that shares its texture to an unused one that needs no gap, if there is such a
// move.
fn Search.take_an_unused_texture(edit self, regions: [RegionId]) -> Bool {
  var users = List.filled(@alike.size, 0)
  for region in regions { users[@chosen[region]] += 1 }
  for unused in 0..@alike.size {
    if users[unused] > 0 { continue }
    region =
      regions.first_where(id => users[@chosen[id]] > 1 and @harm(id, unused) == 0) else continue
    @chosen[region] = unused
    return true
  }

  false
}

// Lets the closest colors share, with no clash between neighbors that don't have one already.
fn Search.share_closest(edit self, regions: [RegionId], palette: Palette) {
  apart = List.filled_by(@neighbors.size, region => {
    Set.of(
      @neighbors[region]
        .map(other => other.region)
        .filter(other => not @alike[@chosen[region]][@chosen[other]])
    )
  })

  @chosen = sharing.share_closest(regions, palette, @alike, apart, @chosen)
}

// Simulated annealing, for the clashes that no change to a single region removes.
fn Search.anneal(edit self, regions: [RegionId]) {
  var harm = regions.sum(region => @harm(region, @chosen[region])) / 2
  var least_harm = harm, best = copy @chosen, rng = random.new(1)
  hottest = F64(@neighbors.flat_map(row => row.map(other => other.harm)).max() else return)
  steps = 1000 + 10 * regions.size * @alike.size
  for stage in 0..=cooling_stages {
    temperature = hottest.pow(1.0 - F64(stage) / F64(cooling_stages))
    for _ in 0..steps {
      if harm == 0 { return }
      (region, texture) = (regions[rng.below(regions.size)], rng.below(@alike.size))
      change = @harm(region, texture) - @harm(region, @chosen[region])
      if change <= 0 or rng.float() < (F64(-change) / temperature).exp() {
        @chosen[region] = texture
        harm += change
      }
    }

    if harm < least_harm {
      least_harm = harm
      best = copy @chosen
    }
  }

  @chosen = best
}
