// Gives a texture to each region that isn't smooth.
import ./choice { Choice }
import ./clashes { Borders }
import ./color { Palette }
import ./embosser { Embosser, TextureId }
import ./layout { Layout, cell_counts }
import ./picture { Picture, RegionId }
import ./sharing

// Returns each region's texture. The same input always gives the same answer.
//
// There are three aims, and they're taken from the most important to the least. No step gives up
// what an earlier one gained.
pub fn assign(picture: Picture, embosser: Embosser, layout: Layout) -> List<TextureId?> {
  claim result.size == picture.regions.size
  claim every id, texture in result { (texture is none) == picture.regions[id].smooth }
  claim every texture in result {
    if texture is some(id) { id < embosser.textures.size }
  }

  sizes = cell_counts(layout, picture.regions.size)
  (borders, palette) = (Borders(picture, embosser, layout, sizes), Palette(picture.regions))
  ranked = List
    .filled_by(sizes.size, id => RegionId(id))
    .filter(id => sizes[id] > 0 and not picture.regions[id].smooth)
    .sorted_by(id => picture.rank(id))
  var choice = Choice(embosser, sizes.size, ranked)

  // First, gaps should do as little harm as they can, since they take cells from the picture.
  clashes.lessen_harm(edit choice, borders, palette)

  // Second, as many textures as possible should be in use, so that few regions have to share.
  while take_an_unused_texture(edit choice, borders) {}

  // Third, those that do share should be the closest in color. This step decides who they are. Its
  // moves can leave a region free to take a texture that none could before, and then it runs again.
  loop {
    sharing.share_closest(edit choice, borders, palette)
    if not take_an_unused_texture(edit choice, borders) { break }
  }

  List.filled_by(sizes.size, id => {
    if picture.regions[id].smooth { none } else { some(choice.textures[id]) }
  })
}

// Moves a region that shares its texture to an unused one that needs no gap, if there is such a
// move.
fn take_an_unused_texture(edit choice: Choice, borders: Borders) -> Bool {
  for unused in 0..choice.texture_count() {
    if choice.users[unused] > 0 { continue }
    region = choice.regions.first_where(id => {
      choice.users[choice.textures[id]] > 1 and borders.harm(choice, id, unused) == 0
    }) else continue

    choice.give(region, unused)
    return true
  }

  false
}
