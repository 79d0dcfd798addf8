import ./embosser { Embosser }
import ./job { Job }
import ./drafting { lay_out }
import ./sketches { random_embosser, random_sketch }

// A generated layout with nothing thin, and with gaps between all of its regions or none.
fn random_layout(seed: u32, embosser: Embosser) -> Layout {
  picture = random_sketch(seed, "bnglR")
  textures = each(none, some(List<Size?>.filled(picture.regions.size, 0)))
  lay_out(Job { picture, embosser, textures })
}

test "cells that are a minimum width apart show every region in an area" (seed: u32) {
  embosser = random_embosser(seed)
  (layout, distance) = (random_layout(seed, embosser), Int(seed % 7))
  for cell in layout.cells() {
    expect Set.of(regions_in(layout, cell.around(distance), embosser.min_width))
      == Set.of(layout.near(cell, distance).filter_map(near => layout.at(near)))
  }
}

test "each region is visited with just the cells that are near it" (seed: u32) {
  (layout, distance) = (random_layout(seed, random_embosser(seed)), Int(seed % 7))
  var visited = Set<(RegionId, Cell)>()
  for_each_near(layout, distance, (region, cell) => { _ = visited.add((region, cell)) })
  expect visited == Set.of(layout.cells().list().flat_map(cell => {
    layout.near(cell, distance).filter_map(near => layout.at(near)).map(region => (region, cell))
  }))
}
