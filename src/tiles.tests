import random

test "each cell is in one tile, and an area is under just the tiles of its cells" (seed: u32) {
  var rng = random.new(seed)
  picture = Area { left: 0, top: 0, right: rng.between(1, 12), bottom: rng.between(1, 12) }
  tiling = Tiling(picture, rng.between(1, 5))
  tiles = Set.of(picture.cells().map(cell => tiling.tile_of(cell))).keys()
  expect tiles.map(tile => tiling.position(tile)) == List.filled_by(tiling.count(), at => at)
  for tile in tiles {
    expect tiling.area_of(tile).cells().list()
      == picture.cells().filter(cell => tiling.tile_of(cell) == tile)
    expect tiling.area_of(tile, margin: 2) == tiling.area_of(tile).grown(2).overlap(picture)
  }

  area = Cell { x: rng.below(picture.right), y: rng.below(picture.bottom) }.around(rng.below(6))
  expect tiling.over(area).list()
    == tiles.filter(tile => tiling.area_of(tile).cells().any(cell => area.has(cell)))
}
