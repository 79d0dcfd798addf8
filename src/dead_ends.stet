// Searches for squares, and remembers where a region has no room for one.
//
// Most cells along a gap or in a narrow hole have none, and a search from each would take minutes.
// So one that fails looks at its whole tile. That's good for as long as room only shrinks.
import ./embosser { Length }
import ./grid { Area, Cell }
import ./picture { RegionId }
import ./squares { Costs }
import ./tiles { Tile, Tiling }

pub type DeadEnds {
  picture: Area,
  width: Length,
  tiling: Tiling,
  // For a region and a tile, whether a square could cover each cell, in reading order.
  has_room: Map<(RegionId, Tile), List<Bool>>,
}

pub fn DeadEnds.new(picture: Area, width: Length) -> DeadEnds {
  DeadEnds { picture, width, tiling: Tiling(picture, width), has_room: Map() }
}

// The cheapest square on `target`. `costs` gives the region's costs in a window.
pub fn DeadEnds.search(
  edit self,
  region: RegionId,
  target: Cell,
  costs: fn(Area) -> Costs,
) -> Area? {
  tile = @tiling.tile_of(target)
  cells = @tiling.area_of(tile)
  position = (target.y - cells.top) * cells.width() + target.x - cells.left
  if @has_room.get((region, tile)) is some(known) and not known[position] { return none }

  window = target.around(@width - 1).overlap(@picture)
  square = costs(window).cheapest(window, @width, target)
  if square is none {
    @has_room[(region, tile)] =
      costs(@tiling.area_of(tile, margin: @width - 1)).can_cover(cells, @width)
  }

  square
}
