// Searches for squares, and remembers where a region has no room for one.
//
// Most cells along a gap or in a narrow hole have none, and a search from each would take minutes.
// So one that fails looks at its whole tile. That's good for as long as room only shrinks.
import ./embosser { Length }
import ./grid { Area, Cell }
import ./picture { RegionId }
import ./squares { Costs }

pub type DeadEnds {
  picture: Area,
  width: Length,
  // For a region and a tile, whether a square could cover each cell, in reading order.
  has_room: Map<(RegionId, Cell), List<Bool>>,
}

pub fn DeadEnds.new(picture: Area, width: Length) -> DeadEnds {
  DeadEnds { picture, width, has_room: Map() }
}

// The cheapest square on `target`. `costs` gives the region's costs in a window.
pub fn DeadEnds.search(
  edit self,
  region: RegionId,
  target: Cell,
  costs: fn(Area) -> Costs,
) -> Area? {
  corner = target.tile(@width)
  tile = corner.square(@width).overlap(@picture)
  position = (target.y - tile.top) * tile.width() + target.x - tile.left
  if @has_room.get((region, corner)) is some(known) and not known[position] { return none }

  window = target.around(@width - 1).overlap(@picture)
  square = costs(window).cheapest(window, @width, target)
  if square is none {
    @has_room[(region, corner)] =
      costs(tile.grown(@width - 1).overlap(@picture)).can_cover(tile, @width)
  }

  square
}
