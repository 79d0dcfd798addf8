// Divides a picture into square tiles.
//
// With a wide fingertip, a fresh search from each cell would take minutes, though neighboring cells
// ask nearly the same question. So four modules work out their answers for a whole tile at once,
// and remember them. They're separate because each answer goes stale at a different time.
// - holding_costs.stet has what each cell costs an essential region, until that region's turn ends.
// - crowding.stet has where that region has room for a square, for the row of tiles that it's in.
// - outlines.stet has where each essential region was drawn, which never changes.
// - dead_ends.stet has where a region has no room for a square, for as long as room only shrinks.
import ./grid { Area, Cell, Cells }

// Both count from 0 at the top left.
pub data Tile { column: Int, row: Int }

// The picture's top left cell is at (0, 0). Tiles at its right and bottom edges may be cut short.
pub type Tiling { picture: Area, side: Int, across: Int }

pub fn Tiling.new(picture: Area, side: Int) -> Tiling {
  Tiling { picture, side, across: picture.width().ceil_div(side) }
}

pub fn Tiling.count(self) -> Int { @across * @picture.height().ceil_div(@side) }

// The tile's position in reading order.
pub fn Tiling.position(self, tile: Tile) -> Int { tile.row * @across + tile.column }

pub fn Tiling.tile_of(self, cell: Cell) -> Tile {
  Tile { column: cell.x / @side, row: cell.y / @side }
}

// The cells of the picture that are in the tile, or at most `margin` steps from it.
pub fn Tiling.area_of(self, tile: Tile, margin: Int = 0) -> Area {
  Cell { x: tile.column * @side, y: tile.row * @side }.square(@side).grown(margin).overlap(@picture)
}

// The tiles that have a cell of the area, which has to overlap the picture, in reading order.
pub fn Tiling.over(self, area: Area) -> Tiles {
  Area { left, top, right, bottom } = area.overlap(@picture)
  places = Area {
    left: left / @side,
    top: top / @side,
    right: right.ceil_div(@side),
    bottom: bottom.ceil_div(@side),
  }

  Tiles { places: places.cells() }
}

pub type Tiles { places: Cells }

pub Tiles is Iterator {
  fn next(edit self) -> Tile? {
    @places.next().map(place => Tile { column: place.x, row: place.y })
  }
}
