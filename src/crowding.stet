// Where an essential region still has room, beside the ones that went before it.
//
// A whole band of its cells can be crowded out, and a search from each one would take minutes. So
// this looks at a tile of cells at once. It's good for as long as no other region takes a cell.
import ./grid { Area, Cell }
import ./job { Job }
import ./picture { RegionId }
import ./squares { Tally }
import ./tiles { Tile, Tiling }
import ./widen { Held }

pub type Crowding {
  job: read Job,
  region: RegionId,
  // How far a region may move.
  reach: Int,
  tiling: Tiling,
  // For each tile, counts the top left corners of the squares that fit within reach of it.
  corners: Map<Tile, Tally>,
  // The held cell that was found last, which often does for the next cells too.
  last_found: Cell,
}

pub fn Crowding.new(job: Job, region: RegionId) -> Crowding {
  reach = job.embosser.min_width + job.embosser.gap
  tiling = Tiling(job.picture.drawing.area(), reach)
  Crowding { job, region, reach, tiling, corners: Map(), last_found: Cell { x: 0, y: 0 } }
}

// Whether the cell's tile has been looked at, so that `distance_to_room` is quick.
pub fn Crowding.knows_of(self, cell: Cell) -> Bool { @corners.has(@tiling.tile_of(cell)) }

// How far from the cell to look for a square: on it, a minimum width away, or a gap beyond that.
pub fn Crowding.distance_to_room(edit self, held: Held, cell: Cell) -> Int? {
  (tile, width) = (@tiling.tile_of(cell), Int(@job.embosser.min_width))
  if not @corners.has(tile) {
    @corners.retain((other, _) => other.row == tile.row)  // Cells come in reading order.
    @corners[tile] = @count_corners(held, tile)
  }

  [0, width, @reach].first_where(distance => {
    near = cell.around(distance)
    @corners[tile].total(Area { ..near, left: near.left - width + 1, top: near.top - width + 1 })
      > 0
  })
}

fn Crowding.count_corners(self, held: Held, tile: Tile) -> Tally {
  (width, gap) = (@job.embosser.min_width, @job.embosser.gap)
  window = @tiling.area_of(tile, margin: @reach + width - 1)
  clashes = @job.clashes(held, @region, window)
  free = Tally(window, cell => {
    is_taken = held.at(cell) is some(holder) and holder != @region
    if is_taken or clashes.total(cell.around(gap)) > 0 { 0 } else { 1 }
  })

  Tally(window, corner => if free.total(corner.square(width)) == width * width { 1 } else { 0 })
}

// Whether the region already holds a cell at most `distance` steps away.
pub fn Crowding.is_held_near(edit self, held: Held, cell: Cell, distance: Int) -> Bool {
  near = cell.around(distance).overlap(held.area())
  if near.has(@last_found) and held.at(@last_found) == @region { return true }

  // The one that's farthest to the right lasts longest.
  for x in reverse near.left..near.right {
    for y in near.top..near.bottom {
      if held.at(Cell { x, y }) == @region {
        @last_found = Cell { x, y }
        return true
      }
    }
  }

  false
}
