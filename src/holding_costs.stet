// What it costs an essential region to hold each cell, as the essential parts take their turns.
//
// Hatching takes a square for every few cells, and each search looks at four fingertips' worth. So
// the costs are worked out a tile at a time, and kept until the turn ends.
import ./grid { Area, Cell }
import ./job { Job }
import ./picture { Picture, RegionId }
import ./squares { Costs, Measure }
import ./tiles { Tiling }
import ./widen { Held }

// A way of choosing squares. The first two say what it costs to cover a cell of each region.
pub type Way =
  // Takes any number of a lesser neighbor's cells before one of a greater's. A total wouldn't do,
  // since on a slanted line the square toward one side adds far fewer cells than the other.
  | sparing(List<Int>)
  // For a crowded picture. It takes the least in all, which leaves more room for other regions.
  | thrifty(List<Int>)
  // For a very crowded one. It packs the squares toward this corner, and spares no neighbor.
  | packed(Cell)

fn Way.measure(self) -> Measure {
  if self is :sparing(_) { :dearest_first } else { :total }
}

fn Way.cost(self, picture: Picture, cell: Cell) -> Int {
  match self {
    :sparing(costs) | :thrifty(costs) => costs[picture.drawing.at(cell)]
    :packed(corner) => 1 + cell.walk_to(corner)
  }
}

// One table of costs for the whole picture, whose tiles are brought up to date as they're searched.
pub type HoldingCosts {
  job: read Job,
  way: read Way,
  costs: Costs,
  tiling: Tiling,
  // For each tile, the last turn in which its costs were worked out.
  worked_out_in: List<Int>,
  turn: Int,
}

pub fn HoldingCosts.new(job: Job, way: Way) -> HoldingCosts {
  area = job.picture.drawing.area()
  tiling = Tiling(area, job.embosser.min_width)
  worked_out_in = List.filled(tiling.count(), 0)
  HoldingCosts { job, way, costs: Costs.free(area), tiling, worked_out_in, turn: 1 }
}

// A turn is one region's, and no other may take a cell during it.
pub fn HoldingCosts.end_turn(edit self) { @turn += 1 }

// Holds the cheapest square for the region that's drawn at `target`, at most `distance` steps from
// it. Returns false if there's none.
pub fn HoldingCosts.hold_square(edit self, edit held: Held, target: Cell, distance: Int) -> Bool {
  (region, width) = (@job.picture.drawing.at(target), @job.embosser.min_width)
  window = target.around(distance + width - 1).overlap(held.area())
  for tile in @tiling.over(window) {
    if @worked_out_in[@tiling.position(tile)] == @turn { continue }
    @worked_out_in[@tiling.position(tile)] = @turn
    @costs.paste(@work_out(held, region, @tiling.area_of(tile)))
  }

  square = @costs.cheapest(window, width, target, @way.measure()) else return false
  @costs.make_free(square)
  held.fill(square, region)
  true
}

fn HoldingCosts.work_out(self, held: Held, region: RegionId, tile: Area) -> Costs {
  @job.costs_with_gaps(held, region, tile, cell => {
    if held.at(cell) is some(holder) {
      return if holder == region { 0 } else { none }
    }

    if @job.picture.drawing.at(cell) == region { 0 } else { @way.cost(@job.picture, cell) }
  })
}
