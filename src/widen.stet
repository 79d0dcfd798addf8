// Lays out the essential regions, before any other region has a say.
//
// They go one at a time, and each covers its own cells with squares of the minimum width. A cell
// under such a square is *held*, and no later step changes it.
import ./fingertip
import ./grid { Cell, Grid }
import ./job { Job }
import ./picture { Picture, RegionId }
import ./squares { Offer }

// No square of this essential region fits on the cell or near it.
pub data NoRoom { region: RegionId, cell: Cell }

// The essential region that holds each cell, if any does.
pub type Held = Grid<RegionId?>

// How many orders of the regions are tried for each way of choosing squares.
const orders_to_try = 6

// Covering an essential region's cell makes it move, and a region that's mostly thin has the least
// room to give. An ordinary cell costs just its importance.
const cost_of_essential = 1_000
const extra_cost_if_all_thin = 100_000

data Part { region: RegionId, cells: List<Cell> }

pub fn hold_essentials(job: Job) -> Held {
  parts = essential_parts(job.picture)
  costs = costs_of_covering(job, parts)
  hold_in_some_order(job, parts, cell => costs[job.picture.drawing.at(cell)]) catch no_room {
    pack_into_a_corner(job, parts) else fail no_room
  }
}

// The last resort for a crowded picture. It wastes less room, but spares no neighbor.
fn pack_into_a_corner(job: Job, parts: [Part]) -> Held? {
  (right, bottom) = (job.picture.drawing.width - 1, job.picture.drawing.height - 1)
  for (x, y) in [(0, 0), (right, 0), (0, bottom), (right, bottom)] {
    nearest_first = parts.sorted_by(
      part => part.cells.map(cell => cell.walk_to(Cell { x, y })).min()
        else panic("a part has cells")
    )
    return hold_in_some_order(job, nearest_first, cell => 1 + cell.walk_to(Cell { x, y })) catch _ {
      continue
    }
  }

  none
}

// A region that's crowded out gets the first choice in the next order. If no order works, this
// reports the first failure, since the later orders are less natural.
fn hold_in_some_order(job: Job, parts: [Part], cost: fn(Cell) -> Int) -> Held {
  var order = copy parts, failures = List<NoRoom>()
  while failures.size < orders_to_try {
    return hold_in_order(job, order, cost) catch no_room {
      order.sort_by(part => part.region != no_room.region)
      failures.push(no_room)
      continue
    }
  }

  fail failures[0]
}

// Small regions go first, since a face can give way to an eye more easily than the reverse.
fn essential_parts(picture: Picture) -> List<Part> {
  var parts = List.filled_by(picture.regions.size, region => Part { region, cells: [] })
  for cell in picture.drawing.cells() {
    if picture.region_at(cell).essential { parts[picture.drawing.at(cell)].cells.push(cell) }
  }

  parts.retain(part => not part.cells.is_empty())
  parts.sort_by(part => (part.cells.size, -picture.regions[part.region].importance))
  parts
}

// What it costs to cover one cell of each region.
fn costs_of_covering(job: Job, parts: [Part]) -> List<Int> {
  is_wide = fingertip.wide_cells(job.picture.drawing, job.embosser.min_width)
  var costs = job.picture.regions.map(region => Int(region.importance))
  for part in parts {
    thin = part.cells.count(cell => not is_wide.at(cell))
    costs[part.region] += cost_of_essential + extra_cost_if_all_thin * thin / part.cells.size
  }

  costs
}

fn hold_in_order(job: Job, parts: [Part], cost: fn(Cell) -> Int) -> Held {
  var held: Held = job.picture.drawing.map(_ => none)
  for part in parts {
    region = part.region
    for cell in part.cells {
      if held.at(cell) == region { continue }

      // If earlier regions leave no square on the cell itself, one nearby will do.
      offer = square_for(job, cost, held, cell, 0)
        else square_for(job, cost, held, cell, job.embosser.min_width)
        else square_for(job, cost, held, cell, job.embosser.min_width + job.embosser.gap)
        else fail NoRoom { region, cell }
      for covered in offer.square.cells() { held.at(covered) = region }
    }
  }

  held
}

// The cheapest square for the region that's drawn at `target`, at most `distance` steps from it.
fn square_for(job: Job, cost: fn(Cell) -> Int, held: Held, target: Cell, distance: Int) -> Offer? {
  region = job.picture.drawing.at(target)
  job.best_square(held, region, target, distance, cell => {
    if held.at(cell) is some(holder) {
      return if holder == region { 0 } else { none }
    }

    if job.picture.drawing.at(cell) == region { 0 } else { cost(cell) }
  })
}
