// Lays out the essential regions, before any other region has a say.
//
// They go one at a time, and each covers its own cells with squares of the minimum width. A cell
// under such a square is *held*, and no later step changes it.
import ./fingertip
import ./grid { Cell, Grid }
import ./job { Job }
import ./picture { Picture, RegionId }
import ./squares { Offer }

// No square of this essential region fits on the cell or near it.
pub data NoRoom { region: RegionId, cell: Cell }

// The essential region that holds each cell, if any does.
pub type Held = Grid<RegionId?>

// How many orders of the regions are tried before a picture is refused.
const attempts = 12

// Covering an essential region's cell makes it move, and a region that's mostly thin has the least
// room to give. An ordinary cell costs just its importance.
const cost_of_essential = 1_000
const extra_cost_if_all_thin = 100_000

data Part { region: RegionId, cells: List<Cell> }

pub fn hold_essentials(job: Job) -> Held {
  var parts = essential_parts(job.picture), attempt = 1, first_failure: NoRoom? = none
  costs = costs_of_covering(job, parts)
  loop {
    return hold_in_order(job, costs, parts) catch no_room {
      // The first failure is the one to report, since later orders are less natural.
      reported = first_failure else no_room
      if attempt == attempts { fail reported }
      first_failure = reported
      attempt += 1

      // The region that was crowded out gets the first choice next time.
      parts.sort_by(part => part.region != no_room.region)
      continue
    }
  }
}

// Small regions go first, since a face can give way to an eye more easily than the reverse.
fn essential_parts(picture: Picture) -> List<Part> {
  var parts = List.filled_by(picture.regions.size, region => Part { region, cells: [] })
  for cell in picture.drawing.cells() {
    if picture.region_at(cell).essential { parts[picture.drawing.at(cell)].cells.push(cell) }
  }

  parts.retain(part => not part.cells.is_empty())
  parts.sort_by(part => (part.cells.size, -picture.regions[part.region].importance))
  parts
}

// What it costs to cover one cell of each region.
fn costs_of_covering(job: Job, parts: [Part]) -> List<Int> {
  is_wide = fingertip.wide_cells(job.picture.drawing, job.embosser.min_width)
  var costs = job.picture.regions.map(region => Int(region.importance))
  for part in parts {
    thin = part.cells.count(cell => not is_wide.at(cell))
    costs[part.region] += cost_of_essential + extra_cost_if_all_thin * thin / part.cells.size
  }

  costs
}

fn hold_in_order(job: Job, costs: [Int], parts: [Part]) -> Held {
  var held: Held = job.picture.drawing.map(_ => none)
  for part in parts {
    region = part.region
    for cell in part.cells {
      if held.at(cell) == region { continue }

      // If earlier regions leave no square on the cell itself, one nearby will do.
      offer = square_for(job, costs, held, cell, 0)
        else square_for(job, costs, held, cell, job.embosser.min_width)
        else square_for(job, costs, held, cell, job.embosser.min_width + job.embosser.gap)
        else fail NoRoom { region, cell }
      for covered in offer.square.cells() { held.at(covered) = region }
    }
  }

  held
}

// The cheapest square for the region that's drawn at `target`, at most `distance` steps from it.
fn square_for(job: Job, costs: [Int], held: Held, target: Cell, distance: Int) -> Offer? {
  region = job.picture.drawing.at(target)
  job.best_square(held, region, target, distance, cell => {
    if held.at(cell) is some(holder) {
      return if holder == region { 0 } else { none }
    }

    drawn = job.picture.drawing.at(cell)
    if drawn == region { 0 } else { costs[drawn] }
  })
}
