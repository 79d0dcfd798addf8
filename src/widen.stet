// Lays out the essential regions, before any other region has a say.
//
// They go one at a time, and each covers its own cells with squares of the minimum width. A cell
// under such a square is *held*, and no later step changes it.
import ./embosser { Embosser }
import ./fingertip
import ./grid { Cell, Grid }
import ./picture { Picture, RegionId }
import ./squares

// No square of this essential region fits on the cell or near it.
pub data NoRoom { region: RegionId, cell: Cell }

// The essential region that holds each cell, if any does.
pub type Held = Grid<RegionId?>

// How many orders of the regions are tried before a picture is refused.
const attempts = 12

// Covering an essential region's cell makes it move, and a thin part has the least room to give.
const cost_of_wide_essential = 1_000
const cost_of_thin_essential = 100_000

data Part { region: RegionId, cells: List<Cell> }

pub fn hold_essentials(picture: Picture, embosser: Embosser) -> Held {
  costs = costs_of_covering(picture, embosser)
  var parts = essential_parts(picture), attempt = 1
  loop {
    return hold_in_order(picture, embosser, costs, parts) catch no_room {
      if attempt == attempts { fail no_room }
      attempt += 1

      // The region that was crowded out gets the first choice next time.
      parts.sort_by(part => part.region != no_room.region)
      continue
    }
  }
}

// Small regions go first, since a face can give way to an eye more easily than the reverse.
fn essential_parts(picture: Picture) -> List<Part> {
  var parts = List.filled_by(picture.regions.size, region => Part { region, cells: [] })
  for cell in picture.drawing.cells() {
    if picture.region_at(cell).essential { parts[picture.drawing.at(cell)].cells.push(cell) }
  }

  parts.retain(part => not part.cells.is_empty())
  parts.sort_by(part => (part.cells.size, -picture.regions[part.region].importance))
  parts
}

fn costs_of_covering(picture: Picture, embosser: Embosser) -> Grid<Int> {
  is_wide = fingertip.wide_cells(picture.drawing, embosser.min_width)
  var costs = picture.drawing.map(id => Int(picture.regions[id].importance))
  for cell in costs.cells() {
    if picture.region_at(cell).essential {
      costs.at(cell) += if is_wide.at(cell) {
        cost_of_wide_essential
      } else {
        cost_of_thin_essential
      }
    }
  }

  costs
}

fn hold_in_order(picture: Picture, embosser: Embosser, costs: Grid<Int>, parts: [Part]) -> Held {
  var held: Held = picture.drawing.map(_ => none)
  for part in parts {
    region = part.region
    for cell in part.cells {
      if held.at(cell) == region { continue }

      // If earlier regions leave no square on the cell itself, one within a fingertip will do.
      offer = best_square(picture, embosser, costs, held, cell, 0)
        else best_square(picture, embosser, costs, held, cell, embosser.min_width)
        else fail NoRoom { region, cell }
      for covered in offer.square.cells() { held.at(covered) = region }
    }
  }

  held
}

// The cheapest square for the region that's drawn at `target`, at most `distance` steps from it.
fn best_square(
  picture: Picture,
  embosser: Embosser,
  costs: Grid<Int>,
  held: Held,
  target: Cell,
  distance: Int,
) -> squares.Offer? {
  region = picture.drawing.at(target)
  window = target.around(distance + embosser.min_width - 1).overlap(held.area())
  squares.cheapest(window, embosser.min_width, target, cell => match held.at(cell) {
    some(holder) => if holder == region { 0 } else { none }
    none => if picture.drawing.at(cell) == region { 0 } else { costs.at(cell) }
  })
}
