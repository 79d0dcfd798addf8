// Lays out the essential regions, before any other region has a say.
//
// They go a part at a time, and each covers its own cells with squares of the minimum width. A cell
// under such a square is *held*, and no later step changes it.
import ./crowding { Crowding }
import ./fingertip
import ./grid { Cell, Grid }
import ./job { Job }
import ./picture { Picture, RegionId }
import ./prices { Prices, Way }

// No square of this essential region fits on the cell or near it.
pub data NoRoom { region: RegionId, cell: Cell }

// The essential region that holds each cell, if any does.
pub type Held = Grid<RegionId?>

// How many orders of the parts are tried for each way of choosing squares.
const orders_to_try = 6

// Covering an essential region's cell makes it move, and a region that's mostly thin has the least
// room to give. An ordinary cell costs just its importance.
const cost_of_essential = 1_000
const extra_cost_if_all_thin = 100_000

// All the thin cells of an essential region, or all its wide ones.
data Part { region: RegionId, is_wide: Bool, cells: List<Cell> }

pub fn hold_essentials(job: Job) -> Held {
  parts = essential_parts(job)

  // A few thin tips mustn't put a region above one that's more important.
  mostly_thin =
    parts.filter(part => not part.is_wide and 2 * part.cells.size > job.picture.sizes[part.region])
  hold_in_some_order(job, parts, :sparing(costs_of_covering(job.picture, mostly_thin))) catch _ {
    hold_in_some_order(job, parts, :thrifty(costs_of_covering(job.picture, parts))) catch no_room {
      pack_into_a_corner(job, parts) else hold_without_gaps(job) else fail no_room
    }
  }
}

// Gaps can lead the search astray, and miss a layout that it finds without them and that needs
// none.
fn hold_without_gaps(job: Job) -> Held? {
  if job.textures is none { return none }
  held = hold_essentials(Job { ..job, textures: none }) catch _ { return none }
  if job.needs_gaps(held) { none } else { held }
}

fn pack_into_a_corner(job: Job, parts: [Part]) -> Held? {
  (right, bottom) = (job.picture.drawing.width - 1, job.picture.drawing.height - 1)
  for (x, y) in [(0, 0), (right, 0), (0, bottom), (right, bottom)] {
    nearest_first = parts.sorted_by(part => {
      distance = part.cells.map(cell => cell.walk_to(Cell { x, y })).min()
      (part.is_wide, distance else panic("a part has cells"))
    })

    return hold_in_some_order(job, nearest_first, :packed(Cell { x, y })) catch _ { continue }
  }

  none
}

// A part that's crowded out gets the first choice in the next order. If no order works, this
// reports the first failure, since the later orders are less natural.
fn hold_in_some_order(job: Job, parts: [Part], way: Way) -> Held {
  var order = copy parts, failures = List<NoRoom>(), tried = Set<List<(RegionId, Bool)>>()

  // From an order that was tried already, the same failures would come round again.
  while failures.size < orders_to_try
      and tried.add(order.map(part => (part.region, part.is_wide))) {
    return hold_in_order(job, order, way) catch no_room {
      order.sort_by(part => not part.cells.has(no_room.cell))
      failures.push(no_room)
      continue
    }
  }

  fail failures[0]
}

// Thin parts go first, since they need room that a wide part can give. Then small regions do, since
// a face can give way to an eye more easily than the reverse.
fn essential_parts(job: Job) -> List<Part> {
  picture = job.picture
  wide = fingertip.wide_cells(picture.drawing, job.embosser.min_width)
  var groups = Map<(RegionId, Bool), List<Cell>>()
  for cell in picture.drawing.cells() {
    if picture.region_at(cell).essential {
      groups.get_or_insert((picture.drawing.at(cell), wide.at(cell)), []).push(cell)
    }
  }

  var parts = groups.map(((region, is_wide), cells) => Part { region, is_wide, cells })
  parts.sort_by(part => (part.is_wide, picture.sizes[part.region], picture.rank(part.region)))
  parts
}

// What it costs to cover one cell of each region. Only the thinness of these parts counts.
fn costs_of_covering(picture: Picture, parts: [Part]) -> List<Int> {
  var costs = picture.regions.map(
    region => region.importance + if region.essential { cost_of_essential } else { 0 }
  )
  for part in parts {
    if not part.is_wide {
      costs[part.region] += extra_cost_if_all_thin * part.cells.size / picture.sizes[part.region]
    }
  }

  costs
}

fn hold_in_order(job: Job, parts: [Part], way: Way) -> Held {
  var held: Held = job.picture.drawing.map(_ => none), prices = Prices(job, way)
  for part in parts {
    region = part.region
    var crowding = Crowding(job, region)
    for cell in part.cells {
      if held.at(cell) == region { continue }
      if not crowding.knows_of(cell) and prices.hold_square(edit held, cell, 0) { continue }

      // If earlier regions leave no square on the cell itself, one nearby will do.
      distance = crowding.distance_to_room(held, cell) else fail NoRoom { region, cell }
      if distance > 0 and crowding.is_held_near(held, cell, distance) { continue }
      if not prices.hold_square(edit held, cell, distance) {
        panic("there's room at that distance")
      }
    }

    prices.end_turn()
  }

  held
}
