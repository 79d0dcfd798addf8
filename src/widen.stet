// Lays out the essential regions, before any other region has a say.
//
// They go a part at a time, and each covers its own cells with squares of the minimum width. A cell
// under such a square is *held*, and no later step changes it.
import ./crowding { Crowding }
import ./fingertip
import ./grid { Cell, Grid }
import ./holding_costs { HoldingCosts, Way }
import ./job { Job }
import ./picture { Picture, Region, RegionId }

// No square of this essential region fits on the cell or near it.
pub data NoRoom { region: RegionId, cell: Cell }

// The essential region that holds each cell, if any does.
pub type Held = Grid<RegionId?>

// How many orders of the parts are tried for each way of choosing squares.
const orders_to_try = 6

// Covering an essential region's cell makes it move, and a region that's mostly thin has the least
// room to give. An ordinary cell costs just its importance.
const cost_of_essential = 1_000
const surcharge_if_all_thin = 100_000

// All the thin cells of an essential region, or all its wide ones.
data Part { region: RegionId, is_wide: Bool, cells: List<Cell> }

type Outcome = held(Held) | no_room(NoRoom)

// There are four tries, and each gives up more than the one before to find room.
pub fn hold_essentials(job: Job) -> Held {
  parts = essential_parts(job)
  if hold_in_some_order(job, parts, sparing_way(job.picture, parts)) is :held(held) { return held }

  // If the last two fail as well, this try's failure is the one that's reported.
  no_room = match hold_in_some_order(job, parts, thrifty_way(job.picture, parts)) {
    :held(held) => return held
    :no_room(at) => at
  }

  if pack_into_a_corner(job, parts) is some(held) { return held }
  hold_without_gaps(job) else fail no_room
}

// This way goes by which cell costs most, so even a small surcharge would put a region above one
// that's more important. A few thin tips mustn't do that, so only a region that's mostly thin has
// one.
fn sparing_way(picture: Picture, parts: [Part]) -> Way {
  var costs = picture.regions.map(base_cost)
  for part in parts {
    if 2 * part.cells.size > picture.sizes[part.region] {
      costs[part.region] += surcharge(picture, part)
    }
  }

  :sparing(costs)
}

// This way adds the costs up, so any thin part counts, for as much as it's a share of its region.
fn thrifty_way(picture: Picture, parts: [Part]) -> Way {
  var costs = picture.regions.map(base_cost)
  for part in parts { costs[part.region] += surcharge(picture, part) }
  :thrifty(costs)
}

// What it costs to cover one of the region's cells, if it has no thin part.
fn base_cost(region: Region) -> Int {
  region.importance + if region.essential { cost_of_essential } else { 0 }
}

// What a part adds to the cost of each of its region's cells.
fn surcharge(picture: Picture, part: Part) -> Int {
  if part.is_wide {
    0
  } else {
    surcharge_if_all_thin * part.cells.size / picture.sizes[part.region]
  }
}

fn pack_into_a_corner(job: Job, parts: [Part]) -> Held? {
  (right, bottom) = (job.picture.drawing.width - 1, job.picture.drawing.height - 1)
  for (x, y) in [(0, 0), (right, 0), (0, bottom), (right, bottom)] {
    nearest_first = parts.sorted_by(part => {
      distance = part.cells.map(cell => cell.walk_to(Cell { x, y })).min()
      (part.is_wide, distance else panic("a part has cells"))
    })

    if hold_in_some_order(job, nearest_first, :packed(Cell { x, y })) is :held(held) { return held }
  }

  none
}

// Gaps can lead the search astray, and miss a layout that it finds without them and that needs
// none.
fn hold_without_gaps(job: Job) -> Held? {
  if job.textures is none { return none }
  held = hold_essentials(Job { ..job, textures: none }) catch _ { return none }
  if job.needs_gaps(held) { none } else { held }
}

// A part that's crowded out gets the first choice in the next order. If no order works, this
// reports the first failure, since the later orders are less natural.
fn hold_in_some_order(job: Job, parts: [Part], way: Way) -> Outcome {
  var order = copy parts, failures = List<NoRoom>(), tried = Set<List<(RegionId, Bool)>>()

  // From an order that was tried already, the same failures would come round again.
  while failures.size < orders_to_try
      and tried.add(order.map(part => (part.region, part.is_wide))) {
    held = hold_in_order(job, order, way) catch no_room {
      order.sort_by(part => not part.cells.has(no_room.cell))
      failures.push(no_room)
      continue
    }

    return :held(held)
  }

  :no_room(failures[0])
}

// Thin parts go first, since they need room that a wide part can give. Then small regions do, since
// a face can give way to an eye more easily than the reverse.
fn essential_parts(job: Job) -> List<Part> {
  picture = job.picture
  wide = fingertip.wide_cells(picture.drawing, job.embosser.min_width)
  var groups = Map<(RegionId, Bool), List<Cell>>()
  for cell in picture.drawing.cells() {
    if picture.region_at(cell).essential {
      groups.get_or_insert((picture.drawing.at(cell), wide.at(cell)), []).push(cell)
    }
  }

  var parts = groups.map(((region, is_wide), cells) => Part { region, is_wide, cells })
  parts.sort_by(part => (part.is_wide, picture.sizes[part.region], picture.rank(part.region)))
  parts
}

fn hold_in_order(job: Job, parts: [Part], way: Way) -> Held {
  var held: Held = job.picture.drawing.map(_ => none), costs = HoldingCosts(job, way)
  for part in parts {
    region = part.region
    var crowding = Crowding(job, region)
    for cell in part.cells {
      if held.at(cell) == region { continue }
      if not crowding.knows_of(cell) and costs.hold_square(edit held, cell, 0) { continue }

      // If earlier regions leave no square on the cell itself, one nearby will do.
      distance = crowding.distance_to_room(held, cell) else fail NoRoom { region, cell }
      if distance > 0 and crowding.is_held_near(held, cell, distance) { continue }
      if not costs.hold_square(edit held, cell, distance) { panic("there's room at that distance") }
    }

    costs.end_turn()
  }

  held
}
