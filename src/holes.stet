// Fills the holes that thin parts and removed regions left, by growing their neighbors over them.
import ./color { Palette }
import ./dead_ends { DeadEnds }
import ./fingertip
import ./grid { Area, Cell, Grid }
import ./job { Job }
import ./layout { Layout }
import ./neighbors
import ./outlines { Outlines }
import ./picture { RegionId }
import ./squares { Costs, Tally }

// Grows the regions over the unlabeled cells, a whole square at a time so that they stay wide.
// Cells go first to regions of nearly their own color, which keeps the outline of a speckled shape.
// `merged` says which region owned each cell before any was made unlabeled.
pub fn fill(edit layout: Layout, job: Job, outlines: Outlines, merged: Grid<RegionId>) {
  holes = Holes { job, outlines, grounds: survey(layout, job, merged), before: copy layout }
  var frontier = Frontier { drawing: job.picture.drawing, palette: Palette(job.picture.regions) }
  for cell in layout.cells() {
    if layout.at(cell) is not none { continue }
    for region in neighbors.regions_near(layout, cell, 1) { frontier.add(cell, region) }
  }

  var dead_ends = DeadEnds(layout.area(), job.embosser.min_width)
  while frontier.openings.pop(comes_first) is some(opening) {
    if not holes.is_open(layout, opening.region, opening.cell) { continue }
    square = dead_ends.search(opening.region, opening.cell, window => {
      holes.costs_of_growing(layout, opening, window)
    }) else continue

    for cell in square.cells() { layout.at(cell) = opening.region }
    for cell in square.grown(1).overlap(layout.area()).cells() {
      if layout.at(cell) is none { frontier.add(cell, opening.region) }
    }
  }
}

// What's known of the holes before anything grows. `before` is the layout at that time.
type Holes { job: read Job, outlines: read Outlines, grounds: Grid<Ground>, before: Layout }

// Which regions may grow over an unlabeled cell.
type Ground =
  | thin  // It was too thin to feel, so any may.
  | wide  // Its own region may, and others that were near it, or they could run all along a hole.
  | gap   // It lies between two regions that feel alike, so none may.

fn survey(layout: Layout, job: Job, merged: Grid<RegionId>) -> Grid<Ground> {
  var grounds = fingertip.wide_cells(job.picture.drawing, job.embosser.min_width)
    .map(is_wide => if is_wide { Ground.wide } else { Ground.thin })
  if job.textures is none { return grounds }

  var is_by_its_own = merged.map(_ => false), is_by_a_rival = merged.map(_ => false)
  neighbors.for_each_near(layout, job.embosser.gap, (region, near) => {
    if layout.at(near) is not none { return }
    if merged.at(near) == region { is_by_its_own.at(near) = true }
    if job.clash(region, merged.at(near)) { is_by_a_rival.at(near) = true }
    if is_by_its_own.at(near) and is_by_a_rival.at(near) { grounds.at(near) = :gap }
  })

  grounds
}

// Whether the cell is unlabeled and no gap. An ordinary region also never takes a cell that an
// essential one was drawn on, and an essential one keeps its outline.
fn Holes.is_open(self, layout: Layout, region: RegionId, cell: Cell) -> Bool {
  layout.at(cell) is none
    and @grounds.at(cell) is not :gap
    and (@job.picture.regions[region].essential or not @job.picture.region_at(cell).essential)
    and @outlines.allows(region, cell)
}

// Whether the cell was drawn in a wide part of another region.
fn Holes.was_anothers(self, region: RegionId, cell: Cell) -> Bool {
  @grounds.at(cell) is :wide and @job.picture.drawing.at(cell) != region
}

// A cell's *detail* is the region that was drawn on it. These costs favor the square that covers
// the fewest cells of other details, and then the most of the opening's own. Those would be next in
// line anyway, and a search for each of them takes minutes.
fn Holes.costs_of_growing(self, layout: Layout, opening: Opening, window: Area) -> Costs {
  (drawing, width, region) = (@job.picture.drawing, @job.embosser.min_width, opening.region)
  detail = drawing.at(opening.cell)

  // Each cell of the opening's detail makes a square cheaper. One cell of another outweighs all of
  // those, since a square has only `width * width` cells.
  (own_detail_cost, other_detail_cost) = (-1, width * width)

  start = @starting_cells(layout, region, window)
  @job.costs_with_gaps(layout, region, window, cell => {
    if layout.at(cell) == region { return 0 }
    if not @is_open(layout, region, cell) { return none }
    if start is some(owned)
        and @was_anothers(region, cell)
        and owned.total(cell.around(width)) == 0 {
      return none
    }

    if drawing.at(cell) == detail { own_detail_cost } else { other_detail_cost }
  })
}

// Counts the cells that the region started with, since it may grow only a minimum width from those
// over what was another's. It's none if the window has no such hole, which is true of most.
fn Holes.starting_cells(self, layout: Layout, region: RegionId, window: Area) -> Tally? {
  if not window.cells().any(cell => layout.at(cell) is none and @was_anothers(region, cell)) {
    return none
  }

  Tally(window.grown(@job.embosser.min_width).overlap(@before.area()), cell => {
    if @before.at(cell) == region { 1 } else { 0 }
  })
}

// An unlabeled cell that a region beside it could grow over. `turn` counts up as they're found.
data Opening { cell: Cell, region: RegionId, color_change: Int, turn: Int }

fn comes_first(a: Opening, b: Opening) -> Bool {
  (a.color_change, a.turn) < (b.color_change, b.turn)
}

type Frontier {
  drawing: read Grid<RegionId>,
  palette: Palette,
  openings: Heap<Opening> = Heap(),
  found: Set<(Cell, RegionId)> = Set(),
}

// Each region gets one try at a cell, since the room there only shrinks.
fn Frontier.add(edit self, cell: Cell, region: RegionId) {
  if not @found.add((cell, region)) { return }
  color_change = @palette.difference(@drawing.at(cell), region)
  @openings.push(Opening { cell, region, color_change, turn: @found.size }, comes_first)
}
