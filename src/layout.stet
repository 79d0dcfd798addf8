// Decides which region each cell of the raised picture belongs to.
import ./absorb
import ./color { Palette }
import ./fingertip
import ./grid { Area, Cell, Grid }
import ./job { Job }
import ./neighbors
import ./picture { RegionId }
import ./squares
import ./widen { Held }

// The region of each cell, or none where the surface is smooth.
pub type Layout = Grid<RegionId?>

// How many cells each region has.
pub fn cell_counts(layout: Layout, region_count: Size) -> List<Int> {
  claim result.size == region_count
  claim every id in 0..region_count { result[id] == layout.values.count_of(id) }

  var counts = List.filled(region_count, 0)
  for owner in layout.values {
    if owner is some(region) { counts[region] += 1 }
  }

  counts
}

type Draft { job: read Job, layout: Layout }

pub fn lay_out(job: Job) -> Layout {
  claim if succeeds {
    result.width == job.picture.drawing.width and result.height == job.picture.drawing.height
  }

  held = widen.hold_essentials(job)
  var merged = copy job.picture.drawing
  for cell in held.cells() {
    if held.at(cell) is some(holder) { merged.at(cell) = holder }
  }

  absorb.absorb_tiny_pieces(edit merged, job.picture.regions, job.embosser.min_width)

  var draft = Draft { job, layout: merged.map(id => some(id)) }
  draft.trim()
  draft.cut_gaps(held)
  draft.trim()
  draft.restore()
  draft.fill()
  take draft.layout
}

// Makes every thin cell smooth. That leaves no new thin cell, since a square's cells are all wide.
fn Draft.trim(edit self) {
  is_wide = fingertip.wide_cells(@layout, @job.embosser.min_width)
  for cell in is_wide.cells() {
    if not is_wide.at(cell) { @layout.at(cell) = none }
  }
}

// Wherever regions that clash are too close, makes one side smooth. Held cells are never cut, and
// needn't be, since they already keep their distance from each other.
fn Draft.cut_gaps(edit self, held: Held) {
  if @job.textures is none { return }
  uncut = copy @layout
  for cell in uncut.cells() {
    region = uncut.at(cell) else continue

    // Whatever is near a cell inside a region is at least as near to one on its edge.
    if not uncut.is_on_edge(cell) and not held.is_on_edge(cell) { continue }
    for near in uncut.near(cell, @job.embosser.gap) {
      other = uncut.at(near) else continue
      if not @job.clash(region, other) or held.at(near) is not none { continue }
      if held.at(cell) is not none or @job.picture.gives_way(other, region) {
        @layout.at(near) = none
      }
    }
  }
}

// A gap may have been cut for a neighbor that was then removed itself. This gives a region back
// each square of its drawing that nothing needs any more, before another can grow over it.
fn Draft.restore(edit self) {
  if @job.textures is none { return }
  unneeded = @unneeded_cells()
  is_wide = fingertip.wide_cells(unneeded, @job.embosser.min_width)
  for target in unneeded.cells() {
    region = unneeded.at(target) else continue
    if @layout.at(target) == region or not is_wide.at(target) { continue }

    // Two regions that come back may clash with each other, and then the first one stays.
    offer = @job.best_square(@layout, region, target, 0, cell => {
      if unneeded.at(cell) == region { 0 } else { none }
    }) else continue

    for cell in offer.square.cells() { @layout.at(cell) = region }
  }
}

// The drawing, without the cells that another region is on or needs for a gap.
fn Draft.unneeded_cells(self) -> Layout {
  drawing = @job.picture.drawing
  var unneeded = drawing.map(id => some(id))
  for cell in drawing.cells() {
    region = @layout.at(cell) else continue
    if region != drawing.at(cell) { unneeded.at(cell) = none }
    if not @layout.is_on_edge(cell) { continue }
    for near in drawing.near(cell, @job.embosser.gap) {
      if @layout.at(near) is not none or unneeded.at(near) is none { continue }
      if @job.clash(region, drawing.at(near)) { unneeded.at(near) = none }
    }
  }

  unneeded
}

// A smooth cell that a region beside it could grow over. `turn` counts up as they're found.
data Opening { cell: Cell, region: RegionId, color_change: Int, turn: Int }

fn comes_first(a: Opening, b: Opening) -> Bool {
  (a.color_change, a.turn) < (b.color_change, b.turn)
}

// Grows the regions over the smooth cells, a whole square at a time so that they stay wide. Cells
// go first to regions of nearly their own color, which keeps the outline of a speckled shape.
fn Draft.fill(edit self) {
  palette = Palette(@job.picture.regions)
  var openings = Heap<Opening>(), turn = 0, changed = @layout.area()
  loop {
    for cell in changed.cells() {
      if @layout.at(cell) is not none { continue }
      for region in neighbors.regions_near(@layout, cell, 1) {
        color_change = palette.difference(@job.picture.drawing.at(cell), region)
        openings.push(Opening { cell, region, color_change, turn }, comes_first)
        turn += 1
      }
    }

    square = @grow_once(edit openings) else return
    changed = square.grown(1).overlap(@layout.area())
  }
}

// Lays a square on the first opening that has room for one, and returns it.
fn Draft.grow_once(edit self, edit openings: Heap<Opening>) -> Area? {
  while openings.pop(comes_first) is some(opening) {
    if @layout.at(opening.cell) is not none { continue }
    offer = @offer(opening.region, opening.cell) else continue
    for cell in offer.square.cells() { @layout.at(cell) = opening.region }
    return offer.square
  }

  none
}

// The square on `target` that the region could cover with the least change.
fn Draft.offer(self, region: RegionId, target: Cell) -> squares.Offer? {
  @job.best_square(@layout, region, target, 0, cell => {
    if @layout.at(cell) == region { return 0 }
    if @layout.at(cell) is none and @may_cover(region, cell) { 1 } else { none }
  })
}

// An ordinary region never takes a cell that an essential one was drawn on.
fn Draft.may_cover(self, region: RegionId, cell: Cell) -> Bool {
  @job.picture.regions[region].essential or not @job.picture.region_at(cell).essential
}
