// Decides which region owns each cell.
import ./absorb
import ./color { Palette }
import ./dead_ends { DeadEnds }
import ./fingertip
import ./grid { Area, Cell, Grid }
import ./job { Job }
import ./neighbors
import ./outlines { Outlines }
import ./picture { RegionId }
import ./rescue
import ./squares { Costs, Tally }
import ./widen { Held }

// The region that *owns* each cell, or none if the cell is *unlabeled*. A smooth region owns cells
// like any other.
pub type Layout = Grid<RegionId?>

// How many cells each region has.
pub fn cell_counts(layout: Layout, region_count: Size) -> List<Int> {
  claim result.size == region_count
  claim every id in 0..region_count { result[id] == layout.values.count_of(id) }

  var counts = List.filled(region_count, 0)
  for owner in layout.values {
    if owner is some(region) { counts[region] += 1 }
  }

  counts
}

type Draft { job: read Job, outlines: read Outlines, layout: Layout }

pub fn lay_out(job: Job) -> Layout {
  claim if succeeds {
    result.width == job.picture.drawing.width and result.height == job.picture.drawing.height
  }

  held = widen.hold_essentials(job)
  var merged = copy job.picture.drawing
  for cell in held.cells() {
    if held.at(cell) is some(holder) { merged.at(cell) = holder }
  }

  outlines = Outlines(job)
  absorb.absorb_tiny_pieces(edit merged, job.picture.regions, job.embosser.min_width, outlines)

  var draft = Draft { job, outlines, layout: merged.map(id => some(id)) }
  draft.trim()
  if job.textures is not none { draft.make_gaps(held) }
  draft.fill(merged)
  take draft.layout
}

// Makes every thin cell unlabeled. That leaves no new thin cell, since a square's cells are all
// wide.
fn Draft.trim(edit self) {
  is_wide = fingertip.wide_cells(@layout, @job.embosser.min_width)
  for cell in is_wide.cells() {
    if not is_wide.at(cell) { @layout.at(cell) = none }
  }
}

fn Draft.make_gaps(edit self, held: Held) {
  claim @layout.width == old @layout.width and @layout.height == old @layout.height

  uncut = copy @layout
  @cut_gaps(uncut, held)
  @trim()
  cut = copy @layout
  @restore()
  @layout = rescue.rescue_removed(@job, uncut, cut, @layout) else return
  @restore()
}

// Wherever regions that clash are too close, makes one side unlabeled. Held cells are never cut,
// and needn't be, since they already keep their distance from each other.
fn Draft.cut_gaps(edit self, uncut: Layout, held: Held) {
  neighbors.for_each_near(held, @job.embosser.gap, (region, near) => {
    other = uncut.at(near) else return
    if @job.clash(region, other) and held.at(near) is none { @layout.at(near) = none }
  })

  neighbors.for_each_near(uncut, @job.embosser.gap, (region, near) => {
    other = uncut.at(near) else return
    if not @job.clash(region, other) or held.at(near) is not none { return }
    if @job.picture.gives_way(other, region) { @layout.at(near) = none }
  })
}

// A gap may have been cut for a neighbor that was then removed itself. This gives a region back
// each square of its drawing that nothing needs any more, before another can grow over it.
fn Draft.restore(edit self) {
  unneeded = @unneeded_cells()
  is_wide = fingertip.wide_cells(unneeded, @job.embosser.min_width)
  var dead_ends = DeadEnds(@layout.area(), @job.embosser.min_width)
  for target in unneeded.cells() {
    region = unneeded.at(target) else continue
    if @layout.at(target) == region or not is_wide.at(target) { continue }

    // Two regions that come back may clash with each other, and then the first one stays.
    square = dead_ends.search(region, target, window => {
      @job.costs(@layout, region, window, cell => if unneeded.at(cell) == region {
        0
      } else {
        none
      })
    }) else continue

    for cell in square.cells() { @layout.at(cell) = region }
  }
}

// The drawing, without the cells that another region is on or needs for a gap.
fn Draft.unneeded_cells(self) -> Layout {
  drawing = @job.picture.drawing
  var unneeded = drawing.map(id => some(id))
  for cell in drawing.cells() {
    if @layout.at(cell) is some(region) and region != drawing.at(cell) { unneeded.at(cell) = none }
  }

  neighbors.for_each_near(@layout, @job.embosser.gap, (region, near) => {
    if @layout.at(near) is not none or unneeded.at(near) is none { return }
    if @job.clash(region, drawing.at(near)) { unneeded.at(near) = none }
  })

  unneeded
}

// Which regions may grow over an unlabeled cell.
type Ground =
  | thin  // It was too thin to feel, so any may.
  | wide  // Its own region may, and others that were near it, or they could run all along a hole.
  | gap   // It lies between two regions that feel alike, so none may.

// `merged` says which region owned each cell before any was made unlabeled.
fn Draft.survey(self, merged: Grid<RegionId>) -> Grid<Ground> {
  var grounds = fingertip.wide_cells(@job.picture.drawing, @job.embosser.min_width)
    .map(is_wide => if is_wide { Ground.wide } else { Ground.thin })
  if @job.textures is none { return grounds }

  var is_by_owner = merged.map(_ => false), is_by_rival = merged.map(_ => false)
  neighbors.for_each_near(@layout, @job.embosser.gap, (region, near) => {
    if @layout.at(near) is not none { return }
    if merged.at(near) == region { is_by_owner.at(near) = true }
    if @job.clash(region, merged.at(near)) { is_by_rival.at(near) = true }
    if is_by_owner.at(near) and is_by_rival.at(near) { grounds.at(near) = :gap }
  })

  grounds
}

// An unlabeled cell that a region beside it could grow over. `turn` counts up as they're found.
data Opening { cell: Cell, region: RegionId, color_change: Int, turn: Int }

fn comes_first(a: Opening, b: Opening) -> Bool {
  (a.color_change, a.turn) < (b.color_change, b.turn)
}

type Frontier {
  drawing: read Grid<RegionId>,
  palette: Palette,
  openings: Heap<Opening> = Heap(),
  found: Set<(Cell, RegionId)> = Set(),
}

// Each region gets one try at a cell, since the room there only shrinks.
fn Frontier.add(edit self, cell: Cell, region: RegionId) {
  if not @found.add((cell, region)) { return }
  color_change = @palette.difference(@drawing.at(cell), region)
  @openings.push(Opening { cell, region, color_change, turn: @found.size }, comes_first)
}

// Grows the regions over the unlabeled cells, a whole square at a time so that they stay wide.
// Cells go first to regions of nearly their own color, which keeps the outline of a speckled shape.
fn Draft.fill(edit self, merged: Grid<RegionId>) {
  (grounds, before) = (@survey(merged), copy @layout)
  var frontier = Frontier { drawing: @job.picture.drawing, palette: Palette(@job.picture.regions) }
  for cell in @layout.cells() {
    if @layout.at(cell) is not none { continue }
    for region in neighbors.regions_near(@layout, cell, 1) { frontier.add(cell, region) }
  }

  var dead_ends = DeadEnds(@layout.area(), @job.embosser.min_width)
  while frontier.openings.pop(comes_first) is some(opening) {
    if not @is_open(opening.region, opening.cell, grounds) { continue }
    square = dead_ends.search(opening.region, opening.cell, window => {
      @costs(opening, window, grounds, before)
    }) else continue

    for cell in square.cells() { @layout.at(cell) = opening.region }
    for cell in square.grown(1).overlap(@layout.area()).cells() {
      if @layout.at(cell) is none { frontier.add(cell, opening.region) }
    }
  }
}

// These favor the square that covers the fewest cells of other details, and then the most of its
// own detail. Those would be next in line anyway, and a search for each of them takes minutes.
// `before` is the layout before anything grew.
fn Draft.costs(
  self,
  opening: Opening,
  window: Area,
  grounds: Grid<Ground>,
  before: Layout,
) -> Costs {
  (drawing, width, region) = (@job.picture.drawing, @job.embosser.min_width, opening.region)
  detail = drawing.at(opening.cell)

  // Most openings have no hole in reach, and skip the larger part of this work.
  is_by_a_hole = window.cells().any(cell => {
    @layout.at(cell) is none and grounds.at(cell) is :wide and drawing.at(cell) != region
  })

  reach = if is_by_a_hole { window.grown(width) } else { opening.cell.square(1) }
  own_ground = Tally(reach.overlap(before.area()), cell => {
    if before.at(cell) == region { 1 } else { 0 }
  })

  @job.costs(@layout, region, window, cell => {
    if @layout.at(cell) == region { return 0 }
    if not @is_open(region, cell, grounds) { return none }
    was_anothers = grounds.at(cell) is :wide and drawing.at(cell) != region
    if was_anothers and own_ground.total(cell.around(width)) == 0 { return none }
    if drawing.at(cell) == detail { -1 } else { width * width }
  })
}

// Whether the cell is unlabeled and no gap. An ordinary region also never takes a cell that an
// essential one was drawn on, and an essential one keeps its outline.
fn Draft.is_open(self, region: RegionId, cell: Cell, grounds: Grid<Ground>) -> Bool {
  @layout.at(cell) is none
    and grounds.at(cell) is not :gap
    and (@job.picture.regions[region].essential or not @job.picture.region_at(cell).essential)
    and @outlines.allows(region, cell)
}
