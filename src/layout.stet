// Decides which region each cell of the raised picture belongs to.
import ./absorb
import ./color { Palette }
import ./embosser { Embosser }
import ./fingertip
import ./grid { Area, Cell, Grid }
import ./neighbors
import ./picture { Picture, RegionId }
import ./squares
import ./widen

// The region of each cell, or none where the surface is smooth.
pub type Layout = Grid<RegionId?>

// How many cells each region has.
pub fn cell_counts(layout: Layout, region_count: Size) -> List<Int> {
  var counts = List.filled(region_count, 0)
  for cell in layout.cells() {
    if layout.at(cell) is some(region) { counts[region] += 1 }
  }

  counts
}

type Draft { picture: read Picture, embosser: read Embosser, layout: Layout }

pub fn lay_out(picture: Picture, embosser: Embosser) -> Layout {
  held = widen.hold_essentials(picture, embosser)
  var merged = copy picture.drawing
  for cell in held.cells() {
    if held.at(cell) is some(holder) { merged.at(cell) = holder }
  }

  absorb.absorb_tiny_pieces(edit merged, picture.regions, embosser.min_width)

  var draft = Draft { picture, embosser, layout: merged.map(id => some(id)) }
  draft.trim()
  draft.fill()
  take draft.layout
}

// Makes every thin cell smooth. That leaves no new thin cell, since a square's cells are all wide.
fn Draft.trim(edit self) {
  is_wide = fingertip.wide_cells(@layout, @embosser.min_width)
  for cell in is_wide.cells() {
    if not is_wide.at(cell) { @layout.at(cell) = none }
  }
}

// A smooth cell that a region beside it could grow over. `turn` counts up as they're found.
data Opening { cell: Cell, region: RegionId, color_change: Int, turn: Int }

fn comes_first(a: Opening, b: Opening) -> Bool {
  (a.color_change, a.turn) < (b.color_change, b.turn)
}

// Grows the regions over the smooth cells, a whole square at a time so that they stay wide. Cells
// go first to regions of nearly their own color, which keeps the outline of a speckled shape.
fn Draft.fill(edit self) {
  palette = Palette(@picture.regions)
  var openings = Heap<Opening>(), turn = 0, changed = @layout.area()
  loop {
    for cell in changed.cells() {
      if @layout.at(cell) is not none { continue }
      for region in neighbors.regions_near(@layout, cell, 1) {
        color_change = palette.difference(@picture.drawing.at(cell), region)
        openings.push(Opening { cell, region, color_change, turn }, comes_first)
        turn += 1
      }
    }

    square = @grow_once(edit openings) else return
    changed = square.grown(1).overlap(@layout.area())
  }
}

// Lays a square on the first opening that has room for one, and returns it.
fn Draft.grow_once(edit self, edit openings: Heap<Opening>) -> Area? {
  while openings.pop(comes_first) is some(opening) {
    if @layout.at(opening.cell) is not none { continue }
    offer = @offer(opening.region, opening.cell) else continue
    for cell in offer.square.cells() { @layout.at(cell) = opening.region }
    return offer.square
  }

  none
}

// The square on `target` that the region could cover with the least change.
fn Draft.offer(self, region: RegionId, target: Cell) -> squares.Offer? {
  window = target.around(@embosser.min_width - 1).overlap(@layout.area())
  squares.cheapest(window, @embosser.min_width, target, cell => {
    if @layout.at(cell) == region { return 0 }
    if @layout.at(cell) is none and @may_cover(region, cell) { 1 } else { none }
  })
}

// An ordinary region never takes a cell that an essential one was drawn on.
fn Draft.may_cover(self, region: RegionId, cell: Cell) -> Bool {
  @picture.regions[region].essential or not @picture.region_at(cell).essential
}
