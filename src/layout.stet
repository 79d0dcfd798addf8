// Decides which region each cell of the raised picture belongs to.
import ./absorb
import ./embosser { Embosser }
import ./fingertip
import ./grid { Area, Cell, Grid }
import ./picture { Picture, RegionId }
import ./squares
import ./widen

// The region of each cell, or none where the surface is smooth.
pub type Layout = Grid<RegionId?>

type Draft { picture: read Picture, embosser: read Embosser, layout: Layout }

pub fn lay_out(picture: Picture, embosser: Embosser) -> Layout {
  held = widen.hold_essentials(picture, embosser)
  var merged = copy picture.drawing
  for cell in held.cells() {
    if held.at(cell) is some(holder) { merged.at(cell) = holder }
  }

  absorb.absorb_tiny_pieces(edit merged, picture.regions, embosser.min_width)

  var draft = Draft { picture, embosser, layout: merged.map(id => some(id)) }
  draft.trim()
  draft.fill()
  take draft.layout
}

// Makes every thin cell smooth. That leaves no new thin cell, since a square's cells are all wide.
fn Draft.trim(edit self) {
  is_wide = fingertip.wide_cells(@layout, @embosser.min_width)
  for cell in is_wide.cells() {
    if not is_wide.at(cell) { @layout.at(cell) = none }
  }
}

// Grows the regions over the smooth cells, a whole square at a time so that they stay wide. The
// queue makes the regions around a hole take turns.
fn Draft.fill(edit self) {
  var queue = Deque<Cell>()
  for cell in @layout.cells() {
    if @layout.at(cell) is none and not @regions_beside(cell).is_empty() { queue.push_back(cell) }
  }

  while queue.pop_front() is some(cell) {
    if @layout.at(cell) is not none { continue }
    offers = @regions_beside(cell).filter_map(region => (region, try @offer(region, cell)))
    (region, offer) = offers.min_by(((_, each)) => each.cost) else continue
    for covered in offer.square.cells() { @layout.at(covered) = region }
    for next in offer.square.grown(1).overlap(@layout.area()).cells() {
      if @layout.at(next) is none { queue.push_back(next) }
    }
  }
}

fn Draft.regions_beside(self, cell: Cell) -> List<RegionId> {
  var regions = List<RegionId>()
  for other in @layout.near(cell, 1) {
    if @layout.at(other) is some(region) { _ = regions.push_unique(region) }
  }

  regions
}

// The square on `target` that the region could cover with the least change.
fn Draft.offer(self, region: RegionId, target: Cell) -> squares.Offer? {
  window = target.around(@embosser.min_width - 1).overlap(@layout.area())
  squares.cheapest(window, @embosser.min_width, target, cell => {
    if @layout.at(cell) == region { return 0 }
    if @layout.at(cell) is none and @may_cover(region, cell) { 1 } else { none }
  })
}

// An ordinary region never takes a cell that an essential one was drawn on.
fn Draft.may_cover(self, region: RegionId, cell: Cell) -> Bool {
  @picture.regions[region].essential or not @picture.region_at(cell).essential
}
