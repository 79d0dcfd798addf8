// Keeps an essential region's outline, by limiting the details that it absorbs or grows over.
// Widening it, and moving it aside for another, are done first and aren't limited here.
import ./embosser { Length }
import ./fingertip
import ./grid { Cell, Grid }
import ./job { Job }
import ./picture { Picture, RegionId }
import ./squares { Tally }
import ./tiles { Tile, Tiling }

pub type Outlines {
  job: read Job,
  is_in_patch: Grid<Bool>,
  tiling: Tiling,
  // For an essential region and each tile near its edge, counts the cells that it was drawn on, as
  // far as a minimum width beyond the tile.
  drawn: Map<(RegionId, Tile), Tally>,
}

pub fn Outlines.new(job: Job) -> Outlines {
  (picture, drawing, min_width) = (job.picture, job.picture.drawing, job.embosser.min_width)

  // Large tiles spend less of their work on their margins.
  tiling = Tiling(drawing.area(), 4 * min_width)
  var drawn = Map<(RegionId, Tile), Tally>()
  for cell in drawing.cells() {
    if not picture.region_at(cell).essential or not drawing.is_on_edge(cell) { continue }
    region = drawing.at(cell)
    for tile in tiling.over(cell.around(min_width)) {
      if drawn.has((region, tile)) { continue }
      window = tiling.area_of(tile, margin: min_width)
      drawn[(region, tile)] = Tally(window, at => if drawing.at(at) == region { 1 } else { 0 })
    }
  }

  Outlines { job, is_in_patch: find_patches(picture, min_width), tiling, drawn }
}

// A *patch* is a square of the minimum width that was all drawn as thin parts of ordinary regions.
fn find_patches(picture: Picture, min_width: Length) -> Grid<Bool> {
  var is_detail = fingertip.wide_cells(picture.drawing, min_width).map(is_wide => not is_wide)
  for cell in picture.drawing.cells() {
    if picture.region_at(cell).essential { is_detail.at(cell) = false }
  }

  var is_in_patch = fingertip.wide_cells(is_detail, min_width)
  for cell in is_detail.cells() {
    if not is_detail.at(cell) { is_in_patch.at(cell) = false }
  }

  is_in_patch
}

// An essential region may take a cell that's in no patch, and at most a minimum width from where
// the region was drawn.
pub fn Outlines.allows(self, region: RegionId, cell: Cell) -> Bool {
  (picture, min_width) = (@job.picture, @job.embosser.min_width)
  if not @job.keeps_outlines or not picture.regions[region].essential { return true }
  if picture.drawing.at(cell) == region { return true }
  not @is_in_patch.at(cell)
    and @drawn.get((region, @tiling.tile_of(cell))) is some(drawn)
    and drawn.total(cell.around(min_width)) > 0
}
