// Which regions lie near each other.
import ./embosser { Length }
import ./grid { Area, Cell }
import ./layout { Layout }
import ./picture { RegionId }

// For each region, the regions that come within `distance` steps of it, and how many of the cells
// on its edge they come that near to. Nothing in the layout may be thinner than `min_width`.
pub fn borders(
  layout: Layout,
  region_count: Size,
  distance: Int,
  min_width: Length,
) -> List<Map<RegionId, Int>> {
  var lengths = List.filled(region_count, Map<RegionId, Int>())
  for cell in layout.cells() {
    region = layout.at(cell) else continue
    if not layout.is_on_edge(cell) { continue }
    for other in regions_in(layout, cell.around(distance), min_width) {
      if other != region { lengths[region].increment(other) }
    }
  }

  lengths
}

pub fn regions_near(layout: Layout, cell: Cell, distance: Int) -> List<RegionId> {
  regions_in(layout, cell.around(distance), 1)
}

// The regions that have a cell in the area. Nothing in the layout may be thinner than `min_width`,
// so it's enough to look at cells that are that far apart.
pub fn regions_in(layout: Layout, area: Area, min_width: Length) -> List<RegionId> {
  Area { left, top, right, bottom } = area.overlap(layout.area())
  var regions = List<RegionId>()
  for y in top..bottom + min_width - 1 by min_width {
    for x in left..right + min_width - 1 by min_width {
      cell = Cell { x: min(x, right - 1), y: min(y, bottom - 1) }
      if layout.at(cell) is some(region) { _ = regions.push_unique(region) }
    }
  }

  regions
}

// Visits each region with each cell that's at most `distance` steps from it, at least once.
pub fn for_each_near(layout: Layout, distance: Int, visit: fn(RegionId, Cell)) {
  for cell in layout.cells() {
    region = layout.at(cell) else continue

    // The same region to the left has seen to all but the last column, and above to all but the
    // last row.
    var unseen = cell.around(distance)
    if cell.x > 0 and layout.at(Cell { ..cell, x: cell.x - 1 }) == region {
      unseen.left = unseen.right - 1
    }

    if cell.y > 0 and layout.at(Cell { ..cell, y: cell.y - 1 }) == region {
      unseen.top = unseen.bottom - 1
    }

    for near in unseen.overlap(layout.area()).cells() { visit(region, near) }
  }
}
