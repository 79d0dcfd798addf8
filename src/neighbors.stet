// Which regions lie near each other.
import ./grid { Cell }
import ./layout { Layout }
import ./picture { RegionId }

// For each region, the regions that come within `distance` steps of it, and how many of the cells
// on its edge they come that near to.
pub fn borders(layout: Layout, region_count: Size, distance: Int) -> List<Map<RegionId, Int>> {
  var lengths = List.filled(region_count, Map<RegionId, Int>())
  for cell in layout.cells() {
    region = layout.at(cell) else continue
    if not layout.is_on_edge(cell) { continue }
    for other in regions_near(layout, cell, distance) {
      if other != region { lengths[region].increment(other) }
    }
  }

  lengths
}

pub fn regions_near(layout: Layout, cell: Cell, distance: Int) -> List<RegionId> {
  var regions = List<RegionId>()
  for other in layout.near(cell, distance) {
    if layout.at(other) is some(region) { _ = regions.push_unique(region) }
  }

  regions
}
