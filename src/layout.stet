// A layout says which region has each cell once a picture is converted. drafting.stet makes one.
import ./grid { Grid }
import ./picture { RegionId }

// The region that *owns* each cell, or none if the cell is *unlabeled*. A smooth region owns cells
// like any other.
pub type Layout = Grid<RegionId?>

// How many cells each region has.
pub fn cell_counts(layout: Layout, region_count: Size) -> List<Int> {
  claim result.size == region_count
  claim every id in 0..region_count { result[id] == layout.values.count_of(id) }

  var counts = List.filled(region_count, 0)
  for owner in layout.values {
    if owner is some(region) { counts[region] += 1 }
  }

  counts
}
