// Sorts the labels into those for the key and those for the list of losses.
import ./layout
import ./neighbors
import ./picture { RegionId }
import ./relief { Relief }

pub data Inventory {
  // In exploration order.
  kept: List<RegionId>,
  removed: List<RegionId>,
  // For each region, those that a finger reaches from it directly or across a gap.
  nearby: List<List<RegionId>>,
}

pub fn Inventory.of(relief: Relief) -> Inventory {
  // Every label is in exactly one of the two lists.
  claim every id in 0..relief.picture.regions.size { result.kept.has(id) != result.removed.has(id) }
  claim result.kept.size + result.removed.size == relief.picture.regions.size

  // A label is in the key exactly when it owns a cell, and an essential one always is.
  claim every id in 0..relief.picture.regions.size { result.kept.has(id) == relief.layout.has(id) }
  claim every id, region in relief.picture.regions {
    if region.essential { result.kept.has(id) }
  }

  // Some region in the key has a texture.
  claim result.kept.any(id => relief.textures[id] is not none)

  count = relief.picture.regions.size
  sizes = layout.cell_counts(relief.layout, count)
  var present = List<RegionId>(), removed = List<RegionId>()
  for id in 0..count {
    invariant every each in 0..id { present.has(each) != removed.has(each) }

    // This is why the key has just the labels that are in the layout.
    invariant every each in 0..id { present.has(each) == (sizes[each] > 0) }
    invariant present.all(each => each < id) and removed.all(each => each < id)

    if sizes[id] > 0 { present.push(id) } else { removed.push(id) }
  }

  present.sort_by(id => relief.picture.rank(id))
  nearby = neighbors.borders(
    relief.layout,
    count,
    relief.embosser.gap + 1,
    relief.embosser.min_width,
  ).map(row => row.keys())
  proof has_a_textured_region(relief)
  Inventory { kept: exploration_order(present, nearby), removed, nearby }
}

proof fn has_a_textured_region(relief: Relief) {
  claim any id in 0..relief.picture.regions.size {
    relief.layout.has(id) and relief.textures[id] is not none
  }
}

// Starts at the first of the ranked regions, and always goes on to the first that's next to one
// already explored, so that the hand doesn't have to jump.
fn exploration_order(ranked: [RegionId], nearby: [List<RegionId>]) -> List<RegionId> {
  claim result.size == ranked.size
  claim every id: RegionId { result.has(id) == ranked.has(id) }

  var order = List<RegionId>(), left = copy ranked, is_in_reach = List.filled(nearby.size, false)
  while not left.is_empty() {
    invariant every id: RegionId { (order.has(id) or left.has(id)) == ranked.has(id) }

    next = left.remove(left.find_where(id => is_in_reach[id]) else 0)
    order.push(next)
    for other in nearby[next] { is_in_reach[other] = true }
  }

  order
}
