// Brings back the regions that gaps removed for the sake of one that matters less.
//
// That cuts the lesser ones, which may then need rescuing in turn. So regions are settled one at a
// time, starting with those that matter most, and none is cut once it's settled.
import ./fingertip
import ./grid { Area, Cell }
import ./job { Job }
import ./layout { Layout, cell_counts }
import ./neighbors
import ./picture { RegionId }

type Rescue {
  job: read Job,
  uncut: read Layout,
  // Higher for a region that matters more.
  weights: List<Int>,
  settled: Layout,
}

// The three layouts are from before the usual gaps were cut, from just after, and from after the
// needless ones were restored. The result leaves out most of what was restored, which is to be
// restored again. It's none if the gaps removed no region.
pub fn rescue_removed(job: Job, uncut: Layout, cut: Layout, restored: Layout) -> Layout? {
  claim if result is some(layout) {
    layout.width == restored.width and layout.height == restored.height
  }

  regions = job.picture.regions
  (before, after) = (cell_counts(uncut, regions.size), cell_counts(restored, regions.size))
  ranked = List.filled_by(regions.size, id => RegionId(id)).sorted_by(id => job.picture.rank(id))
  if ranked.all(id => before[id] == 0 or after[id] > 0) { return none }

  var weights = List.filled(regions.size, 0)
  for position, id in ranked { weights[id] = -position }

  settled =
    restored.map(owner => if owner is some(id) and regions[id].essential { owner } else { none })
  var rescue = Rescue { job, uncut, weights, settled }
  var usual = with_returns(cut, restored, regions.size)
  squares = squares_by_region(job, uncut)
  for region in ranked {
    if regions[region].essential { continue }

    // A cut is wider than a square, so it can't take part of one and leave all four corners.
    kept = squares[region].filter(square => square.corners().all(cell => usual.at(cell) == region))
    rescued = if kept.is_empty() { rescue.squares_to_rescue(region, squares[region]) } else { [] }
    for strip in strips(rescued) {
      for cell in strip.grown(job.embosser.gap).overlap(usual.area()).cells() {
        if usual.at(cell) is some(other) and job.clash(region, other) { usual.at(cell) = none }
      }
    }

    for strip in strips(kept) + strips(rescued) {
      for cell in strip.cells() { rescue.settled.at(cell) = region }
    }
  }

  take rescue.settled
}

// What the cuts left, and the regions that they removed but that came back. Other restored cells
// aren't included, since they may lie in the gap of a region that's about to be rescued.
fn with_returns(cut: Layout, restored: Layout, region_count: Size) -> Layout {
  sizes = cell_counts(cut, region_count)
  var layout = copy cut
  for cell in restored.cells() {
    if restored.at(cell) is some(region) and sizes[region] == 0 { layout.at(cell) = region }
  }

  layout
}

// The squares that a removed region gets back. Only the gaps that have to change sides do, and if
// there's a choice, it's those toward the regions that matter least.
fn Rescue.squares_to_rescue(self, region: RegionId, squares: [Area]) -> List<Area> {
  free = squares.filter(square => @rivals(@settled, region, square).is_empty())
  if free.all(square => @lesser_rivals(region, square).is_empty()) { return [] }

  // For each square, the weights of those that it was cut for, with the highest first.
  cut_for = free.map(square => {
    @lesser_rivals(region, square)
      .filter(other => @job.picture.gives_way(region, other))
      .map(other => @weights[other])
      .sorted_by(weight => -weight)
  })

  least = cut_for.min() else panic("a square is free")
  var rescued = List<Area>()
  for index, square in free {
    if cut_for[index] == least { rescued.push(square) }
  }

  rescued
}

fn Rescue.lesser_rivals(self, region: RegionId, square: Area) -> List<RegionId> {
  @rivals(@uncut, region, square).filter(other => @weights[other] < @weights[region])
}

// The regions within a gap of the square that clash with its own.
fn Rescue.rivals(self, layout: Layout, region: RegionId, square: Area) -> List<RegionId> {
  neighbors.regions_in(layout, square.grown(@job.embosser.gap), @job.embosser.min_width)
    .filter(other => @job.clash(region, other))
}

// Each region's squares of the minimum width, in reading order.
fn squares_by_region(job: Job, layout: Layout) -> List<List<Area>> {
  (sides, width) = (fingertip.square_sides(layout), job.embosser.min_width)
  var squares = List.filled(job.picture.regions.size, List<Area>())
  for cell in layout.cells() {
    region = layout.at(cell) else continue
    if sides.at(cell) < width { continue }
    squares[region].push(Cell { x: cell.x - width + 1, y: cell.y - width + 1 }.square(width))
  }

  squares
}

// Joins the squares that overlap along a row, so that their cells aren't visited once for each.
fn strips(squares: [Area]) -> List<Area> {
  var joined = List<Area>()
  for square in squares {
    if edit joined.last() is some(last) and last.top == square.top and last.right >= square.left {
      last.right = square.right
    } else {
      joined.push(square)
    }
  }

  joined
}
