// Cuts a gap between regions that feel alike, and restores what turns out not to be needed for one.
import ./dead_ends { DeadEnds }
import ./fingertip
import ./job { Job }
import ./layout { Layout }
import ./neighbors
import ./rescue
import ./widen { Held }

pub fn make_gaps(edit layout: Layout, job: Job, held: Held) {
  claim layout.width == old layout.width and layout.height == old layout.height

  uncut = copy layout
  cut_gaps(edit layout, job, uncut, held)
  fingertip.clear_thin_cells(edit layout, job.embosser.min_width)
  cut = copy layout
  restore(edit layout, job)
  layout = rescue.rescue_removed(job, uncut, cut, layout) else return
  restore(edit layout, job)
}

// Wherever regions that clash are too close, makes one side unlabeled. Held cells are never cut,
// and needn't be, since they already keep their distance from each other.
fn cut_gaps(edit layout: Layout, job: Job, uncut: Layout, held: Held) {
  neighbors.for_each_near(held, job.embosser.gap, (region, near) => {
    other = uncut.at(near) else return
    if job.clash(region, other) and held.at(near) is none { layout.at(near) = none }
  })

  neighbors.for_each_near(uncut, job.embosser.gap, (region, near) => {
    other = uncut.at(near) else return
    if not job.clash(region, other) or held.at(near) is not none { return }
    if job.picture.gives_way(other, region) { layout.at(near) = none }
  })
}

// A gap may have been cut for a neighbor that was then removed itself. This gives a region back
// each square of its drawing that nothing needs any more, before another can grow over it.
fn restore(edit layout: Layout, job: Job) {
  unneeded = unneeded_cells(layout, job)
  is_wide = fingertip.wide_cells(unneeded, job.embosser.min_width)
  var dead_ends = DeadEnds(layout.area(), job.embosser.min_width)
  for target in unneeded.cells() {
    region = unneeded.at(target) else continue
    if layout.at(target) == region or not is_wide.at(target) { continue }

    // Two regions that come back may clash with each other, and then the first one stays.
    square = dead_ends.search(region, target, window => {
      job.costs_with_gaps(layout, region, window, cell => {
        if unneeded.at(cell) == region { 0 } else { none }
      })
    }) else continue

    for cell in square.cells() { layout.at(cell) = region }
  }
}

// The drawing, without the cells that another region is on or needs for a gap.
fn unneeded_cells(layout: Layout, job: Job) -> Layout {
  drawing = job.picture.drawing
  var unneeded = drawing.map(id => some(id))
  for cell in drawing.cells() {
    if layout.at(cell) is some(region) and region != drawing.at(cell) { unneeded.at(cell) = none }
  }

  neighbors.for_each_near(layout, job.embosser.gap, (region, near) => {
    if layout.at(near) is not none or unneeded.at(near) is none { return }
    if job.clash(region, drawing.at(near)) { unneeded.at(near) = none }
  })

  unneeded
}
