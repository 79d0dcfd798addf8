// Makes a layout, in steps that each have a module. What comes out is only a draft until it has
// passed the checks in rules.stet.
import ./absorb
import ./fingertip
import ./gaps
import ./holes
import ./job { Job }
import ./layout { Layout }
import ./outlines { Outlines }
import ./widen

pub fn lay_out(job: Job) -> Layout {
  claim if succeeds {
    result.width == job.picture.drawing.width and result.height == job.picture.drawing.height
  }

  held = widen.hold_essentials(job)
  var merged = copy job.picture.drawing
  for cell in held.cells() {
    if held.at(cell) is some(holder) { merged.at(cell) = holder }
  }

  outlines = Outlines(job)
  absorb.absorb_tiny_pieces(edit merged, job.picture.regions, job.embosser.min_width, outlines)

  var layout: Layout = merged.map(id => some(id))
  fingertip.clear_thin_cells(edit layout, job.embosser.min_width)
  if job.textures is not none { gaps.make_gaps(edit layout, job, held) }
  holes.fill(edit layout, job, outlines, merged)
  layout
}
