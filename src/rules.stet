// The rules that a layout has to meet. Each has a part of its own, with the rule as a method of
// `Comparison`, and a check of it. A check looks only near each cell, and is proved to agree with
// its rule, which speaks of the whole picture. Nothing here calls the code that makes a layout.
part essentials
part excuses
part lost_in_gaps
part removals
part separation
part smoothness
part spreading
part wide_parts
part widths

import ./embosser { Embosser, TextureId }
import ./grid { Area, Cell }
import ./layout { Layout, cell_counts }
import ./picture { Picture, RegionId }

// A layout, beside all that it was made from.
pub data Comparison {
  picture: read Picture,
  layout: read Layout,
  embosser: read Embosser,
  textures: [TextureId?],
}

pub spec fn Comparison.meets_every_rule(self) -> Bool {
  @alike_are_apart()
    and @nothing_is_thin()
    and @essentials_are_kept()
    and @essentials_stay_close()
    and @wide_parts_are_kept()
    and @removals_are_fair()
    and @something_is_textured()
    and @smooth_are_apart()
    and @none_is_lost_in_a_gap()
}

// The region that's drawn at a place, or none if it's outside the picture.
fn Comparison.drawn(self, x: Int, y: Int) -> RegionId? {
  drawing = @picture.drawing
  if 0 <= x < drawing.width and 0 <= y < drawing.height { drawing.at(Cell { x, y }) } else { none }
}

// The region that owns a place, or none if it's unlabeled or outside the picture.
fn Comparison.owner(self, x: Int, y: Int) -> RegionId? {
  if 0 <= x < @layout.width and 0 <= y < @layout.height { @layout.at(Cell { x, y }) } else { none }
}

fn Comparison.is_essential(self, region: RegionId?) -> Bool {
  region is some(id) and @picture.regions.get(id)?.essential == true
}

// Whether these are two different regions whose textures a finger could take for one.
fn Comparison.are_confusable(self, a: RegionId?, b: RegionId?) -> Bool {
  (some(first), some(second)) = (a, b) else return false
  if max(first, second) >= @textures.size { return true }
  (some(p), some(q)) = (@textures[first], @textures[second]) else return false
  first != second and (p == q or @embosser.confused.has((p, q)) or @embosser.confused.has((q, p)))
}

spec fn is_within(distance: Int, dx: Int, dy: Int) -> Bool {
  -distance <= dx <= distance and -distance <= dy <= distance
}
