// The rules that a layout has to meet, and a check of each. A check looks only near each
// cell, and is proved to agree with its rule, which speaks of the whole picture. Nothing here calls
// the code that makes a layout.
part lost_in_gaps, removals, smoothness, spreading, wide_parts

import ./embosser { Embosser, Length, TextureId }
import ./grid { Area, Cell }
import ./layout { Layout, cell_counts }
import ./picture { Picture, RegionId }

// The region that owns a cell, or none if it's unlabeled or outside the picture.
fn owner(layout: Layout, x: Int, y: Int) -> RegionId? {
  if 0 <= x < layout.width and 0 <= y < layout.height { layout.at(Cell { x, y }) } else { none }
}

spec fn is_within(distance: Int, dx: Int, dy: Int) -> Bool {
  -distance <= dx <= distance and -distance <= dy <= distance
}

// Whether these are two different regions whose textures a finger could take for one.
fn are_confusable(embosser: Embosser, textures: [TextureId?], a: RegionId?, b: RegionId?) -> Bool {
  (some(first), some(second)) = (a, b) else return false
  if max(first, second) >= textures.size { return true }
  (some(p), some(q)) = (textures[first], textures[second]) else return false
  first != second and (p == q or embosser.confused.has((p, q)) or embosser.confused.has((q, p)))
}

// No two regions that feel alike come within the gap's width of each other, even diagonally.
pub spec fn alike_are_apart(layout: Layout, embosser: Embosser, textures: [TextureId?]) -> Bool {
  every y in 0..layout.height, x in 0..layout.width { has_gap(layout, embosser, textures, x, y) }
}

spec fn has_gap(
  layout: Layout,
  embosser: Embosser,
  textures: [TextureId?],
  x: Int,
  y: Int,
) -> Bool {
  every v in 0..layout.height, u in 0..layout.width {
    if is_within(embosser.gap, u - x, v - y) {
      not are_confusable(embosser, textures, owner(layout, x, y), owner(layout, u, v))
    }
  }
}

// So on a sheet, two textured regions that come that near each other never have the same surface.
pub proof fn neighbors_differ(
  layout: Layout,
  embosser: Embosser,
  textures: [TextureId?],
  here: Cell,
  there: Cell,
) {
  require alike_are_apart(layout, embosser, textures)
  require every texture in textures {
    if texture is some(id) { id < embosser.textures.size }
  }

  require is_within(embosser.gap, there.x - here.x, there.y - here.y)
  claim if embosser.sheet is some(sheet)
      and owner(layout, here.x, here.y) is some(a)
      and owner(layout, there.x, there.y) is some(b)
      and a != b {
    max(a, b) < textures.size
      and if textures[a] is some(p) and textures[b] is some(q) {
        sheet.surfaces[p] != sheet.surfaces[q]
      }
  }

  if layout.area().has(here) and layout.area().has(there) {
    prove has_gap(layout, embosser, textures, here.x, here.y)
    prove not are_confusable(
      embosser,
      textures,
      owner(layout, here.x, here.y),
      owner(layout, there.x, there.y),
    )
  }
}

pub fn check_gaps(layout: Layout, embosser: Embosser, textures: [TextureId?]) -> Bool {
  claim result == alike_are_apart(layout, embosser, textures)

  for y in 0..layout.height {
    for x in 0..layout.width {
      if not check_gap_at(layout, embosser, textures, x, y) { return false }
    }
  }

  true
}

fn check_gap_at(
  layout: Layout,
  embosser: Embosser,
  textures: [TextureId?],
  x: Size,
  y: Size,
) -> Bool {
  proved require x == 0 or has_gap(layout, embosser, textures, x - 1, y)
  claim result == has_gap(layout, embosser, textures, x, y)

  here = owner(layout, x, y)

  // If the cell to the left is the same, it has vouched for all but the last column.
  first = if x > 0 and owner(layout, x - 1, y) == here {
    x + embosser.gap
  } else {
    max(x - embosser.gap, 0)
  }

  for v in max(y - embosser.gap, 0)..min(y + embosser.gap + 1, layout.height) {
    for u in first..min(x + embosser.gap + 1, layout.width) {
      if are_confusable(embosser, textures, here, owner(layout, u, v)) { return false }
    }
  }

  true
}

// Every cell that a region owns lies in a square of the minimum width that's all one region.
pub spec fn nothing_is_thin(layout: Layout, embosser: Embosser) -> Bool {
  every y in 0..layout.height, x in 0..layout.width {
    owner(layout, x, y) is none or is_wide(layout, embosser.min_width, x, y)
  }
}

spec fn is_wide(layout: Layout, width: Length, x: Size, y: Size) -> Bool {
  any top in y - width + 1..y + 1, left in x - width + 1..x + 1 {
    is_square_of(layout, width, left, top, owner(layout, x, y))
  }
}

spec fn is_square_of(layout: Layout, width: Int, left: Int, top: Int, region: RegionId?) -> Bool {
  every v in top..top + width, u in left..left + width { owner(layout, u, v) == region }
}

pub fn check_widths(layout: Layout, embosser: Embosser) -> Bool {
  claim result == nothing_is_thin(layout, embosser)

  for y in 0..layout.height {
    // A square vouches for all of its cells in this row.
    var wide_until = 0
    for x in 0..layout.width {
      invariant every u in x..min(wide_until, layout.width) {
        is_wide(layout, embosser.min_width, u, y)
      }

      if x < wide_until or owner(layout, x, y) is none { continue }
      wide_until = end_of_square(layout, embosser.min_width, x, y) else return false
    }
  }

  true
}

// The column after the rightmost square that makes this cell wide.
fn end_of_square(layout: Layout, width: Length, x: Size, y: Size) -> Int? {
  claim (result is not none) == is_wide(layout, width, x, y)
  claim if result is some(end) {
    every u in x..min(end, layout.width) { is_wide(layout, width, u, y) }
  }

  here = owner(layout, x, y)
  for left in reverse x - width + 1..x + 1 {
    invariant every v in y - width + 1..y + 1, u in left..x + 1 {
      not is_square_of(layout, width, u, v, here)
    }

    for top in y - width + 1..y + 1 {
      invariant every v in y - width + 1..top { not is_square_of(layout, width, left, v, here) }

      if check_square(layout, width, left, top, here) {
        prove every u in x..min(left + width, layout.width) { is_wide(layout, width, u, y) } by {
          prove owner(layout, u, y) == here
        }

        return left + width
      }
    }
  }

  none
}

fn check_square(layout: Layout, width: Length, left: Int, top: Int, region: RegionId?) -> Bool {
  claim result == is_square_of(layout, width, left, top, region)

  // Along a slanted edge, nearly every square that fails does so at a corner.
  (right, bottom) = (left + width - 1, top + width - 1)
  owner(layout, right, top) == region
    and owner(layout, left, bottom) == region
    and owner(layout, right, bottom) == region
    and every v in top..top + width, u in left..left + width { owner(layout, u, v) == region }
}

fn is_essential(picture: Picture, region: RegionId?) -> Bool {
  region is some(id) and picture.regions.get(id)?.essential == true
}

// No ordinary region owns a cell that an essential one was drawn on, and the essential one owns
// that cell or one at most a minimum width and a gap away.
pub spec fn essentials_are_kept(picture: Picture, layout: Layout, embosser: Embosser) -> Bool {
  every y in 0..picture.drawing.height, x in 0..picture.drawing.width {
    is_kept(picture, layout, embosser, x, y)
  }
}

spec fn is_kept(picture: Picture, layout: Layout, embosser: Embosser, x: Int, y: Int) -> Bool {
  drawn = picture.drawing.at(Cell { x, y })
  here = owner(layout, x, y)
  if is_essential(picture, drawn) {
    (here is none or is_essential(picture, here))
      and owns_cell_near(layout, drawn, x, y, embosser.min_width + embosser.gap)
  }
}

spec fn owns_cell_near(layout: Layout, region: RegionId, x: Int, y: Int, distance: Int) -> Bool {
  any v in 0..layout.height, u in 0..layout.width {
    is_within(distance, u - x, v - y) and owner(layout, u, v) == region
  }
}

// So an essential region that has a cell in the drawing has one in the layout.
pub proof fn essential_owns_a_cell(
  picture: Picture,
  layout: Layout,
  embosser: Embosser,
  id: RegionId,
) {
  require essentials_are_kept(picture, layout, embosser)
  require id < picture.regions.size, picture.regions[id].essential, picture.sizes[id] != 0
  claim layout.has(id)

  prove picture.drawing.has(id)
}

pub fn check_essentials(picture: Picture, layout: Layout, embosser: Embosser) -> Bool {
  claim result == essentials_are_kept(picture, layout, embosser)

  for y in 0..picture.drawing.height {
    for x in 0..picture.drawing.width {
      if not check_kept_at(picture, layout, embosser, x, y) { return false }
    }
  }

  true
}

fn check_kept_at(picture: Picture, layout: Layout, embosser: Embosser, x: Size, y: Size) -> Bool {
  claim result == is_kept(picture, layout, embosser, x, y)

  drawn = picture.drawing.at(Cell { x, y })
  here = owner(layout, x, y)
  if not is_essential(picture, drawn) or here == drawn { return true }
  if here is not none and not is_essential(picture, here) { return false }

  reach = embosser.min_width + embosser.gap
  for v in max(y - reach, 0)..min(y + reach + 1, layout.height) {
    for u in max(x - reach, 0)..min(x + reach + 1, layout.width) {
      if owner(layout, u, v) == drawn { return true }
    }
  }

  false
}
