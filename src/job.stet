// What the steps of one layout all need to know.
import ./embosser { Embosser, TextureId }
import ./grid { Area, Cell }
import ./layout { Layout }
import ./neighbors
import ./picture { Picture, RegionId }
import ./squares { Costs, Tally }

pub data Job {
  picture: read Picture,
  embosser: read Embosser,
  // Each region's texture, unless it's smooth. The first layout is made before these are chosen,
  // and has no gaps.
  textures: List<TextureId?>? = none,
  // False only for a layout that's made to choose textures from, and is never saved.
  keeps_outlines: Bool = true,
}

// Whether two regions need a gap between them.
pub fn Job.clash(self, a: RegionId, b: RegionId) -> Bool {
  a != b
    and @textures is some(textures)
    and textures[a] is some(first)
    and textures[b] is some(second)
    and @embosser.feel_alike(first, second)
}

// Whether any two regions in the layout are too close.
pub fn Job.needs_gaps(self, layout: Layout) -> Bool {
  nearby = neighbors.borders(layout, @picture.regions.size, @embosser.gap, @embosser.min_width)
  for region, borders in nearby {
    if borders.any((other, _) => @clash(region, other)) { return true }
  }

  false
}

// Counts the cells that the region clashes with, as far as a gap beyond the window.
pub fn Job.clashes(self, layout: Layout, region: RegionId, window: Area) -> Tally {
  // Most cells have the same region as the one before.
  var last: RegionId? = none, last_clashes = false
  Tally(window.grown(@embosser.gap).overlap(layout.area()), cell => {
    if layout.at(cell) != last {
      last = layout.at(cell)
      last_clashes = last is some(other) and @clash(region, other)
    }

    Int(last_clashes)
  })
}

// A table of `cost` for the window, in which a cell is blocked if it's within a gap of what the
// region clashes with in `layout`.
pub fn Job.costs_with_gaps(
  self,
  layout: Layout,
  region: RegionId,
  window: Area,
  cost: fn(Cell) -> Int?,
) -> Costs {
  if @textures is none { return Costs(window, cost) }

  clashes = @clashes(layout, region, window)
  Costs(window, cell => if clashes.total(cell.around(@embosser.gap)) == 0 {
    cost(cell)
  } else {
    none
  })
}
