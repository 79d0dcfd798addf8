// A slow, plain model of what a conversion may do, for the generated tests in relief.tests. It
// looks only at the drawing and the result, and calls none of the steps that make a layout.
import ./fingertip
import ./grid { Area, Cell }
import ./layout { Layout }
import ./neighbors
import ./picture { RegionId }
import ./relief { Relief }

// Whether both regions have textures, which a finger could take for one.
pub fn feel_alike(relief: Relief, a: RegionId, b: RegionId) -> Bool {
  (some(first), some(second)) = (relief.textures[a], relief.textures[b]) else return false
  relief.embosser.feel_alike(first, second)
}

// The squares of the minimum width that hold the cell, and that lie inside the picture.
fn squares_on(relief: Relief, cell: Cell) -> List<Area> {
  width = relief.embosser.min_width
  corners = Cell { x: cell.x - width + 1, y: cell.y - width + 1 }.square(width)
  corners.cells()
    .map(corner => corner.square(width))
    .filter(square => { square.overlap(relief.layout.area()) == square })
}

pub fn was_thin(relief: Relief, cell: Cell) -> Bool {
  drawing = relief.picture.drawing
  not squares_on(relief, cell)
    .any(square => { square.cells().all(at => drawing.at(at) == drawing.at(cell)) })
}

// The cells of the squares that are still just as they were drawn.
pub fn kept_squares(relief: Relief) -> Layout {
  var kept = copy relief.layout
  for cell in kept.cells() {
    if kept.at(cell) != relief.picture.drawing.at(cell) { kept.at(cell) = none }
  }

  is_wide = fingertip.wide_cells(kept, relief.embosser.min_width)
  for cell in is_wide.cells() {
    if not is_wide.at(cell) { kept.at(cell) = none }
  }

  kept
}

// What an essential region may take

// Whether the cell is near enough to where the essential region was drawn, and in no patch.
pub fn may_absorb(relief: Relief, id: RegionId, cell: Cell) -> Bool {
  drawing = relief.picture.drawing
  drawing.near(cell, relief.embosser.min_width).any(at => drawing.at(at) == id)
    and not squares_on(relief, cell).any(square => {
      square.cells().all(at => not relief.picture.region_at(at).essential and was_thin(relief, at))
    })
}

// Whether the cell is in a square that the region owns, and that widens one of its thin cells.
pub fn widens(relief: Relief, id: RegionId, cell: Cell) -> Bool {
  squares_on(relief, cell).any(square => {
    square.cells().all(at => relief.layout.at(at) == id)
      and square.cells().any(at => relief.picture.drawing.at(at) == id and was_thin(relief, at))
  })
}

// Whether the region lost a cell within its farthest reach, and another essential one is near that.
pub fn was_pushed(relief: Relief, id: RegionId, cell: Cell) -> Bool {
  (picture, layout, embosser) = (relief.picture, relief.layout, relief.embosser)
  layout.near(cell, 2 * embosser.min_width + embosser.gap).any(lost => {
    picture.drawing.at(lost) == id
      and layout.at(lost) != id
      and neighbors.regions_near(layout, lost, embosser.min_width - 1 + embosser.gap)
        .any(other => other != id and picture.regions[other].essential)
  })
}

// Whether the thin cell can't be widened without a cell of a region that's at least this important.
pub fn has_to_take(relief: Relief, cell: Cell, importance: Int) -> Bool {
  squares_on(relief, cell).all(square => square.cells().any(at => {
    region = relief.picture.region_at(at)
    not region.essential and region.importance >= importance
  }))
}

// What a region may lose, and which cells may stay unlabeled

// A square of the minimum width that's drawn as one ordinary region, and isn't all owned by it,
// although no essential region is on it and none that feels alike is within a gap of it.
pub fn needless_loss(relief: Relief) -> Cell? {
  (drawing, layout, embosser) = (relief.picture.drawing, relief.layout, relief.embosser)
  drawing.cells().first_where(corner => {
    (id, square) = (drawing.at(corner), corner.square(embosser.min_width))
    not relief.picture.regions[id].essential
      and square.cells().all(cell => drawing.area().has(cell) and drawing.at(cell) == id)
      and square.cells().any(cell => layout.at(cell) != id)
      and not square.grown(embosser.gap).overlap(drawing.area()).cells().any(cell => {
        other = layout.at(cell) else return false
        if square.has(cell) and relief.picture.regions[other].essential { return true }
        other != id and feel_alike(relief, id, other)
      })
  })
}

// Whether the cell is within a gap of two regions that feel alike.
fn is_between_alike(relief: Relief, cell: Cell) -> Bool {
  near = neighbors.regions_near(relief.layout, cell, relief.embosser.gap)
  near.any(a => near.any(b => { a != b and feel_alike(relief, a, b) }))
}

// Whether the region could own this whole square without harming another.
fn has_room(relief: Relief, id: RegionId, square: Area) -> Bool {
  (picture, layout, embosser) = (relief.picture, relief.layout, relief.embosser)
  is_free = square.cells().all(cell => {
    if not layout.area().has(cell) { return false }
    may_cover = if picture.regions[id].essential {
      may_absorb(relief, id, cell)
    } else {
      not picture.region_at(cell).essential
    }

    layout.at(cell) == id
      or (layout.at(cell) is none and may_cover and not is_between_alike(relief, cell))
  })

  is_free and square.grown(embosser.gap).overlap(layout.area()).cells().all(cell => {
    other = layout.at(cell) else return true
    other == id or not feel_alike(relief, id, other)
  })
}

pub fn check_unlabeled_cells(relief: Relief) {
  (drawing, layout, width) = (relief.picture.drawing, relief.layout, relief.embosser.min_width)
  (kept, was_wide) = (kept_squares(relief), fingertip.wide_cells(drawing, width))
  for cell in layout.cells().filter(cell => layout.at(cell) is none) {
    for id in neighbors.regions_near(layout, cell, 1) {
      corners = Cell { x: cell.x - width + 1, y: cell.y - width + 1 }.square(width)
      for square in corners.cells().map(corner => corner.square(width)) {
        if not has_room(relief, id, square) { continue }

        // The one excuse is that it would take the region too far over another's wide part.
        expect not neighbors.regions_near(kept, cell, 1).has(id)
        expect square.cells().any(at => {
          layout.at(at) is none and was_wide.at(at) and drawing.at(at) != id
        })
      }
    }
  }
}
