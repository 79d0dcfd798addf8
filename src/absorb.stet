// Merges each piece that's too small to feel into a neighbor.
import ./color { Palette }
import ./embosser { Length }
import ./fingertip
import ./grid { Cell, Grid }
import ./outlines { Outlines }
import ./picture { Region, RegionId }

// Afterward, every piece that isn't essential has a wide cell, unless no neighbor may take it.
//
// The slightest pieces go first, so stars merge into their sky and not the reverse, and a cluster
// of tiny leaves can grow together until it's large enough to stay.
pub fn absorb_tiny_pieces(
  edit grid: Grid<RegionId>,
  regions: [Region],
  min_width: Length,
  outlines: Outlines,
) {
  palette = Palette(regions)
  loop {
    is_wide = fingertip.wide_cells(grid, min_width)
    var tiny = grid.pieces()
    tiny.retain(piece => {
      not regions[grid.at(piece[0])].essential and not piece.any(cell => is_wide.at(cell))
    })

    tiny.sort_by_int(piece => piece.size * regions[grid.at(piece[0])].importance)

    // A piece that has grown waits for the next round, when it may no longer be tiny.
    var has_grown = grid.map(_ => false), has_merged = false
    for piece in tiny {
      if piece.any(cell => has_grown.at(cell)) { continue }
      host = best_host(grid, palette, outlines, piece) else continue

      // What an essential host may not take is left for the next round.
      taken = piece.filter(cell => outlines.allows(host, cell))
      for cell in taken { grid.at(cell) = host }
      for cell in taken {
        for other in grid.near(cell, 1) {
          if grid.at(other) == host { has_grown.at(other) = true }
        }
      }

      has_merged = true
    }

    if not has_merged { return }
  }
}

// The touching region that would hide the piece best: one with a long border and a close color.
fn best_host(
  grid: Grid<RegionId>,
  palette: Palette,
  outlines: Outlines,
  piece: [Cell],
) -> RegionId? {
  own = grid.at(piece[0])
  var borders = Map<RegionId, Int>()
  for cell in piece {
    for other in grid.near(cell, 1) {
      host = grid.at(other)
      if host != own and outlines.allows(host, cell) { borders.increment(host) }
    }
  }

  borders.keys().max_by(id => F64(borders[id]) / F64(palette.difference(own, id) + 1))
}
