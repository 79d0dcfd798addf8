// Reads the output's text back, and compares it with what the drawing and the new grid show. It
// works all of that out the slow way, and shares only the colors' names with the real code.
import ./embossed { to_dots }
import ./embosser { Embosser }
import ./grid { Cell }
import ./picture { Picture, Region }
import ./sheet { SheetFile }
import ./words

// A conversion as a curator sees it. The grids hold labels, and "." for an unlabeled cell.
pub type Readback {
  regions: List<Region>,
  embosser: Embosser,
  drawn: Map<Cell, Text>,
  owners: Map<Cell, Text>,
  width: Int,
  height: Int,
}

pub fn Readback.new(picture: Picture, embosser: Embosser, region_grid: Str) -> Readback {
  var drawn = Map<Cell, Text>(), owners = Map<Cell, Text>()
  for y, line in region_grid.lines() {
    for x, label in line.words().list() {
      drawn[Cell { x, y }] = picture.region_at(Cell { x, y }).label
      owners[Cell { x, y }] = label
    }
  }

  (width, height) = (picture.drawing.width, picture.drawing.height)
  expect owners.size == width * height
  Readback { regions: picture.regions, embosser, drawn, owners, width, height }
}

fn cells_of(grid: Map<Cell, Text>, label: Str) -> List<Cell> {
  grid.keys().filter(cell => grid[cell] == label)
}

fn are_near(a: Cell, b: Cell, steps: Int) -> Bool {
  (a.x - b.x).abs() <= steps and (a.y - b.y).abs() <= steps
}

fn come_near(cells: [Cell], others: [Cell], steps: Int) -> Bool {
  cells.any(a => others.any(b => are_near(a, b, steps)))
}

fn connected_groups(cells: [Cell]) -> List<List<Cell>> {
  var groups = List<List<Cell>>()
  for cell in cells {
    joined = groups.filter(group => come_near(group, [cell], 1)).flat_map(group => group) + [cell]
    groups.retain(group => not come_near(group, [cell], 1))
    groups.push(joined)
  }

  groups
}

fn Readback.was_wide(self, cell: Cell) -> Bool {
  side = @embosser.min_width
  any top in cell.y - side + 1..cell.y + 1, left in cell.x - side + 1..cell.x + 1 {
    every y in top..top + side, x in left..left + side { @drawn.get(Cell { x, y }) == @drawn[cell] }
  }
}

// Essential ones first, then by importance, then by drawn size, and then as they were listed.
fn Readback.by_priority(self) -> List<Region> {
  @regions.sorted_by(region => {
    (not region.essential, -region.importance, -cells_of(@drawn, region.label).size)
  })
}

fn title(region: Region) -> Text {
  if region.name is some(name) { "{name} ({region.label})" } else { region.label }
}

fn Readback.ninth(self, cell: Cell) -> Text {
  row = ["top", "middle", "bottom"][(6 * cell.y + 3) / (2 * @height)]
  column = ["left", "center", "right"][(6 * cell.x + 3) / (2 * @width)]
  "{row} {column}".replace("middle center", "center")
}

// Every label that owns no cell is listed as removed, and every group of lost cells has one line.
pub fn Readback.check_losses(self, text: Str) {
  (removed, some(reduced)) = text.cut_text("\nDetails removed from regions in the key:") else {
    panic("there's no second section")
  }

  regions = @by_priority()
  @check_section(removed, regions.filter(region => cells_of(@owners, region.label).is_empty()))
  @check_section(reduced, regions.filter(region => {
    not cells_of(@owners, region.label).is_empty() and not @lost_cells(region).is_empty()
  }))
}

fn Readback.lost_cells(self, region: Region) -> List<Cell> {
  cells_of(@drawn, region.label).filter(cell => @owners[cell] != region.label)
}

fn Readback.check_section(self, section: Str, regions: [Region]) {
  expect section.ends_with(" none\n") == regions.is_empty()
  entries = section.split_text("\n* ").list()[1..].map(entry => entry.lines())
  expect entries.map(lines => Text(lines[0].cut(':').0)) == regions.map(region => title(region))
  for index, region in regions {
    lines = entries[index]
    expect lines[0].ends_with(": {words.color_name(region.color)}, importance {region.importance}")
    if cells_of(@drawn, region.label).is_empty() {
      expect lines[1..] == ["  It has no cell in the drawing."]
      continue
    }

    // The lines go from the largest loss to the smallest, and each uses up the one it describes.
    var losses = connected_groups(@lost_cells(region))
    for line in lines[1..] {
      found = losses.find_where(loss => @describes(line, region, loss)) else {
        panic("no loss of {region.label} fits: {line}")
      }

      size = losses.remove(found).size
      expect losses.all(loss => loss.size <= size)
    }

    expect losses.is_empty()
  }
}

fn Readback.describes(self, line: Str, region: Region, loss: [Cell]) -> Bool {
  [place, cause, now] = line.split_text(". ").list() else return false
  size = if loss.size == 1 { "1 cell" } else { "{loss.size} cells" }
  rows = span("row", loss.map(cell => cell.y + 1))
  columns = span("column", loss.map(cell => cell.x + 1))
  loss.any(cell => place == "  - {size} at the {@ninth(cell)}, {rows}, {columns}")
    and cause == @cause(region, loss)
    and @names_replacements(now, loss)
}

fn span(noun: Str, numbers: [Int]) -> Text {
  (low, high) = (numbers.sorted()[0], numbers.sorted()[numbers.size - 1])
  if low == high { "{noun} {low}" } else { "{noun}s {low} to {high}" }
}

fn Readback.cause(self, region: Region, loss: [Cell]) -> Text {
  pieces = connected_groups(cells_of(@drawn, region.label))
  is_whole = pieces.any(piece => piece.size == loss.size and piece.has(loss[0]))
  what = if is_whole { "A whole piece" } else { "A part" }

  // Thinness is never the reason that an essential region loses a cell.
  displaced = loss.filter(cell => region.essential or @was_wide(cell))
  if displaced.is_empty() { return "{what} that was too narrow to feel" }

  // What they made room for has to be there.
  others = @owners.keys().filter(cell => @owners[cell] != "." and @owners[cell] != region.label)
  expect displaced.all(cell => come_near([cell], others, @embosser.min_width - 1 + @embosser.gap))
  also = if displaced.size < loss.size { "was too narrow in places, and also " } else { "" }
  is_essential_near = @regions.any(other => {
    other.essential
      and other.label != region.label
      and come_near(loss, cells_of(@owners, other.label), @embosser.min_width)
  })

  if is_essential_near {
    return "{what} that {also}made room for an essential region or a gap"
  }

  "{what} that {also}lay too close to a neighbor that felt alike"
}

// Whether the sentence names all that's now on the lost cells and nothing else, with the most
// first.
fn Readback.names_replacements(self, sentence: Str, loss: [Cell]) -> Bool {
  var counts = Map<Text, Int>()
  for cell in loss {
    owner = @regions.first_where(region => region.label == @owners[cell])
    counts.increment(if owner is some(region) { title(region) } else { "a smooth area" })
  }

  list = sentence.strip_prefix("Now ")?.strip_suffix(".") else return false
  names = list.replace(" and ", ", ").split_text(", ").map(name => Text(name))
  names.sorted() == counts.keys().sorted() and names.map(name => -counts[name]).is_sorted()
}

// The key has the regions that are left in exploration order, and each entry leads a finger to its
// region.
pub fn Readback.check_key(self, text: Str, texture_grid: Str) {
  order = @exploration_order()
  entries = text.split_text("\n\n").list()[1..].map(entry => entry.lines())
  expect entries.map(lines => Text(lines[0]))
    == List.filled_by(order.size, index => "{index + 1}. {title(order[index])}")

  textures = texture_grid.lines().map(line => line.words().list())
  var starts = List<Cell>()
  for index, region in order {
    [_, description, way] = entries[index] else panic("an entry has three lines")
    cells = cells_of(@owners, region.label)
    texture = textures[cells[0].y][cells[0].x]
    expect cells.all(cell => textures[cell.y][cell.x] == texture)
    @check_description(description, region, texture)

    start = cells.first_where(cell => {
      way.ends_with(" the {@ninth(cell)}: row {cell.y + 1}, column {cell.x + 1}.")
    }) else panic("this isn't a cell of {region.label}: {way}")

    @check_start(start, cells)
    if order[..index].find_last_where(other => @are_neighbors(other, region)) is some(from) {
      expect way.starts_with(
        "   From number {from + 1}, go {direction(starts[from], start)} to the "
      )
    } else {
      expect way.starts_with("   Start at the ")
    }

    starts.push(start)
  }
}

fn Readback.are_neighbors(self, a: Region, b: Region) -> Bool {
  come_near(cells_of(@owners, a.label), cells_of(@owners, b.label), @embosser.gap + 1)
}

fn Readback.exploration_order(self) -> List<Region> {
  var left = @by_priority().filter(region => not cells_of(@owners, region.label).is_empty())
  var order = List<Region>()
  while not left.is_empty() {
    next = left.find_where(region => order.any(explored => @are_neighbors(explored, region)))
    order.push(left.remove(next else 0))
  }

  order
}

fn Readback.check_description(self, line: Str, region: Region, texture: Str) {
  (before, some(after)) = line.cut_text(" Its color is ") else panic("there's no color: {line}")
  if region.smooth {
    expect before == "   Smooth." and texture == "."
  } else {
    number = texture.to_int() else panic("a texture is a number")
    expect before == "   Texture {number}, {@embosser.textures[number - 1]}."
  }

  var remarks = ""
  if region.essential {
    remarks.add(" Essential.")
    drawn = cells_of(@drawn, region.label)
    thin = drawn.filter(cell => not @was_wide(cell))
    if thin.size == drawn.size or thin.any(cell => @owners[cell] == region.label) {
      remarks.add(" Thin parts are wider than in the original.")
    }

    // Whatever the rule, a visitor who's told of widening has to be able to find some.
    if after.contains("wider") {
      gained = cells_of(@owners, region.label).filter(cell => @drawn[cell] != region.label)
      expect come_near(thin, gained, @embosser.min_width + @embosser.gap)
    }
  }

  pieces = connected_groups(cells_of(@owners, region.label)).size
  if pieces > 1 { remarks.add(" It has {pieces} separate pieces.") }
  expect after == "{words.color_name(region.color)}.{remarks}"
}

// A finger starts in the region's largest piece, as far as it can from all that's outside it. Of
// such cells, it's the nearest to the piece's average, then the topmost, and then the leftmost.
fn Readback.check_start(self, start: Cell, cells: [Cell]) {
  pieces = connected_groups(cells)
  piece = pieces.first_where(piece => piece.has(start)) else panic("each cell is in a piece")
  expect pieces.all(other => other.size <= piece.size)

  inside = Set.of(piece)
  expect piece.all(cell => depth(cell, inside) <= depth(start, inside))

  expect start == place_in(piece)
}

fn place_in(piece: [Cell]) -> Cell {
  inside = Set.of(piece)
  (row, column) = (piece.sum(cell => cell.y) / piece.size, piece.sum(cell => cell.x) / piece.size)
  piece.min_by(cell => {
    (-depth(cell, inside), (cell.y - row).abs() + (cell.x - column).abs(), cell.y, cell.x)
  }) else panic("a piece has a cell")
}

// Each entry ends with the place of each piece, on a sheet that wasn't turned.
pub fn Readback.check_places(self, text: Str, sheet: SheetFile) {
  entries = text.split_text("\n\n").list()[1..]
  for index, region in @exploration_order() {
    pieces = connected_groups(cells_of(@owners, region.label))
      .sorted_by(piece => (-piece.size, piece.map(cell => (cell.y, cell.x)).sorted()[0]))
    expect entries[index].lines()[3..].map(line => Text(line)) == pieces.map(piece => {
      left = distance_to(place_in(piece).x, @width, sheet.width, sheet)
      top = distance_to(place_in(piece).y, @height, sheet.height, sheet)
      "   On the sheet: {left} mm from the left, {top} mm from the top."
    })
  }
}

// Millimeters from the edge of a side to the center of one of the cells that are centered along it.
fn distance_to(position: Int, cells: Int, side: Int, sheet: SheetFile) -> F64 {
  first = (to_dots(sheet, F64(side)) - cells * sheet.cell) / 2
  dots = F64(first) + (F64(position) + 0.5) * F64(sheet.cell)
  (dots * 25.4 / F64(sheet.dpi) + 1e-9).round()
}

// How many steps it takes to leave the piece, even by the picture's border.
fn depth(cell: Cell, piece: Set<Cell>) -> Int {
  var steps = 1
  while cell.around(steps).cells().all(near => piece.has(near)) { steps += 1 }
  steps
}

// An axis is named if the move along it is at least half of the move along the other.
fn direction(from: Cell, to: Cell) -> Text {
  (across, down) = (to.x - from.x, to.y - from.y)
  var parts = List<Text>()
  if 2 * down.abs() >= across.abs() {
    parts.push(if down > 0 { "down" } else { "up" })
  }

  if 2 * across.abs() >= down.abs() {
    parts.push(if across > 0 { "right" } else { "left" })
  }

  parts.join(" and ")
}
