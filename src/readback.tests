// Reads the output's text back, and compares it with what the drawing and the new grid show. It
// works all of that out the slow way, and uses none of the code that wrote the text.
import ./embosser { Embosser }
import ./grid { Cell }
import ./picture { Picture, Region }

// A conversion as a curator sees it. The grids hold labels, and "." for a smooth cell.
pub type Readback {
  regions: List<Region>,
  embosser: Embosser,
  drawn: Map<Cell, Text>,
  raised: Map<Cell, Text>,
  width: Int,
  height: Int,
}

pub fn Readback.new(picture: Picture, embosser: Embosser, region_grid: Str) -> Readback {
  var drawn = Map<Cell, Text>(), raised = Map<Cell, Text>()
  for y, line in region_grid.lines() {
    for x, label in line.words().list() {
      drawn[Cell { x, y }] = picture.region_at(Cell { x, y }).label
      raised[Cell { x, y }] = label
    }
  }

  (width, height) = (picture.drawing.width, picture.drawing.height)
  expect raised.size == width * height
  Readback { regions: picture.regions, embosser, drawn, raised, width, height }
}

fn cells_of(grid: Map<Cell, Text>, label: Str) -> List<Cell> {
  grid.keys().filter(cell => grid[cell] == label)
}

fn are_near(a: Cell, b: Cell, steps: Int) -> Bool {
  (a.x - b.x).abs() <= steps and (a.y - b.y).abs() <= steps
}

fn come_near(cells: [Cell], others: [Cell], steps: Int) -> Bool {
  cells.any(a => others.any(b => are_near(a, b, steps)))
}

fn connected_groups(cells: [Cell]) -> List<List<Cell>> {
  var groups = List<List<Cell>>()
  for cell in cells {
    joined = groups.filter(group => come_near(group, [cell], 1)).flat_map(group => group) + [cell]
    groups.retain(group => not come_near(group, [cell], 1))
    groups.push(joined)
  }

  groups
}

fn Readback.was_wide(self, cell: Cell) -> Bool {
  side = @embosser.min_width
  any top in cell.y - side + 1..cell.y + 1, left in cell.x - side + 1..cell.x + 1 {
    every y in top..top + side, x in left..left + side { @drawn.get(Cell { x, y }) == @drawn[cell] }
  }
}

// Essential ones first, then by importance, then by drawn size, and then as they were listed.
fn Readback.by_priority(self) -> List<Region> {
  @regions.sorted_by(region => {
    (not region.essential, -region.importance, -cells_of(@drawn, region.label).size)
  })
}

fn title(region: Region) -> Text {
  if region.name is some(name) { "{name} ({region.label})" } else { region.label }
}

fn Readback.ninth(self, cell: Cell) -> Text {
  row = ["top", "middle", "bottom"][(6 * cell.y + 3) / (2 * @height)]
  column = ["left", "center", "right"][(6 * cell.x + 3) / (2 * @width)]
  "{row} {column}".replace("middle center", "center")
}

// Every label that isn't raised is listed as removed, and every patch of lost cells has one line.
pub fn Readback.check_losses(self, text: Str) {
  (removed, some(reduced)) = text.cut_text("\nDetails removed from regions in the key:") else {
    panic("there's no second section")
  }

  regions = @by_priority()
  @check_section(removed, regions.filter(region => cells_of(@raised, region.label).is_empty()))
  @check_section(reduced, regions.filter(region => {
    not cells_of(@raised, region.label).is_empty() and not @lost_cells(region).is_empty()
  }))
}

fn Readback.lost_cells(self, region: Region) -> List<Cell> {
  cells_of(@drawn, region.label).filter(cell => @raised[cell] != region.label)
}

fn Readback.check_section(self, section: Str, regions: [Region]) {
  expect section.ends_with(" none\n") == regions.is_empty()
  entries = section.split_text("\n* ").list()[1..].map(entry => entry.lines())
  expect entries.map(lines => Text(lines[0].cut(':').0)) == regions.map(region => title(region))
  for index, region in regions {
    lines = entries[index]
    expect lines[0].ends_with(", importance {region.importance}")
    if cells_of(@drawn, region.label).is_empty() {
      expect lines[1..] == ["  It has no cell in the drawing."]
      continue
    }

    // The lines go from the largest patch to the smallest, and each uses up the one it describes.
    var patches = connected_groups(@lost_cells(region))
    for line in lines[1..] {
      found = patches.find_where(patch => @describes(line, region, patch)) else {
        panic("no patch of {region.label} fits: {line}")
      }

      size = patches.remove(found).size
      expect patches.all(patch => patch.size <= size)
    }

    expect patches.is_empty()
  }
}

fn Readback.describes(self, line: Str, region: Region, patch: [Cell]) -> Bool {
  [place, cause, now] = line.split_text(". ").list() else return false
  size = if patch.size == 1 { "1 cell" } else { "{patch.size} cells" }
  rows = span("row", patch.map(cell => cell.y + 1))
  columns = span("column", patch.map(cell => cell.x + 1))
  patch.any(cell => place == "  - {size} at the {@ninth(cell)}, {rows}, {columns}")
    and cause == @cause(region, patch)
    and @names_replacements(now, patch)
}

fn span(noun: Str, numbers: [Int]) -> Text {
  (low, high) = (numbers.sorted()[0], numbers.sorted()[numbers.size - 1])
  if low == high { "{noun} {low}" } else { "{noun}s {low} to {high}" }
}

fn Readback.cause(self, region: Region, patch: [Cell]) -> Text {
  pieces = connected_groups(cells_of(@drawn, region.label))
  is_whole = pieces.any(piece => piece.size == patch.size and piece.has(patch[0]))
  what = if is_whole { "A whole piece" } else { "A part" }

  // Thinness is never the reason that an essential region loses a cell.
  displaced = patch.filter(cell => region.essential or @was_wide(cell))
  if displaced.is_empty() { return "{what} that was too narrow to feel" }

  // What they made room for has to be there.
  others = @raised.keys().filter(cell => @raised[cell] != "." and @raised[cell] != region.label)
  expect displaced.all(cell => come_near([cell], others, @embosser.min_width - 1 + @embosser.gap))
  also = if displaced.size < patch.size { "was too narrow in places, and also " } else { "" }
  "{what} that {also}made room for an essential region or a gap"
}

// Whether the sentence names all that's raised on the patch and nothing else, with the most first.
fn Readback.names_replacements(self, sentence: Str, patch: [Cell]) -> Bool {
  var counts = Map<Text, Int>()
  for cell in patch {
    owner = @regions.first_where(region => region.label == @raised[cell])
    counts.increment(if owner is some(region) { title(region) } else { "a smooth area" })
  }

  list = sentence.strip_prefix("Now ")?.strip_suffix(".") else return false
  names = list.replace(" and ", ", ").split_text(", ").map(name => Text(name))
  names.sorted() == counts.keys().sorted() and names.map(name => -counts[name]).is_sorted()
}
