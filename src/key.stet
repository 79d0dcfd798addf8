// The key, which leads a visitor through the regions that were kept.
import ./depths { Depths }
import ./fingertip
import ./grid { Cell }
import ./inventory { Inventory }
import ./picture { RegionId }
import ./picture_sheet { PictureSheet }
import ./relief { Relief }
import ./words

// A piece of a region, and where to put a finger in it.
data Place { size: Size, start: Cell }

pub fn write(relief: Relief, inventory: Inventory, placed: PictureSheet? = none) -> Text {
  places = find_places(relief)
  widened = find_widened(relief)
  var text = "Key, in exploration order. Rows and columns count from 1 at the top left.\n"
  var numbers = Map<RegionId, Int>()
  for index, id in inventory.kept {
    (region, pieces) = (relief.picture.regions[id], places[id])
    start = pieces[0].start
    text.add("\n{index + 1}. {region.title()}\n")
    if relief.textures[id] is some(texture) {
      text.add("   Texture {texture + 1}, {relief.embosser.textures[texture]}.")
    } else {
      text.add("   Smooth.")
    }

    text.add(" Its color is {words.color_name(region.color)}.")
    if region.essential { text.add(" Essential.") }
    if widened.has(id) { text.add(" Thin parts are wider than in the original.") }
    if pieces.size > 1 { text.add(" It has {pieces.size} separate pieces.") }

    // Directions start from the neighbor that the hand was on most recently.
    from = inventory.nearby[id].filter(other => numbers.has(other)).max_by(other => numbers[other])
    way = if from is some(other) {
      "From number {numbers[other]}, go {direction(places[other][0].start, start)} to"
    } else {
      "Start at"
    }

    text.add("\n   {way} the {words.place_name(start, relief.layout.area())}:")
    text.add(" row {start.y + 1}, column {start.x + 1}.\n")
    if placed is some(on_sheet) {
      for piece in pieces {
        (left, top) = on_sheet.locate(piece.start)
        text.add("   On the sheet: {left} mm from the left, {top} mm from the top.\n")
      }
    }

    numbers[id] = index + 1
  }

  text
}

// Each region's pieces, with the largest first and ties in reading order.
fn find_places(relief: Relief) -> Map<RegionId, List<Place>> {
  depths = Depths(relief.layout)
  var places = Map<RegionId, List<Place>>()
  for piece in relief.layout.pieces() {
    id = relief.layout.at(piece[0]) else continue
    places.get_or_insert(id, []).push(Place { size: piece.size, start: depths.deepest(piece) })
  }

  for _, edit pieces in places { pieces.sort_by(piece => -piece.size) }
  places
}

// The essential regions that were widened. A thin part that another region took doesn't count,
// unless its region had nothing else, and so has moved.
fn find_widened(relief: Relief) -> Set<RegionId> {
  drawing = relief.picture.drawing
  was_wide = fingertip.wide_cells(drawing, relief.embosser.min_width)
  var has_wide_part = List.filled(relief.picture.regions.size, false)
  for cell in drawing.cells() {
    if was_wide.at(cell) { has_wide_part[drawing.at(cell)] = true }
  }

  var widened = Set<RegionId>()
  for cell in drawing.cells() {
    id = drawing.at(cell)
    if not relief.picture.regions[id].essential or was_wide.at(cell) { continue }
    if relief.layout.at(cell) == id or not has_wide_part[id] { widened.add(id) }
  }

  widened
}

// The nearest of eight directions, roughly.
fn direction(from: Cell, to: Cell) -> Text {
  (dx, dy) = (to.x - from.x, to.y - from.y)
  vertical = if dy < 0 { "up" } else { "down" }
  horizontal = if dx < 0 { "left" } else { "right" }
  if dx.abs() > 2 * dy.abs() { return horizontal }
  if dy.abs() > 2 * dx.abs() { return vertical }
  "{vertical} and {horizontal}"
}
