// Describes all that the drawing has and the layout lacks. It's worked out by comparing the
// two, so no step of the conversion can remove something without its being listed.
import ./fingertip
import ./grid { Cell, Grid }
import ./inventory { Inventory }
import ./neighbors
import ./picture { RegionId }
import ./relief { Relief }
import ./words

pub fn write(relief: Relief, inventory: Inventory) -> Text {
  details = describe_details(relief)
  reduced = inventory.kept.filter(id => not details[id].is_empty())
  "Losses. Rows and columns count from 1 at the top left.\n"
    + section("Regions removed", relief, inventory.removed, details)
    + section("Details removed from regions in the key", relief, reduced, details)
}

fn section(heading: Str, relief: Relief, ids: [RegionId], details: [List<Text>]) -> Text {
  if ids.is_empty() { return "\n{heading}: none\n" }
  var text = "\n{heading}:\n"
  for id in ids.sorted_by(id => relief.picture.rank(id)) {
    region = relief.picture.regions[id]
    text.add(
      "\n* {region.title()}: {words.color_name(region.color)}, importance {region.importance}\n"
    )
    if relief.picture.sizes[id] == 0 { text.add("  It has no cell in the drawing.\n") }
    for detail in details[id] { text.add("  - {detail}\n") }
  }

  text
}

// A *loss* is a connected group of cells that one region lost. This has a sentence on each of a
// region's, the largest first.
fn describe_details(relief: Relief) -> List<List<Text>> {
  drawing = relief.picture.drawing
  var lost = drawing.map(id => some(id))
  for cell in drawing.cells() {
    if relief.layout.at(cell) == drawing.at(cell) { lost.at(cell) = none }
  }

  var losses = lost.pieces()
  losses.sort_by_int(loss => -loss.size)
  was_wide = fingertip.wide_cells(drawing, relief.embosser.min_width)
  var details = List.filled(relief.picture.regions.size, List<Text>())
  for loss in losses {
    id = lost.at(loss[0]) else continue
    size = loss.size.with_noun("cell", "cells")
    place = words.extent(loss, drawing.area())
    details[id].push(
      "{size} at the {place}. {cause(relief, loss, was_wide)}. Now {replacements(relief, loss)}."
    )
  }

  details
}

fn cause(relief: Relief, loss: [Cell], was_wide: Grid<Bool>) -> Text {
  drawing = relief.picture.drawing
  id = drawing.at(loss[0])
  touches_rest = loss.any(cell => {
    drawing.near(cell, 1).any(other => drawing.at(other) == id and relief.layout.at(other) == id)
  })

  what = if touches_rest { "A part" } else { "A whole piece" }
  thin = loss.count(cell => not was_wide.at(cell))
  if relief.picture.regions[id].essential or thin == 0 {
    "{what} that {why_displaced(relief, loss)}"
  } else if thin == loss.size {
    "{what} that was too narrow to feel"
  } else {
    "{what} that was too narrow in places, and also {why_displaced(relief, loss)}"
  }
}

// An essential region is blamed only if another one owns a cell within a minimum width of the loss.
fn why_displaced(relief: Relief, loss: [Cell]) -> Str {
  (id, width) = (relief.picture.drawing.at(loss[0]), relief.embosser.min_width)
  is_essential_near = loss.any(cell => {
    neighbors.regions_in(relief.layout, cell.around(width), width)
      .any(other => other != id and relief.picture.regions[other].essential)
  })

  if is_essential_near {
    "made room for an essential region or a gap"
  } else {
    "lay too close to a neighbor that felt alike"
  }
}

// What's there now, with the most cells first.
fn replacements(relief: Relief, loss: [Cell]) -> Text {
  var counts = Map<RegionId?, Int>()
  for cell in loss { counts.increment(relief.layout.at(cell)) }
  owners = counts.keys().sorted_by(owner => -counts[owner])
  words.listed(owners.map(owner => {
    if owner is some(id) { relief.picture.regions[id].title() } else { "a smooth area" }
  }))
}
