// The curator's drawing, and the file that it's read from.
import colors { Color }
import json { Json }
import ./grid { Cell, Grid }

// What the output grids show for a cell that has no label, or no texture.
pub const none_mark = "."

pub type Label = Text where is_label(it), "must be one word, and not \".\""
pub type Name = Text where is_name(it), "must be one line, and not blank"
pub type Importance = Int where 1 <= it <= 100

pub data Region is Json {
  label: Label,
  name: Name? = none,
  color: Color,
  importance: Importance,
  essential: Bool = false,
  // It's shaped like any other region, but gets no texture.
  smooth: Bool = false,
}

// A position in a picture's list of regions.
pub type RegionId = Size

pub type Picture {
  pub readonly regions: List<Region>,
  pub readonly drawing: Grid<RegionId>,
  // How many cells each region was drawn with.
  pub readonly sizes: List<Int>,
}
  // A label names one region.
  claim every a in 0..@regions.size, b in 0..a { @regions[a].label != @regions[b].label }
  claim @sizes.size == @regions.size
  claim every id, size in @sizes { size == @drawing.values.count_of(id) }

// What's wrong with an input file, in words for whoever wrote it.
pub data BadInput { message: Text }

data PictureFile is Json { regions: List<Region>, grid: List<Text> }

fn is_name(text: Str) -> Bool {
  not text.is_blank() and not text.chars.any(c => c.is_unsafe_to_print() or c is '\n' | '\r')
}

fn is_label(text: Str) -> Bool {
  is_name(text) and text != none_mark and not text.chars.any(c => c.is_space())
}

// Reading is strict, since a misspelled "essential" would otherwise leave a region unprotected.
pub fn parse(source: [u8]) -> Picture {
  file = json.decode_strict<PictureFile>(source) catch e { fail BadInput { message: "{e}" } }
  Picture.new(file.regions, file.grid)
}

// Each row has a label for each cell, with spaces between them.
pub fn Picture.new(take regions: List<Region>, rows: [Text]) -> Picture {
  claim if succeeds { identical(result.regions, old regions) }

  var ids = Map<Text, RegionId>()
  for id, region in regions {
    if ids.has(region.label) {
      fail BadInput { message: "two regions have the label {region.label}" }
    }

    ids[region.label] = id
  }

  first_row = rows.first() else fail BadInput { message: "the grid has no rows" }
  width = first_row.words().count()
  if width == 0 { fail BadInput { message: "row 1 of the grid is empty" } }

  var cells = List<RegionId>(), sizes = List.filled(regions.size, 0)
  for y, row in rows {
    invariant every id, size in sizes { size == cells.count_of(id) }

    for label in row.words() {
      id = ids.get(label) else fail BadInput {
        message: "row {y + 1} of the grid has the label {label}, which no region has",
      }

      cells.push(id)
      sizes[id] += 1
    }

    size = cells.size - y * width
    if size != width {
      fail BadInput {
        message: "row {y + 1} of the grid has {size.with_noun("cell", "cells")}, but row 1 has {width}",
      }
    }
  }

  Picture { regions, drawing: Grid.new(width, rows.size, cells), sizes }
}

pub fn Picture.region_at(self, cell: Cell) -> read Region { @regions[@drawing.at(cell)] }

// Sorts the regions that matter most first: essential ones, then by importance, then by size.
pub fn Picture.rank(self, id: RegionId) -> (Bool, Int, Int, Int) {
  (not @regions[id].essential, -@regions[id].importance, -@sizes[id], id)
}

// Whether a gap between two regions is cut from the first. It comes out of an ordinary region
// before an essential one, and then out of the one that's larger for its importance.
pub fn Picture.gives_way(self, a: RegionId, b: RegionId) -> Bool {
  (not @regions[a].essential, @sizes[a] * @regions[b].importance, a)
    > (not @regions[b].essential, @sizes[b] * @regions[a].importance, b)
}

// How the key and the messages name a region, as in "white sail (S)".
pub fn Region.title(self) -> Text {
  if @name is some(name) { "{name} ({@label})" } else { @label }
}
