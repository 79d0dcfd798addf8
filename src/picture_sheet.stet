// The raised picture on a sheet, at true size.
import ./grid { Area, Cell }
import ./relief { Relief }
import ./sheet { DoesNotFit, Sheet }

pub type PictureSheet {
  relief: read Relief,
  // The embosser's sheet, which may have been turned.
  pub readonly sheet: Sheet,
  // The dots that the picture covers.
  frame: Area,
}
  // The picture is never scaled, and stays within the margins.
  claim @frame.right - @frame.left == @relief.layout.width * @sheet.cell
  claim @frame.bottom - @frame.top == @relief.layout.height * @sheet.cell
  claim @sheet.usable().encloses(@frame)
  // It's centered, with any odd dot to the right or below.
  claim 0 <= (@sheet.area().right - @frame.right) - @frame.left <= 1
  claim 0 <= (@sheet.area().bottom - @frame.bottom) - @frame.top <= 1

// Whether the picture fits anywhere within the margins.
fn fits(relief: Relief, sheet: Sheet) -> Bool {
  relief.layout.width * sheet.cell <= sheet.usable().width()
    and relief.layout.height * sheet.cell <= sheet.usable().height()
}

pub fn PictureSheet.new(relief: Relief, sheet: Sheet) -> PictureSheet {
  claim succeeds == (fits(relief, sheet) or fits(relief, sheet.turned()))
  claim if succeeds {
    identical(result.relief, relief)
      and identical(result.sheet, if fits(relief, sheet) { sheet } else { sheet.turned() })
  }

  used = if fits(relief, sheet) { sheet } else { sheet.turned() }
  if not fits(relief, used) {
    fail DoesNotFit {
      message: "the picture is {size_text(relief, sheet)}, and doesn't fit either way within the "
        + "margins of {sheet.title()}. Use a larger sheet, or a smaller cell",
    }
  }

  (width, height) = (relief.layout.width * sheet.cell, relief.layout.height * sheet.cell)
  (left, top) = ((used.area().width() - width) / 2, (used.area().height() - height) / 2)
  PictureSheet {
    relief,
    sheet: used,
    frame: Area { left, top, right: left + width, bottom: top + height },
  }
}

fn size_text(relief: Relief, sheet: Sheet) -> Text {
  width = sheet.millimeters(relief.layout.width * sheet.cell)
  height = sheet.millimeters(relief.layout.height * sheet.cell)
  "{width} by {height} mm"
}

pub fn PictureSheet.summary(self) -> Text {
  "Picture {size_text(@relief, @sheet)}, on {@sheet.title()}."
}

// The dots that one of the picture's cells covers.
spec fn PictureSheet.covers(self, x: Int, y: Int, dot: Cell) -> Bool {
  x * @sheet.cell <= dot.x - @frame.left < (x + 1) * @sheet.cell
    and y * @sheet.cell <= dot.y - @frame.top < (y + 1) * @sheet.cell
}

fn PictureSheet.is_raised(self, dot: Cell) -> Bool {
  claim if result { @frame.has(dot) and @sheet.usable().has(dot) }

  // A cell with no texture is flat. Any other has its region's pattern, which starts at the
  // picture's corner.
  claim every y in 0..@relief.layout.height, x in 0..@relief.layout.width {
    if @covers(x, y, dot) {
      result
        == (@relief.layout.at(Cell { x, y }) is some(id)
          and @relief.textures[id] is some(texture)
          and @sheet.patterns[texture].is_raised(dot.x - @frame.left, dot.y - @frame.top))
    }
  }

  // Nothing is raised on a region that the curator marked smooth.
  claim every y in 0..@relief.layout.height, x in 0..@relief.layout.width {
    if @covers(x, y, dot) and @relief.layout.at(Cell { x, y }) is some(id) and result {
      not @relief.picture.regions[id].smooth
    }
  }

  if not @frame.has(dot) { return false }
  (x, y) = (dot.x - @frame.left, dot.y - @frame.top)
  id = @relief.layout.at(Cell { x: x / @sheet.cell, y: y / @sheet.cell }) else return false
  @relief.textures[id] is some(texture) and @sheet.patterns[texture].is_raised(x, y)
}

pub fn PictureSheet.to_png(self) -> List<u8> { @sheet.to_png(@frame, dot => @is_raised(dot)) }

// How many millimeters the cell's center is from the sheet's left edge, and from its top.
pub fn PictureSheet.locate(self, cell: Cell) -> (Size, Size) {
  (
    @sheet.millimeters_from_halves(2 * @frame.left + (2 * cell.x + 1) * @sheet.cell),
    @sheet.millimeters_from_halves(2 * @frame.top + (2 * cell.y + 1) * @sheet.cell),
  )
}
