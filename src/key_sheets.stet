// The key's sheets, which have a swatch and a number for each region in the key.
import ./braille { Braille }
import ./embosser { TextureId }
import ./grid { Area, Cell }
import ./picture { RegionId }
import ./relief { Relief }
import ./sheet { DoesNotFit, Sheet }

// These are in millimeters.
const least_side = 25
const least_spacing = 10
const space_before_number = 6

// A smooth region has no texture, and its swatch is blank.
data Entry { texture: TextureId?, number: Braille }

// Pages count from 0, and lengths are in dots.
pub type KeySheets {
  sheet: read Sheet,
  entries: List<Entry>,
  // Where the entries go on each page, one below another.
  column: Area,
  side: Size,
  // From the top of one swatch to the top of the next.
  step: Size,
  number_left: Int,
  per_page: Size,
}
  claim @sheet.usable().encloses(@column)
  // No swatch overlaps another or a number, and no number is cut off at the right.
  claim 0 < @side < @step and @column.left + @side <= @number_left <= @column.right
  claim every entry in @entries { @number_left + entry.number.width() <= @column.right }
  // A page has as many entries as fit above its bottom margin.
  claim @per_page > 0
  claim (@per_page - 1) * @step + @side <= @column.bottom - @column.top < @per_page * @step + @side

// `order` lists the regions in the key.
pub fn KeySheets.new(relief: Relief, order: [RegionId], sheet: Sheet) -> KeySheets {
  // Each region in the key has one entry, with the texture that it has in the picture.
  claim if succeeds {
    identical(result.sheet, sheet)
      and result.entries.size == order.size
      and every index, id in order { result.entries[index].texture == relief.textures[id] }
  }

  // A swatch is no smaller than a fingertip, and no nearer to the next than a gap.
  claim if succeeds {
    result.side >= relief.embosser.min_width * sheet.cell
      and result.step - result.side >= relief.embosser.gap * sheet.cell
  }

  entries = List.filled_by(order.size, index => Entry {
    texture: relief.textures[order[index]],
    number: Braille(index + 1, sheet),
  })

  side = max(sheet.dots(least_side), relief.embosser.min_width * sheet.cell)
  step = side + max(sheet.dots(least_spacing), relief.embosser.gap * sheet.cell)
  indent = side + sheet.dots(space_before_number)
  width = indent + (entries.map(entry => entry.number.width()).max() else 0)
  usable = sheet.usable()
  if width > usable.width() or side > usable.height() {
    fail DoesNotFit {
      message: "an entry of the key is {sheet.millimeters(width)} by {sheet.millimeters(side)} mm, "
        + "and doesn't fit within the margins of {sheet.title()}",
    }
  }

  KeySheets {
    sheet,
    entries,
    column: Area { ..usable, right: usable.left + width },
    side,
    step,
    number_left: usable.left + indent,
    per_page: (usable.height() - side) / step + 1,
  }
}

pub fn KeySheets.page_count(self) -> Size {
  // Every entry is on a page, and no page is blank.
  claim (result - 1) * @per_page < @entries.size <= result * @per_page

  @entries.size.ceil_div(@per_page)
}

// Whether this page has an entry in this slot, counting from its top, and the dot is level with it.
spec fn KeySheets.is_level(self, page: Int, slot: Int, dot: Cell) -> Bool {
  page * @per_page + slot < @entries.size and 0 <= dot.y - @column.top - slot * @step < @side
}

fn KeySheets.is_raised(self, page: Size, dot: Cell) -> Bool {
  // Nothing is raised in a margin, between entries or after the last.
  claim if result { @column.has(dot) and @sheet.usable().has(dot) }
  claim if result {
    any slot in 0..@per_page { @is_level(page, slot, dot) }
  }

  // Each swatch is whole, and has its texture's pattern, which starts at the swatch's corner. With
  // no texture, it's blank.
  claim every slot in 0..@per_page {
    if @is_level(page, slot, dot) and 0 <= dot.x - @column.left < @side {
      result
        == (@entries[page * @per_page + slot].texture is some(texture)
          and @sheet.patterns[texture].is_raised(
            dot.x - @column.left,
            dot.y - @column.top - slot * @step,
          ))
    }
  }

  if not @column.has(dot) { return false }
  slot = (dot.y - @column.top) / @step
  (x, y) = (dot.x - @column.left, dot.y - @column.top - slot * @step)
  if slot >= @per_page or y >= @side { return false }
  entry = @entries.get(page * @per_page + slot) else return false
  prove @is_level(page, slot, dot)
  if x < @side {
    entry.texture is some(texture) and @sheet.patterns[texture].is_raised(x, y)
  } else {
    entry.number.is_raised(dot.x - @number_left, y)
  }
}

pub fn KeySheets.to_png(self, page: Size) -> List<u8> {
  @sheet.to_png(@column, dot => @is_raised(page, dot))
}
