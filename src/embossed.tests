// Reads a sheet's PNG file back, for tests. It shares nothing with the code that writes one.
import crc
import gzip
import ./grid { Area, Cell, Grid }
import ./sheet { SheetFile }

pub data Embossed { dots: Grid<Bool>, dots_per_meter: Int }

fn number(bytes: [u8], at: Int) -> Int { Int(bytes.be32(at) else panic("the file is cut short")) }

pub fn Embossed.new(file: [u8]) -> Embossed {
  expect file[..8] == [137, 80, 78, 71, 13, 10, 26, 10]
  var chunks = Map<Text, List<u8>>(), at = 8
  while at < file.size {
    end = at + 8 + number(file, at)
    expect number(file, end) == Int(crc.crc32(0, file[at + 4..end]))
    chunks[file[at + 4..at + 8].utf8_lossy()] = copy file[at + 8..end]
    at = end + 4
  }

  expect chunks.keys() == ["IHDR", "pHYs", "IDAT", "IEND"]
  (header, resolution) = (chunks["IHDR"], chunks["pHYs"])
  expect header[8..] == [1, 0, 0, 0, 0]
  expect resolution[..4] == resolution[4..8] and resolution[8..] == [1]

  (width, height) = (number(header, 0), number(header, 4))
  rows = gzip.decompress(chunks["IDAT"], format: :zlib) catch e { panic("{e}") }
  var dots = List<Bool>()
  for row in rows.chunks(1 + (width + 7) / 8) {
    expect row[0] == 0
    for x in 0..width { dots.push((row[1 + x / 8] >> (7 - x % 8)) % 2 == 0) }
  }

  Embossed { dots: Grid.new(width, height, dots), dots_per_meter: number(resolution, 0) }
}

// The rows of a part of the sheet, with "#" for a raised dot, and a space between the rows.
pub fn Embossed.show(self, area: Area) -> Text {
  List
    .filled_by(area.height(), y => {
      List
        .filled_by(area.width(), x => {
          if @dots.at(Cell { x: area.left + x, y: area.top + y }) { "#" } else { "." }
        })
        .join("")
    })
    .join(" ")
}

// Floats are exact enough here, once a half is nudged up.
pub fn to_dots(sheet: SheetFile, millimeters: F64) -> Int {
  (millimeters * F64(sheet.dpi) / 25.4 + 1e-9).round().to_int() else panic("a length is small")
}

pub fn pattern_has(sheet: SheetFile, texture: Size, x: Int, y: Int) -> Bool {
  rows = sheet.patterns["t{texture}"]
  rows[y % rows.size][x % rows[0].size] == '#'
}
