// Writes a black and white picture as a PNG file, with one bit for each dot.
import crc
import gzip
import ./grid { Area, Cell }

const signature: [u8; 8] = [0x89, 'P', 'N', 'G', '\r', '\n', 0x1a, '\n']

// `is_black` is asked only about the dots in `inked`, since most of a sheet may be blank.
pub fn encode(
  width: Size,
  height: Size,
  dots_per_meter: Size,
  inked: Area,
  is_black: fn(Cell) -> Bool,
) -> List<u8> {
  require 0 <= inked.left, inked.right <= width, 0 <= inked.top, inked.bottom <= height

  // Each row has a 0, to say that it isn't filtered, and then its dots from the highest bit down.
  // A bit that's set is white.
  row_size = 1 + width.ceil_div(8)
  var rows = List.filled(height * row_size, u8(0xff))
  for y in 0..height { rows[y * row_size] = 0 }
  for dot in inked.cells() {
    if is_black(dot) {
      rows[dot.y * row_size + 1 + dot.x / 8] &= ~(u8(0x80) >> (dot.x % 8))
    }
  }

  // One bit of gray, with the standard compression and filters, and no interlacing.
  header = concat([u32(width).be_bytes(), u32(height).be_bytes(), [1, 0, 0, 0, 0]])
  resolution = u32(dots_per_meter).be_bytes()
  concat([
    signature,
    chunk("IHDR", header),
    chunk("pHYs", concat([resolution, resolution, [1]])),  // The 1 says that the unit is a meter.
    chunk("IDAT", gzip.compress(rows, :zlib)),
    chunk("IEND", []),
  ])
}

fn chunk(kind: Str, contents: [u8]) -> List<u8> {
  checksum = crc.crc32(crc.crc32(0, kind), contents)
  concat([u32(contents.size).be_bytes(), kind, contents, checksum.be_bytes()])
}
