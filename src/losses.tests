import ./embosser { Embosser }
import ./picture { Picture }
import ./readback { Readback }
import ./sketches { plain_embosser, random_embosser, random_picture, sketch }

fn losses(picture: Picture, embosser: Embosser = plain_embosser(2)) -> Text {
  converted = relief.convert(picture, embosser)
  write(converted, Inventory.of(converted))
}

test "a picture that loses nothing says so" {
  expect losses(sketch("bbgg bbgg")) == """
    Losses. Rows and columns count from 1 at the top left.

    Regions removed: none

    Details removed from regions in the key: none

    """
}

test "each speck, tail and covered part is described" {
  expect losses(sketch("ybbbbbbb bbbbbbyy bbbbbbbb ggggbbbb ggbbbbbb ggbbbbbR")) == """
    Losses. Rows and columns count from 1 at the top left.

    Regions removed:

    * y: yellow, importance 1
      - 2 cells at the top right, row 2, columns 7 to 8. A whole piece that was too narrow to feel. Now b.
      - 1 cell at the top left, row 1, column 1. A whole piece that was too narrow to feel. Now b.

    Details removed from regions in the key:

    * b: blue, importance 1
      - 3 cells at the bottom right, rows 5 to 6, columns 7 to 8. A part that made room for an essential region or a gap. Now R.

    * g: dark green, importance 1
      - 2 cells at the middle left, row 4, columns 3 to 4. A part that was too narrow to feel. Now b.

    """
}

test "a gap is a loss too" {
  expect losses(sketch("bbbbgg bbbbgg"), plain_embosser(2, textures: 1)).contains(
    "rows 1 to 2, column 4. A part that lay too close to a neighbor that felt alike. Now a smooth area."
  )
}

test "a gap blames an essential region only if it's another one, and within a fingertip" {
  (rows, gap, reason) = each(
    ("bbbbbRR ", 2, "made room for an essential region or a gap"),
    ("RRRRRRGG ", 2, "made room for an essential region or a gap"),
    ("RRbbbbbgg ", 1, "lay too close to a neighbor that felt alike"),
  )
  expect losses(sketch(rows.repeat(2)), plain_embosser(2, gap, textures: 1))
    .contains("A part that {reason}.")
}

test "a label that was never drawn is still accounted for" {
  expect losses(Picture.new(sketch("by").regions, ["b b", "b b"]))
    .contains("Regions removed:\n\n* y: yellow, importance 1\n  It has no cell in the drawing.\n")
}

test "each loss has its real size, place, cause and replacement" (seed: u32) {
  (picture, embosser) = (random_picture(seed, each("bngly", "bnglRY")), random_embosser(seed))
  converted = relief.convert(picture, embosser) catch :no_room(_) | :no_room_for_gap(_) { return }
  Readback(picture, embosser, converted.region_grid())
    .check_losses(write(converted, Inventory.of(converted)))
}
