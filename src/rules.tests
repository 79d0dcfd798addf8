import ./embosser { EmbosserFile }
import ./grid { Grid }
import ./neighbors
import ./sketches { plain_embosser, random_embosser, random_sketch, sketch, with_smooth }

// A layout for the picture, in which "." is unlabeled.
fn Picture.layout(self, rows: Str) -> Layout {
  owners = rows.replace(" ", "").char_list().map(letter => {
    @regions.find_where(region => region.label == "{letter}").map(id => RegionId(id))
  })

  Grid.new(@drawing.width, @drawing.height, owners)
}

// Runs a check on a layout of a sketch. Unless `textures` is given, no two regions feel alike.
fn passes(
  check: fn(Comparison) -> Bool,
  drawn: Str,
  rows: Str,
  embosser: Embosser,
  take textures: List<TextureId?>? = none,
) -> Bool {
  picture = sketch(drawn)
  layout = picture.layout(rows)
  chosen = textures else List.filled_by(picture.regions.size, id => some(TextureId(id)))
  check(Comparison { picture, layout, embosser, textures: chosen })
}

test "textures that feel alike need the whole gap, at corners too" {
  embosser =
    Embosser.new(EmbosserFile { min_width: 2, textures: ["p", "q", "r"], confused: [["p", "q"]] })
  expect passes(Comparison.check_gaps, "bbbg bbbb", "bbgg bbgg", embosser, [0, 2])

  alike: List<TextureId?> = each([0, 0], [0, 1], [1, 0])
  expect passes(Comparison.check_gaps, "bbbg bbbb", "b..g b..g", embosser, alike)
  too_close = each("bbgg bbgg", "b.gg b.gg", "b... ..g.")
  expect not passes(Comparison.check_gaps, "bbbg bbbb", too_close, embosser, alike)
}

test "a smooth region needs no gap, and is no excuse for one" {
  textures: List<TextureId?> = each([some(0), none], [none, some(0)])
  expect passes(Comparison.check_gaps, "bbg", "bbg", plain_embosser(1), textures)
  expect not passes(Comparison.check_wide_parts, "bbg", "b.g", plain_embosser(1), textures)
}

test "a stray cell is thin, and so is a line along the edge" {
  (drawn, thin) = ("bbbg bbbb bbbb", each("bbgg bbgg .ggg", "bbbg bbbg bbbg"))
  expect passes(Comparison.check_widths, drawn, "bbgg bbgg ..gg", plain_embosser(2))
  expect not passes(Comparison.check_widths, drawn, thin, plain_embosser(2))
}

test "an essential region may move a little, but not vanish or yield to an ordinary one" {
  (kept, lost) = (each("RGbbbb", "RR.Gbb", ".RGbbb"), each("RRbbbb", "RR..Gb", "RbGbbb"))
  expect passes(Comparison.check_essentials, "RGbbbb", kept, plain_embosser(1))
  expect not passes(Comparison.check_essentials, "RGbbbb", lost, plain_embosser(1))
}

// Checks a layout in which all the regions feel alike, or none do.
fn keeps_wide_parts(drawn: Str, rows: Str, embosser: Embosser, are_alike: Bool = false) -> Bool {
  alike = List<TextureId?>.filled(sketch(drawn).regions.size, 0)
  passes(Comparison.check_wide_parts, drawn, rows, embosser, if are_alike { alike } else { none })
}

test "a wide region may not be erased, or lose a cell to a neighbor that feels different" {
  expect keeps_wide_parts("bbbgg bbbgg", "bbbgg bbbgg", plain_embosser(2))
  rows = each("..... .....", "bbb.. bbb..", "bbggg bbggg", ".bbgg bbbgg", "bbbgg bbbg.")
  expect not keeps_wide_parts("bbbgg bbbgg", rows, plain_embosser(2))
}

test "a thin part may go" {
  expect keeps_wide_parts("bbbb bbgg", "bbbb bbbb", plain_embosser(2))
}

test "a gap may take its own width and no more" {
  expect keeps_wide_parts("bbbbbg", "bbb..g", plain_embosser(1, gap: 2), are_alike: true)
  expect not keeps_wide_parts("bbbbbg", "bb...g", plain_embosser(1, gap: 2), are_alike: true)
  expect not keeps_wide_parts("bbbbbg", "bbb..g", plain_embosser(1, gap: 2))
}

test "a neighbor that takes over a region isn't a reason for it" {
  expect keeps_wide_parts("bbbg", "bbgg", plain_embosser(1), are_alike: true)
  expect not keeps_wide_parts("bbbg", "bggg", plain_embosser(1), are_alike: true)
}

test "an essential region may take cells, but only within its reach and by covering them" {
  expect keeps_wide_parts("Rbbbbb", "RRRRRb", plain_embosser(1))
  expect not keeps_wide_parts("Rbbbbb", each("RRRRRR", "R.bbbb"), plain_embosser(1))
}

test "an essential region gives up wide parts only for another essential one" {
  expect keeps_wide_parts("RRRG", "RR.G", plain_embosser(1), are_alike: true)
  expect keeps_wide_parts("RRRG", "RRGG", plain_embosser(1))
  expect not keeps_wide_parts("RRRg", "RR.g", plain_embosser(1), are_alike: true)
  expect not keeps_wide_parts("RRRG", each("RR.G", "R.RG"), plain_embosser(1))
  expect not keeps_wide_parts("RRRRRG", "GGGGGG", plain_embosser(1))
}

// Whether an essential smooth F is lost in a gap of 2, if all the other regions feel alike.
fn is_lost(rows: Str, smooth: Str = "F") -> Bool {
  (picture, embosser) =
    (with_smooth(sketch(rows.replace(".", "b")), smooth), plain_embosser(1, gap: 2))
  layout = picture.layout(rows)
  textures = picture.regions.map(region => if region.smooth { none } else { some(TextureId(0)) })
  Comparison { picture, layout, embosser, textures }.find_lost_in_a_gap() is not none
}

test "a smooth region is lost if each piece lies in a gap, and touches an unlabeled cell" {
  expect is_lost(each("bF.g", "bFFg b..g", "bF.gF.b", "bFg bb."))
}

test "one piece that fills its gap, or one cell outside it, is enough" {
  expect not is_lost(each("bFFg", "bF.gFFb", "bF.ggFgg", "bF.g bF.. bF.. bF.."))
}

test "one region on both sides makes no gap, and nor does a smooth one" {
  expect not is_lost("bF.b")
    and not is_lost("bF.g", smooth: "Fg")
    and not is_lost("bF.g", smooth: "Fbg")
}

test "a region is found lost in a gap just when all of its pieces are" (seed: u32) {
  (picture, embosser) = (with_smooth(random_sketch(seed, "bgzFFGy"), "FGy"), random_embosser(seed))
  layout = picture.drawing.map(id => if picture.regions[id].label == "z" { none } else { some(id) })
  textures = List.filled_by(picture.regions.size, id => {
    if picture.regions[id].smooth { none } else { some(TextureId(id % embosser.textures.size)) }
  })

  kept = layout.pieces().filter(piece => {
    not piece.any(cell => layout.near(cell, 1).any(other => layout.at(other) is none))
      or piece.any(cell => {
        near = neighbors.regions_near(layout, cell, embosser.gap).filter_map(id => textures[id])
        every j in 0..near.size, i in 0..j { not embosser.feel_alike(near[i], near[j]) }
      })
  })

  expect Comparison { picture, layout, embosser, textures }.find_lost_in_a_gap()
    == List.filled_by(textures.size, id => id).find_where(id => {
      picture.regions[id].essential and not kept.any(piece => layout.at(piece[0]) == id)
    })
}
