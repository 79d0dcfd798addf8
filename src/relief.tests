import ./embosser { EmbosserFile }
import ./fingertip
import ./neighbors
import ./picture { Importance }
import ./relief_model {
  check_unlabeled_cells, feel_alike, has_to_take, kept_squares, may_absorb, needless_loss,
  was_pushed, was_thin, widens,
}
import ./sketches {
  enlarged, painting, plain_embosser, random_embosser, random_picture, random_rope, random_sketch,
  random_smooth_picture, show, sketch, with_smooth,
}

// Converting or refusing

test "a picture that can't keep an essential region is refused" {
  expect convert(sketch("RG RG"), plain_embosser(2)) fails :no_room(_)
  expect convert(sketch("RRGG RRGG"), plain_embosser(2, textures: 1)) fails :no_room_for_gap(_)
  expect convert(sketch("RRRR"), plain_embosser(2)) fails :smaller_than_fingertip
  expect convert(Picture.new(sketch("bR").regions, ["b"]), plain_embosser(1)) fails :not_drawn(1)
}

test "the largest lengths don't overflow" {
  expect convert(sketch("bR"), plain_embosser(1_000_000_000)) fails :smaller_than_fingertip
  expect convert(sketch("bR"), plain_embosser(1, 1_000_000_000, textures: 1)).region_grid()
    == "R R\n"
}

// `convert` panics if its answer breaks a rule, so this also tests that none does.
test "a picture with at most one essential region is never refused" (seed: u32) {
  picture = random_sketch(seed, each("bngly", "bnglR"))
  relief = convert(picture, random_embosser(seed))
  expect relief.layout.cells().any(cell => relief.layout.at(cell) is not none)
}

test "a crowded picture is converted within the rules, or refused for want of room" (seed: u32) {
  _ = convert(random_sketch(seed, "bnGLRY"), random_embosser(seed)) catch e {
    expect e is :no_room(_) | :no_room_for_gap(_)
  }
}

test "a crowded picture isn't refused for the textures that its kept outlines suggest" {
  picture = painting(
    [
      ('G', "green", 1),
      ('Y', "yellow", 2),
      ('n', "navy", 2),
      ('R', "red", 1),
      ('b', "blue", 1),
      ('B', "blue", 2),
    ],
    "bnbb bnbb bnBY bnRY bnGY",
  )
  embosser = Embosser.new(EmbosserFile {
    min_width: 2,
    gap: 1,
    textures: ["p", "q", "r", "s"],
    confused: [["q", "r"]],
  })

  expect show(picture, convert(picture, embosser).layout) == "YYRR YYRR YY.. BBGG BBGG"
}

test "converting the result again changes nothing" (seed: u32) {
  (picture, embosser) = (random_sketch(seed, "bnglR"), plain_embosser(2, textures: 5))
  once = show(picture, convert(picture, embosser).layout)
  if once.contains(".") { return }  // A drawing can't have unlabeled cells.
  expect show(sketch(once), convert(sketch(once), embosser).layout) == once
}

// Gaps and holes

test "neighbors get different textures, and a gap only if there are too few" {
  picture = sketch("bbbggg bbbggg")
  expect convert(picture, plain_embosser(2, textures: 2)).texture_grid()
    == "2 2 2 1 1 1\n".repeat(2)
  expect convert(picture, plain_embosser(2, textures: 1)).texture_grid()
    == "1 1 1 . 1 1\n".repeat(2)
  expect convert(picture, plain_embosser(2, textures: 1)).region_grid() == "b b b . g g\n".repeat(2)
}

// A frame of importance 5 around a pane, with one texture for both.
fn window(pane: Importance) -> Text {
  picture =
    painting([('f', "red", 5), ('p', "blue", pane)], "ffffff ffffff ffppff ffppff ffffff ffffff")
  show(picture, convert(picture, plain_embosser(2, textures: 1)).layout)
}

test "a gap doesn't remove a frame for its pane, unless the pane is more important" {
  expect window(pane: each(1, 5)) == "ffffff ".repeat(6).trim()
  expect window(pane: 6) == "pppppp ".repeat(6).trim()
}

test "a third region doesn't grow along the gap between two others" {
  picture = sketch("bbbbbbbbbbbbyy ".repeat(5) + "ggggggggggggyy ".repeat(3))
  expect show(picture, convert(picture, plain_embosser(2, gap: 2, textures: 2)).layout)
    == ("bbbbbbbbbb..yy ".repeat(5) + "ggggggggggggyy ".repeat(3)).trim()
}

test "a wide region keeps the cells that nothing else needs" (seed: u32) {
  picture = random_sketch(seed, each("bngly", "bnglyR"))
  expect needless_loss(convert(picture, random_embosser(seed))) is none
}

// Four pictures in 12,000 once failed the test above. In this one, b's bottom left corner was cut
// for a gap toward a part of a neighbor that was then removed, and n grew over it.
test "a corner isn't lost to a region that's removed itself" {
  picture = sketch(
    "bbbbbbbb bbbbbbbb bbbyyyyb bbbyyyyb lbbbbyyb lbyyyyyb llbbbbbb "
      + "llbbbbbb llbbggbb nnnnggbn nlnnnnbn lnbnbnbn bbnbbbnn bbbbbnnn",
    important: "yl",
  )
  embosser = Embosser.new(EmbosserFile {
    min_width: 2,
    gap: 3,
    textures: ["p", "q", "r"],
    confused: [["q", "r"]],
  })

  expect needless_loss(convert(picture, embosser)) is none
}

test "a cell stays unlabeled only if it's a gap, or no neighbor has room to cover it" (seed: u32) {
  check_unlabeled_cells(
    convert(random_sketch(seed, each("bngly", "bnglyR")), random_embosser(seed))
  )
}

test "how far a hole is closed doesn't depend on where the closing began" {
  picture = sketch("bbbbb nnbnb nnbbn bnbbb bnbbb bnbbb", important: "n")
  check_unlabeled_cells(convert(picture, plain_embosser(2, gap: 2, textures: 1)))
}

// A region's own ground is where it was drawn, and the thin details that it took over. Widening
// goes beyond that, so the pictures that have an essential region here have nothing to widen.
test "a region stays within a fingertip of its own ground, and out of the gaps" (seed: u32) {
  embosser = random_embosser(seed)
  picture = if each(false, true) {
    enlarged(random_sketch(seed, "bnglR"), embosser.min_width)
  } else {
    random_sketch(seed, "bngly")
  }

  relief = convert(picture, embosser)
  (drawing, layout, kept) = (picture.drawing, relief.layout, kept_squares(relief))
  was_wide = fingertip.wide_cells(drawing, embosser.min_width)
  for cell in layout.cells() {
    id = layout.at(cell) else continue
    if drawing.at(cell) == id or not was_wide.at(cell) { continue }
    expect layout.near(cell, embosser.min_width).any(own => {
      layout.at(own) == id and (drawing.at(own) == id or not was_wide.at(own))
    })

    is_by_its_own = kept.near(cell, embosser.gap).any(own => kept.at(own) == drawing.at(cell))
    is_by_a_rival = neighbors.regions_near(kept, cell, embosser.gap).any(other => {
      other != drawing.at(cell) and feel_alike(relief, other, drawing.at(cell))
    })

    expect not (is_by_its_own and is_by_a_rival)
  }
}

// Essential regions

// A face in fair hair, before a wall.
fn portrait(rows: Str) -> Text {
  picture = painting(
    [('F', "#f0c8a8", 90), ('s', "#f0d890", 20), ('h', "#d0a060", 20), ('w', "#304030", 5)],
    rows,
  )
  show(picture, convert(picture, plain_embosser(2, textures: 3)).layout)
}

test "a face doesn't swallow the hair beside it" {
  expect portrait("FFshshshww ".repeat(3)).replace("s", "h") == "FFhhhhhhww ".repeat(3).trim()
}

test "a face doesn't swallow the nearest strands of the hair around it" {
  rows = "wwwwwwwwwwww ".repeat(2)
    + "wwssssssssww wwshhhhhhsww wwshsssshsww "
    + "wwshsFFshsww ".repeat(2)
  expect portrait(rows).replace("s", "h")
    == ("wwwwwwwwwwww ".repeat(2) + "wwhhhhhhhhww ".repeat(3) + "wwhhhFFhhhww ".repeat(2)).trim()
}

test "a face still absorbs a speck" {
  expect portrait("FFFFF FFFFF FFhFF FFFFF FFFFF") == "FFFFF ".repeat(5).trim()
}

test "a small eye of nested essential rings is kept" {
  picture = painting(
    [('F', "#f0c8a8", 90), ('W', "white", 70), ('I', "blue", 80), ('P', "black", 60)],
    "FFFFFFFFF FFFFFFFFF FFWWWWWFF FFWIIIWFF FFWIPIWFF FFWIIIWFF FFWWWWWFF FFFFFFFFF FFFFFFFFF",
  )
  labels = convert(picture, plain_embosser(2)).region_grid()
  expect labels.contains(each("F", "W", "I", "P"))
}

test "an essential region takes only what it may absorb, unless it's widened or pushed" (
  seed: u32,
) {
  picture = random_sketch(seed, each("bnglR", "Rbngl", "bngRY"))
  relief = convert(picture, random_embosser(seed)) catch :no_room(_) | :no_room_for_gap(_) {
    return
  }

  for cell in relief.layout.cells() {
    id = relief.layout.at(cell) else continue
    if not picture.regions[id].essential { continue }
    expect may_absorb(relief, id, cell) or widens(relief, id, cell) or was_pushed(relief, id, cell)
  }
}

// There's one essential region and no gap, so nothing is crowded and only widening takes wide
// cells.
test "a neighbor loses nothing to a thin part that can be widened into lesser ones" (seed: u32) {
  picture = if each(true, false) { random_rope(seed) } else { random_picture(seed, "bnglR") }
  width = 2 + Int(seed % 3)
  relief = convert(picture, plain_embosser(width, textures: 6))
  thin = picture.drawing.cells()
    .filter(cell => picture.region_at(cell).essential and was_thin(relief, cell))
  for cell in picture.drawing.cells() {
    if relief.layout.at(cell) == picture.drawing.at(cell) or was_thin(relief, cell) { continue }

    // A square that's laid on one cell can leave too little of another square beside it.
    expect thin.any(at => {
      cell.around(2 * (width - 1)).has(at)
        and has_to_take(relief, at, picture.region_at(cell).importance)
    })
  }
}

// Smooth regions

test "a smooth region keeps its label, and has no texture and no gap" {
  relief = convert(with_smooth(sketch("bbbggg bbbggg"), "g"), plain_embosser(2, textures: 1))
  expect relief.region_grid() == "b b b g g g\n".repeat(2)
  expect relief.texture_grid() == "1 1 1 . . .\n".repeat(2)
}

test "a smooth region absorbs a speck, and is widened if it's essential" {
  relief =
    convert(with_smooth(sketch("bbbbbgg bbybbgg bbbbbgg bbbbbgg bbbbbgg"), "b"), plain_embosser(2))
  expect relief.texture_grid() == ". . . . . 1 1\n".repeat(5)
  expect convert(with_smooth(sketch("Rbbb Rbbb"), "R"), plain_embosser(2)).texture_grid()
    == ". . 1 1\n".repeat(2)
}

test "a picture is refused if only smooth regions would be left" {
  picture = each(sketch("bb bb"), sketch("bbgg bbgg"), sketch("bbbb bbyb bbbb"))
  expect convert(with_smooth(picture, "bg"), plain_embosser(2)) fails :nothing_textured
  expect convert(
    with_smooth(Picture.new(sketch("by").regions, ["b"]), "b"),
    plain_embosser(1),
  ) fails :nothing_textured
}

test "one essential speck is enough to give a picture a texture" {
  expect convert(with_smooth(sketch("Rbbb bbbb"), "b"), plain_embosser(2)).texture_grid()
    == "1 1 . .\n".repeat(2)
}

test "smooth regions may not touch, even at a corner or where a thin line was absorbed" {
  rows = each(
    "bbbgggyy bbbgggyy",
    "bbyy bbyy yygg yygg",
    "yybb yybb ggyy ggyy",
    "bbnggyy bbnggyy",
    "bbRRyy bbRRyy",
  )
  picture = with_smooth(sketch(rows), "bgR")
  expect convert(picture, plain_embosser(2)) fails :smooth_regions_touch(_)
}

test "smooth regions may lie either side of a textured one, even if it's narrower than a gap" {
  picture = with_smooth(sketch(each("bbyygg bbyygg", "bbbYggg bbbYggg")), "bg")
  expect convert(picture, plain_embosser(2, gap: 3, textures: 1))
    .texture_grid()
    .contains(". . 1 1 . .")
}

test "a smooth speck in a smooth region is absorbed, and isn't a reason to refuse" {
  picture = with_smooth(sketch("bbbbbyy bbgbbyy bbbbbyy"), "bg")
  expect convert(picture, plain_embosser(2)).region_grid() == "b b b b b y y\n".repeat(3)
}

// With a texture for every region there are no gaps, so smoothness has no say in any shape.
test "smooth regions are shaped like others, and refused only if they touch or are all that's left" (
  seed: u32,
) {
  (letters, embosser) =
    (each("bng", "bnglyR"), plain_embosser(1 + Int(seed % 4), 1 + Int(seed / 4 % 3), textures: 7))
  (picture, plain) =
    (random_smooth_picture(seed, letters), convert(random_picture(seed, letters), embosser).layout)
  smooth =
    plain.map(owner => if owner is some(id) and picture.regions[id].smooth { owner } else { none })
  if smooth == plain {
    expect convert(picture, embosser) fails :nothing_textured
  } else if smooth.cells().any(
    cell => smooth.at(cell) is not none and neighbors.regions_near(smooth, cell, 1).size > 1
  ) {
    expect convert(picture, embosser) fails :smooth_regions_touch(_)
  } else {
    expect convert(picture, embosser).layout == plain
  }
}

test "no cell is lost or left out for a gap beside a smooth region" (seed: u32) {
  picture = random_smooth_picture(seed, each("bngly", "bnglyR"))
  relief = convert(picture, random_embosser(seed)) catch :nothing_textured
      | :smooth_regions_touch(_)
      | :lost_in_a_gap(_, _) {
    return
  }

  expect needless_loss(relief) is none
  check_unlabeled_cells(relief)
}
