import ./embosser { Embosser, EmbosserFile, Length }
import ./sketches { press, show, sketch }

fn laid_out(rows: Str, min_width: Length = 2) -> Text {
  picture = sketch(rows)
  embosser = press(min_width)
  show(picture, lay_out(Job { picture, embosser }))
}

// Lays out a picture whose regions all have the same texture.
fn with_gaps(rows: Str, gap: Length = 1, important: Str = "") -> Text {
  (picture, embosser) = (sketch(rows, important), press(2, gap))
  show(picture, lay_out(Job { picture, embosser, textures: List.filled(picture.regions.size, 0) }))
}

test "a picture with nothing thin is unchanged" {
  expect laid_out("bbggg bbggg RRRgg RRRgg") == "bbggg bbggg RRRgg RRRgg"
}

test "a thin tail goes to the region around it" {
  expect laid_out("bbbbbb bbbbbb ggggbb ggbbbb ggbbbb") == "bbbbbb bbbbbb ggbbbb ggbbbb ggbbbb"
}

test "what widening leaves too thin is absorbed" {
  expect laid_out("bbRgggg bbRgggg bbRgggg", 3) == "RRRRggg RRRRggg RRRRggg"
}

test "a speckled shape keeps its outline" {
  expect laid_out("bbglglgg bblglggg bbglglgl bblglglg") == "bbgggggg bbgggggg bbgggggg bbgggggg"
}

test "a gap is cut from the larger region, unless that's more important" {
  expect with_gaps("bbbbggg bbbbggg") == "bbb.ggg bbb.ggg"
  expect with_gaps("bbbbggg bbbbggg", important: "b") == "bbbb.gg bbbb.gg"
  expect with_gaps("bbbbggg bbbbggg", gap: 2) == "bb..ggg bb..ggg"
}

test "a gap goes around corners" {
  expect with_gaps("ggbbb ggbbb bbbbb bbbbb bbbbb") == "gg.bb gg.bb ...bb bbbbb bbbbb"
}

test "a gap is cut from an ordinary region before an essential one" {
  expect with_gaps("RRRRggg RRRRggg", important: "g") == "RRRR.gg RRRR.gg"
}

test "where a gap leaves too little of a region, its neighbor closes the hole" {
  expect with_gaps("RRRRgg RRRRgg") == "RRRRRR RRRRRR"
}

test "a region isn't removed for a gap toward a neighbor that's removed itself" {
  picture = sketch("yyyyggbb yyyyggbb", important: "y")
  embosser = Embosser.new(EmbosserFile {
    min_width: 2,
    gap: 1,
    textures: ["p", "q", "r"],
    confused: [["p", "q"], ["q", "r"]],
  })

  expect show(picture, lay_out(Job { picture, embosser, textures: [0, 1, 2] }))
    == "yyyybbbb yyyybbbb"
}

test "of two regions that would come back too close to each other, only one does" {
  expect with_gaps("RRRggbbll RRRggbbll") == "RRRR.bbbb RRRR.bbbb"
}

test "essential regions move apart for a gap, if they have room" {
  expect with_gaps("bRGbb bRGbb") == "RR.GG RR.GG"
  expect with_gaps("RRGG RRGG") fails widen.NoRoom { .. }
}
