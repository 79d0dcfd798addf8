import ./embosser { Length }
import ./sketches { plain_embosser, show, sketch }

fn laid_out(rows: Str, min_width: Length = 2) -> Text {
  picture = sketch(rows)
  embosser = plain_embosser(min_width)
  show(picture, lay_out(Job { picture, embosser }))
}

test "a picture with nothing thin is unchanged" {
  expect laid_out("bbggg bbggg RRRgg RRRgg") == "bbggg bbggg RRRgg RRRgg"
}

test "a thin tail goes to the region around it" {
  expect laid_out("bbbbbb bbbbbb ggggbb ggbbbb ggbbbb") == "bbbbbb bbbbbb ggbbbb ggbbbb ggbbbb"
}

test "what widening leaves too thin is absorbed" {
  expect laid_out("bbRgggg bbRgggg bbRgggg", 3) == "RRRRggg RRRRggg RRRRggg"
}

test "a speckled shape keeps its outline" {
  expect laid_out("bbglglgg bblglggg bbglglgl bblglglg") == "bbgggggg bbgggggg bbgggggg bbgggggg"
}
