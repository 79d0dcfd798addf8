import ./embosser { EmbosserFile }
import ./grid { Grid }
import ./sketches { press, sketch }

// A layout for the picture, in which "." is smooth.
fn Picture.layout(self, rows: Str) -> Layout {
  owners = rows.replace(" ", "").char_list().map(letter => {
    @regions.find_where(region => region.label == "{letter}").map(id => RegionId(id))
  })

  Grid.new(@drawing.width, @drawing.height, owners)
}

test "textures that feel alike need the whole gap, at corners too" {
  picture = sketch("bbbg bbbb")
  embosser =
    Embosser.new(EmbosserFile { min_width: 2, textures: ["p", "q", "r"], confused: [["p", "q"]] })
  expect check_gaps(picture.layout("bbgg bbgg"), embosser, [0, 2])

  alike: List<TextureId> = each([0, 0], [0, 1], [1, 0])
  expect check_gaps(picture.layout("b..g b..g"), embosser, alike)
  expect not check_gaps(
    picture.layout(each("bbgg bbgg", "b.gg b.gg", "b... ..g.")),
    embosser,
    alike,
  )
}

test "a stray cell is thin, and so is a line along the edge" {
  picture = sketch("bbbg bbbb bbbb")
  expect nothing_is_thin(picture.layout("bbgg bbgg ..gg"), press(2))
  expect not nothing_is_thin(picture.layout(each("bbgg bbgg .ggg", "bbbg bbbg bbbg")), press(2))
}

test "an essential region may move a little, but not vanish or yield to an ordinary one" {
  picture = sketch("RGbbbb")
  expect check_essentials(picture, picture.layout(each("RGbbbb", "RR.Gbb", ".RGbbb")), press(1))
  expect not check_essentials(picture, picture.layout(each("RRbbbb", "RR..Gb", "RbGbbb")), press(1))
}
