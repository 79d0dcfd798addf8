// Writes the two input files, for the tests that run the command. The fields are spelled out here,
// so that a change to what the program reads can't go unnoticed. One that's none is left out.
import json { Json }
import ./sketches { spaced }

pub data RegionEntry is Json {
  label: Text,
  name: Text?,
  color: Text,
  importance: Int,
  essential: Bool?,
  smooth: Bool?,
}

data PictureJson is Json { regions: List<RegionEntry>, grid: List<Text> }

pub fn region(
  label: Str,
  take name: Text?,
  color: Str,
  importance: Int,
  essential: Bool? = none,
  smooth: Bool? = none,
) -> RegionEntry {
  RegionEntry { label, name, color, importance, essential, smooth }
}

// `rows` is a sketch, with a letter for each cell and spaces between the rows.
pub fn picture_file(regions: [RegionEntry], rows: Str) -> Text {
  json.encode(PictureJson { regions, grid: spaced(rows) })
}

// The pattern has spaces between its rows, and is written only if there's a sheet.
pub data Texture { name: Text, pattern: Text = "#" }

// Unless a test says otherwise, a millimeter is 5 dots and a cell is 5 mm.
pub data Paper { width: Int, height: Int, dpi: Int = 127, cell: Int = 25 }

data SheetJson is Json {
  width: Int,
  height: Int,
  margin: Int,
  dpi: Int,
  cell: Int,
  patterns: Map<Text, List<Text>>,
}

data EmbosserJson is Json {
  min_width: Int,
  gap: Int?,
  textures: List<Text>,
  confused: List<List<Text>>?,
  sheet: SheetJson?,
}

// A sheet has margins of 10 mm.
pub fn embosser_file(
  min_width: Int,
  textures: [Texture],
  gap: Int? = none,
  take confused: List<List<Text>>? = none,
  paper: Paper? = none,
) -> Text {
  sheet = paper.map(given => SheetJson {
    width: given.width,
    height: given.height,
    margin: 10,
    dpi: given.dpi,
    cell: given.cell,
    patterns: Map.of(textures, texture => {
      (texture.name, texture.pattern.words().map(row => Text(row)))
    }),
  })

  names = textures.map(texture => texture.name)
  json.encode(EmbosserJson { min_width, gap, textures: names, confused, sheet })
}
