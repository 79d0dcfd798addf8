// The command: it reads the two input files, and saves the output folder.
import cli
import error
import file_trees
import io
import system
import ./embosser
import ./inventory { Inventory }
import ./key
import ./key_sheets { KeySheets }
import ./losses
import ./picture { BadInput }
import ./picture_sheet { PictureSheet }
import ./relief { Relief }

// All that's ever written is one folder, which replaces none, after the picture has been converted.
claim never uses files except [
  files.read,
  file_trees.save_tree_with,
  file_trees.TreeWriter.add_file,
]

claim before file_trees.save_tree_with(_, options, _) {
  relief.convert returned _ and not file_trees.save_tree_with called and not options.replace_target
}

// Turns a picture's color regions into textures that a fingertip can tell apart.
data Options {
  picture: cli.File,   // the regions and their grid, in JSON
  embosser: cli.File,  // the textures and the minimum width, in JSON
  out: cli.File,       // the folder to write, which has to be new or empty
}

Options is cli.Cli {
  picture as "PICTURE", embosser as "-e --embosser FILE", out as "-o --out FOLDER"
}

// Each file's name and contents.
type Files = List<(Text, List<u8>)>

type Failure = refused(Text) | bad_input(Text) | write_failed(Text)

fn load<T: Owned>(file: cli.File, parse: fn([u8]) -> T fails BadInput) -> T {
  source = io.read(file.path()) catch e { fail Failure.bad_input(e.unquoted()) }
  parse(source) catch e { fail Failure.bad_input("{file.text()}: {e.message}") }
}

// The folder appears whole or not at all, so a key is never found beside another run's grid.
fn save(folder: cli.File, files: Files) {
  options = system.TreeOptions {
    max_total_bytes: Size.largest(),
    max_entries: Size.largest(),
    mode: 0o666,
    allow_empty_target: true,
  }

  file_trees.save_tree_with(folder.path(), options, (edit tree) => {
    for (name, contents) in files { tree.add_file(name, add => add(contents)) }
  }) catch e {
    if e is error.Error { code: "exists", .. } {
      fail Failure.write_failed("{folder.text()} already exists, and isn't an empty folder")
    }

    fail Failure.write_failed("can't write {folder.text()}: {e}")
  }
}

fn text_files(converted: Relief, inventory: Inventory, placed: PictureSheet?) -> Files {
  [
    ("regions.txt", converted.region_grid().into_bytes()),
    ("textures.txt", converted.texture_grid().into_bytes()),
    ("key.txt", key.write(converted, inventory, placed).into_bytes()),
    ("losses.txt", losses.write(converted, inventory).into_bytes()),
  ]
}

fn run(options: Options) {
  picture = load(options.picture, picture.parse)
  embosser = load(options.embosser, embosser.parse)
  converted = relief.convert(picture, embosser) catch e {
    fail Failure.refused(e.explain(picture, embosser))
  }

  inventory = Inventory.of(converted)
  sheet = embosser.sheet else return save(options.out, text_files(converted, inventory, none))

  placed = PictureSheet(converted, sheet) catch e { fail Failure.refused(e.message) }
  keys = KeySheets(converted, inventory.kept, sheet) catch e { fail Failure.refused(e.message) }
  var files = text_files(converted, inventory, placed)
  files.push(("picture.png", placed.to_png()))
  for page in 0..keys.page_count() { files.push(("key-{page + 1}.png", keys.to_png(page))) }
  save(options.out, files)
  noun = if keys.page_count() == 1 { "sheet" } else { "sheets" }
  Console.print("{placed.summary()} Key on {keys.page_count()} {noun}.")
}

fn report(exit_code: u8, message: Str) -> u8 {
  io.report(exit_code, "tactile: {system.unquoted_line(message)}")
}

fn main() -> u8 {
  options = cli.read<Options>("tactile") catch e { return cli.report(e) }
  run(options) catch failure {
    return match failure {
      :refused(message) => report(1, "refused: {message}")
      :bad_input(message) => report(2, message)
      :write_failed(message) => report(3, message)
    }
  }

  0
}
