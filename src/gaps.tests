import ./absorb
import ./drafting { lay_out }
import ./embosser { Embosser, EmbosserFile, Length }
import ./grid { Area }
import ./layout { cell_counts }
import ./outlines { Outlines }
import ./picture { RegionId }
import ./sketches { plain_embosser, random_embosser, random_picture, show, sketch }

// Lays out a picture whose regions all have the same texture.
fn with_gaps(rows: Str, gap: Length = 1, important: Str = "") -> Text {
  (picture, embosser) = (sketch(rows, important), plain_embosser(2, gap))
  show(picture, lay_out(Job {
    picture,
    embosser,
    textures: List<Size?>.filled(picture.regions.size, 0),
  }))
}

test "a gap is cut from the larger region, unless that's more important" {
  expect with_gaps("bbbbggg bbbbggg") == "bbb.ggg bbb.ggg"
  expect with_gaps("bbbbggg bbbbggg", important: "b") == "bbbb.gg bbbb.gg"
  expect with_gaps("bbbbggg bbbbggg", gap: 2) == "bb..ggg bb..ggg"
}

test "a gap goes around corners" {
  expect with_gaps("ggbbb ggbbb bbbbb bbbbb bbbbb") == "gg.bb gg.bb ...bb bbbbb bbbbb"
}

test "a gap is cut from an ordinary region before an essential one" {
  expect with_gaps("RRRRggg RRRRggg", important: "g") == "RRRR.gg RRRR.gg"
}

test "where a gap leaves too little of a region, its neighbor closes the hole" {
  expect with_gaps("RRRRgg RRRRgg") == "RRRRRR RRRRRR"
}

test "a region isn't removed for a gap toward a neighbor that's removed itself" {
  picture = sketch("yyyyggbb yyyyggbb", important: "y")
  embosser = Embosser.new(EmbosserFile {
    min_width: 2,
    gap: 1,
    textures: ["p", "q", "r"],
    confused: [["p", "q"], ["q", "r"]],
  })

  expect show(picture, lay_out(Job { picture, embosser, textures: [0, 1, 2] }))
    == "yyyybbbb yyyybbbb"
}

test "of two regions that would come back too close to each other, only one does" {
  expect with_gaps("RRRggbbll RRRggbbll") == "RRRR.bbbb RRRR.bbbb"
}

test "a region is rescued without changing its other gaps" {
  // n gives way to g and to l, but only the gap toward l would remove it.
  expect with_gaps("nnnnnnngg nnnnnnngg nnllnnngg nnllnnngg nnnnnnngg nnnnnnngg")
    == "nnnnnn.gg ".repeat(6).trim()
}

test "of two gaps that together would remove a region, only the one toward the least changes" {
  expect with_gaps("bbgggll bbgggll") == "bb.gggg bb.gggg"
}

test "a region is rescued although one that matters more would have taken back its gap" {
  expect with_gaps("bbbbbbgggll bbbbbbgggll", gap: 2) == "bbbb..ggggg bbbb..ggggg"
}

test "a region that's cut to rescue another is rescued in turn" {
  // Each is larger than the next, and so gives way to it. g could afford one gap, but not two.
  expect with_gaps(
    "bbbbbbbbbbbb ".repeat(2) + "bbggggggggbb ".repeat(3) + "bbgggllgggbb ".repeat(2)
  ) == ("bbbbbbbbbbbb ".repeat(2) + "bb........bb " + "bb.gggggg.bb ".repeat(4)).trim()
}

test "essential regions move apart for a gap, if they have room" {
  expect with_gaps("bRGbb bRGbb") == "RR.GG RR.GG"
  expect with_gaps("RRGG RRGG") fails widen.NoRoom { .. }
}

// A generated picture of ordinary regions, just before its gaps are cut.
type Scene { job: read Job, uncut: Layout }

fn Scene.new(job: Job) -> Scene {
  var merged = copy job.picture.drawing
  outlines = Outlines(job)
  absorb.absorb_tiny_pieces(edit merged, job.picture.regions, job.embosser.min_width, outlines)
  var uncut = merged.map(id => some(id))
  fingertip.clear_thin_cells(edit uncut, job.embosser.min_width)
  Scene { job, uncut }
}

fn Scene.squares_of(self, id: RegionId) -> List<Area> {
  @uncut.cells().map(corner => corner.square(@job.embosser.min_width)).filter(square => {
    square.cells().all(cell => @uncut.area().has(cell) and @uncut.at(cell) == id)
  })
}

// The regions that the square's own can't be so close to.
fn Scene.rivals(self, id: RegionId, square: Area) -> List<RegionId> {
  near = square.grown(@job.embosser.gap).overlap(@uncut.area())
  near.cells().filter_map(cell => @uncut.at(cell)).filter(other => @job.clash(id, other))
}

fn Scene.matters_more(self, a: RegionId, b: RegionId) -> Bool {
  (regions, sizes) = (@job.picture.regions, @job.picture.sizes)
  (regions[a].importance, sizes[a], b) > (regions[b].importance, sizes[b], a)
}

// The squares that would be left if every gap were cut from the region that gives way.
fn Scene.usual_squares(self, id: RegionId) -> List<Area> {
  @squares_of(id).filter(square => {
    not @rivals(id, square).any(other => @job.picture.gives_way(id, other))
  })
}

// Whether the region is left with none of those, so that it's kept only if it was rescued.
fn Scene.was_at_risk(self, id: RegionId, layout: Layout) -> Bool {
  not @usual_squares(id).any(square => square.cells().all(cell => layout.at(cell) == id))
}

fn with_scene(seed: u32, check: fn(Scene, Layout)) {
  (picture, embosser) = (random_picture(seed, "bngly"), random_embosser(seed))
  textures = List.filled_by(picture.regions.size, id => some(Size(id % embosser.textures.size)))
  job = Job { picture, embosser, textures }
  check(Scene(job), lay_out(job))
}

// Unlike the claim on a Relief, this covers a region that's wide only since tiny pieces joined it,
// and doesn't count a neighbor that would have given way.
test "gaps remove a region only if each of its squares is by one that matters more" (seed: u32) {
  with_scene(seed, (scene, layout) => {
    for id, size in cell_counts(layout, scene.job.picture.regions.size) {
      if size > 0 { continue }
      for square in scene.squares_of(id) {
        expect scene.rivals(id, square).any(other => {
          scene.matters_more(other, id)
            and (scene.job.picture.gives_way(id, other) or scene.was_at_risk(other, layout))
        })
      }
    }
  })
}

test "a gap is cut as usual, except beside a region that had to be rescued" (seed: u32) {
  with_scene(seed, (scene, layout) => {
    for id in 0..scene.job.picture.regions.size {
      for square in scene.usual_squares(id) {
        expect square.cells().all(cell => layout.at(cell) == id)
          or scene.rivals(id, square).any(other => {
            scene.matters_more(other, id) and scene.was_at_risk(other, layout)
          })
      }
    }
  })
}
