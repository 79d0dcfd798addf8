// Converts a picture into its raised version, or refuses it.
import ./drafting
import ./embosser { Embosser, TextureId }
import ./grid { Cell }
import ./job { Job }
import ./layout { Layout }
import ./picture { Picture, RegionId, none_mark }
import ./rules { Comparison, Contact }
import ./textures
import ./widen { NoRoom }

// A picture's raised version. Every output is written from one of these.
pub type Relief {
  pub readonly picture: Picture,
  pub readonly embosser: Embosser,
  pub readonly layout: Layout,
  pub readonly textures: List<TextureId?>,
}
  claim @layout.width == @picture.drawing.width and @layout.height == @picture.drawing.height
  // A smooth region has no texture, and any other has one of the embosser's.
  claim @textures.size == @picture.regions.size
  claim every id, texture in @textures { (texture is none) == @picture.regions[id].smooth }
  claim every texture in @textures {
    if texture is some(id) { id < @embosser.textures.size }
  }
  // Every essential region owns a cell.
  claim every id, region in @picture.regions {
    if region.essential { @layout.has(id) }
  }
  claim Comparison {
    picture: @picture,
    layout: @layout,
    embosser: @embosser,
    textures: @textures,
  }.meets_every_rule()

// If several of these apply, the first is given.
pub type Refusal =
  | smaller_than_fingertip
  | not_drawn(RegionId)
  | no_room(NoRoom)
  | no_room_for_gap(NoRoom)
  | nothing_textured
  // No gap could part them, since a gap is flat too.
  | smooth_regions_touch(Contact)
  // The cell is the first that the region would have.
  | lost_in_a_gap(region: RegionId, cell: Cell)

pub fn convert(picture: Picture, embosser: Embosser) -> Relief {
  claim if succeeds {
    identical(result.picture, picture) and identical(result.embosser, embosser)
  }

  screen(picture, embosser)
  (layout, textures) = propose(picture, embosser)
  comparison = Comparison { picture, layout, embosser, textures }
  enforce_rules(comparison)
  prove every id, region in picture.regions {
    if region.essential { layout.has(id) }
  } by {
    comparison.essential_owns_a_cell(id)
  }

  Relief { picture, embosser, layout, textures }
}

// Refuses a picture that no layout could keep.
fn screen(picture: Picture, embosser: Embosser) {
  if min(picture.drawing.width, picture.drawing.height) < embosser.min_width {
    fail Refusal.smaller_than_fingertip
  }

  for id, region in picture.regions {
    if region.essential and picture.sizes[id] == 0 { fail Refusal.not_drawn(id) }
  }
}

// Textures depend on who the neighbors are, and gaps depend on the textures. So a layout with no
// gaps comes first, and is made again if the textures call for any.
fn propose(picture: Picture, embosser: Embosser) -> (Layout, List<TextureId?>) {
  job = Job { picture, embosser }
  gapless = drafting.lay_out(job) catch e { fail Refusal.no_room(e) }
  first = textures.assign(picture, embosser, gapless)
  layout = with_gaps(Job { ..job, textures: first }, gapless) catch no_room {
    second = second_choice(job)
    if second == first { fail Refusal.no_room_for_gap(no_room) }
    retried = with_gaps(Job { ..job, textures: second }, gapless) catch e {
      fail Refusal.no_room_for_gap(e)
    }

    return (retried, second)
  }

  (layout, first)
}

fn with_gaps(job: Job, gapless: Layout) -> Layout {
  if job.needs_gaps(gapless) { drafting.lay_out(job) } else { gapless }
}

// Where essential regions spread freely, more of them meet, so textures that are chosen from that
// layout may need no gap where there's no room for one.
fn second_choice(job: Job) -> List<TextureId?> {
  spread = drafting.lay_out(Job { ..job, keeps_outlines: false }) catch e {
    fail Refusal.no_room(e)
  }

  textures.assign(job.picture, job.embosser, spread)
}

fn enforce_rules(comparison: Comparison) {
  claim if succeeds { comparison.meets_every_rule() }

  // Drafting is meant to keep these rules for any picture, so only a bug can break one.
  if not comparison.check_gaps() { panic("a gap is missing") }
  if not comparison.check_essentials() { panic("an essential region was lost") }
  if not comparison.check_spreading() { panic("an essential region spread too far") }
  if not comparison.check_wide_parts() { panic("a region lost cells for no reason") }
  if not comparison.check_removals() { panic("a region was removed for a lesser one") }
  if not comparison.check_widths() { panic("a thin part was left") }

  // It makes no effort to keep these, which the curator can mend by marking fewer regions smooth.
  if not comparison.something_is_textured() { fail Refusal.nothing_textured }
  if comparison.find_smooth_contact() is some(contact) {
    fail Refusal.smooth_regions_touch(contact)
  }

  if comparison.find_lost_in_a_gap() is some(id) {
    cell = comparison.layout.cells().first_where(cell => comparison.layout.at(cell) == id)
      else panic("it's essential, so it was kept")
    fail Refusal.lost_in_a_gap(id, cell)
  }
}

pub fn Refusal.explain(self, picture: Picture, embosser: Embosser) -> Text {
  match self {
    :smaller_than_fingertip =>
      "the grid has {picture.drawing.width} by {picture.drawing.height} cells, "
        + "and the minimum width is {embosser.min_width}"
    :not_drawn(id) => "{picture.regions[id].title()} is essential, but has no cell in the grid"
    :no_room(at) =>
      "found no room to keep {place_of(at.region, at.cell, picture)} at the minimum width. "
        + "Draw the picture larger, or mark fewer regions as essential"
    :no_room_for_gap(at) =>
      "found no room to keep {place_of(at.region, at.cell, picture)} apart from an essential "
        + "neighbor that feels alike. Draw the picture larger, or add a texture"
    :nothing_textured => "nothing would be raised, since every region that's left is smooth. "
      + "Mark fewer regions as smooth, or mark a thin one as essential"
    :smooth_regions_touch(at) => "{picture.regions[at.other].title()} would touch "
      + "{place_of(at.region, at.cell, picture)}, and both are smooth, so they'd feel alike. "
      + "Give them one label, or leave only one of them smooth"
    :lost_in_a_gap(id, cell) =>
      "{place_of(id, cell, picture)} is smooth, and would be lost in a gap "
        + "between regions that feel alike. Add a texture, draw it larger, or don't mark it smooth"
  }
}

fn place_of(region: RegionId, cell: Cell, picture: Picture) -> Text {
  "{picture.regions[region].title()} near row {cell.y + 1}, column {cell.x + 1}"
}

// The grid of labels, with rows as in the picture's file.
pub fn Relief.region_grid(self) -> Text {
  @layout.to_text(owner => if owner is some(id) { @picture.regions[id].label } else { none_mark })
}

// The grid of textures, which are numbered from 1 in the order of the embosser's file.
pub fn Relief.texture_grid(self) -> Text {
  @layout.to_text(owner => {
    if owner is some(id) and @textures[id] is some(texture) { "{texture + 1}" } else { none_mark }
  })
}
