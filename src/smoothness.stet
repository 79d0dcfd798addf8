// The rules on regions that are marked smooth, and their checks.
part of rules

fn has_texture(picture: Picture, region: RegionId?) -> Bool {
  region is some(id) and picture.regions.get(id)?.smooth == false
}

// Some cell belongs to a region that isn't smooth.
pub fn something_is_textured(picture: Picture, layout: Layout) -> Bool {
  layout.values.any(region => has_texture(picture, region))
}

fn is_smooth(picture: Picture, region: RegionId?) -> Bool {
  region is some(id) and picture.regions.get(id)?.smooth == true
}

// Whether these are two different regions that are both smooth, and so feel alike.
fn are_both_smooth(picture: Picture, a: RegionId?, b: RegionId?) -> Bool {
  a != b and is_smooth(picture, a) and is_smooth(picture, b)
}

// No two smooth regions touch, even at a corner.
pub spec fn smooth_are_apart(picture: Picture, layout: Layout) -> Bool {
  every y in 0..layout.height, x in 0..layout.width { touches_no_other(picture, layout, x, y) }
}

spec fn touches_no_other(picture: Picture, layout: Layout, x: Int, y: Int) -> Bool {
  every v in y - 1..y + 2, u in x - 1..x + 2 {
    not are_both_smooth(picture, owner(layout, x, y), owner(layout, u, v))
  }
}

// Two smooth regions that touch, and a cell of the first that's beside the other.
pub data Contact { region: RegionId, other: RegionId, cell: Cell }

pub fn find_smooth_contact(picture: Picture, layout: Layout) -> Contact? {
  claim (result is none) == smooth_are_apart(picture, layout)

  for y in 0..layout.height {
    for x in 0..layout.width {
      if smooth_contact_at(picture, layout, x, y) is some(contact) { return contact }
    }
  }

  none
}

fn smooth_contact_at(picture: Picture, layout: Layout, x: Size, y: Size) -> Contact? {
  claim (result is none) == touches_no_other(picture, layout, x, y)

  region = try owner(layout, x, y)
  if not is_smooth(picture, region) { return none }
  for v in y - 1..y + 2 {
    for u in x - 1..x + 2 {
      if owner(layout, u, v) is some(other) and are_both_smooth(picture, region, other) {
        return Contact { region, other, cell: Cell { x, y } }
      }
    }
  }

  none
}
