// The rules on regions that are marked smooth, and their checks.
part of rules

fn Comparison.has_texture(self, region: RegionId?) -> Bool {
  region is some(id) and @picture.regions.get(id)?.smooth == false
}

// Some region that isn't smooth owns a cell.
pub fn Comparison.something_is_textured(self) -> Bool {
  @layout.values.any(region => @has_texture(region))
}

fn Comparison.is_smooth(self, region: RegionId?) -> Bool {
  region is some(id) and @picture.regions.get(id)?.smooth == true
}

// Whether these are two different regions that are both smooth, and so feel alike.
fn Comparison.are_both_smooth(self, a: RegionId?, b: RegionId?) -> Bool {
  a != b and @is_smooth(a) and @is_smooth(b)
}

// No two smooth regions touch, even at a corner.
pub spec fn Comparison.smooth_are_apart(self) -> Bool {
  every y in 0..@layout.height, x in 0..@layout.width { @touches_no_other(x, y) }
}

spec fn Comparison.touches_no_other(self, x: Int, y: Int) -> Bool {
  every v in y - 1..y + 2, u in x - 1..x + 2 { not @are_both_smooth(@owner(x, y), @owner(u, v)) }
}

// Two smooth regions that touch, and a cell of the first that's beside the other.
pub data Contact { region: RegionId, other: RegionId, cell: Cell }

pub fn Comparison.find_smooth_contact(self) -> Contact? {
  claim (result is none) == @smooth_are_apart()

  for y in 0..@layout.height {
    for x in 0..@layout.width {
      if @smooth_contact_at(x, y) is some(contact) { return contact }
    }
  }

  none
}

fn Comparison.smooth_contact_at(self, x: Size, y: Size) -> Contact? {
  claim (result is none) == @touches_no_other(x, y)

  region = try @owner(x, y)
  if not @is_smooth(region) { return none }
  for v in y - 1..y + 2 {
    for u in x - 1..x + 2 {
      if @owner(u, v) is some(other) and @are_both_smooth(region, other) {
        return Contact { region, other, cell: Cell { x, y } }
      }
    }
  }

  none
}
