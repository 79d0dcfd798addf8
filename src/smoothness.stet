// The rules on regions that are marked smooth, and their checks.
part of rules

fn has_texture(picture: Picture, region: RegionId?) -> Bool {
  region is some(id) and picture.regions.get(id)?.smooth == false
}

// Some cell belongs to a region that isn't smooth.
pub fn something_is_raised(picture: Picture, layout: Layout) -> Bool {
  layout.values.any(region => has_texture(picture, region))
}
