import ./sketches { random_embosser, random_sketch }

test "a tile gives each cell the distance that a search from it would" (seed: u32) {
  (picture, embosser) = (random_sketch(seed, "bbGRY"), random_embosser(seed))
  if min(picture.drawing.width, picture.drawing.height) < embosser.min_width { return }
  count = picture.regions.size
  textures = List.filled_by(count, id => some(Size(id % embosser.textures.size)))
  job = Job { picture, embosser, textures: each(some(textures), none) }
  held = picture.drawing.map(id => if picture.regions[id].essential { some(id) } else { none })
  region = Size(Int(seed) % count)
  var crowding = Crowding(job, region)
  for cell in held.cells() {
    distances: List<Int> = [0, embosser.min_width, embosser.min_width + embosser.gap]
    expect crowding.distance_to_room(held, cell) == distances.first_where(distance => {
      window = cell.around(distance + embosser.min_width - 1).overlap(held.area())
      costs = job.costs_with_gaps(held, region, window, at => {
        if held.at(at) is none or held.at(at) == region { 0 } else { none }
      })

      costs.cheapest(window, embosser.min_width, cell) is not none
    })

    for distance in distances {
      expect crowding.is_held_near(held, cell, distance)
        == held.near(cell, distance).any(at => held.at(at) == region)
    }
  }
}
