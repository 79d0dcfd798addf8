import random
import ./sketches { random_sketch }

test "a search gives the same square as a fresh one, while the room shrinks" (seed: u32) {
  var rng = random.new(seed)
  var owners = copy random_sketch(seed, "bg").drawing
  (picture, width) = (owners.area(), rng.between(1, 4))
  var dead_ends = DeadEnds(picture, width)
  for _ in 0..100 {
    (region, target) =
      (rng.below(2), Cell { x: rng.below(picture.right), y: rng.below(picture.bottom) })
    costs = Costs(picture, cell => if owners.at(cell) == region { cell.x % 3 } else { none })
    expect dead_ends.search(region, target, window => {
      Costs(window, cell => if owners.at(cell) == region { cell.x % 3 } else { none })
    }) == costs.cheapest(target.around(width - 1).overlap(picture), width, target)

    if rng.chance(0.2) { owners.at(target) = 2 }
  }
}
