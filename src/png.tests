import random
import ./embossed { Embossed }
import ./grid { Grid }

test "only the inked area has black dots" {
  inked = Area { left: 6, top: 1, right: 9, bottom: 3 }
  embossed = Embossed(encode(10, 4, 3937, inked, dot => dot != Cell { x: 7, y: 2 }))
  expect embossed.show(embossed.dots.area()) == ".......... ......###. ......#.#. .........."
  expect embossed.dots_per_meter == 3937
}

test "any picture reads back the same" (seed: u32) {
  var rng = random.new(seed)
  (width, height) = (rng.between(1, 40), rng.between(1, 9))
  dots = Grid.new(width, height, List.filled_by(width * height, _ => rng.chance(0.5)))
  expect Embossed(encode(width, height, 1, dots.area(), dot => dots.at(dot))).dots == dots
}
