import random
import ./plain/ground as plain_ground
import ./samples { grid_of, random_grid, to_plain }

test "buildable cells are kept within half the shortest side of a reached one" {
  buildable = grid_of(".#### ##### ##### #####")
  reached = grid_of("..... .#... ..... ....#")
  expect served(buildable, reached, Limits { shortest: each(3, 4), longest: 9 })
    == grid_of(".##.. ###.. ##### ...##")
  expect served(buildable, reached, Limits { shortest: each(1, 2), longest: 9 }) == reached
  expect served(buildable, reached, Limits { shortest: 99, longest: 99 }) == buildable
}

test "a path is aimed as near to the middle as it can get" {
  rect = Rect { x: 1, y: 0, width: 3, height: 3 }
  expect destination(rect, grid_of("#### #### ####")) == Cell { x: 2, y: 1 }
  expect destination(rect, grid_of("##.. ##.. #...")) == Cell { x: 1, y: 1 }
  expect destination(rect, grid_of("#... #... #...")) is none
}

test "the ground that's kept, and a path's aim, are the plain version's" (seed: u64) {
  var rng = random.new(seed)
  buildable = random_grid(edit rng, 40)
  rarity = 1 + rng.below(200)
  reached = Grid.filled_by(buildable.columns, buildable.rows(), _ => rng.below(rarity) == 0)
  limits = Limits { shortest: 1 + rng.below([12, 99][rng.below(2)]), longest: 99 }
  expect to_plain(served(buildable, reached, limits))
    == plain_ground.served(to_plain(buildable), to_plain(reached), limits)

  (x, y) = (rng.below(buildable.columns + 1), rng.below(buildable.rows() + 1))
  (width, height) = (rng.below(buildable.columns - x + 1), rng.below(buildable.rows() - y + 1))
  rect = Rect { x, y, width, height }
  for grid in [buildable, reached] {
    expect destination(rect, grid) == plain_ground.destination(rect, to_plain(grid))
  }
}
