import ./samples { grid_of }

test "buildable cells are kept within half the shortest side of a reached one" {
  buildable = grid_of(".#### ##### ##### #####")
  reached = grid_of("..... .#... ..... ....#")
  expect served(buildable, reached, Limits { shortest: each(3, 4), longest: 9 })
    == grid_of(".##.. ###.. ##### ...##")
  expect served(buildable, reached, Limits { shortest: each(1, 2), longest: 9 }) == reached
  expect served(buildable, reached, Limits { shortest: 99, longest: 99 }) == buildable
}

test "a path is aimed as near to the middle as it can get" {
  rect = Rect { x: 1, y: 0, width: 3, height: 3 }
  expect destination(rect, grid_of("#### #### ####")) == Cell { x: 2, y: 1 }
  expect destination(rect, grid_of("##.. ##.. #...")) == Cell { x: 1, y: 1 }
  expect destination(rect, grid_of("#... #... #...")) is none
}
