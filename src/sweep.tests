import random
import ./old_module { OldModule }
import ./plain/sweep as plain_sweep
import ./samples { grid_from, grid_of, random_grid, random_limits, to_plain, with_max_area }

fn sweep(picture: Str, shortest: Size, longest: Size, max_area: Size? = none) -> Rect? {
  largest(grid_of(picture), Limits { shortest, longest, max_area })
}

fn expect_the_old_area(ground: Grid, limits: Limits) {
  expect largest(ground, limits)?.area() == OldModule.search(ground, limits)?.area()
  expect_the_plain_rectangle(ground, limits)
}

fn expect_the_plain_rectangle(ground: Grid, limits: Limits) {
  expected = plain_sweep.largest(to_plain(ground), limits)
  expect largest(ground, limits) == expected
  cells = expected?.area() else 0
  expect most_cells(ground, limits) == cells
  expect most_cells(ground, limits, at_least: max(cells, 1)) == cells
  expect most_cells(ground, limits, at_least: cells + 1) == 0
}

test "the sweep finds the largest rectangle" {
  expect sweep(".##.. .###. ##### .###.", 1, 9) == Rect { x: 1, y: 1, width: 3, height: 3 }
  expect sweep(each("", "...", "#### #.#. ####"), 2, 9) is none
}

test "a long strip loses to a smaller block if it's too thin or too long" {
  expect sweep("###### ##....", 1, 9) == Rect { x: 0, y: 0, width: 6, height: 1 }
  expect sweep("###### ##....", 2, 9) == Rect { x: 0, y: 0, width: 2, height: 2 }
  expect sweep("###### ##....", 1, 3) == Rect { x: 0, y: 0, width: 2, height: 2 }
}

test "the sweep agrees with the old search on every grid of 4 by 3" {
  limits = each([(1, 4), (1, 2), (2, 3)].map(((shortest, longest)) => Limits { shortest, longest }))
  for bits in 0..1 << 12 {
    rows = List.filled_by(3, y => List.filled_by(4, x => ((bits >> (4 * y + x)) & 1) == 1))
    expect_the_old_area(grid_from(rows), limits)
  }
}

test "the sweep agrees with the old search on random grids" (seed: u64) {
  var rng = random.new(seed)
  columns = rng.below(40)
  sparseness = 2 + rng.below(60)
  rows = List.filled_by(rng.below(40), _ => List.filled_by(columns, _ => rng.below(sparseness) > 0))
  shortest = 1 + rng.below(6)
  expect_the_old_area(grid_from(rows), Limits { shortest, longest: shortest + rng.below(30) })
}

test "the sweep finds the plain sweep's rectangle, even among several as large" (seed: u64) {
  var rng = random.new(seed)
  ground = random_grid(edit rng, 60)
  for _ in 0..4 { expect_the_plain_rectangle(ground, random_limits(edit rng)) }
}

test "a rectangle that's within the area stays, though a squarer one is as large" {
  expect sweep("####.## .....##", 1, 9, max_area: each(4, 5))
    == Rect { x: 0, y: 0, width: 4, height: 1 }
}

test "a smaller rectangle is the largest, then the squarest, the widest, the lowest and leftmost" {
  expect sweep("##### ##### #####", 1, 9, max_area: 5) == Rect { x: 0, y: 0, width: 5, height: 1 }
  expect sweep("##### ##### #####", 1, 9, max_area: 4) == Rect { x: 0, y: 0, width: 2, height: 2 }
  expect sweep("##... ##### #####", 1, 9, max_area: 6) == Rect { x: 0, y: 1, width: 3, height: 2 }
  expect sweep("...### ###### ######", 2, 9, max_area: each(4, 5))
    == Rect { x: 3, y: 0, width: 2, height: 2 }
}

test "a smaller rectangle needn't be part of the largest, and there may be none" {
  picture = "###.#### ###.#### ###....."
  expect sweep(picture, 2, 9, max_area: 8) == Rect { x: 4, y: 0, width: 4, height: 2 }
  expect sweep(picture, 2, 9, max_area: each(0, 3)) is none
}

test "within any area, both searches and the plain sweep agree on every grid of 4 by 3" {
  limits = Limits { shortest: 1, longest: 4, max_area: each(1..12) }
  for bits in 0..1 << 12 {
    rows = List.filled_by(3, y => List.filled_by(4, x => ((bits >> (4 * y + x)) & 1) == 1))
    expect_the_old_area(grid_from(rows), limits)
  }
}

test "within any area, both searches and the plain sweep agree on random grids" (seed: u64) {
  var rng = random.new(seed)
  ground = random_grid(edit rng, 60)
  for _ in 0..4 {
    expect_the_old_area(ground, with_max_area(random_limits(edit rng), edit rng))
  }
}

test "a sample's ranges of rows hold every rectangle that's large enough" (seed: u64) {
  var rng = random.new(seed)
  (ground, limits) = (random_grid(edit rng, 30), random_limits(edit rng))
  wanted = 1 + rng.below(most_cells(ground, limits) + 2)
  pitch = 1 + rng.below(least_side(wanted, limits))
  sample = Grid.filled_by(ground.columns, ground.rows().ceil_div(pitch), cell => {
    ground.is_marked(cell.x, cell.y * pitch)
  })

  ranges = possible_rows(sample, pitch, wanted, limits)
  for first in 0..ground.rows() {
    var is_free = List.filled(ground.columns, true)
    for end in first + 1..=min(first + limits.longest, ground.rows()) {
      for x, edit free in is_free { free = free and ground.is_marked(x, end - 1) }
      widest = is_free.split_where(free => not free).map(run => run.size).max() else 0
      (width, height) = (min(widest, limits.longest), end - first)
      if min(width, height) >= limits.shortest and width * height >= wanted {
        expect ranges.any(range => range.from <= first and end <= range.to)
      }
    }
  }
}

test "a rectangle that's too tall to follow through a sample is still in a range" {
  sample = Grid.filled_by(3, 3 * max_look_back, _ => true)
  expect possible_rows(sample, 2, 3 * 6 * max_look_back, Limits { shortest: 2, longest: 999 })
    == [Run { from: 0, to: 6 * max_look_back }]
}
