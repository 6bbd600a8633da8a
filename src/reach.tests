import random
import ./plain/reach as plain_reach
import ./samples { grid_from, grid_of, random_grid, to_plain }

fn is_in(grid: Grid, cell: Cell) -> Bool { grid.is_marked(cell.x, cell.y) }

// The frontage has some cells that aren't open, too.
fn reach_of(walkable: Grid, entrances: Grid) -> Reach {
  frontage = Grid.filled_by(entrances.columns, entrances.rows(), cell => {
    is_in(entrances, cell) or (cell.x * cell.y) % 7 == 3
  })

  Reach(walkable, frontage, is_in(entrances, _))
}

test "a route goes around a wall" {
  reach = reach_of(grid_of("#.# #.# ###"), grid_of("#.. ... ..."))
  expect reach.route_from(Cell { x: 2, y: 0 }).map(cell => (cell.x, cell.y))
    == [(2, 0), (2, 1), (2, 2), (1, 2), (0, 2), (0, 1), (0, 0)]
}

test "nobody squeezes between two corners, or comes in by a blocked entrance" {
  expect not reach_of(grid_of("#. .#"), grid_of("## ..")).has(Cell { x: 1, y: 1 })
}

test "a patch is kept whole if any of it is reached, and isn't joined by a corner" {
  ground = grid_of("#.#.# ###.# ...#. ##...")
  expect entered_patches(ground, grid_of("..##. ..... #.... .#..."))
    == grid_of("#.#.. ###.. ..... ##...")
}

test "routes are as short as a plain model's, and exist for the same cells" (seed: u64) {
  var rng = random.new(seed)
  walkable = List.filled_by(7, _ => List.filled_by(8, _ => rng.below(3) > 0))
  entrances = List.filled_by(7, _ => List.filled_by(8, _ => rng.below(20) == 0))

  // Round n adds the cells whose shortest walk has n cells.
  var model = Map<(Int, Int), Int>()
  for round in 1..=56 {
    for y in 0..7 {
      for x in 0..8 {
        beside = [(x - 1, y), (x + 1, y), (x, y - 1), (x, y + 1)]
        is_next = entrances[y][x] or beside.any(cell => model.get(cell) == round - 1)
        if walkable[y][x] and is_next and not model.has((x, y)) { model[(x, y)] = round }
      }
    }
  }

  reach = reach_of(grid_from(walkable), grid_from(entrances))
  for y in -1..=7 {
    for x in -1..=8 {
      expect reach.has(Cell { x, y }) == model.has((x, y))
      if model.get((x, y)) is some(size) { expect reach.route_from(Cell { x, y }).size == size }
    }
  }
}

test "the cells that are reached, and the very routes, are the plain version's" (seed: u64) {
  var rng = random.new(seed)
  walkable = random_grid(edit rng, 40)
  (slant, rarity) = (rng.below(3), 1 + rng.below(300))
  entrances = Grid.filled_by(walkable.columns, walkable.rows(), cell => {
    if seed % 2 == 0 { cell.y + slant * cell.x / 2 == 8 } else { rng.below(rarity) == 0 }
  })

  reach = reach_of(walkable, entrances)
  expected = plain_reach.Reach(to_plain(walkable), to_plain(entrances))
  expect to_plain(reach.cells) == expected.cells()
  starts = reach.cells.marked_cells()
  for _ in 0..20 {
    start = rng.choice(starts) else return
    expect reach.route_from(start) == expected.route_from(start)
  }
}
