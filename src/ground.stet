// Sets aside the buildable cells where a cottage would have no footpath.
//
// A cell is kept if a path gets to within half the shortest side of it, across and up. So a path
// gets that near to the middle of any cottage on the cells that are kept, which is inside it.
import ./grid {
  Cell, Draft, Grid, Limits, Rect, Run, add_run, has_cell, has_stretch, intersect, unite,
}

pub spec fn is_entered(rect: Rect, reached: Grid) -> Bool {
  any x in rect.x..rect.x + rect.width {
    any y in rect.y..rect.y + rect.height { reached.marks(x, y) }
  }
}

pub spec fn is_near(grid: Grid, x: Int, y: Int, radius: Int) -> Bool {
  any i in x - radius..x + radius + 1 {
    any j in y - radius..y + radius + 1 { grid.marks(i, j) }
  }
}

// Whether `kept` has exactly the buildable cells that a path gets near.
pub spec fn is_served(kept: Grid, buildable: Grid, reached: Grid, limits: Limits) -> Bool {
  every x: Int {
    every y: Int {
      kept.marks(x, y)
        == (buildable.marks(x, y) and is_near(reached, x, y, (limits.shortest - 1) / 2))
    }
  }
}

pub fn served(buildable: Grid, reached: Grid, limits: Limits) -> Grid {
  require reached.columns == buildable.columns, reached.rows() == buildable.rows()
  claim is_served(result, buildable, reached, limits)

  // Clearances are usually wider than half a path, so that a path gets to every cell itself.
  direct = in_both(buildable, reached)
  if direct == buildable { return direct }

  radius = (limits.shortest - 1) / 2
  in_both(buildable, spread_along_columns(spread_along_rows(reached, radius), radius))
}

// Whether a path gets near to each of the rectangle's cells.
pub spec fn is_all_near(rect: Rect, reached: Grid, limits: Limits) -> Bool {
  every x in rect.x..rect.x + rect.width {
    every y in rect.y..rect.y + rect.height { is_near(reached, x, y, (limits.shortest - 1) / 2) }
  }
}

// Setting ground aside costs no cottage that a path gets near, and adds none.
pub proof fn keeps_good_ground(kept: Grid, buildable: Grid, reached: Grid, limits: Limits) {
  require is_served(kept, buildable, reached, limits)
  claim every rect: Rect {
    rect.fits(kept, limits) == (rect.fits(buildable, limits) and is_all_near(rect, reached, limits))
  }
}

pub spec fn is_part_of(less: Grid, more: Grid) -> Bool {
  every x: Int {
    every y: Int {
      if less.marks(x, y) { more.marks(x, y) }
    }
  }
}

// If a new feature only takes cells away, then any cottage that fits with it did without it.
pub proof fn less_ground_adds_no_site(
  kept: Grid,
  buildable: Grid,
  reached: Grid,
  less_kept: Grid,
  less_buildable: Grid,
  less_reached: Grid,
  limits: Limits,
) {
  require is_served(kept, buildable, reached, limits)
  require is_served(less_kept, less_buildable, less_reached, limits)
  require is_part_of(less_buildable, buildable), is_part_of(less_reached, reached)
  claim every rect: Rect {
    if rect.fits(less_kept, limits) { rect.fits(kept, limits) }
  }
}

// No cottage is left without a path.
pub proof fn every_site_is_entered(
  kept: Grid,
  buildable: Grid,
  reached: Grid,
  limits: Limits,
  rect: Rect,
) {
  require is_served(kept, buildable, reached, limits), rect.fits(kept, limits)
  claim rect.fits(buildable, limits) and is_entered(rect, reached)

  radius = (limits.shortest - 1) / 2
  prove kept.marks(rect.x + radius, rect.y + radius)
}

fn in_both(first: Grid, second: Grid) -> Grid {
  claim every x: Int {
    every y: Int {
      result.marks(x, y) == (first.marks(x, y) and second.marks(x, y))
    }
  }

  var draft = Draft(first.rows()), row = List<Run>()
  for y in 0..first.rows() {
    invariant draft.rows.size == y and row.size == 0
    invariant every done in 0..y {
      every x: Int {
        has_cell(draft.rows[done], x) == (first.marks(x, done) and second.marks(x, done))
      }
    }

    intersect(first.row(y), second.row(y), 1, edit row)
    prove every x: Int {
      has_cell(row, x) == (first.marks(x, y) and second.marks(x, y))
    } by {
      if first.marks(x, y) and second.marks(x, y) { prove has_stretch(row, x, x + 1) }
    }

    draft.add_row(edit row)
  }

  draft.finish(first.columns)
}

spec fn is_beside(row: [Run], x: Int, radius: Int) -> Bool {
  any run in row { run.from - radius <= x < run.to + radius }
}

proof fn beside_by_cells(grid: Grid, x: Int, y: Int, radius: Size) {
  claim is_beside(grid.runs_in(y), x, radius)
    == any i in x - radius..x + radius + 1 { grid.marks(i, y) }

  if grid.runs_in(y).first_where(run => run.from - radius <= x < run.to + radius) is some(run) {
    prove grid.marks(max(run.from, x - radius), y)
  }
}

fn spread_along_rows(grid: Grid, radius: Size) -> Grid {
  claim result.rows() == grid.rows()
  claim every x in 0..grid.columns {
    every y: Int {
      result.marks(x, y) == any i in x - radius..x + radius + 1 { grid.marks(i, y) }
    }
  }

  var draft = Draft(grid.rows()), row = List<Run>()
  for y in 0..grid.rows() {
    invariant draft.rows.size == y and row.size == 0
    invariant every done in 0..y {
      every x in 0..grid.columns {
        has_cell(draft.rows[done], x) == is_beside(grid.runs_in(done), x, radius)
      }
    }

    runs = grid.row(y)
    for at, run in runs {
      invariant every x in 0..grid.columns { has_cell(row, x) == is_beside(runs[..at], x, radius) }

      add_run(edit row, max(Int(run.from) - radius, 0), min(Int(run.to) + radius, grid.columns))
    }

    draft.add_row(edit row)
  }

  prove every x in 0..grid.columns {
    every y: Int {
      is_beside(grid.runs_in(y), x, radius)
        == any i in x - radius..x + radius + 1 { grid.marks(i, y) }
    }
  } by {
    beside_by_cells(grid, x, y, radius)
  }

  draft.finish(grid.columns)
}

// Whether column x has a mark in one of `count` rows, which go from row y in this direction.
spec fn sees(grid: Grid, x: Int, y: Int, count: Int, direction: Int) -> Bool {
  any j in 0..grid.rows() {
    0 <= (if direction > 0 { j - y } else { y - j }) < count and grid.marks(x, j)
  }
}

// Spreads each mark up, and then down.
fn spread_along_columns(take grid: Grid, radius: Size) -> Grid {
  claim every x: Int {
    every y in 0..grid.rows() {
      result.marks(x, y) == any j in y - radius..y + radius + 1 { grid.marks(x, j) }
    }
  }

  spread_one_way(spread_one_way(grid, radius, -1), radius, 1)
}

// Each pass doubles how many rows a mark covers.
fn spread_one_way(take grid: Grid, radius: Size, direction: Int) -> Grid {
  require direction is -1 | 1
  claim result.rows() == grid.rows()
  claim every x: Int {
    every y in 0..grid.rows() {
      result.marks(x, y) == sees(grid, x, y, radius + 1, direction)
    }
  }

  var spread = grid, covered = 1
  while covered <= radius and covered < spread.rows() {
    // Each row has the marks of `covered` of the original rows.
    invariant every x: Int {
      every y in 0..spread.rows() {
        spread.marks(x, y) == sees(old grid, x, y, covered, direction)
      }
    }

    shift = min(covered, radius + 1 - covered)
    spread = with_shifted(spread, if direction > 0 { shift } else { -shift })
    covered += shift
  }

  spread
}

// Each row also gets the marks of the one that's `shift` after it.
fn with_shifted(grid: Grid, shift: Int) -> Grid {
  claim result.rows() == grid.rows()
  claim every x: Int {
    every y in 0..grid.rows() {
      result.marks(x, y) == (grid.marks(x, y) or grid.marks(x, y + shift))
    }
  }

  var draft = Draft(grid.rows()), row = List<Run>()
  for y in 0..grid.rows() {
    invariant draft.rows.size == y and row.size == 0
    invariant every done in 0..y {
      every x: Int {
        has_cell(draft.rows[done], x) == (grid.marks(x, done) or grid.marks(x, done + shift))
      }
    }

    other = y + shift
    unite(grid.row(y), grid.row(if 0 <= other < grid.rows() { other } else { y }), edit row)
    draft.add_row(edit row)
  }

  draft.finish(grid.columns)
}

// The reached cell that's nearest to a cottage's middle, which is where its path is aimed.
pub fn destination(rect: Rect, reached: Grid) -> Cell? {
  claim if result is some(cell) { rect.has(cell.x, cell.y) and reached.marks(cell.x, cell.y) }
  claim if is_entered(rect, reached) { result is not none }

  middle = Cell { x: rect.x + rect.width / 2, y: rect.y + rect.height / 2 }
  var nearest_in_runs = List<Cell>()
  for y in rect.y..rect.y + rect.height {
    invariant every cell in nearest_in_runs {
      rect.has(cell.x, cell.y) and reached.marks(cell.x, cell.y)
    }

    invariant nearest_in_runs.size > 0 or every x in rect.x..rect.x + rect.width {
      every done in rect.y..y { not reached.marks(x, done) }
    }

    for run in reached.row(y) {
      (from, to) = (max(Int(run.from), rect.x), min(Int(run.to), rect.x + rect.width))
      if from < to {
        nearest_in_runs.push(Cell { x: middle.x.clamp(from, to - 1), y })
      }
    }
  }

  nearest_in_runs.min_by(cell => (cell.x - middle.x).abs() + (cell.y - middle.y).abs())
}
