// Lemmas that relate a grid's cells to its runs.
part of grid

pub proof fn runs_by_index(grid: Grid, y: Int) {
  claim every index in 0..grid.runs.size {
    if grid.has_run(y, index) {
      grid.runs[index] == grid.runs_in(y)[index - grid.row_starts[y]]
    }
  }

  claim every i in 0..grid.runs_in(y).size {
    grid.has_run(y, grid.row_starts[y] + i)
      and grid.runs[grid.row_starts[y] + i] == grid.runs_in(y)[i]
  }
}

pub proof fn marks_by_index(grid: Grid, x: Int, y: Int) {
  claim grid.marks(x, y) == any index in 0..grid.runs.size { grid.run_has(index, x, y) }
}

pub proof fn is_in_one_row(grid: Grid, index: Int, y: Int, other: Int) {
  about grid.has_run(y, index), grid.has_run(other, index)
  claim if grid.has_run(y, index) and grid.has_run(other, index) { y == other }
}

// Runs don't touch, so marked cells that are side by side are in the same one.
pub proof fn is_one_stretch(row: [Run], from: Int, to: Int) {
  require is_in_order(row), from < to, every x in from..to { has_cell(row, x) }
  decreases to - from
  claim has_stretch(row, from, to)

  if from + 1 < to { is_one_stretch(row, from, to - 1) }
}

pub proof fn is_on_by_runs(rect: Rect, grid: Grid) {
  require rect.width > 0, rect.height > 0
  claim rect.is_on(grid)
    == grid.has_block(rect.x, rect.x + rect.width, rect.y, rect.y + rect.height)

  if rect.is_on(grid) {
    prove every y in rect.y..rect.y + rect.height {
      has_stretch(grid.runs_in(y), rect.x, rect.x + rect.width)
    } by {
      is_one_stretch(grid.runs_in(y), rect.x, rect.x + rect.width)
    }
  }
}

pub proof fn rects_are_inside(grid: Grid, limits: Limits) {
  claim every rect: Rect {
    if rect.fits(grid, limits) {
      0 <= rect.x
        and rect.x + rect.width <= grid.columns
        and 0 <= rect.y
        and rect.y + rect.height <= grid.rows()
    }
  }
}
