// Sets aside the buildable cells where a cottage would have no footpath.
//
// A cell is kept if a path gets to within half the shortest side of it, across and up. So a path
// gets that near to the middle of any cottage on the cells that are kept, which is inside it.
import ./grid { Cell, Grid, Limits, Rect, add_run, intersect, unite }

pub fn served(buildable: Grid, reached: Grid, limits: Limits) -> Grid {
  require reached.columns == buildable.columns, reached.rows() == buildable.rows()

  // Clearances are usually wider than half a path, so that a path gets to every cell itself.
  direct = in_both(buildable, reached)
  if direct == buildable { return direct }

  radius = (limits.shortest - 1) / 2
  in_both(buildable, spread_along_columns(spread_along_rows(reached, radius), radius))
}

fn in_both(first: Grid, second: Grid) -> Grid {
  Grid.by_rows(first.columns, first.rows(), (y, edit row) => {
    intersect(first.row(y), second.row(y), 1, edit row)
  })
}

fn spread_along_rows(grid: Grid, radius: Size) -> Grid {
  Grid.by_rows(grid.columns, grid.rows(), (y, edit row) => {
    for run in grid.row(y) {
      add_run(edit row, max(Int(run.from) - radius, 0), min(Int(run.to) + radius, grid.columns))
    }
  })
}

// Spreads each mark up, and then down. Each pass doubles how many rows a mark covers.
fn spread_along_columns(take grid: Grid, radius: Size) -> Grid {
  var spread = grid
  for direction in [-1, 1] {
    var covered = 1
    while covered <= radius and covered < spread.rows() {
      shift = min(covered, radius + 1 - covered)
      spread = Grid.by_rows(spread.columns, spread.rows(), (y, edit row) => {
        other = y + direction * shift
        unite(
          spread.row(y),
          spread.row(if 0 <= other < spread.rows() { other } else { y }),
          edit row,
        )
      })

      covered += shift
    }
  }

  spread
}

// The reached cell that's nearest to a cottage's middle, which is where its path is aimed.
pub fn destination(rect: Rect, reached: Grid) -> Cell? {
  middle = Cell { x: rect.x + rect.width / 2, y: rect.y + rect.height / 2 }
  var nearest_in_runs = List<Cell>()
  for y in rect.y..rect.y + rect.height {
    for run in reached.row(y) {
      (from, to) = (max(Int(run.from), rect.x), min(Int(run.to), rect.x + rect.width))
      if from < to {
        nearest_in_runs.push(Cell { x: middle.x.clamp(from, to - 1), y })
      }
    }
  }

  nearest_in_runs.min_by(cell => (cell.x - middle.x).abs() + (cell.y - middle.y).abs())
}
