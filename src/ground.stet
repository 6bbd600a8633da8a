// Sets aside the buildable cells where a cottage would have no footpath.
//
// A cell is kept if a path gets to within half the shortest side of it, across and up. So a path
// gets that near to the middle of any cottage on the cells that are kept, which is inside it.
import ./grid { Cell, Grid, Limits, Rect }

pub spec fn is_entered(rect: Rect, reached: Grid) -> Bool {
  any x in rect.x..rect.x + rect.width {
    any y in rect.y..rect.y + rect.height { reached.marks(x, y) }
  }
}

pub spec fn is_near(grid: Grid, x: Int, y: Int, radius: Int) -> Bool {
  any i in x - radius..x + radius + 1 {
    any j in y - radius..y + radius + 1 { grid.marks(i, j) }
  }
}

pub fn served(buildable: Grid, reached: Grid, limits: Limits) -> Grid {
  require reached.columns == buildable.columns, reached.rows() == buildable.rows()
  claim every x: Int {
    every y: Int {
      result.marks(x, y)
        == (buildable.marks(x, y) and is_near(reached, x, y, (limits.shortest - 1) / 2))
    }
  }

  radius = (limits.shortest - 1) / 2
  near = spread_and_flip(spread_and_flip(reached, radius), radius)
  Grid.filled_by(buildable.columns, buildable.rows(), cell => {
    buildable.is_marked(cell.x, cell.y) and near.is_marked(cell.x, cell.y)
  })
}

// No cottage is left without a path.
pub proof fn every_site_is_entered(buildable: Grid, reached: Grid, limits: Limits, rect: Rect) {
  require reached.columns == buildable.columns, reached.rows() == buildable.rows()
  require rect.is_within(limits), rect.is_on(served(buildable, reached, limits))
  claim is_entered(rect, reached)

  radius = (limits.shortest - 1) / 2
  prove is_near(reached, rect.x + radius, rect.y + radius, radius)
}

// Spreads each mark along its row, and swaps rows with columns, so that doing it twice spreads
// each mark into a square.
fn spread_and_flip(grid: Grid, radius: Size) -> Grid {
  claim result.columns == grid.rows() and result.rows() == grid.columns
  claim every x in 0..grid.columns {
    every y: Int {
      result.marks(y, x) == any i in x - radius..x + radius + 1 { grid.marks(i, y) }
    }
  }

  rows = List.filled_by(
    grid.rows(),
    y => spread(List.filled_by(grid.columns, x => grid.is_marked(x, y)), radius),
  )
  Grid.filled_by(grid.rows(), grid.columns, cell => rows[cell.x][cell.y])
}

fn spread(row: [Bool], radius: Size) -> List<Bool> {
  claim result.size == row.size
  claim every x in 0..row.size {
    result[x] == any i in x - radius..x + radius + 1 { 0 <= i < row.size and row[i] }
  }

  // `next` is the first mark that isn't too far to the left.
  var spread_out = List<Bool>(), next = 0
  for x in 0..row.size {
    invariant every i in max(0, x - radius)..next { not row[i] }

    while next < row.size and (next < x - radius or not row[next]) { next += 1 }

    spread_out.push(next < row.size and next <= x + radius)
  }

  spread_out
}

// The reached cell that's nearest to a cottage's middle, which is where its path is aimed.
pub fn destination(rect: Rect, reached: Grid) -> Cell? {
  var inside = List<Cell>()
  for y in rect.y..rect.y + rect.height {
    for x in rect.x..rect.x + rect.width {
      if reached.is_marked(x, y) { inside.push(Cell { x, y }) }
    }
  }

  middle = Cell { x: rect.x + rect.width / 2, y: rect.y + rect.height / 2 }
  inside.min_by(cell => (cell.x - middle.x).abs() + (cell.y - middle.y).abs())
}
