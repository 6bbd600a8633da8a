// The modules in this folder are the plain versions, which go cell by cell. They aren't part of the
// program. The tests compare its answers with theirs.
import ../grid as shapes { Cell, Rect }

pub data Grid { columns: Size, rows: List<List<Bool>> }
  where every row in rows { row.size == columns }

pub fn Grid.filled_by(columns: Size, rows: Size, is_marked: fn(Cell) -> Bool) -> Grid {
  Grid {
    columns,
    rows: List.filled_by(rows, y => List.filled_by(columns, x => is_marked(Cell { x, y }))),
  }
}

// Nothing beyond the grid's edge is marked.
pub spec fn Grid.marks(self, x: Int, y: Int) -> Bool {
  0 <= y < @rows.size and 0 <= x < @rows[y].size and @rows[y][x]
}

pub fn Grid.is_marked(self, x: Int, y: Int) -> Bool {
  claim result == @marks(x, y)

  0 <= y < @rows.size and 0 <= x < @columns and @rows[y][x]
}

pub spec fn Grid.holds(self, rect: Rect) -> Bool {
  every x in rect.x..rect.x + rect.width {
    every y in rect.y..rect.y + rect.height { @marks(x, y) }
  }
}
