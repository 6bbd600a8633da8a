// Grids of marked cells, and the rectangles that fit on them.

pub data Grid { columns: Size, rows: List<List<Bool>> }
  where every row in rows { row.size == columns }

pub data Cell { x: Int, y: Int }

// Covers the cells from (x, y) up to, but not including, (x + width, y + height).
pub data Rect { x: Int, y: Int, width: Int, height: Int }

// The least and the most cells that a side may have.
pub data Limits { shortest: Size, longest: Size } where 1 <= shortest <= longest

pub fn Grid.filled_by(columns: Size, rows: Size, is_marked: fn(Cell) -> Bool) -> Grid {
  Grid {
    columns,
    rows: List.filled_by(rows, y => List.filled_by(columns, x => is_marked(Cell { x, y }))),
  }
}

// Nothing beyond the grid's edge is marked.
pub spec fn Grid.marks(self, x: Int, y: Int) -> Bool {
  0 <= y < @rows.size and 0 <= x < @rows[y].size and @rows[y][x]
}

pub fn Grid.is_marked(self, x: Int, y: Int) -> Bool {
  claim result == @marks(x, y)

  0 <= y < @rows.size and 0 <= x < @columns and @rows[y][x]
}

pub fn Rect.area(self) -> Int { @width * @height }

pub spec fn Rect.is_within(self, limits: Limits) -> Bool {
  limits.shortest <= @width <= limits.longest and limits.shortest <= @height <= limits.longest
}

pub spec fn Rect.is_on(self, grid: Grid) -> Bool {
  every x in @x..@x + @width {
    every y in @y..@y + @height { grid.marks(x, y) }
  }
}
