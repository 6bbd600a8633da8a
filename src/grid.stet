// Grids of marked cells, and the rectangles that fit on them.

pub data Grid { columns: Size, rows: List<List<Bool>> }
  where every row in rows { row.size == columns }

pub data Cell { x: Int, y: Int }

// Covers the cells from (x, y) up to, but not including, (x + width, y + height).
pub data Rect { x: Int, y: Int, width: Int, height: Int }

// The least and the most cells that a side may have.
pub data Limits { shortest: Size, longest: Size } where 1 <= shortest <= longest

// Nothing beyond the grid's edge is marked.
pub fn Grid.is_marked(self, x: Int, y: Int) -> Bool {
  0 <= y < @rows.size and 0 <= x < @columns and @rows[y][x]
}

pub fn Rect.area(self) -> Int { @width * @height }
