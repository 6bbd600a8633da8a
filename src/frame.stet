// Where a turned grid lies on the owner's plan.
import ./geometry { Point, Segment }
import ./grid { Rect }

// This keeps a slip in the cell size from using all of the time or memory.
pub const max_cells = 25_000_000

pub data TooManyCells {}

// The grid's corner is at `origin`, and its rows run `degrees` counterclockwise from the x axis.
// `sin` and `cos` are of that angle.
pub data Frame {
  origin: Point,
  degrees: F64,
  sin: F64,
  cos: F64,
  cell: F64,
  columns: Size,
  rows: Size,
} where columns <= max_cells and rows <= max_cells

// The smallest grid at this rotation that covers the lot.
pub fn Frame.around(lot: [Segment], degrees: F64, cell: F64) -> Frame {
  require not lot.is_empty(), cell > 0.0

  (sin, cos) = (degrees.to_radians().sin(), degrees.to_radians().cos())
  turned = Frame { origin: lot[0].from, degrees, sin, cos, cell, columns: 0, rows: 0 }
  (low, high) = geometry.bounds(lot.map(side => turned.to_grid(side.from)))
  (columns, rows) = (cells_across(high.x - low.x), cells_across(high.y - low.y))
  if columns * rows > max_cells { fail TooManyCells {} }
  Frame { ..turned, origin: turned.to_plan(low), columns, rows }
}

// A millionth of a cell left over is only rounding, and doesn't get a row or a column of its own.
fn cells_across(span: F64) -> Size {
  max((span - 1e-6).ceil(), 1.0).to_int(1, max_cells) else fail TooManyCells {}
}

// Takes a position that's counted in cells from the grid's corner.
pub fn Frame.to_plan(self, point: Point) -> Point {
  Point {
    x: @origin.x + (point.x * @cos - point.y * @sin) * @cell,
    y: @origin.y + (point.x * @sin + point.y * @cos) * @cell,
  }
}

pub fn Frame.to_grid(self, point: Point) -> Point {
  dx = point.x - @origin.x
  dy = point.y - @origin.y
  Point { x: (dx * @cos + dy * @sin) / @cell, y: (dy * @cos - dx * @sin) / @cell }
}

// A rectangle's corners on the plan, counterclockwise.
pub fn Frame.corners(self, rect: Rect) -> List<Point> {
  Rect { x, y, width, height } = rect
  [(x, y), (x + width, y), (x + width, y + height), (x, y + height)].map(corner => {
    @to_plan(Point { x: F64(corner.0), y: F64(corner.1) })
  })
}
