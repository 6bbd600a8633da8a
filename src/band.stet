// Finds, a row at a time, the cells whose middles are within some distance of a segment.
//
// Rounding makes that doubtful for a middle on the very edge, so there are two answers: the cells
// that may be so near, and those that surely are. They hardly ever differ.
import ./frame { Frame }
import ./geometry { Point, Segment }
import ./grid { Run }

// Everything here is counted in cells.
pub type Band {
  low: Point,
  high: Point,
  slope: F64,     // How far the segment goes across for each row that it goes up.
  normal: Point,  // Of length 1, and at right angles to the segment, on its right.
  inner: F64,
  outer: F64,
  columns: Size,
  pub readonly first_row: Int,
  pub readonly end_row: Int,
}

pub fn Band.new(frame: Frame, segment: Segment, distance: F64) -> Band {
  (from, to) = (frame.to_grid(segment.from), frame.to_grid(segment.to))
  (low, high) = if from.y <= to.y { (from, to) } else { (to, from) }
  (dx, dy, length) = (high.x - low.x, high.y - low.y, low.distance(high))

  // Hundreds of times what rounding can do to numbers of these sizes, on the plan or on the grid.
  on_plan = [frame.origin, segment.from, segment.to].sum(point => point.x.abs() + point.y.abs())
  slack = 1e-13 * ((on_plan + distance) / frame.cell + F64(frame.columns + frame.rows))
  outer = distance / frame.cell + slack
  Band {
    low,
    high,
    slope: if dy > 1e-100 { dx / dy } else { 0.0 },
    normal: if length > 1e-100 {
      Point { x: dy / length, y: -dx / length }
    } else {
      Point { x: 1.0, y: 0.0 }
    },
    inner: distance / frame.cell - slack,
    outer,
    columns: frame.columns,
    first_row: cells_before(low.y - outer, frame.rows),
    end_row: cells_before(high.y + outer, frame.rows),
  }
}

// If there are no such cells, this is an empty run at the place where the band passes.
pub inline fn Band.maybe(self, row: Int) -> Run {
  require @first_row <= row < @end_row

  @within(@outer, middle(row))
}

pub inline fn Band.surely(self, row: Int) -> Run? {
  y = middle(row)
  if @inner > 0.0 and @low.y - @inner <= y <= @high.y + @inner { @within(@inner, y) } else { none }
}

// Whether the segment itself crosses the middle of this row.
pub inline fn Band.crosses(self, row: Int) -> Bool {
  (@low.y > middle(row)) != (@high.y > middle(row))
}

inline fn middle(row: Int) -> F64 { F64(row) + 0.5 }

inline fn Band.within(self, radius: F64, y: F64) -> Run {
  Run {
    from: u32(cells_before(@edge(-radius, y), @columns)),
    to: u32(cells_before(@edge(radius, y), @columns)),
  }
}

// Where the band's right edge is at height y, or its left edge if the radius is negative.
inline fn Band.edge(self, radius: F64, y: F64) -> F64 {
  along = y - radius * @normal.y
  if @low.y < along < @high.y {
    return @low.x + (along - @low.y) * @slope + radius * @normal.x
  }

  end = if along <= @low.y { @low } else { @high }
  rest = radius * radius - (y - end.y) * (y - end.y)
  if rest > 0.0 { end.x + rest.sqrt().copysign(radius) } else { end.x }
}

// How many of the first `count` cells have their middles before this position.
inline fn cells_before(position: F64, count: Size) -> Int {
  (position + 0.5).to_int_clamped(0, count)
}
