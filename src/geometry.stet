// Points, segments and polygons on the owner's plan.

pub data Point { x: F64, y: F64 }
pub data Segment { from: Point, to: Point }

// Things that are nearer than this touch. A corner that's typed on a slanting side is rounded to
// one side of it or the other, by much less.
pub const touching = 1e-6

pub fn Point.distance(self, other: Point) -> F64 {
  dx = other.x - @x
  dy = other.y - @y
  (dx * dx + dy * dy).sqrt()
}

pub fn Segment.length(self) -> F64 { @from.distance(@to) }

pub fn Segment.degrees(self) -> F64 { (@to.y - @from.y).atan2(@to.x - @from.x).to_degrees() }

// A share of 0 gives the segment's start, and 1 its end.
pub fn Segment.point_at(self, share: F64) -> Point {
  Point { x: @from.x + (@to.x - @from.x) * share, y: @from.y + (@to.y - @from.y) * share }
}

pub fn Segment.nearest(self, point: Point) -> Point {
  dx = @to.x - @from.x
  dy = @to.y - @from.y
  if dx == 0.0 and dy == 0.0 { return @from }
  share = ((point.x - @from.x) * dx + (point.y - @from.y) * dy) / (dx * dx + dy * dy)
  @point_at(share.clamp(0.0, 1.0))
}

pub fn Segment.distance(self, point: Point) -> F64 { @nearest(point).distance(point) }

// Positive for a point to the left of the segment's line, and negative for one to its right.
fn Segment.turn(self, point: Point) -> F64 {
  (@to.x - @from.x) * (point.y - @from.y) - (@to.y - @from.y) * (point.x - @from.x)
}

// For two segments on one line, the turns are only rounding, and may have any signs.
fn Segment.crosses(self, other: Segment) -> Bool {
  @turn(other.from) * @turn(other.to) < 0.0
    and other.turn(@from) * other.turn(@to) < 0.0
    and not @is_boxed_apart(other, 0.0)
}

// The least distance between two segments.
pub fn Segment.gap(self, other: Segment) -> F64 {
  if @crosses(other) { return 0.0 }
  min(
    min(@distance(other.from), @distance(other.to)),
    min(other.distance(@from), other.distance(@to)),
  )
}

// Whether the gap is at least this much. Most of the yard is far enough away not to be measured.
pub inline fn Segment.keeps_from(self, other: Segment, distance: F64) -> Bool {
  @is_far_from(other, distance) or @gap(other) >= distance
}

// Whether the boxes around two segments are further apart than this, by more than any rounding.
pub inline fn Segment.is_far_from(self, other: Segment, distance: F64) -> Bool {
  @is_boxed_apart(other, distance + 1e-4)
}

inline fn Segment.is_boxed_apart(self, other: Segment, distance: F64) -> Bool {
  are_apart(@from.x, @to.x, other.from.x, other.to.x, distance)
    or are_apart(@from.y, @to.y, other.from.y, other.to.y, distance)
}

inline fn are_apart(a: F64, b: F64, c: F64, d: F64, distance: F64) -> Bool {
  (low, high) = if a < b { (a, b) } else { (b, a) }
  (other_low, other_high) = if c < d { (c, d) } else { (d, c) }
  (other_low - high > distance) | (low - other_high > distance)
}

// The sides of a polygon. The last one leads back to the first corner.
pub fn outline(corners: [Point]) -> List<Segment> {
  List.filled_by(corners.size, i => Segment {
    from: corners[i],
    to: corners[(i + 1) % corners.size],
  })
}

// The segments from each point to the next.
pub fn line(points: [Point]) -> List<Segment> {
  require not points.is_empty()

  List.filled_by(points.size - 1, i => Segment { from: points[i], to: points[i + 1] })
}

// A point on the outline itself may count as inside or outside.
pub fn encloses(sides: [Segment], point: Point) -> Bool {
  to_the_right = sides.count(side => {
    rises = side.to.y > point.y
    (side.from.y > point.y) != rises and (side.turn(point) > 0.0) == rises
  })

  to_the_right % 2 == 1
}

// The direction, of length 1, that leads squarely into a polygon from one of its sides.
pub fn inward(sides: [Segment], side: Segment) -> Point {
  is_counterclockwise = sides.sum(each => each.turn(side.from)) > 0.0
  length = if is_counterclockwise { side.length() } else { -side.length() }
  Point { x: (side.from.y - side.to.y) / length, y: (side.to.x - side.from.x) / length }
}

// The positions of two sides that meet though they aren't neighbors, if there are any.
pub fn find_tangle(sides: [Segment]) -> (Int, Int)? {
  for second in 2..sides.size {
    for first in 0..second - 1 {
      are_neighbors = first == 0 and second == sides.size - 1
      if not are_neighbors and sides[first].gap(sides[second]) < touching { return (first, second) }
    }
  }

  none
}

// The position of a side that runs back along the one before it, if there's any.
pub fn find_fold(sides: [Segment]) -> Int? {
  for index, side in sides {
    before = sides[(index - 1).floor_mod(sides.size)]
    if min(before.distance(side.to), side.distance(before.from)) < touching { return index }
  }

  none
}

// The lower left and upper right corners of the box around some points.
pub fn bounds(points: [Point]) -> (Point, Point) {
  require not points.is_empty()

  var low = points[0], high = points[0]
  for point in points {
    low = Point { x: min(low.x, point.x), y: min(low.y, point.y) }
    high = Point { x: max(high.x, point.x), y: max(high.y, point.y) }
  }

  (low, high)
}
