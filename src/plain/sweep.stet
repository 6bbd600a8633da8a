// Finds the largest rectangle of marked cells, in time that's proportional to the grid's size.
//
// The sweep goes row by row, and keeps each column's height: how many marked cells it has in a run
// that ends at this row. A rectangle that ends at this row is no taller than its lowest column, so
// it's enough to try, for each column, the widest span in which that column is the lowest.
import ../grid as shapes { Limits, Rect }
import ./grid { Grid }

part proofs/sweep

// Whether `best` is a rectangle with at least the area of `other`.
pub spec fn matches(best: Rect?, other: Rect) -> Bool {
  best is some(rect) and other.width * other.height <= rect.width * rect.height
}

pub fn largest(ground: Grid, limits: Limits) -> Rect? {
  claim if result is some(rect) { ground.holds(rect) and rect.is_within(limits) }
  claim every other: Rect {
    if ground.holds(other) and other.is_within(limits) { matches(result, other) }
  }

  rect = try largest_by_sides(ground, limits)
  most = limits.max_area else return rect
  if rect.area() <= most { rect } else { smaller(ground, limits, most) }
}

// Tries every size that's allowed, in the order of choice, in every place.
fn smaller(ground: Grid, limits: Limits, max_area: Size) -> Rect? {
  proved require limits.max_area == max_area
  claim if result is some(rect) { ground.holds(rect) and rect.is_within(limits) }
  claim every other: Rect {
    if ground.holds(other) and other.is_within(limits) { matches(result, other) }
  }

  sizes = allowed_sizes(ground, limits, max_area)
    .sorted_by(size => (-size.area(), (size.width - size.height).abs(), -size.width))
  prove every size in sizes { size.is_within(limits) }
  prove every j in 0..sizes.size {
    every i in 0..j { matches(sizes[i], sizes[j]) }
  }

  for at, size in sizes {
    invariant every other: Rect {
      if ground.holds(other) and other.is_within(limits) {
        any i in at..sizes.size { is_as_sized(sizes[i], other) }
      }
    }

    if first_place(ground, size) is some(rect) { return rect }
  }

  none
}

// Each is a rectangle at the grid's corner.
fn allowed_sizes(ground: Grid, limits: Limits, max_area: Size) -> List<Rect> {
  proved require limits.max_area == max_area
  claim every size in result { size.is_within(limits) }
  claim every other: Rect {
    if ground.holds(other) and other.is_within(limits) { has_size(result, other) }
  }

  proof rects_are_inside(ground)
  var sizes = List<Rect>()
  for height in limits.shortest..min(limits.longest, ground.rows.size) + 1 {
    invariant every size in sizes { size.is_within(limits) }
    invariant every other: Rect {
      if ground.holds(other) and other.is_within(limits) and other.height < height {
        has_size(sizes, other)
      }
    }

    for width in limits.shortest..min(limits.longest, ground.columns) + 1 {
      invariant every size in sizes { size.is_within(limits) }
      invariant every other: Rect {
        if ground.holds(other)
            and other.is_within(limits)
            and (other.height < height or (other.height == height and other.width < width)) {
          has_size(sizes, other)
        }
      }

      if width * height <= max_area { sizes.push(Rect { x: 0, y: 0, width, height }) }
    }
  }

  sizes
}

// The lowest, and then the leftmost.
fn first_place(ground: Grid, size: Rect) -> Rect? {
  proved require size.width > 0, size.height > 0
  claim if result is some(rect) { ground.holds(rect) and is_as_sized(size, rect) }
  claim every other: Rect {
    if ground.holds(other) and is_as_sized(size, other) { result is not none }
  }

  proof rects_are_inside(ground)
  for y in 0..ground.rows.size {
    invariant every other: Rect {
      if ground.holds(other) and is_as_sized(size, other) { other.y >= y }
    }

    for x in 0..ground.columns {
      invariant every other: Rect {
        if ground.holds(other) and is_as_sized(size, other) and other.y == y { other.x >= x }
      }

      rect = Rect { ..size, x, y }
      if is_all_marked(ground, rect) { return rect }
    }
  }

  none
}

fn is_all_marked(ground: Grid, rect: Rect) -> Bool {
  claim result == ground.holds(rect)

  every x in rect.x..rect.x + rect.width {
    every y in rect.y..rect.y + rect.height { ground.is_marked(x, y) }
  }
}

fn largest_by_sides(ground: Grid, limits: Limits) -> Rect? {
  claim if result is some(rect) { ground.holds(rect) and rect.has_sides_within(limits) }
  claim every other: Rect {
    if ground.holds(other) and other.has_sides_within(limits) { matches(result, other) }
  }

  var heights = List.filled(ground.columns, Size(0)), best: Rect? = none
  for y in 0..ground.rows.size {
    // The heights are up to date, and no rectangle that ends before this row beats the best.
    invariant are_heights(heights, ground, y)
    invariant every other: Rect {
      if ground.holds(other) and other.has_sides_within(limits) and other.y + other.height <= y {
        matches(best, other)
      }
    }

    add_row(edit heights, ground, y)
    best = larger(best, largest_in_row(heights, y + 1, limits))
  }

  best
}

fn add_row(edit heights: [Size], ground: Grid, y: Size) {
  proved require y < ground.rows.size, are_heights(heights, ground, y)
  claim are_heights(heights, ground, y + 1)

  for x, is_marked in ground.rows[y] {
    heights[x] = if is_marked { heights[x] + 1 } else { 0 }
  }
}

// The first one wins a tie.
fn larger(first: Rect?, second: Rect?) -> Rect? {
  leader = first else return second
  if second is some(rival) and rival.area() > leader.area() { rival } else { leader }
}

// The largest rectangle that fits in these columns, which stop just before row `end`.
fn largest_in_row(heights: [Size], end: Size, limits: Limits) -> Rect? {
  claim if result is some(rect) {
    is_under(rect, heights, end) and rect.has_sides_within(limits)
  }

  claim every other: Rect {
    if is_under(other, heights, end) and other.has_sides_within(limits) { matches(result, other) }
  }

  starts = span_starts(heights)
  ends = span_ends(heights)
  var best: Rect? = none
  for x in 0..heights.size {
    invariant every other: Rect {
      if is_under(other, heights, end)
          and other.has_sides_within(limits)
          and lowest_of(other, heights) < x {
        matches(best, other)
      }
    }

    width = min(ends[x] - starts[x], limits.longest)
    height = min(heights[x], limits.longest)
    prove every other: Rect {
      if is_under(other, heights, end)
          and other.has_sides_within(limits)
          and lowest_of(other, heights) == x {
        other.width <= width
          and other.height <= height
          and other.width * other.height <= width * height
      }
    }

    if width >= limits.shortest and height >= limits.shortest {
      best = larger(best, Rect { x: starts[x], y: end - height, width, height })
    }
  }

  best
}

// For each column, the start of the span around it in which no column is lower.
fn span_starts(heights: [Size]) -> List<Size> {
  claim result.size == heights.size
  claim every x in 0..heights.size { is_span_start(result[x], heights, x) }

  var starts = List.filled(heights.size, Size(0))
  for x, height in heights {
    var start = x
    while start > 0 and heights[start - 1] >= height { start = starts[start - 1] }

    starts[x] = start
  }

  starts
}

// For each column, the end of that span, which is one past its last column.
fn span_ends(heights: [Size]) -> List<Size> {
  claim result.size == heights.size
  claim every x in 0..heights.size { is_span_end(result[x], heights, x) }

  var ends = List.filled(heights.size, Size(0))
  for x, height in reverse heights {
    invariant every done in x..heights.size { is_span_end(ends[done], heights, done) }

    var end = x + 1
    while end < heights.size and heights[end] >= height {
      invariant x < end <= heights.size and every i in x..end { heights[i] >= height }

      end = ends[end]
    }

    ends[x] = end
  }

  ends
}
