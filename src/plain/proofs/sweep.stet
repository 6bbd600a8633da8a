// The terms and lemmas that the sweep's proof uses.
part of sweep

// Whether column x has a run of exactly this many marked cells that stops just before row `end`.
spec fn is_height(height: Int, ground: Grid, x: Int, end: Int) -> Bool {
  not ground.marks(x, end - height - 1) and every y in end - height..end { ground.marks(x, y) }
}

spec fn are_heights(heights: [Size], ground: Grid, end: Int) -> Bool {
  heights.size == ground.columns
    and every x in 0..heights.size { is_height(heights[x], ground, x, end) }
}

// Whether the rectangle stops just before row `end`, and is no taller than any of its columns.
spec fn is_under(rect: Rect, heights: [Size], end: Int) -> Bool {
  rect.y + rect.height == end
    and 0 <= rect.x < rect.x + rect.width <= heights.size
    and every x in rect.x..rect.x + rect.width { heights[x] >= rect.height }
}

spec fn is_span_start(start: Int, heights: [Size], x: Int) -> Bool {
  0 <= start <= x < heights.size
    and (start == 0 or heights[start - 1] < heights[x])
    and every i in start..x { heights[i] >= heights[x] }
}

spec fn is_span_end(end: Int, heights: [Size], x: Int) -> Bool {
  0 <= x < end <= heights.size
    and (end == heights.size or heights[end] < heights[x])
    and every i in x..end { heights[i] >= heights[x] }
}

spec fn lowest(heights: [Size], from: Int, to: Int) -> Int {
  claim if 0 <= from < to <= heights.size {
    from <= result < to and every x in from..to { heights[x] >= heights[result] }
  }

  if from < 0 or to > heights.size or to <= from + 1 { return from }
  before = lowest(heights, from, to - 1)
  if heights[to - 1] < heights[before] { to - 1 } else { before }
}

spec fn lowest_of(rect: Rect, heights: [Size]) -> Int {
  lowest(heights, rect.x, rect.x + rect.width)
}

spec fn is_as_sized(size: Rect, rect: Rect) -> Bool {
  size.width == rect.width and size.height == rect.height
}

spec fn has_size(sizes: [Rect], rect: Rect) -> Bool {
  any size in sizes { is_as_sized(size, rect) }
}

proof fn rects_are_inside(ground: Grid) {
  claim every rect: Rect {
    if ground.holds(rect) and rect.width > 0 and rect.height > 0 {
      0 <= rect.x
        and rect.x + rect.width <= ground.columns
        and 0 <= rect.y
        and rect.y + rect.height <= ground.rows.size
    }
  } by {
    prove ground.marks(rect.x, rect.y)
    prove ground.marks(rect.x + rect.width - 1, rect.y + rect.height - 1)
  }
}
