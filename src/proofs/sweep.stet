// The terms and lemmas that the sweep's proof uses.
part of sweep

// Whether the rectangle stops just before row `end`, and is no taller than any of its columns.
spec fn is_under(rect: Rect, heights: [Size], end: Int) -> Bool {
  rect.y + rect.height == end
    and 0 <= rect.x < rect.x + rect.width <= heights.size
    and every x in rect.x..rect.x + rect.width { heights[x] >= rect.height }
}

spec fn is_span_start(start: Int, heights: [Size], x: Int) -> Bool {
  0 <= start <= x < heights.size
    and (start == 0 or heights[start - 1] < heights[x])
    and every i in start..x { heights[i] >= heights[x] }
}

spec fn is_span_end(end: Int, heights: [Size], x: Int) -> Bool {
  0 <= x < end <= heights.size
    and (end == heights.size or heights[end] < heights[x])
    and every i in x..end { heights[i] >= heights[x] }
}

spec fn lowest(heights: [Size], from: Int, to: Int) -> Int {
  claim if 0 <= from < to <= heights.size {
    from <= result < to and every x in from..to { heights[x] >= heights[result] }
  }

  if from < 0 or to > heights.size or to <= from + 1 { return from }
  before = lowest(heights, from, to - 1)
  if heights[to - 1] < heights[before] { to - 1 } else { before }
}

spec fn lowest_of(rect: Rect, heights: [Size]) -> Int {
  lowest(heights, rect.x, rect.x + rect.width)
}
