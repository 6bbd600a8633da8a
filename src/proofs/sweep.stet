// The terms and lemmas that the sweep's proof uses.
part of sweep

spec fn is_in_runs(rect: Rect, ground: Grid) -> Bool {
  ground.has_block(rect.x, rect.x + rect.width, rect.y, rect.y + rect.height)
}

// `Rect.fits`, in terms of runs and not cells, and whatever its area.
spec fn stands(rect: Rect, ground: Grid, limits: Limits) -> Bool {
  rect.has_sides_within(limits) and is_in_runs(rect, ground)
}

proof fn fits_by_runs(ground: Grid, limits: Limits) {
  claim every rect: Rect {
    (rect.has_sides_within(limits) and rect.is_on(ground)) == stands(rect, ground, limits)
  } by {
    if rect.has_sides_within(limits) { grid.is_on_by_runs(rect, ground) }
  }
}

spec fn has_row(rect: Rect, y: Int) -> Bool { rect.y <= y < rect.y + rect.height }

spec fn has_room(cells: Int, ground: Grid, limits: Limits) -> Bool {
  any rect: Rect {
    stands(rect, ground, limits) and rect.width * rect.height >= cells
  }
}

// The sweep wants just enough cells to beat its peak, unless it's seen that there's room for more.
spec fn is_fair(wanted: Int, peak: Rect?, at_least: Int, ground: Grid, limits: Limits) -> Bool {
  wanted <= (if peak is some(rect) { rect.width * rect.height + 1 } else { at_least })
    or has_room(wanted, ground, limits)
}

// No rectangle with the cells that are wanted stops before row `end - 1`.
spec fn are_all_ahead(wanted: Int, end: Int, ground: Grid, limits: Limits) -> Bool {
  every rect: Rect {
    if stands(rect, ground, limits) and rect.width * rect.height >= wanted {
      rect.y + rect.height >= end
    }
  }
}

// These are all the stretches of `least` columns or more that the rows from `first` up to `end`
// share.
spec fn are_spans(runs: [Run], ground: Grid, first: Int, end: Int, least: Int) -> Bool {
  is_in_order(runs)
    and (every run in runs {
      Int(run.to) - run.from >= least and ground.has_block(run.from, run.to, first, end)
    })
    and every from: Int {
      every to: Int {
        if to - from >= least and ground.has_block(from, to, first, end) {
          has_stretch(runs, from, to)
        }
      }
    }
}

spec fn is_widest(span: Run, runs: [Run]) -> Bool {
  runs.has(span) and every run in runs { Int(run.to) - run.from <= Int(span.to) - span.from }
}

// A rectangle that has row `end - 1`, and h rows up to there, is no wider than `widths[h - 1]`.
spec fn are_widths(widths: [Int], end: Int, least: Int, ground: Grid, limits: Limits) -> Bool {
  every rect: Rect {
    if stands(rect, ground, limits)
        and rect.width >= least
        and has_row(rect, end - 1)
        and end - rect.y <= widths.size {
      rect.width <= widths[end - rect.y - 1]
    }
  }
}

proof fn next_width(
  widths: [Int],
  runs: [Run],
  span: Run,
  end: Int,
  least: Int,
  ground: Grid,
  limits: Limits,
) {
  require are_widths(widths, end, least, ground, limits)
  require are_spans(runs, ground, end - widths.size - 1, end, least), is_widest(span, runs)
  claim are_widths(
    widths + [min(Int(span.to) - span.from, limits.longest)],
    end,
    least,
    ground,
    limits,
  )
}

pub spec fn is_least_side(side: Int, cells: Int, limits: Limits) -> Bool {
  side <= limits.shortest or (side - 1) * limits.longest < cells
}

// A rectangle that's no wider than this needs at least these rows to have the cells that are
// wanted.
spec fn takes_at_least(rows: Int, wanted: Int, width: Int, limits: Limits) -> Bool {
  width <= 0 or rows <= limits.shortest or width * (rows - 1) < wanted
}

spec fn is_safe_skip(rows: Int, wanted: Int, widths: [Int], columns: Int, limits: Limits) -> Bool {
  takes_at_least(rows, wanted, min(columns, limits.longest), limits)
    and every i in 0..widths.size { takes_at_least(i + 1 + rows, wanted, widths[i], limits) }
}

proof fn skips_nothing(
  wanted_before: Int,
  wanted: Int,
  widths: [Int],
  end: Int,
  skip: Int,
  least: Int,
  ground: Grid,
  limits: Limits,
) {
  require wanted_before <= wanted, are_all_ahead(wanted_before, end, ground, limits)
  require is_least_side(least, wanted_before, limits),
    are_widths(widths, end, least, ground, limits)
  require is_safe_skip(skip, wanted, widths, ground.columns, limits)
  require every rect: Rect {
    if stands(rect, ground, limits) and rect.width >= least and has_row(rect, end - 1) {
      end - rect.y <= widths.size
    }
  }

  claim are_all_ahead(wanted, end + skip, ground, limits)

  prove every rect: Rect {
    if stands(rect, ground, limits) and rect.width * rect.height >= wanted {
      rect.y + rect.height >= end + skip
    }
  }
}

// Whether column x has this many marked cells, up to `tallest`, in a run that stops just before
// `end`.
spec fn is_height(height: Int, ground: Grid, x: Int, end: Int, tallest: Int) -> Bool {
  0 <= height <= tallest
    and (height == tallest or not ground.marks(x, end - height - 1))
    and every y in end - height..end { ground.marks(x, y) }
}

spec fn are_heights(heights: [Size], ground: Grid, end: Int, tallest: Int) -> Bool {
  heights.size == ground.columns
    and every x in 0..heights.size { is_height(heights[x], ground, x, end, tallest) }
}

spec fn height_at(steps: [Int], x: Int) -> Int {
  opaque
  if 0 <= x < steps.size { steps[..x + 1].sum() } else { 0 }
}

proof fn next_height(height: Int, runs: [Run], ground: Grid, x: Int, y: Int, end: Int) {
  require 0 <= x < ground.columns, y < end, are_spans(runs, ground, y, end, 1)
  require is_height(height, ground, x, end, end - y - 1)
  claim is_height(height + if has_cell(runs, x) { 1 } else { 0 }, ground, x, end, end - y)

  if height == end - y - 1 and ground.marks(x, y) { prove ground.has_block(x, x + 1, y, end) }
}

// Whether the rectangle stops just before row `end`, and is no taller than any of its columns.
spec fn is_under(rect: Rect, heights: [Size], end: Int) -> Bool {
  rect.y + rect.height == end
    and 0 <= rect.x < rect.x + rect.width <= heights.size
    and every x in rect.x..rect.x + rect.width { heights[x] >= rect.height }
}

spec fn is_span_start(start: Int, heights: [Size], x: Int) -> Bool {
  0 <= start <= x < heights.size
    and (start == 0 or heights[start - 1] < heights[x])
    and every i in start..x { heights[i] >= heights[x] }
}

spec fn is_span_end(end: Int, heights: [Size], x: Int) -> Bool {
  0 <= x < end <= heights.size
    and (end == heights.size or heights[end] < heights[x])
    and every i in x..end { heights[i] >= heights[x] }
}

spec fn lowest(heights: [Size], from: Int, to: Int) -> Int {
  claim if 0 <= from < to <= heights.size {
    from <= result < to and every x in from..to { heights[x] >= heights[result] }
  }

  if from < 0 or to > heights.size or to <= from + 1 { return from }
  before = lowest(heights, from, to - 1)
  if heights[to - 1] < heights[before] { to - 1 } else { before }
}

spec fn lowest_of(rect: Rect, heights: [Size]) -> Int {
  lowest(heights, rect.x, rect.x + rect.width)
}

// The first of a sample's rows that's at or above the ground's row y.
spec fn row_in_sample(y: Int, pitch: Int) -> Int {
  opaque

  claim if pitch > 0 { (result - 1) * pitch < y <= result * pitch }

  if pitch <= 0 { 0 } else if y > 0 { (y - 1) / pitch + 1 } else { -(-y / pitch) }
}

spec fn first_in_sample(rect: Rect, pitch: Int) -> Int { row_in_sample(rect.y, pitch) }
spec fn end_in_sample(rect: Rect, pitch: Int) -> Int { row_in_sample(rect.y + rect.height, pitch) }

// A rectangle that's large enough, and that the sample doesn't rule out.
spec fn is_rival(rect: Rect, sample: Grid, pitch: Int, wanted: Int, limits: Limits) -> Bool {
  rect.is_within(limits)
    and rect.width * rect.height >= wanted
    and rect.y >= 0
    and 0 <= first_in_sample(rect, pitch) < end_in_sample(rect, pitch) <= sample.rows()
    and sample.has_block(
      rect.x,
      rect.x + rect.width,
      first_in_sample(rect, pitch),
      end_in_sample(rect, pitch),
    )
}

proof fn shows_in_sample(
  rect: Rect,
  ground: Grid,
  sample: Grid,
  pitch: Int,
  wanted: Int,
  limits: Limits,
) {
  require is_sample(sample, ground, pitch), 1 <= pitch <= rect.height
  require rect.fits(ground, limits), rect.width * rect.height >= wanted
  claim is_rival(rect, sample, pitch, wanted, limits)

  grid.is_on_by_runs(rect, ground)
  (first, end) = (first_in_sample(rect, pitch), end_in_sample(rect, pitch))
  prove has_stretch(ground.runs_in(rect.y), rect.x, rect.x + rect.width)
  prove every y in first..end { has_stretch(sample.runs_in(y), rect.x, rect.x + rect.width) } by {
    prove has_row(rect, y * pitch) and y <= y * pitch
  }
}

proof fn rivals_in_sample(sample: Grid, pitch: Int, least: Int, wanted: Int, limits: Limits) {
  require is_least_side(least, wanted, limits)
  claim every rect: Rect {
    if is_rival(rect, sample, pitch, wanted, limits) {
      rect.width >= least
        and rect.height >= least
        and 0 <= rect.x
        and rect.x + rect.width <= sample.columns
    }
  }
}

// Whether no height below `end` has a better size than this one, which is none if none has any.
spec fn is_best_height(best: Int?, widths: [Int], shortest: Int, end: Int) -> Bool {
  (if best is some(it) {
    1 <= shortest <= it <= widths.size and widths[it - 1] >= shortest
  } else {
    true
  })
    and every other in max(shortest, 1)..min(end, widths.size + 1) {
      if widths[other - 1] >= shortest {
        best is some(it) and is_better_size(widths[it - 1], it, widths[other - 1], other)
      }
    }
}

spec fn has_floor(floors: Grid, x: Int, y: Int, width: Int) -> Bool {
  has_stretch(floors.runs_in(y), x, x + width)
}

// Whether row y of `floors` has just the stretches, of `least` columns or more, that the ground's
// rows from y up to y + height share.
spec fn are_floors(floors: Grid, ground: Grid, height: Int, least: Int) -> Bool {
  every y: Int {
    every from: Int {
      every to: Int {
        if to - from >= least {
          has_stretch(floors.runs_in(y), from, to) == ground.has_block(from, to, y, y + height)
        }
      }
    }
  }
}

spec fn are_shared(common: [Run], first: [Run], second: [Run], least: Int) -> Bool {
  every from: Int {
    every to: Int {
      if to - from >= least {
        has_stretch(common, from, to)
          == (has_stretch(first, from, to) and has_stretch(second, from, to))
      }
    }
  }
}
