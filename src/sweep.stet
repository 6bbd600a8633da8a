// Finds the largest rectangle of marked cells.
//
// The sweep goes up the rows. At each one that it stops at, it looks back to see how wide a
// rectangle of each height can be if it ends there. That also says how many more rows it would take
// for any of them to beat the best so far, so the sweep skips that many.
import ./grid { Draft, Grid, Limits, Rect, Run, has_cell, has_stretch, is_in_order }

part smaller, proofs/sweep

// Whether `best` is a rectangle with at least the area of `other`.
pub spec fn matches(best: Rect?, other: Rect) -> Bool {
  best is some(rect) and other.width * other.height <= rect.width * rect.height
}

// It's the one that the sides alone would give, unless that has too many cells.
pub fn largest(ground: Grid, limits: Limits) -> Rect? {
  claim if result is some(rect) { rect.fits(ground, limits) }
  claim every other: Rect {
    if other.fits(ground, limits) { matches(result, other) }
  }

  // If the largest by its sides is too large, none of the others that fit is preferred.
  claim if largest_by_sides(ground, limits.without_max_area()) returns some(free)
      and not free.is_within(limits)
      and result is some(chosen) {
    every other: Rect {
      if other.fits(ground, limits) { is_preferred(chosen, other) }
    }
  }

  rect = try largest_by_sides(ground, limits.without_max_area())
  if limits.max_area is some(most) and rect.area() > most {
    return best_allowed(ground, limits, most)
  }

  rect
}

// A `max_area` that the largest rectangle is already within changes nothing.
pub proof fn keeps_what_is_allowed(ground: Grid, limits: Limits) {
  claim if largest(ground, limits.without_max_area()) is some(free) and free.is_within(limits) {
    largest(ground, limits) == free
  }
}

// Of several that are as large, it's the one that ends first, as `largest_in_row` chooses.
fn largest_by_sides(ground: Grid, limits: Limits) -> Rect? {
  claim if result is some(rect) { rect.has_sides_within(limits) and rect.is_on(ground) }
  claim every other: Rect {
    if other.has_sides_within(limits) and other.is_on(ground) { matches(result, other) }
  }

  proof fits_by_runs(ground, limits)
  peak = try find_peak(ground, limits, 1)
  end = peak.y + peak.height
  largest_in_row(column_heights(ground, end, limits.longest), end, limits)
}

// No rectangle that fits has more than this many cells.
pub spec fn is_bound(cells: Int, ground: Grid, limits: Limits) -> Bool {
  every rect: Rect {
    if rect.fits(ground, limits) { rect.width * rect.height <= cells }
  }
}

// The area of the largest rectangle, or 0 if there's none with at least this many cells.
pub fn most_cells(ground: Grid, limits: Limits, at_least: Int = 1) -> Int {
  claim result >= 0 and is_bound(max(result, at_least - 1), ground, limits)
  claim result == 0 or any rect: Rect {
    rect.fits(ground, limits) and rect.width * rect.height == result
  }

  proof fits_by_runs(ground, limits)
  cells = find_peak(ground, limits, at_least)?.area() else 0
  if limits.max_area is some(most) and cells > most {
    allowed = best_allowed(ground, limits, most)?.area() else 0
    return if allowed >= at_least { allowed } else { 0 }
  }

  cells
}

// A largest rectangle that ends as early as any does, unless it has fewer cells than `at_least`. It
// goes by the sides alone.
fn find_peak(ground: Grid, limits: Limits, at_least: Int) -> Rect? {
  claim if result is some(rect) { stands(rect, ground, limits) }
  claim every other: Rect {
    if stands(other, ground, limits) and other.width * other.height >= at_least {
      matches(result, other)
    }
  }

  // A rectangle is of no interest unless it has `wanted` cells. `widths[h - 1]` is the most that
  // one of height h can have, at the current row.
  var peak: Rect? = none, wanted = at_least, end = limits.shortest
  var spans = Spans {}, widths = List<Int>()
  while end <= ground.rows() and least_side(wanted, limits) <= limits.longest {
    invariant if peak is some(rect) { stands(rect, ground, limits) }
    invariant is_fair(wanted, peak, at_least, ground, limits)

    // This is why skipping is safe: no rectangle that's still of interest has been passed.
    invariant are_all_ahead(wanted, end, ground, limits)

    least = least_side(wanted, limits)
    spec wanted_before = wanted
    var record: Rect? = none
    widths.clear()
    spans.start(ground, end - 1, least)
    while spans.widest() is some(span) {
      invariant if peak is some(rect) { stands(rect, ground, limits) }
      invariant if record is some(rect) {
        rect.height >= limits.shortest and is_in_runs(rect, ground)
      }

      invariant widths.size < min(limits.longest, end) and every width in widths { width > 0 }
      invariant are_spans(spans.runs, ground, end - widths.size - 1, end, least)

      (width, height) = (min(span.size(), limits.longest), widths.size + 1)
      proof next_width(widths, spans.runs, span, end, least, ground, limits)
      widths.push(width)
      if height >= limits.shortest and width * height >= wanted {
        rect = Rect { x: span.from, y: end - height, width, height }
        peak = rect
        record = Rect { ..rect, width: span.size() }
        wanted = width * height + 1
      }

      if height == min(limits.longest, end) { break }
      spans.narrow(ground, end - height - 1, least)
    }

    // The look back went as far as any rectangle that's wide enough does.
    prove every other: Rect {
      if stands(other, ground, limits) and other.width >= least and has_row(other, end - 1) {
        end - other.y <= widths.size
      }
    } by {
      prove has_stretch(ground.runs_in(other.y), other.x, other.x + other.width)
      if end - other.y > widths.size {
        prove ground.has_block(other.x, other.x + other.width, end - widths.size - 1, end)
      }
    }

    if record is some(rect) { wanted = max(wanted, grown_area(rect, ground, limits)) }
    skip = rows_until(wanted, widths, ground.columns, limits)
    prove are_all_ahead(wanted, end + skip, ground, limits) by {
      skips_nothing(wanted_before, wanted, widths, end, skip, least, ground, limits)
    }

    end += skip
  }

  prove every other: Rect {
    if stands(other, ground, limits) { other.width * other.height < wanted }
  } by {
    prove has_stretch(ground.runs_in(other.y + other.height - 1), other.x, other.x + other.width)
  }

  peak
}

// Both sides of a rectangle with this many cells are at least this long.
pub fn least_side(cells: Int, limits: Limits) -> Int {
  claim result >= limits.shortest and is_least_side(result, cells, limits)

  max(limits.shortest, cells.ceil_div(limits.longest))
}

// How many more rows it takes, at the least, for a rectangle to have the cells that are wanted.
fn rows_until(wanted: Int, widths: [Int], columns: Size, limits: Limits) -> Int {
  claim is_safe_skip(result, wanted, widths, columns, limits)

  // One that's still to begin needs this many. On a narrow grid, a smaller skip would have the
  // sweep look back over the same long stretch again and again.
  var rows = max(limits.shortest, wanted.ceil_div(columns.clamp(1, limits.longest)))
  for i, width in widths {
    invariant takes_at_least(rows, wanted, min(columns, limits.longest), limits)

    height = i + 1
    if width * (height + rows - 1) >= wanted {
      rows = min(rows, max(limits.shortest, wanted.ceil_div(width)) - height)
    }
  }

  rows
}

// The most cells that a rectangle gets to as it grows into the rows ahead, and narrows to fit them.
// Without this, the sweep would stop at each of those rows.
fn grown_area(rect: Rect, ground: Grid, limits: Limits) -> Int {
  proved require rect.height >= limits.shortest, is_in_runs(rect, ground)
  claim result == 0 or has_room(result, ground, limits)

  var from = rect.x, to = rect.x + rect.width, most = 0
  for y in rect.y + rect.height..min(rect.y + limits.longest, ground.rows()) {
    invariant ground.has_block(from, to, rect.y, y)

    run = ground.row(y).max_by(each => min(Int(each.to), to) - max(Int(each.from), from)) else break
    (from, to) = (max(Int(run.from), from), min(Int(run.to), to))
    if to - from < limits.shortest { break }
    grown = Rect {
      x: from,
      y: rect.y,
      width: min(to - from, limits.longest),
      height: y + 1 - rect.y,
    }

    most = max(most, grown.area())
  }

  most
}

// A rectangle that covers this many of a sample's rows is assumed to be as tall as it's allowed to
// be, so that the work stays in proportion to the rows.
const max_look_back = 24

// Whether `sample` has one in every `pitch` of the ground's rows.
pub spec fn is_sample(sample: Grid, ground: Grid, pitch: Int) -> Bool {
  every y in 0..ground.rows() {
    if y * pitch < ground.rows() { sample.runs_in(y) == ground.runs_in(y * pitch) }
  }
}

// Whether each rectangle with at least `wanted` cells is wholly in one of these ranges of rows.
pub spec fn has_every_rival(ranges: [Run], ground: Grid, wanted: Int, limits: Limits) -> Bool {
  every rect: Rect {
    if rect.fits(ground, limits) and rect.width * rect.height >= wanted {
      has_stretch(ranges, rect.y, rect.y + rect.height)
    }
  }
}

// Ranges of the ground's rows, from a sample of them. The last may run past the ground's end.
pub fn possible_rows(sample: Grid, pitch: Size, wanted: Int, limits: Limits) -> List<Run> {
  require 1 <= pitch <= least_side(wanted, limits)
  claim every ground: Grid {
    if is_sample(sample, ground, pitch) { has_every_rival(result, ground, wanted, limits) }
  }

  least = least_side(wanted, limits)
  var ranges = List<Run>(), spans = Spans {}
  for end in 1..sample.rows() + 1 {
    invariant every rect: Rect {
      if is_rival(rect, sample, pitch, wanted, limits) and end_in_sample(rect, pitch) < end {
        has_stretch(ranges, rect.y, rect.y + rect.height)
      }
    }

    if lowest_start(sample, end, pitch, least, wanted, limits, edit spans) is some(row) {
      grid.add_run(edit ranges, max((row - 1) * pitch + 1, 0), end * pitch)
    }
  }

  prove every ground: Grid {
    if is_sample(sample, ground, pitch) { has_every_rival(ranges, ground, wanted, limits) }
  } by {
    prove every rect: Rect {
      if rect.fits(ground, limits) and rect.width * rect.height >= wanted {
        has_stretch(ranges, rect.y, rect.y + rect.height)
      }
    } by {
      shows_in_sample(rect, ground, sample, pitch, wanted, limits)
    }
  }

  ranges
}

// Of the rectangles that are large enough, and whose rows in the sample stop just before `end`,
// none has a row of it below this one.
inline fn lowest_start(
  sample: Grid,
  end: Int,
  pitch: Size,
  least: Int,
  wanted: Int,
  limits: Limits,
  edit spans: Spans,
) -> Int? {
  proved require 1 <= pitch <= least, is_least_side(least, wanted, limits)
  claim every rect: Rect {
    if is_rival(rect, sample, pitch, wanted, limits) and end_in_sample(rect, pitch) == end {
      result is some(row) and row <= first_in_sample(rect, pitch)
    }
  }

  proof rivals_in_sample(sample, pitch, least, wanted, limits)

  // One that covers the sample's rows from `first` up to `end` may reach nearly to the next ones.
  var first = end - 1, lowest: Int? = none
  spans.start(sample, first, least)
  while spans.widest() is some(span) {
    invariant 0 <= first < end and are_spans(spans.runs, sample, first, end, least)
    invariant every rect: Rect {
      if is_rival(rect, sample, pitch, wanted, limits) and end_in_sample(rect, pitch) == end {
        (first_in_sample(rect, pitch) <= first
            and has_stretch(spans.runs, rect.x, rect.x + rect.width))
          or (lowest is some(row)
            and row <= first_in_sample(rect, pitch)
            and first < first_in_sample(rect, pitch))
      }
    }

    height = min((end - first + 1) * pitch - 1, limits.longest)
    width = min(span.size(), limits.longest)
    prove every rect: Rect {
      if is_rival(rect, sample, pitch, wanted, limits) and end_in_sample(rect, pitch) == end {
        if first_in_sample(rect, pitch) == first {
          height >= least and width * height >= wanted
        } else {
          first_in_sample(rect, pitch) > first or (end - first) * pitch < limits.longest
        }
      }
    } by {
      if first_in_sample(rect, pitch) == first {
        prove rect.width <= width and rect.height <= height
      }
    }

    if height >= least and width * height >= wanted { lowest = first }
    if first == 0 or (end - first) * pitch >= limits.longest { break }
    if end - first == max_look_back { return end - limits.longest.ceil_div(pitch) }

    first -= 1
    spans.narrow(sample, first, least)
  }

  lowest
}

// How many marked cells each column has in a run that stops just before row `end`, up to `tallest`.
fn column_heights(ground: Grid, end: Size, tallest: Size) -> List<Size> {
  claim are_heights(result, ground, end, tallest)

  // Each column is `steps[x]` taller than the one before it.
  var steps = List.filled(ground.columns + 1, 0), spans = Spans {}
  spans.start(ground, end - 1, 1)
  for y in reverse max(end - tallest, 0)..end {
    invariant are_spans(spans.runs, ground, min(y, end - 1), end, 1)
    invariant every x in 0..ground.columns {
      is_height(height_at(steps, x), ground, x, end, end - y)
    }

    if y < end - 1 { spans.narrow(ground, y, 1) }
    spec before = steps
    raise(edit steps, spans.runs)
    prove every x in 0..ground.columns {
      is_height(height_at(steps, x), ground, x, end, end - y)
    } by {
      next_height(height_at(before, x), spans.runs, ground, x, y, end)
    }
  }

  var heights = List.filled(ground.columns, Size(0)), height = 0
  for x in 0..ground.columns {
    invariant height == steps[..x].sum() and heights.size == ground.columns
    invariant every done in 0..x { heights[done] == height_at(steps, done) }

    height += steps[x]
    heights[x] = Size(height)
  }

  heights
}

// Makes the columns of these runs one cell taller.
inline fn raise(edit steps: [Int], runs: [Run]) {
  proved require is_in_order(runs)
  claim every x in 0..steps.size {
    height_at(steps, x) == height_at(old steps, x) + if has_cell(runs, x) { 1 } else { 0 }
  }

  for at, run in runs {
    invariant every x in 0..steps.size {
      height_at(steps, x) == height_at(old steps, x) + if has_cell(runs[..at], x) { 1 } else { 0 }
    }

    steps[run.from] += 1
    steps[run.to] -= 1
  }
}

// The stretches of columns that are marked in each of several rows, and are at least `least` wide.
type Spans { runs: List<Run> = [], spare: List<Run> = [] }

inline fn Spans.start(edit self, ground: Grid, y: Int, least: Int) {
  claim are_spans(@runs, ground, y, y + 1, least)

  @runs.clear()
  row = ground.row(y)
  for at, run in row {
    invariant every span in @runs {
      Int(span.to) - span.from >= least and any i in 0..at { row[i] == span }
    }

    invariant every i in 0..at {
      if Int(row[i].to) - row[i].from >= least { has_stretch(@runs, row[i].from, row[i].to) }
    }

    if run.size() >= least { @runs.push(run) }
  }
}

// Takes in row y as well, which is the one below.
inline fn Spans.narrow(edit self, ground: Grid, y: Int, least: Int) {
  proved require is_in_order(@runs), least >= 1
  claim every end: Int {
    if are_spans(old @runs, ground, y + 1, end, least) and y < end {
      are_spans(@runs, ground, y, end, least)
    }
  }

  swap(edit @runs, edit @spare)
  @runs.clear()
  grid.intersect(@spare, ground.row(y), least, edit @runs)
}

inline fn Spans.widest(self) -> Run? {
  claim (result is none) == (@runs.size == 0)
  claim if result is some(span) { is_widest(span, @runs) }

  @runs.max_by(run => run.size())
}

// The first one wins a tie.
fn larger(first: Rect?, second: Rect?) -> Rect? {
  leader = first else return second
  if second is some(rival) and rival.area() > leader.area() { rival } else { leader }
}

// The largest rectangle that fits in these columns, which stop just before row `end`.
fn largest_in_row(heights: [Size], end: Size, limits: Limits) -> Rect? {
  claim if result is some(rect) {
    is_under(rect, heights, end) and rect.has_sides_within(limits)
  }

  claim every other: Rect {
    if is_under(other, heights, end) and other.has_sides_within(limits) { matches(result, other) }
  }

  starts = span_starts(heights)
  ends = span_ends(heights)
  var best: Rect? = none
  for x in 0..heights.size {
    invariant every other: Rect {
      if is_under(other, heights, end)
          and other.has_sides_within(limits)
          and lowest_of(other, heights) < x {
        matches(best, other)
      }
    }

    width = min(ends[x] - starts[x], limits.longest)
    height = min(heights[x], limits.longest)
    prove every other: Rect {
      if is_under(other, heights, end)
          and other.has_sides_within(limits)
          and lowest_of(other, heights) == x {
        other.width <= width
          and other.height <= height
          and other.width * other.height <= width * height
      }
    }

    if width >= limits.shortest and height >= limits.shortest {
      best = larger(best, Rect { x: starts[x], y: end - height, width, height })
    }
  }

  best
}

// For each column, the start of the span around it in which no column is lower.
fn span_starts(heights: [Size]) -> List<Size> {
  claim result.size == heights.size
  claim every x in 0..heights.size { is_span_start(result[x], heights, x) }

  var starts = List.filled(heights.size, Size(0))
  for x, height in heights {
    var start = x
    while start > 0 and heights[start - 1] >= height { start = starts[start - 1] }

    starts[x] = start
  }

  starts
}

// For each column, the end of that span, which is one past its last column.
fn span_ends(heights: [Size]) -> List<Size> {
  claim result.size == heights.size
  claim every x in 0..heights.size { is_span_end(result[x], heights, x) }

  var ends = List.filled(heights.size, Size(0))
  for x, height in reverse heights {
    invariant every done in x..heights.size { is_span_end(ends[done], heights, done) }

    var end = x + 1
    while end < heights.size and heights[end] >= height {
      invariant x < end <= heights.size and every i in x..end { heights[i] >= height }

      end = ends[end]
    }

    ends[x] = end
  }

  ends
}
