// Finds a smaller rectangle, where the largest one has more cells than are allowed.
//
// It tries the best size that hasn't been ruled out. If that fits nowhere, the trial still shows
// how wide a rectangle of that height can be, which also holds for every taller one.
part of sweep

// The choice among smaller rectangles: the largest, then the squarest, the widest, the lowest and
// the leftmost.
pub spec fn is_preferred(rect: Rect, other: Rect) -> Bool {
  if rect.width == other.width and rect.height == other.height {
    rect.y < other.y or (rect.y == other.y and rect.x <= other.x)
  } else {
    is_better_size(rect.width, rect.height, other.width, other.height)
  }
}

spec fn is_better_size(width: Int, height: Int, other_width: Int, other_height: Int) -> Bool {
  (cells, other_cells) = (width * height, other_width * other_height)
  (gap, other_gap) = ((width - height).abs(), (other_width - other_height).abs())
  cells > other_cells
    or (cells == other_cells and (gap < other_gap or (gap == other_gap and width >= other_width)))
}

fn best_allowed(ground: Grid, limits: Limits, max_area: Size) -> Rect? {
  proved require limits.max_area == max_area
  claim if result is some(rect) { rect.fits(ground, limits) }
  claim every other: Rect {
    if other.fits(ground, limits) { result is some(rect) and is_preferred(rect, other) }
  }

  proof fits_by_runs(ground, limits)
  proof grid.rects_are_inside(ground, limits)
  across = min(limits.longest, ground.columns)
  tallest = min(min(limits.longest, ground.rows()), max_area / limits.shortest)

  // `widths[h - 1]` is the most that a rectangle of height h may still have.
  var widths = List.filled_by(tallest, i => min(across, max_area / (i + 1)))
  while best_height(widths, limits.shortest) is some(height) {
    invariant widths.size == tallest
    invariant every i in 0..widths.size {
      widths[i] <= limits.longest and widths[i] * (i + 1) <= max_area
    }

    invariant every other: Rect {
      if other.fits(ground, limits) {
        other.height <= widths.size and other.width <= widths[other.height - 1]
      }
    }

    width = widths[height - 1]
    floors = floors_of(ground, height, limits.shortest)
    if first_place(floors, width, height) is some(rect) { return rect }

    widest = floors.runs.max_by(run => run.size())?.size() else 0
    for i in height - 1..tallest { widths[i] = min(widths[i], widest) }
  }

  none
}

// The height of the best size, of those that are as wide as they may be and have no side too short.
fn best_height(widths: [Int], shortest: Size) -> Int? {
  proved require shortest >= 1
  claim is_best_height(result, widths, shortest, widths.size + 1)

  var best: Int? = none
  for height in shortest..widths.size + 1 {
    width = widths[height - 1]
    if width < shortest { continue }
    if best is some(leader) and merit(widths[leader - 1], leader) > merit(width, height) {
      continue
    }

    best = height
  }

  best
}

fn merit(width: Int, height: Int) -> (Int, Int, Int) {
  (width * height, -(width - height).abs(), width)
}

// Row y has the stretches, of `least` columns or more, that the ground's rows from y up to
// y + height share. Each pass doubles how many rows that is.
fn floors_of(ground: Grid, height: Int, least: Int) -> Grid {
  proved require height >= 1, least >= 1
  claim are_floors(result, ground, height, least)

  var floors = shared_with(ground, 0, least), covered = 1
  while covered < height {
    invariant 1 <= covered <= height and are_floors(floors, ground, covered, least)

    shift = min(covered, height - covered)
    floors = shared_with(floors, shift, least)
    covered += shift
  }

  floors
}

// Each row keeps the stretches that it shares with the one that's `shift` after it.
fn shared_with(floors: Grid, shift: Int, least: Int) -> Grid {
  proved require shift >= 0, least >= 1
  claim every y: Int {
    are_shared(result.runs_in(y), floors.runs_in(y), floors.runs_in(y + shift), least)
  }

  var draft = Draft(floors.rows()), row = List<Run>()
  for y in 0..floors.rows() - shift {
    invariant draft.rows.size == y and row.size == 0
    invariant every done in 0..y {
      are_shared(draft.rows[done], floors.runs_in(done), floors.runs_in(done + shift), least)
    }

    grid.intersect(floors.row(y), floors.row(y + shift), least, edit row)
    draft.add_row(edit row)
  }

  draft.finish(floors.columns)
}

// The lowest place with a floor this wide, and the leftmost there.
fn first_place(floors: Grid, width: Int, height: Int) -> Rect? {
  claim if result is some(rect) {
    rect.width == width and rect.height == height and has_floor(floors, rect.x, rect.y, width)
  }

  claim every x: Int {
    every y: Int {
      if has_floor(floors, x, y, width) {
        result is some(rect) and (rect.y < y or (rect.y == y and rect.x <= x))
      }
    }
  }

  for y in 0..floors.rows() {
    run = floors.row(y).first_where(each => each.size() >= width) else continue
    return Rect { x: run.from, y, width, height }
  }

  none
}
