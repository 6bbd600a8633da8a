// Finds a smaller rectangle, where the largest one has more cells than are allowed.
//
// It tries the best size that hasn't been ruled out. If that fits nowhere, the trial still shows
// how wide a rectangle of that height can be, which also holds for every taller one.
part of sweep

// The choice among smaller rectangles: the largest, then the squarest, the widest, the lowest and
// the leftmost.
pub spec fn is_preferred(rect: Rect, other: Rect) -> Bool {
  if rect.width == other.width and rect.height == other.height {
    rect.y < other.y or (rect.y == other.y and rect.x <= other.x)
  } else {
    is_better_size(rect.width, rect.height, other.width, other.height)
  }
}

spec fn is_better_size(width: Int, height: Int, other_width: Int, other_height: Int) -> Bool {
  (cells, other_cells) = (width * height, other_width * other_height)
  (gap, other_gap) = ((width - height).abs(), (other_width - other_height).abs())
  cells > other_cells
    or (cells == other_cells and (gap < other_gap or (gap == other_gap and width >= other_width)))
}

fn best_allowed(ground: Grid, limits: Limits, max_area: Size) -> Rect? {
  across = min(limits.longest, ground.columns)
  tallest = min(min(limits.longest, ground.rows()), max_area / limits.shortest)

  // `widths[h - 1]` is the most that a rectangle of height h may still have.
  var widths = List.filled_by(tallest, i => min(across, max_area / (i + 1)))
  while best_height(widths, limits.shortest) is some(height) {
    width = widths[height - 1]
    floors = floors_of(ground, height, limits.shortest)
    if first_place(floors, width, height) is some(rect) { return rect }

    widest = floors.runs.max_by(run => run.size())?.size() else 0
    for i in height - 1..tallest { widths[i] = min(widths[i], widest) }
  }

  none
}

// The height of the best size, of those that are as wide as they may be and have no side too short.
fn best_height(widths: [Int], shortest: Size) -> Int? {
  var best: Int? = none
  for height in shortest..widths.size + 1 {
    width = widths[height - 1]
    if width < shortest { continue }
    if best is some(leader) and merit(widths[leader - 1], leader) > merit(width, height) {
      continue
    }

    best = height
  }

  best
}

fn merit(width: Int, height: Int) -> (Int, Int, Int) {
  (width * height, -(width - height).abs(), width)
}

// Row y has the stretches, of `least` columns or more, that the ground's rows from y up to
// y + height share. Each pass doubles how many rows that is.
fn floors_of(ground: Grid, height: Int, least: Int) -> Grid {
  var floors = shared_with(ground, 0, least), covered = 1
  while covered < height {
    shift = min(covered, height - covered)
    floors = shared_with(floors, shift, least)
    covered += shift
  }

  floors
}

// Each row keeps the stretches that it shares with the one that's `shift` after it.
fn shared_with(floors: Grid, shift: Int, least: Int) -> Grid {
  Grid.by_rows(floors.columns, floors.rows() - shift, (y, edit row) => {
    grid.intersect(floors.row(y), floors.row(y + shift), least, edit row)
  })
}

// The lowest place with a floor this wide, and the leftmost there.
fn first_place(floors: Grid, width: Int, height: Int) -> Rect? {
  for y in 0..floors.rows() {
    run = floors.row(y).first_where(each => each.size() >= width) else continue
    return Rect { x: run.from, y, width, height }
  }

  none
}
