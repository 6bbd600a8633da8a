// Grids of marked cells, and the rectangles that fit on them.

// The marked cells of one row from column `from` up to, but not including, column `to`.
pub data Run { from: u32, to: u32 }

pub inline fn Run.size(self) -> Int { Int(@to) - Int(@from) }

// A yard has a few runs in a row of hundreds of cells, so the work goes run by run. Row y has those
// from `row_starts[y]` up to `row_starts[y + 1]`.
pub data Grid { columns: Size, runs: List<Run>, row_starts: List<u32> }
  where is_well_formed(columns, runs, row_starts)

pub data Cell { x: Int, y: Int }

// Covers the cells from (x, y) up to, but not including, (x + width, y + height).
pub data Rect { x: Int, y: Int, width: Int, height: Int }

// The least and the most cells that a side may have.
pub data Limits { shortest: Size, longest: Size } where 1 <= shortest <= longest

// A row's runs go from left to right, and don't touch, so equal grids have equal runs.
fn is_well_formed(columns: Size, runs: [Run], row_starts: [u32]) -> Bool {
  if row_starts.is_empty() or row_starts[0] != 0 { return false }
  var start = 0
  for end in row_starts[1..] {
    if end < start or end > runs.size { return false }
    var last = -1
    for run in runs[start..end] {
      if not last < run.from < run.to { return false }
      last = run.to
    }

    if last > columns { return false }
    start = end
  }

  start == runs.size
}

// Calls `fill` for each row in turn, with an empty list to put its runs in.
pub inline fn Grid.by_rows(columns: Size, rows: Size, fill: fn(Int, edit List<Run>)) -> Grid {
  var runs = List<Run>(), row_starts = List<u32>.filled(rows + 1, 0), row = List<Run>()
  for y in 0..rows {
    row.clear()
    fill(y, edit row)
    for run in row { runs.push(run) }
    row_starts[y + 1] = u32(runs.size)
  }

  Grid { columns, runs, row_starts }
}

// Adds cells to a row, and joins them to any runs that they touch. It's quickest at the right end.
pub inline fn add_run(edit row: List<Run>, from: Int, to: Int) {
  require from < to

  run = Run { from: u32(from), to: u32(to) }
  if row.is_empty() or from > row[row.size - 1].to {
    row.push(run)
  } else if from >= row[row.size - 1].from {
    edit last = row[row.size - 1]
    last.to = max(last.to, run.to)
  } else {
    join_run(edit row, run)
  }
}

fn join_run(edit row: List<Run>, run: Run) {
  var joined = run, at = row.size
  while at > 0 and row[at - 1].to >= run.from {
    at -= 1
    if row[at].from <= run.to {
      other = row.remove(at)
      joined = Run { from: min(joined.from, other.from), to: max(joined.to, other.to) }
    }
  }

  row.insert(at, joined)
}

// Adds the runs that two rows have in common, apart from those with fewer than `least` cells.
pub inline fn intersect(first: [Run], second: [Run], least: Int, edit common: List<Run>) {
  var i = 0, j = 0
  while i < first.size and j < second.size {
    (from, to) = (max(first[i].from, second[j].from), min(first[i].to, second[j].to))
    if Int(to) - Int(from) >= least { common.push(Run { from, to }) }
    if first[i].to < second[j].to { i += 1 } else { j += 1 }
  }
}

// Adds the cells that either row has.
pub inline fn unite(first: [Run], second: [Run], edit either: List<Run>) {
  var i = 0, j = 0
  while i < first.size or j < second.size {
    if j == second.size or (i < first.size and first[i].from <= second[j].from) {
      add_run(edit either, first[i].from, first[i].to)
      i += 1
    } else {
      add_run(edit either, second[j].from, second[j].to)
      j += 1
    }
  }
}

pub fn Grid.filled_by(columns: Size, rows: Size, is_marked: fn(Cell) -> Bool) -> Grid {
  Grid.by_rows(columns, rows, (y, edit row) => {
    for x in 0..columns {
      if is_marked(Cell { x, y }) { add_run(edit row, x, x + 1) }
    }
  })
}

pub fn Grid.rows(self) -> Size { @row_starts.size - 1 }

pub inline fn Grid.row(self, y: Int) -> [Run] { @runs[@row_starts[y]..@row_starts[y + 1]] }

// Nothing beyond the grid's edge is marked.
pub spec fn Grid.marks(self, x: Int, y: Int) -> Bool {
  0 <= y < @rows() and any run in @row(y) { run.from <= x < run.to }
}

pub fn Grid.is_marked(self, x: Int, y: Int) -> Bool {
  claim result == @marks(x, y)

  0 <= y < @rows() and @row(y).any(run => run.from <= x < run.to)
}

// The position in `runs` of the one that has this cell.
pub fn Grid.run_at(self, cell: Cell) -> Int? {
  if not 0 <= cell.y < @rows() { return none }
  row = @row(cell.y)
  at = row.partition_point(run => run.to <= cell.x)
  if at < row.size and row[at].from <= cell.x { @row_starts[cell.y] + at } else { none }
}

// The range of positions in `runs` of those in row y that have a column in common with `other`.
pub inline fn Grid.overlapping(self, y: Int, other: Run) -> (Int, Int) {
  if not 0 <= y < @rows() { return (0, 0) }
  first = @row_starts[y] + @row(y).partition_point(run => run.to <= other.from)
  var end = first
  while end < @row_starts[y + 1] and @runs[end].from < other.to { end += 1 }

  (first, end)
}

// Row by row, from left to right.
pub fn Grid.marked_cells(self) -> List<Cell> {
  var cells = List<Cell>()
  for y in 0..@rows() {
    for run in @row(y) {
      for x in Int(run.from)..run.to { cells.push(Cell { x, y }) }
    }
  }

  cells
}

// `is_kept` has an item for each of the runs.
pub fn Grid.filter(self, is_kept: [Bool]) -> Grid {
  Grid.by_rows(@columns, @rows(), (y, edit row) => {
    for index in Int(@row_starts[y])..@row_starts[y + 1] {
      if is_kept[index] { row.push(@runs[index]) }
    }
  })
}

pub fn Rect.area(self) -> Int { @width * @height }

pub spec fn Rect.is_within(self, limits: Limits) -> Bool {
  limits.shortest <= @width <= limits.longest and limits.shortest <= @height <= limits.longest
}

pub spec fn Rect.is_on(self, grid: Grid) -> Bool {
  every x in @x..@x + @width {
    every y in @y..@y + @height { grid.marks(x, y) }
  }
}
