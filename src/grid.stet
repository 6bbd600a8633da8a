// Grids of marked cells, and the rectangles that fit on them.

part proofs/grid

// The marked cells of one row from column `from` up to, but not including, column `to`.
pub data Run { from: u32, to: u32 }

pub inline fn Run.size(self) -> Int { Int(@to) - Int(@from) }

// A yard has a few runs in a row of hundreds of cells, so the work goes run by run. Row y has those
// from `row_starts[y]` up to `row_starts[y + 1]`.
pub data Grid { columns: Size, runs: List<Run>, row_starts: List<u32> }
  where is_well_formed(columns, runs, row_starts)

pub data Cell { x: Int, y: Int }

// Covers the cells from (x, y) up to, but not including, (x + width, y + height).
pub data Rect { x: Int, y: Int, width: Int, height: Int }

// The least and the most cells that a side may have, and perhaps the most that the floor may.
pub data Limits { shortest: Size, longest: Size, max_area: Size? = none }
  where 1 <= shortest <= longest

pub fn Limits.without_max_area(self) -> Limits { Limits { ..self, max_area: none } }

// A row's runs go from left to right, and don't touch, so equal grids have equal runs.
pub spec fn is_in_order(row: [Run]) -> Bool {
  every j in 0..row.size {
    row[j].from < row[j].to and every i in 0..j { row[i].to < row[j].from }
  }
}

pub spec fn has_cell(row: [Run], x: Int) -> Bool {
  any run in row { run.from <= x < run.to }
}

// Whether one run has all the cells from column `from` up to `to`.
pub spec fn has_stretch(row: [Run], from: Int, to: Int) -> Bool {
  any run in row { run.from <= from and to <= run.to }
}

spec fn is_row(columns: Int, runs: [Run], start: Int, end: Int) -> Bool {
  0 <= start <= end <= runs.size
    and is_in_order(runs[start..end])
    and every run in runs[start..end] { run.to <= columns }
}

fn is_well_formed(columns: Size, runs: [Run], row_starts: [u32]) -> Bool {
  claim if result {
    row_starts.size > 0 and every y in 0..row_starts.size - 1 {
      is_row(columns, runs, row_starts[y], row_starts[y + 1])
    }
  }

  if row_starts.is_empty() or row_starts[0] != 0 { return false }
  var start = 0
  for y, end in row_starts[1..] {
    invariant start == row_starts[y]

    if end < start or end > runs.size or not fits_in_order(runs[start..end], columns) {
      return false
    }

    start = end
  }

  start == runs.size
}

inline fn fits_in_order(row: [Run], columns: Size) -> Bool {
  claim if result {
    is_in_order(row) and every run in row { run.to <= columns }
  }

  var last = -1
  for run in row {
    if not last < run.from < run.to { return false }
    last = run.to
  }

  last <= columns
}

// A grid that's being made, a row at a time.
pub type Draft {
  runs: List<Run>,
  row_starts: List<u32>,
  pub readonly rows: ProofOnly<List<List<Run>>>,
}
  claim @row_starts.size == @rows.size + 1 and @row_starts[@rows.size] == @runs.size
  claim every y in 0..@row_starts.size - 1 {
    y < @rows.size
      and @row_starts[y] <= @row_starts[y + 1] <= @runs.size
      and @runs[@row_starts[y]..@row_starts[y + 1]] == @rows[y]
  }

pub inline fn Draft.new(expected_rows: Size) -> Draft {
  claim result.rows.size == 0

  var row_starts: List<u32> = [0]
  row_starts.reserve(expected_rows)
  Draft { runs: [], row_starts, rows: proof_only([]) }
}

// Moves the runs out of `row`, which is then ready for the next one.
pub inline fn Draft.add_row(edit self, edit row: List<Run>) {
  claim @rows == old @rows + [old row] and row.size == 0

  @rows = proof_only(@rows + [row])
  for run in row { @runs.push(run) }
  @row_starts.push(u32(@runs.size))
  row.clear()
}

pub inline fn Draft.finish(take self, columns: Size) -> Grid {
  claim result.columns == columns and result.rows() == @rows.size
  claim every y in 0..@rows.size { result.runs_in(y) == @rows[y] }

  Draft { runs, row_starts, .. } = take self

  // allow(slow-guard): one more pass over the runs is cheap, and catches a row that's out of order.
  Grid { columns, runs, row_starts }
}

// Calls `fill` for each row in turn, with an empty list to put its runs in.
pub inline fn Grid.by_rows(columns: Size, rows: Size, fill: fn(Int, edit List<Run>)) -> Grid {
  var draft = Draft(rows), row = List<Run>()
  for y in 0..rows {
    fill(y, edit row)
    draft.add_row(edit row)
  }

  draft.finish(columns)
}

// Adds cells to a row, and joins them to any runs that they touch. It's quickest at the right end.
pub inline fn add_run(edit row: List<Run>, from: Int, to: Int) {
  require from < to
  claim every x: Int { has_cell(row, x) == (has_cell(old row, x) or from <= x < to) }
  claim has_stretch(row, from, to) and keeps_stretches(old row, row)

  run = Run { from: u32(from), to: u32(to) }
  if row.is_empty() or from > row[row.size - 1].to {
    row.push(run)
  } else if from >= row[row.size - 1].from {
    edit last = row[row.size - 1]
    last.to = max(last.to, run.to)
  } else {
    join_run(edit row, run)
  }
}

pub spec fn keeps_stretches(before: [Run], after: [Run]) -> Bool {
  every run in before { has_stretch(after, run.from, run.to) }
}

fn join_run(edit row: List<Run>, run: Run) {
  claim every x: Int {
    has_cell(row, x) == (has_cell(old row, x) or run.from <= x < run.to)
  }

  claim has_stretch(row, run.from, run.to) and keeps_stretches(old row, row)

  var joined = run, at = row.size
  while at > 0 and row[at - 1].to >= run.from {
    invariant joined.from <= run.from and run.to <= joined.to

    at -= 1
    if row[at].from <= run.to {
      other = row.remove(at)
      joined = Run { from: min(joined.from, other.from), to: max(joined.to, other.to) }
    }
  }

  row.insert(at, joined)
}

// Adds the runs that two rows have in common, apart from those with fewer than `least` cells.
pub inline fn intersect(first: [Run], second: [Run], least: Int, edit common: List<Run>) {
  proved require is_in_order(first), is_in_order(second), least >= 1, common.size == 0
  claim is_in_order(common)
  claim every run in common {
    Int(run.to) - run.from >= least
      and has_stretch(first, run.from, run.to)
      and has_stretch(second, run.from, run.to)
  }

  claim every from: Int {
    every to: Int {
      if to - from >= least and has_stretch(first, from, to) and has_stretch(second, from, to) {
        has_stretch(common, from, to)
      }
    }
  }

  var i = 0, j = 0
  while i < first.size and j < second.size {
    invariant if i < first.size and j < second.size {
      every run in common { run.to < max(first[i].from, second[j].from) }
    }

    (from, to) = (max(first[i].from, second[j].from), min(first[i].to, second[j].to))
    if Int(to) - Int(from) >= least { common.push(Run { from, to }) }
    if first[i].to < second[j].to { i += 1 } else { j += 1 }
  }
}

// Adds the cells that either row has.
pub inline fn unite(first: [Run], second: [Run], edit either: List<Run>) {
  claim every x: Int {
    has_cell(either, x) == (has_cell(old either, x) or has_cell(first, x) or has_cell(second, x))
  }

  var i = 0, j = 0
  while i < first.size or j < second.size {
    invariant every x: Int {
      has_cell(either, x)
        == (has_cell(old either, x) or has_cell(first[..i], x) or has_cell(second[..j], x))
    }

    if j == second.size or (i < first.size and first[i].from <= second[j].from) {
      add_run(edit either, first[i].from, first[i].to)
      i += 1
    } else {
      add_run(edit either, second[j].from, second[j].to)
      j += 1
    }
  }
}

pub fn Grid.filled_by(columns: Size, rows: Size, is_marked: fn(Cell) -> Bool) -> Grid {
  Grid.by_rows(columns, rows, (y, edit row) => {
    for x in 0..columns {
      if is_marked(Cell { x, y }) { add_run(edit row, x, x + 1) }
    }
  })
}

pub fn Grid.rows(self) -> Size { @row_starts.size - 1 }

// Nothing beyond the grid's edge is marked.
pub spec fn Grid.runs_in(self, y: Int) -> [Run] {
  opaque

  claim is_in_order(result) and every run in result { run.to <= @columns }
  claim 0 <= y < @rows() or result.size == 0

  if 0 <= y < @rows() { @runs[@row_starts[y]..@row_starts[y + 1]] } else { [] }
}

pub spec fn Grid.marks(self, x: Int, y: Int) -> Bool { has_cell(@runs_in(y), x) }

pub inline fn Grid.row(self, y: Int) -> [Run] {
  claim 0 <= y < @rows() and result == @runs_in(y)

  @runs[@row_starts[y]..@row_starts[y + 1]]
}

pub fn Grid.is_marked(self, x: Int, y: Int) -> Bool {
  claim result == @marks(x, y)

  0 <= y < @rows() and @row(y).any(run => run.from <= x < run.to)
}

// Whether the run at this position in `runs` is in row y.
pub spec fn Grid.has_run(self, y: Int, index: Int) -> Bool {
  0 <= y < @rows() and @row_starts[y] <= index < @row_starts[y + 1] and index < @runs.size
}

pub spec fn Grid.run_has(self, index: Int, x: Int, y: Int) -> Bool {
  @has_run(y, index) and @runs[index].from <= x < @runs[index].to
}

// The position in `runs` of the one that has this cell.
pub fn Grid.run_at(self, cell: Cell) -> Int? {
  claim (result is not none) == @marks(cell.x, cell.y)
  claim if result is some(index) { @run_has(index, cell.x, cell.y) }

  if not 0 <= cell.y < @rows() { return none }
  row = @row(cell.y)
  at = row.partition_point(run => run.to <= cell.x)
  if at < row.size and row[at].from <= cell.x { @row_starts[cell.y] + at } else { none }
}

pub spec fn Run.overlaps(self, other: Run) -> Bool { other.from < @to and @from < other.to }

// The range of positions in `runs` of those in row y that have a column in common with `other`.
pub inline fn Grid.overlapping(self, y: Int, other: Run) -> (Int, Int) {
  claim 0 <= result.0 <= result.1 <= @runs.size
  claim every index in 0..@runs.size {
    (result.0 <= index < result.1) == (@has_run(y, index) and @runs[index].overlaps(other))
  }

  if not 0 <= y < @rows() { return (0, 0) }
  first = @row_starts[y] + @row(y).partition_point(run => run.to <= other.from)
  var end = first
  while end < @row_starts[y + 1] and @runs[end].from < other.to { end += 1 }

  (first, end)
}

// Row by row, from left to right.
pub fn Grid.marked_cells(self) -> List<Cell> {
  claim every cell: Cell { result.has(cell) == @marks(cell.x, cell.y) }

  var cells = List<Cell>()
  for y in 0..@rows() {
    invariant every cell: Cell { cells.has(cell) == (cell.y < y and @marks(cell.x, cell.y)) }

    spec below = cells
    row = @row(y)
    for at, run in row {
      invariant every cell: Cell {
        cells.has(cell) == (below.has(cell) or (cell.y == y and has_cell(row[..at], cell.x)))
      }

      spec before = cells
      for x in Int(run.from)..run.to {
        invariant every cell: Cell {
          cells.has(cell) == (before.has(cell) or (cell.y == y and run.from <= cell.x < x))
        }

        cells.push(Cell { x, y })
      }
    }
  }

  cells
}

pub spec fn Grid.keeps(self, is_kept: [Bool], x: Int, y: Int) -> Bool {
  any index in 0..is_kept.size { is_kept[index] and @run_has(index, x, y) }
}

// `is_kept` has an item for each of the runs.
pub fn Grid.filter(self, is_kept: [Bool]) -> Grid {
  claim every x: Int {
    every y: Int { result.marks(x, y) == @keeps(is_kept, x, y) }
  }

  var draft = Draft(@rows()), row = List<Run>()
  for y in 0..@rows() {
    invariant draft.rows.size == y and row.size == 0
    invariant every done in 0..y {
      every x: Int { has_cell(draft.rows[done], x) == @keeps(is_kept, x, done) }
    }

    for index in Int(@row_starts[y])..@row_starts[y + 1] {
      invariant every x: Int {
        has_cell(row, x)
          == any i in 0..min(index, is_kept.size) { is_kept[i] and @run_has(i, x, y) }
      }

      if is_kept[index] { row.push(@runs[index]) }
    }

    draft.add_row(edit row)
  }

  draft.finish(@columns)
}

pub fn Rect.area(self) -> Int { @width * @height }

pub spec fn Rect.has(self, x: Int, y: Int) -> Bool {
  @x <= x < @x + @width and @y <= y < @y + @height
}

pub spec fn Rect.has_sides_within(self, limits: Limits) -> Bool {
  limits.shortest <= @width <= limits.longest and limits.shortest <= @height <= limits.longest
}

pub spec fn Limits.allows(self, cells: Int) -> Bool {
  if @max_area is some(most) { cells <= most } else { true }
}

pub spec fn Rect.is_within(self, limits: Limits) -> Bool {
  @has_sides_within(limits) and limits.allows(@width * @height)
}

pub spec fn Rect.is_on(self, grid: Grid) -> Bool {
  every x in @x..@x + @width {
    every y in @y..@y + @height { grid.marks(x, y) }
  }
}

// A cottage could stand here.
pub spec fn Rect.fits(self, grid: Grid, limits: Limits) -> Bool {
  @is_within(limits) and @is_on(grid)
}

// Whether each row from `first` up to `end` has these columns in one run.
pub spec fn Grid.has_block(self, from: Int, to: Int, first: Int, end: Int) -> Bool {
  every y in first..end { has_stretch(@runs_in(y), from, to) }
}
