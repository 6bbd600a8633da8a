// Which cells can be walked to from the street, and by what route.
import ./grid { Cell, Grid }

pub spec fn are_neighbors(a: Cell, b: Cell) -> Bool {
  (a.x == b.x and (a.y == b.y + 1 or b.y == a.y + 1))
    or (a.y == b.y and (a.x == b.x + 1 or b.x == a.x + 1))
}

// The fewest cells on a walk from an entrance to this one, or 0 if there's no such walk.
spec fn steps_at(steps: [List<Size>], x: Int, y: Int) -> Int {
  if 0 <= y < steps.size and 0 <= x < steps[y].size { steps[y][x] } else { 0 }
}

pub type Reach {
  pub readonly walkable: Grid,
  pub readonly entrances: Grid,
  steps: List<List<Size>>,
}
  // Each cell that's reached is walkable, and is an entrance or has a neighbor that's nearer to
  // one.
  claim every x: Int {
    every y: Int {
      count = steps_at(@steps, x, y)
      if count > 0 {
        @walkable.marks(x, y) and comes_from_nearer(@steps, @entrances, x, y, count)
      }
    }
  }

spec fn is_nearer(steps: [List<Size>], x: Int, y: Int, than: Int) -> Bool {
  0 < steps_at(steps, x, y) < than
}

spec fn comes_from_nearer(
  steps: [List<Size>],
  entrances: Grid,
  x: Int,
  y: Int,
  count: Int,
) -> Bool {
  entrances.marks(x, y)
    or is_nearer(steps, x - 1, y, count)
    or is_nearer(steps, x + 1, y, count)
    or is_nearer(steps, x, y - 1, count)
    or is_nearer(steps, x, y + 1, count)
}

fn neighbors(cell: Cell) -> [Cell; 4] {
  Cell { x, y } = cell
  [Cell { x: x - 1, y }, Cell { x: x + 1, y }, Cell { x, y: y - 1 }, Cell { x, y: y + 1 }]
}

// Spreads out from the entrances over walkable cells, nearest first.
pub fn Reach.new(take walkable: Grid, take entrances: Grid) -> Reach {
  claim result.walkable == old walkable and result.entrances == old entrances

  steps = List.filled(walkable.rows(), List.filled(walkable.columns, Size(0)))
  var reach = Reach { walkable, entrances, steps }, queue = Deque<Cell>()
  for y in 0..reach.walkable.rows() {
    for x in 0..reach.walkable.columns {
      if reach.entrances.is_marked(x, y) and reach.visit(Cell { x, y }, 1) {
        queue.push_back(Cell { x, y })
      }
    }
  }

  while queue.pop_front() is some(cell) {
    count = reach.steps_to(cell)
    if count == 0 { panic("only reached cells are queued") }
    for next in neighbors(cell) {
      invariant steps_at(reach.steps, cell.x, cell.y) == count

      if reach.visit(next, count + 1) { queue.push_back(next) }
    }
  }

  reach
}

// Returns false if the cell isn't walkable, or was reached before.
fn Reach.visit(edit self, cell: Cell, count: Size) -> Bool {
  proved require comes_from_nearer(@steps, @entrances, cell.x, cell.y, count)
  claim every x: Int {
    every y: Int {
      steps_at(@steps, x, y)
        == if result and x == cell.x and y == cell.y { count } else { steps_at(old @steps, x, y) }
    }
  }

  if not @walkable.is_marked(cell.x, cell.y) or @has(cell) { return false }
  @steps[cell.y][cell.x] = count
  true
}

fn Reach.steps_to(self, cell: Cell) -> Size {
  if 0 <= cell.y < @steps.size and 0 <= cell.x < @steps[cell.y].size {
    @steps[cell.y][cell.x]
  } else {
    0
  }
}

pub fn Reach.has(self, cell: Cell) -> Bool { @steps_to(cell) > 0 }

pub fn Reach.cells(self) -> Grid {
  Grid.filled_by(@walkable.columns, @walkable.rows(), cell => @has(cell))
}

// A shortest walk from this cell to an entrance, including both.
pub fn Reach.route_from(self, start: Cell) -> List<Cell> {
  require @has(start)
  claim result.size > 0 and result[0] == start
  claim every cell in result { @walkable.marks(cell.x, cell.y) }
  claim every i in 1..result.size { are_neighbors(result[i - 1], result[i]) }
  claim @entrances.marks(result[result.size - 1].x, result[result.size - 1].y)

  var route: List<Cell> = [start], cell = start
  while not @entrances.is_marked(cell.x, cell.y) {
    invariant route.size > 0 and route[0] == start and route[route.size - 1] == cell

    count = @steps_to(cell)
    cell = neighbors(cell).first_where(next => 0 < @steps_to(next) < count)
      else panic("a reached cell has a neighbor that's nearer to an entrance")
    route.push(cell)
  }

  route
}
