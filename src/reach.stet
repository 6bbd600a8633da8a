// Which cells can be walked to from the street, and by what route.
import ./grid { Cell, Grid, Run }

pub spec fn are_neighbors(a: Cell, b: Cell) -> Bool {
  (a.x == b.x and (a.y == b.y + 1 or b.y == a.y + 1))
    or (a.y == b.y and (a.x == b.x + 1 or b.x == a.x + 1))
}

// An entrance is a cell of the `frontage` that's open to the street. That's slow to tell, so it's
// only asked where the answer matters.
pub type Reach {
  pub readonly walkable: Grid,
  frontage: Grid,
  is_open: fn(Cell) -> Bool,
  pub readonly cells: Grid,  // Those that can be walked to from an entrance.
}

// A row, and the position of one of its runs in the grid's list of them.
data Place { y: Int, index: Int }

// Spreads out from the entrances over walkable cells, a whole run at a time.
pub fn Reach.new(
  take walkable: Grid,
  take frontage: Grid,
  take is_open: fn(Cell) -> Bool,
) -> Reach {
  claim result.walkable == old walkable and result.frontage == old frontage

  var is_reached = List.filled(walkable.runs.size, false), pending = List<Place>()
  for cell in frontage.marked_cells() {
    start = walkable.run_at(cell) else continue
    if is_reached[start] or not is_open(cell) { continue }
    is_reached[start] = true
    pending.push(Place { y: cell.y, index: start })
    while pending.pop() is some(place) {
      for y in [place.y - 1, place.y + 1] {
        visit(walkable, y, walkable.runs[place.index], edit is_reached, edit pending)
      }
    }
  }

  cells = if is_reached.has(false) { walkable.filter(is_reached) } else { walkable }
  Reach { walkable, frontage, is_open, cells }
}

// Reaches each run of row y that has a column in common with `beside`.
inline fn visit(
  walkable: Grid,
  y: Int,
  beside: Run,
  edit is_reached: [Bool],
  edit pending: List<Place>,
) {
  (first, end) = walkable.overlapping(y, beside)
  for index in first..end {
    if not is_reached[index] {
      is_reached[index] = true
      pending.push(Place { y, index })
    }
  }
}

pub fn Reach.is_entrance(self, cell: Cell) -> Bool {
  @frontage.is_marked(cell.x, cell.y) and @is_open(cell)
}

pub fn Reach.has(self, cell: Cell) -> Bool { @cells.is_marked(cell.x, cell.y) }

fn neighbors(cell: Cell) -> [Cell; 4] {
  Cell { x, y } = cell
  [Cell { x: x - 1, y }, Cell { x: x + 1, y }, Cell { x, y: y - 1 }, Cell { x, y: y + 1 }]
}

// A shortest walk from this cell to an entrance, including both. Each step is to the first neighbor
// that's nearer to one.
pub fn Reach.route_from(self, start: Cell) -> List<Cell> {
  require @has(start)
  claim result.size > 0 and result[0] == start
  claim every cell in result { @walkable.marks(cell.x, cell.y) }
  tested claim every i in 1..result.size { are_neighbors(result[i - 1], result[i]) }
  tested claim @is_entrance(result[result.size - 1])

  // Distances from the whole street would be slow to find. Only the entrances nearest to the start
  // can end a shortest walk, and there's usually just one.
  frontage = @frontage.marked_cells()
  var ends = nearest(@walkable, start, frontage).filter(cell => @is_open(cell))
  if ends.is_empty() {
    ends = nearest(@walkable, start, frontage.filter(cell => @is_open(cell)))
  }

  inward = Distances(@walkable, ends, [start])

  var route: List<Cell> = [start], cell = start
  for steps in reverse 0..inward.least {
    cell = neighbors(cell).first_where(next => inward.to(next) == steps)
      else panic("a reached cell has a neighbor that's nearer to an entrance")
    route.push(cell)
  }

  route
}

// The goals that are the fewest steps from the start.
fn nearest(walkable: Grid, start: Cell, goals: [Cell]) -> List<Cell> {
  outward = Distances(walkable, [start], goals)
  goals.filter(cell => outward.to(cell) == outward.least)
}

// A walk that comes into a run at column x, after this many steps.
data Arrival { place: Place, x: Int, steps: Int }

// An arrival that's the quickest way to some of its run. `earlier` is the run's previous one.
data Inlet { x: u32, steps: u32, earlier: u32? }

// The fewest steps to each cell from any of some starts. A cell's is the least, over the few places
// where walks come into its run, of the steps to there and then along the run.
type Distances {
  walkable: read Grid,
  inlets: List<Inlet>,
  last_inlets: List<u32?>,
  least: Int,  // The steps to the nearest goal. Greater distances may be too great, or missing.
}

// The goals have to be in order of their rows.
fn Distances.new(walkable: Grid, starts: [Cell], goals: [Cell]) -> Distances {
  var found = Distances {
    walkable,
    inlets: [],
    last_inlets: List.filled(walkable.runs.size, none),
    least: Int.max_value(),
  }

  var arrivals = Heap.of(
    starts.map(cell => {
      index = walkable.run_at(cell) else panic("a walk starts on a walkable cell")
      Arrival { place: Place { y: cell.y, index }, x: cell.x, steps: 0 }
    }),
    is_sooner,
  )

  while arrivals.pop(is_sooner) is some(arrival) and arrival.steps <= found.least {
    Arrival { place, x, steps } = arrival
    if found.along(place.index, x) <= steps { continue }
    found.inlets.push(Inlet {
      x: u32(x),
      steps: u32(steps),
      earlier: found.last_inlets[place.index],
    })

    found.last_inlets[place.index] = u32(found.inlets.size - 1)

    run = walkable.runs[place.index]
    for goal in goals[goals.partition_point(cell => cell.y < place.y)..] {
      if goal.y > place.y { break }
      if run.from <= goal.x < run.to { found.least = min(found.least, steps + (goal.x - x).abs()) }
    }

    for y in [place.y - 1, place.y + 1] {
      (first, end) = walkable.overlapping(y, run)
      for index in first..end {
        next = walkable.runs[index]
        across = x.clamp(next.from, next.to - 1)
        later = steps + (across - x).abs() + 1
        if later < found.along(index, across) {
          arrivals.push(Arrival { place: Place { y, index }, x: across, steps: later }, is_sooner)
        }
      }
    }
  }

  found
}

inline fn is_sooner(first: Arrival, second: Arrival) -> Bool { first.steps < second.steps }

// The steps to column x of a run, or the largest Int if no walk has come into it.
inline fn Distances.along(self, index: Int, x: Int) -> Int {
  var fewest = Int.max_value(), next = @last_inlets[index]
  while next is some(at) {
    inlet = @inlets[at]
    fewest = min(fewest, inlet.steps + (x - inlet.x).abs())
    next = inlet.earlier
  }

  fewest
}

fn Distances.to(self, cell: Cell) -> Int? { @along(try @walkable.run_at(cell), cell.x) }
