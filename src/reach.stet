// Which cells can be walked to from the street, and by what route.
import ./grid { Cell, Grid, Run }

part proofs/reach

pub spec fn are_neighbors(a: Cell, b: Cell) -> Bool {
  (a.x == b.x and (a.y == b.y + 1 or b.y == a.y + 1))
    or (a.y == b.y and (a.x == b.x + 1 or b.x == a.x + 1))
}

// Whether a walk of exactly this many steps, each to a neighbor, leads from `start` to (x, y).
pub spec fn is_walk(walkable: Grid, start: Cell, x: Int, y: Int, steps: Int) -> Bool {
  decreases steps

  if not walkable.marks(x, y) { return false }
  if steps <= 0 { return steps == 0 and x == start.x and y == start.y }
  is_walk(walkable, start, x - 1, y, steps - 1)
    or is_walk(walkable, start, x + 1, y, steps - 1)
    or is_walk(walkable, start, x, y - 1, steps - 1)
    or is_walk(walkable, start, x, y + 1, steps - 1)
}

pub spec data Steps { count: Int }

pub spec fn can_walk(walkable: Grid, start: Cell, x: Int, y: Int) -> Bool {
  opaque
  any steps: Steps { is_walk(walkable, start, x, y, steps.count) }
}

// An entrance is a cell of the `frontage` that's open to the street. That's slow to tell, so it's
// only asked where the answer matters.
pub type Reach {
  pub readonly walkable: Grid,
  frontage: Grid,
  is_open: fn(Cell) -> Bool,
  pub readonly cells: Grid,
}
  // The cells are exactly those that can be walked to from an entrance.
  claim every x: Int {
    every y: Int {
      @cells.marks(x, y) == any entrance: Cell {
        @frontage.marks(entrance.x, entrance.y)
          and @is_open(entrance)
          and can_walk(@walkable, entrance, x, y)
      }
    }
  }

// A row, and the position of one of its runs in the grid's list of them.
data Place { y: Int, index: Int }

// Spreads out from the entrances over walkable cells, a whole run at a time.
pub fn Reach.new(
  take walkable: Grid,
  take frontage: Grid,
  take is_open: fn(Cell) -> Bool,
) -> Reach {
  claim result.walkable == old walkable and result.frontage == old frontage

  var is_reached = List.filled(walkable.runs.size, false), pending = List<Place>()
  doors = frontage.marked_cells()
  for at, cell in doors {
    invariant every door in doors[..at] {
      if walkable.marks(door.x, door.y) and is_open(door) {
        walkable.keeps(is_reached, door.x, door.y)
      }
    }

    invariant every x: Int {
      every y: Int {
        if walkable.keeps(is_reached, x, y) {
          any door in doors { is_open(door) and can_walk(walkable, door, x, y) }
        }
      }
    }

    start = walkable.run_at(cell) else continue
    if is_reached[start] or not is_open(cell) { continue }
    flood(walkable, cell, start, edit is_reached, edit pending)
  }

  cells = if is_reached.has(false) { walkable.filter(is_reached) } else { walkable }
  prove every x: Int {
    every y: Int { cells.marks(x, y) == walkable.keeps(is_reached, x, y) }
  }

  proof has_every_walk(walkable, is_reached)
  Reach { walkable, frontage, is_open, cells }
}

// Keeps the patches of `ground` that have a reached cell. A patch's cells join side to side.
pub fn entered_patches(ground: Grid, reached: Grid) -> Grid {
  claim every x: Int {
    every y: Int {
      result.marks(x, y) == any cell: Cell {
        reached.marks(cell.x, cell.y) and can_walk(ground, cell, x, y)
      }
    }
  }

  var is_kept = List.filled(ground.runs.size, false), pending = List<Place>()
  for y in 0..ground.rows() {
    invariant has_only_entered(ground, is_kept, reached)
    invariant keeps_entered(ground, is_kept, reached, ground.row_starts[y])

    for index in Int(ground.row_starts[y])..ground.row_starts[y + 1] {
      invariant has_only_entered(ground, is_kept, reached)
      invariant keeps_entered(ground, is_kept, reached, index)

      (first, end) = reached.overlapping(y, ground.runs[index])
      proof grid.runs_by_index(reached, y)
      proof grid.runs_by_index(ground, y)
      if is_kept[index] or first == end { continue }
      cell = Cell { x: max(ground.runs[index].from, reached.runs[first].from), y }
      prove reached.marks(cell.x, cell.y)
      flood(ground, cell, index, edit is_kept, edit pending)
    }
  }

  proof has_every_walk(ground, is_kept)
  ground.filter(is_kept)
}

// Reaches all that can be walked to from a cell, which is in the run at position `start`.
inline fn flood(
  walkable: Grid,
  cell: Cell,
  start: Int,
  edit is_reached: [Bool],
  edit pending: List<Place>,
) {
  proved require walkable.run_has(start, cell.x, cell.y)
  proved require pending.size == 0, is_closed(walkable, is_reached, pending)
  claim pending.size == 0 and is_closed(walkable, is_reached, pending)
  claim is_reached[start] and has_only_walked(old is_reached, is_reached, walkable, cell)

  is_reached[start] = true
  pending.push(Place { y: cell.y, index: start })
  proof starts_a_walk(walkable, cell, start)
  while pending.pop() is some(place) {
    invariant every each in pending { is_walked(walkable, cell, each) }
    invariant is_closed(walkable, is_reached, pending)

    proof walks_on(walkable, cell, place)
    visit(walkable, place.y - 1, walkable.runs[place.index], edit is_reached, edit pending)
    visit(walkable, place.y + 1, walkable.runs[place.index], edit is_reached, edit pending)
  }
}

// Reaches each run of row y that has a column in common with `beside`.
inline fn visit(
  walkable: Grid,
  y: Int,
  beside: Run,
  edit is_reached: [Bool],
  edit pending: List<Place>,
) {
  proved require is_reached.size == walkable.runs.size
  claim every index in 0..is_reached.size {
    is_reached[index] == ((old is_reached)[index] or is_beside(walkable, y, index, beside))
  }

  claim every place: Place {
    pending.has(place)
      == ((old pending).has(place)
        or (place.y == y
          and is_beside(walkable, y, place.index, beside)
          and not (old is_reached)[place.index]))
  }

  (first, end) = walkable.overlapping(y, beside)
  for index in first..end {
    invariant every i in 0..is_reached.size {
      is_reached[i] == ((old is_reached)[i] or first <= i < index)
    }

    if not is_reached[index] {
      is_reached[index] = true
      pending.push(Place { y, index })
    }
  }
}

pub fn Reach.is_entrance(self, cell: Cell) -> Bool {
  @frontage.is_marked(cell.x, cell.y) and @is_open(cell)
}

pub fn Reach.has(self, cell: Cell) -> Bool { @cells.is_marked(cell.x, cell.y) }

fn neighbors(cell: Cell) -> [Cell; 4] {
  Cell { x, y } = cell
  [Cell { x: x - 1, y }, Cell { x: x + 1, y }, Cell { x, y: y - 1 }, Cell { x, y: y + 1 }]
}

// A shortest walk from this cell to an entrance, including both. Each step is to the first neighbor
// that's nearer to one.
pub fn Reach.route_from(self, start: Cell) -> List<Cell> {
  require @has(start)
  claim result.size > 0 and result[0] == start
  claim every cell in result { @walkable.marks(cell.x, cell.y) }
  claim every i in 1..result.size { are_neighbors(result[i - 1], result[i]) }
  claim @is_entrance(result[result.size - 1])

  // Distances from the whole street would be slow to find. Only the entrances nearest to the start
  // can end a shortest walk, and there's usually just one.
  frontage = @frontage.marked_cells()
  var ends = nearest(@walkable, start, frontage).filter(cell => @is_open(cell))
  if ends.is_empty() {
    ends = nearest(@walkable, start, frontage.filter(cell => @is_open(cell)))
  }

  prove every end in ends { @frontage.marks(end.x, end.y) and @is_open(end) }
  inward = Distances(@walkable, ends, [start])

  var route: List<Cell> = [start], cell = start
  for steps in reverse 0..inward.least {
    invariant route.size > 0 and route[0] == start and route[route.size - 1] == cell
    invariant every i in 1..route.size { are_neighbors(route[i - 1], route[i]) }
    invariant every each in route { @walkable.marks(each.x, each.y) }
    invariant steps > 0 or ends.has(cell)

    cell = neighbors(cell).first_where(next => inward.to(next) == steps)
      else panic("a reached cell has a neighbor that's nearer to an entrance")
    route.push(cell)
  }

  route
}

// The goals that are the fewest steps from the start.
fn nearest(walkable: Grid, start: Cell, goals: [Cell]) -> List<Cell> {
  claim every cell in result { goals.has(cell) }

  outward = Distances(walkable, [start], goals)
  goals.filter(cell => outward.to(cell) == outward.least)
}

// A walk that comes into a run at column x, after this many steps.
data Arrival { place: Place, x: Int, steps: Int }

// An arrival that's the quickest way to some of its run. `earlier` is the run's previous one.
data Inlet { x: u32, steps: u32, earlier: u32? }

// The fewest steps to each cell from any of some starts. A cell's is the least, over the few places
// where walks come into its run, of the steps to there and then along the run.
type Distances {
  walkable: read Grid,
  inlets: List<Inlet>,
  last_inlets: List<u32?>,
  least: Int,  // The steps to the nearest goal. Greater distances may be too great, or missing.
  starts: ProofOnly<List<Cell>>,
  owners: ProofOnly<List<Int>>,  // The position of each inlet's run.
}
  claim are_chained(@inlets, @last_inlets, @owners)
  // Only a start is no steps away.
  claim every at, inlet in @inlets {
    inlet.steps > 0 or at >= @owners.size or is_start(@starts, @walkable, @owners[at], inlet.x)
  }

// The goals have to be in order of their rows.
fn Distances.new(walkable: Grid, starts: [Cell], goals: [Cell]) -> Distances {
  claim result.walkable == walkable and result.starts == starts and result.least >= 0
  claim if result.least == 0 {
    any goal in goals { starts.has(goal) }
  }

  var found = Distances {
    walkable,
    inlets: [],
    last_inlets: List.filled(walkable.runs.size, none),
    least: Int.max_value(),
    starts: proof_only(starts),
    owners: proof_only([]),
  }

  var arrivals = Heap.of(
    starts.map(cell => {
      index = walkable.run_at(cell) else panic("a walk starts on a walkable cell")
      Arrival { place: Place { y: cell.y, index }, x: cell.x, steps: 0 }
    }),
    is_sooner,
  )

  while arrivals.pop(is_sooner) is some(arrival) and arrival.steps <= found.least {
    invariant found.walkable == walkable and found.starts == starts and found.least >= 0
    invariant if found.least == 0 {
      any goal in goals { starts.has(goal) }
    }

    invariant every each in arrivals.items() { is_from_start(each, starts, walkable) }

    Arrival { place, x, steps } = arrival
    if found.along(place.index, x) <= steps { continue }
    found.inlets.push(Inlet {
      x: u32(x),
      steps: u32(steps),
      earlier: found.last_inlets[place.index],
    })

    found.last_inlets[place.index] = u32(found.inlets.size - 1)
    found.owners = proof_only(found.owners + [place.index])

    run = walkable.runs[place.index]
    for goal in goals[goals.partition_point(cell => cell.y < place.y)..] {
      if goal.y != place.y { break }
      if run.from <= goal.x < run.to { found.least = min(found.least, steps + (goal.x - x).abs()) }
    }

    for y in [place.y - 1, place.y + 1] {
      (first, end) = walkable.overlapping(y, run)
      for index in first..end {
        next = walkable.runs[index]
        across = x.clamp(next.from, next.to - 1)
        later = steps + (across - x).abs() + 1
        if later < found.along(index, across) {
          arrivals.push(Arrival { place: Place { y, index }, x: across, steps: later }, is_sooner)
        }
      }
    }
  }

  found
}

inline fn is_sooner(first: Arrival, second: Arrival) -> Bool { first.steps < second.steps }

// The steps to column x of a run, or the largest Int if no walk has come into it.
inline fn Distances.along(self, index: Int, x: Int) -> Int {
  claim if result == 0 { is_start(@starts, @walkable, index, x) }

  var fewest = Int.max_value(), next = @last_inlets[index]
  while next is some(at) {
    invariant is_inlet_of(next, index, @owners)

    inlet = @inlets[at]
    fewest = min(fewest, inlet.steps + (x - inlet.x).abs())
    next = inlet.earlier
  }

  fewest
}

fn Distances.to(self, cell: Cell) -> Int? {
  claim if result is not none { @walkable.marks(cell.x, cell.y) }
  claim if result == 0 { @starts.has(cell) }

  @along(try @walkable.run_at(cell), cell.x)
}
