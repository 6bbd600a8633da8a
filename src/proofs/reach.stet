// The terms and lemmas that the proofs about walking use.
part of reach

spec fn is_beside(walkable: Grid, y: Int, index: Int, run: Run) -> Bool {
  walkable.has_run(y, index) and walkable.runs[index].overlaps(run)
}

spec fn are_touching(walkable: Grid, a: Place, b: Place) -> Bool {
  walkable.has_run(a.y, a.index)
    and (b.y == a.y - 1 or b.y == a.y + 1)
    and is_beside(walkable, b.y, b.index, walkable.runs[a.index])
}

// Each run that's reached has passed that on to the ones that it touches, unless it's pending.
spec fn is_closed(walkable: Grid, is_reached: [Bool], pending: [Place]) -> Bool {
  is_reached.size == walkable.runs.size and every a: Place {
    every b: Place {
      if are_touching(walkable, a, b) and is_reached[a.index] and not pending.has(a) {
        is_reached[b.index]
      }
    }
  }
}

// Whether all of a run can be walked to from the start.
spec fn is_walked(walkable: Grid, start: Cell, place: Place) -> Bool {
  walkable.has_run(place.y, place.index)
    and every x in Int(walkable.runs[place.index].from)..walkable.runs[place.index].to {
      can_walk(walkable, start, x, place.y)
    }
}

// No run is lost, and each new one can be walked to from the start.
spec fn has_only_walked(before: [Bool], after: [Bool], walkable: Grid, start: Cell) -> Bool {
  before.size == after.size
    and (every index in 0..before.size { after[index] or not before[index] })
    and every index in 0..before.size {
      every y in 0..walkable.rows() {
        if walkable.has_run(y, index) and after[index] and not before[index] {
          is_walked(walkable, start, Place { y, index })
        }
      }
    }
}

// Each cell that's kept is in a patch with a reached cell.
spec fn has_only_entered(ground: Grid, is_kept: [Bool], reached: Grid) -> Bool {
  every x: Int {
    every y: Int {
      if ground.keeps(is_kept, x, y) {
        any cell: Cell {
          reached.marks(cell.x, cell.y) and can_walk(ground, cell, x, y)
        }
      }
    }
  }
}

// Each of the first `count` runs is kept if it has a reached cell.
spec fn keeps_entered(ground: Grid, is_kept: [Bool], reached: Grid, count: Int) -> Bool {
  every index in 0..min(count, is_kept.size) {
    every cell: Cell {
      if ground.run_has(index, cell.x, cell.y) and reached.marks(cell.x, cell.y) { is_kept[index] }
    }
  }
}

proof fn takes_a_step(walkable: Grid, start: Cell, x: Int, y: Int, next_x: Int, next_y: Int) {
  require can_walk(walkable, start, x, y), walkable.marks(next_x, next_y)
  require (x == next_x and (y == next_y - 1 or y == next_y + 1))
    or (y == next_y and (x == next_x - 1 or x == next_x + 1))
  claim can_walk(walkable, start, next_x, next_y)

  unfold can_walk(walkable, start, x, y)
  prove every steps: Steps {
    if is_walk(walkable, start, x, y, steps.count) { can_walk(walkable, start, next_x, next_y) }
  } by {
    is_such_a_walk(walkable, start, next_x, next_y, Steps { count: steps.count + 1 })
  }
}

proof fn is_such_a_walk(walkable: Grid, start: Cell, x: Int, y: Int, steps: Steps) {
  require is_walk(walkable, start, x, y, steps.count)
  claim can_walk(walkable, start, x, y)
}

proof fn walks_along(walkable: Grid, start: Cell, place: Place, from: Int, to: Int) {
  require walkable.run_has(place.index, from, place.y), walkable.run_has(place.index, to, place.y)
  require can_walk(walkable, start, from, place.y)
  decreases max(to - from, from - to)
  claim can_walk(walkable, start, to, place.y)

  if from != to {
    before = if from < to { to - 1 } else { to + 1 }
    walks_along(walkable, start, place, from, before)
    takes_a_step(walkable, start, before, place.y, to, place.y)
  }
}

proof fn walks_a_run(walkable: Grid, start: Cell, place: Place, from: Int) {
  require walkable.run_has(place.index, from, place.y), can_walk(walkable, start, from, place.y)
  claim is_walked(walkable, start, place)

  run = walkable.runs[place.index]
  prove every x in Int(run.from)..run.to { can_walk(walkable, start, x, place.y) } by {
    walks_along(walkable, start, place, from, x)
  }
}

proof fn starts_a_walk(walkable: Grid, start: Cell, index: Int) {
  require walkable.run_has(index, start.x, start.y)
  claim is_walked(walkable, start, Place { y: start.y, index })

  walks_a_run(walkable, start, Place { y: start.y, index }, start.x)
}

proof fn walks_on(walkable: Grid, start: Cell, place: Place) {
  require is_walked(walkable, start, place)
  claim every next: Place {
    if are_touching(walkable, place, next) { is_walked(walkable, start, next) }
  } by {
    x = max(walkable.runs[place.index].from, walkable.runs[next.index].from)
    takes_a_step(walkable, start, x, place.y, x, next.y)
    walks_a_run(walkable, start, next, x)
  }
}

// With nothing pending, a walkable neighbor of a reached cell is reached.
proof fn has_neighbors(
  walkable: Grid,
  is_reached: [Bool],
  x: Int,
  y: Int,
  next_x: Int,
  next_y: Int,
) {
  require is_closed(walkable, is_reached, []),
    walkable.keeps(is_reached, x, y),
    walkable.marks(next_x, next_y)
  require (x == next_x and (y == next_y - 1 or y == next_y + 1))
    or (y == next_y and (x == next_x - 1 or x == next_x + 1))
  claim walkable.keeps(is_reached, next_x, next_y)

  grid.marks_by_index(walkable, next_x, next_y)
}

proof fn has_walk(walkable: Grid, is_reached: [Bool], start: Cell, x: Int, y: Int, steps: Int) {
  require is_closed(walkable, is_reached, []), is_walk(walkable, start, x, y, steps)
  decreases steps
  claim walkable.marks(start.x, start.y)
  claim if walkable.keeps(is_reached, start.x, start.y) { walkable.keeps(is_reached, x, y) }

  if steps > 0 {
    (last_x, last_y) = if is_walk(walkable, start, x - 1, y, steps - 1) {
      (x - 1, y)
    } else if is_walk(walkable, start, x + 1, y, steps - 1) {
      (x + 1, y)
    } else if is_walk(walkable, start, x, y - 1, steps - 1) {
      (x, y - 1)
    } else {
      (x, y + 1)
    }

    has_walk(walkable, is_reached, start, last_x, last_y, steps - 1)
    if walkable.keeps(is_reached, start.x, start.y) {
      has_neighbors(walkable, is_reached, last_x, last_y, x, y)
    }
  }
}

proof fn has_every_walk(walkable: Grid, is_reached: [Bool]) {
  require is_closed(walkable, is_reached, [])
  claim every start: Cell {
    every x: Int {
      every y: Int {
        if can_walk(walkable, start, x, y) {
          walkable.marks(start.x, start.y)
            and (walkable.keeps(is_reached, x, y)
              or not walkable.keeps(is_reached, start.x, start.y))
        }
      }
    }
  } by {
    prove every steps: Steps { not is_walk(walkable, start, x, y, steps.count) } by {
      has_walk(walkable, is_reached, start, x, y, steps.count)
    }
  }
}

spec fn is_inlet_of(link: u32?, index: Int, owners: [Int]) -> Bool {
  if link is some(at) { at < owners.size and owners[at] == index } else { true }
}

// Following the links from a run's last inlet only leads to that run's own.
spec fn are_chained(inlets: [Inlet], last_inlets: [u32?], owners: [Int]) -> Bool {
  owners.size == inlets.size
    and (every index, last in last_inlets { is_inlet_of(last, index, owners) })
    and every at, inlet in inlets { is_inlet_of(inlet.earlier, owners[at], owners) }
}

spec fn is_start(starts: [Cell], walkable: Grid, index: Int, x: Int) -> Bool {
  any start in starts { start.x == x and walkable.has_run(start.y, index) }
}

spec fn is_from_start(arrival: Arrival, starts: [Cell], walkable: Grid) -> Bool {
  Arrival { place, x, steps } = arrival
  steps > 0
    or (steps == 0
      and walkable.has_run(place.y, place.index)
      and starts.has(Cell { x, y: place.y }))
}
