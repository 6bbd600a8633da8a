// Tells, for far less than a search costs, which rotations could have one of the largest sites.
//
// It marks a sample of each grid's rows, and then every row of just those stretches where the
// sample leaves room to beat the leaders. Footpaths are left out, since they can only make a site
// smaller.
import cores
import ./frame { Frame }
import ./grid { Limits }
import ./old_module { OldModule, Part }
import ./sweep
import ./yard { Yard }

// A rectangle that could beat the leaders covers at least this many of a sample's rows.
const rows_in_a_side = 8

// A call to the C module costs as much as a sample, so several rotations share one. But they're
// all screened against the same leaders, so it's only as many as have this many rows in all.
const rows_in_a_batch = 4000

// No rectangle within the limits has more cells.
fn ceiling(limits: Limits) -> Int { min(limits.longest, frame.max_cells).pow(2) }

// For each frame, a number of cells that no rectangle on its buildable ground exceeds. It's exact
// for those that are among the `count` largest, along with the `known` areas of earlier rotations.
pub fn bounds(yard: Yard, frames: [Frame], limits: Limits, known: [Int], count: Int) -> List<Int> {
  require count >= 1

  batch_size = rows_in_a_batch.ceil_div(frames.map(frame => frame.rows + 1).max() else 1)
  var leaders = known.sorted_by(cells => -cells), found = List<Int>()
  while found.size < frames.size {
    wanted = (leaders.get(count - 1) else 0) + 1
    if wanted > ceiling(limits) { break }

    batches = frames[found.size..].chunks(batch_size).list().first_items(cores.count())
    for cells in cores.map(batches, batch => most_cells(yard, batch, limits, wanted)).flatten() {
      found.push(max(cells, wanted - 1))
      leaders.insert(leaders.partition_point(other => other >= cells), cells)
      leaders.truncate(count)
    }
  }

  found.grow_to(frames.size, ceiling(limits))
  found
}

// The area of each frame's largest rectangle, or 0 if that has fewer cells than are wanted.
fn most_cells(yard: Yard, frames: [Frame], limits: Limits, wanted: Int) -> List<Int> {
  pitch = max(sweep.least_side(wanted, limits) / rows_in_a_side, 1)
  samples = OldModule.mark_parts(yard, frames.map(frame => {
    Part { frame, first_row: 0, rows: frame.rows.ceil_div(pitch), pitch }
  }))

  var parts = List<Part>(), owners = List<Int>()
  for index, frame in frames {
    for range in sweep.possible_rows(samples[index], pitch, wanted, limits) {
      rows = min(Int(range.to), frame.rows) - range.from
      parts.push(Part { frame, first_row: range.from, rows, pitch: 1 })
      owners.push(index)
    }
  }

  var most = List.filled(frames.size, 0)
  for i, stretch in OldModule.mark_parts(yard, parts) {
    edit cells = most[owners[i]]
    cells = max(cells, sweep.most_cells(stretch, limits, at_least: max(wanted, cells)))
  }

  most
}
