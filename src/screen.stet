// Tells, for far less than a search costs, which rotations could have one of the largest sites.
//
// It marks a sample of each grid's rows, and then every row of just those stretches where the
// sample leaves room to beat the leaders. Footpaths are left out, since they can only make a site
// smaller.
import cores
import ./frame { Frame }
import ./grid { Grid, Limits, Rect }
import ./old_module { OldModule, Part, marks_as }
import ./sweep { is_bound }
import ./yard { Yard }

part proofs/screen

// A rectangle that could beat the leaders covers at least this many of a sample's rows.
const rows_in_a_side = 8

// A call to the C module costs as much as a sample, so several rotations share one. But they're
// all screened against the same leaders, so it's only as many as have this many rows in all.
const rows_in_a_batch = 4000

// No rectangle within the limits has more cells.
fn ceiling(limits: Limits) -> Int {
  side = min(limits.longest, frame.max_cells)
  if limits.max_area is some(most) { min(side * side, most) } else { side * side }
}

// Whether each number is a bound on the rectangles of the frame at the same position.
pub spec fn are_bounds(cells: [Int], yard: Yard, frames: [Frame], limits: Limits) -> Bool {
  every i in 0..min(cells.size, frames.size) {
    every ground: Grid {
      if marks_as(yard, frames[i], ground) { is_bound(cells[i], ground, limits) }
    }
  }
}

// For each frame, a number of cells that no rectangle on its buildable ground exceeds. It's exact
// for those that are among the `count` largest, along with the `known` areas of earlier rotations.
pub fn bounds(yard: Yard, frames: [Frame], limits: Limits, known: [Int], count: Int) -> List<Int> {
  require count >= 1
  claim result.size == frames.size and are_bounds(result, yard, frames, limits)

  batch_size = rows_in_a_batch.ceil_div(frames.map(frame => frame.rows + 1).max() else 1)
  var leaders = known.sorted_by(cells => -cells), found = List<Int>()
  while found.size < frames.size {
    invariant found.size <= frames.size and are_bounds(found, yard, frames, limits)

    wanted = (leaders.get(count - 1) else 0) + 1
    if wanted > ceiling(limits) { break }

    areas = next_areas(yard, frames, found.size, batch_size, limits, wanted)
    spec first = found.size
    for i, cells in areas {
      invariant found.size == first + i and are_bounds(found, yard, frames, limits)

      found.push(max(cells, wanted - 1))
      leaders.insert(leaders.partition_point(other => other >= cells), cells)
      leaders.truncate(count)
    }
  }

  proof is_ceiling(ceiling(limits), limits)
  found.grow_to(frames.size, ceiling(limits))
  found
}

// Screens a batch on each core, of the frames from `first` on.
fn next_areas(
  yard: Yard,
  frames: [Frame],
  first: Size,
  batch_size: Int,
  limits: Limits,
  wanted: Int,
) -> List<Int> {
  require first <= frames.size
  claim are_screened(result, yard, frames, first, limits, wanted)

  batches = next_batches(first, frames.size, batch_size)
  areas = cores.map(batches, batch => batch_areas(yard, frames, batch, limits, wanted))
  prove every at in 0..batches.size {
    are_screened(areas[at], yard, frames, batches[at].from, limits, wanted)
  }

  var all = List<Int>()
  for at, batch in areas {
    invariant at == batches.size or first + all.size == batches[at].from
    invariant are_screened(all, yard, frames, first, limits, wanted)

    all.extend(batch)
  }

  all
}

fn batch_areas(
  yard: Yard,
  frames: [Frame],
  batch: Batch,
  limits: Limits,
  wanted: Int,
) -> List<Int> {
  claim result.size == batch.to - batch.from
    and are_screened(result, yard, frames, batch.from, limits, wanted)

  largest_areas(yard, frames[batch.from..batch.to], limits, wanted)
}

// The frames at the positions from `from` up to `to`.
data Batch { from: Int, to: Int }

fn next_batches(first: Size, end: Size, size: Int) -> List<Batch> {
  require size >= 1
  claim every i, batch in result {
    batch.from == (if i == 0 { first } else { result[i - 1].to }) and batch.from < batch.to <= end
  }

  var batches = List<Batch>(), from = first
  while from < end and batches.size < cores.count() {
    to = min(from + size, end)
    batches.push(Batch { from, to })
    from = to
  }

  batches
}

// The area of each frame's largest rectangle, or 0 if that has fewer cells than are wanted.
fn largest_areas(yard: Yard, frames: [Frame], limits: Limits, wanted: Int) -> List<Int> {
  claim result.size == frames.size
  claim every i in 0..frames.size {
    every ground: Grid {
      if marks_as(yard, frames[i], ground) { is_bound(max(result[i], wanted - 1), ground, limits) }
    }
  }

  pitch = max(sweep.least_side(wanted, limits) / rows_in_a_side, 1)
  sampled =
    frames.map(frame => Part { frame, first_row: 0, rows: frame.rows.ceil_div(pitch), pitch })
  samples = OldModule.mark_parts(yard, sampled)
  (parts, owners) = promising_parts(frames, samples, pitch, wanted, limits)
  stretches = OldModule.mark_parts(yard, parts)

  var most = List.filled(frames.size, 0)
  for i, stretch in stretches {
    invariant every done in 0..i {
      is_bound(max(most[owners[done]], wanted - 1), stretches[done], limits)
    }

    edit cells = most[owners[i]]
    cells = max(cells, sweep.most_cells(stretch, limits, at_least: max(wanted, cells)))
  }

  prove every i in 0..frames.size {
    every ground: Grid {
      if marks_as(yard, frames[i], ground) { is_bound(max(most[i], wanted - 1), ground, limits) }
    }
  } by {
    prove every j in 0..parts.size {
      if owners[j] == i { parts[j].is_of(ground, stretches[j]) }
    }

    bounds_the_whole(max(most[i], wanted - 1), ground, parts, owners, stretches, i, wanted, limits)
  }

  most
}

// The stretches of rows where the samples leave room for enough cells, and each one's frame's
// position.
fn promising_parts(
  frames: [Frame],
  samples: [Grid],
  pitch: Size,
  wanted: Int,
  limits: Limits,
) -> (List<Part>, List<Int>) {
  proved require samples.size == frames.size
  claim are_owned(result.0, result.1, frames)
  claim every i in 0..frames.size {
    every ground: Grid {
      if ground.rows() == frames[i].rows and sweep.is_sample(samples[i], ground, pitch) {
        have_every_rival(result.0, result.1, i, ground, wanted, limits)
      }
    }
  }

  var parts = List<Part>(), owners = List<Int>()
  for index, frame in frames {
    invariant are_owned(parts, owners, frames)
    invariant every i in 0..index {
      every ground: Grid {
        if ground.rows() == frames[i].rows and sweep.is_sample(samples[i], ground, pitch) {
          have_every_rival(parts, owners, i, ground, wanted, limits)
        }
      }
    }

    ranges = sweep.possible_rows(samples[index], pitch, wanted, limits)
    spec parts_before = parts
    spec owners_before = owners
    for at, range in ranges {
      invariant are_owned(parts, owners, frames)
      invariant parts_before.is_prefix_of(parts) and owners_before.is_prefix_of(owners)
      invariant every done in ranges[..at] {
        has_rows(parts, owners, index, done.from, min(done.to, frame.rows))
      }

      rows = min(Int(range.to), frame.rows) - range.from
      parts.push(Part { frame, first_row: range.from, rows, pitch: 1 })
      owners.push(index)
    }

    prove every ground: Grid {
      if ground.rows() == frame.rows and sweep.is_sample(samples[index], ground, pitch) {
        have_every_rival(parts, owners, index, ground, wanted, limits)
      }
    } by {
      grid.rects_are_inside(ground, limits)
    }
  }

  (parts, owners)
}
