// The old C module. old_module.c answers this port.
import ./frame { Frame }
import ./grid { Grid, Limits, Rect }
import ./yard { Yard }

// Some of a grid's rows, which begin with `first_row` and are `pitch` apart.
pub data Part { frame: Frame, first_row: Size, rows: Size, pitch: Size }

pub port OldModule {
  // Marks each cell that's wholly inside the lot, and wholly beyond every clearance.
  mark(yard: Yard, frame: Frame) readonly -> Grid
    guarded claim result.columns == frame.columns and result.rows() == frame.rows

  // Marks just some rows of each of several grids, in one call.
  mark_parts(yard: Yard, parts: [Part]) readonly -> List<Grid>
    guarded claim result.size == parts.size
    guarded claim every i in 0..parts.size { result[i].rows() == parts[i].rows }

  // Tries every size that could be the best in every place, and returns a largest rectangle that
  // covers only marked cells.
  search(ground: Grid, limits: Limits) readonly -> Rect?
}
