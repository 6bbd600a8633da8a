// The old C module. old_module.c answers this port.
import ./frame { Frame }
import ./grid { Grid, Limits, Rect }
import ./yard { Yard }

// Some of a grid's rows, which begin with `first_row` and are `pitch` apart.
pub data Part { frame: Frame, first_row: Size, rows: Size, pitch: Size }

pub port OldModule {
  // Marks each cell that's wholly inside the lot, beyond every clearance and behind the building
  // line.
  mark(yard: Yard, frame: Frame) readonly -> Grid
    guarded claim result.columns == frame.columns and result.rows() == frame.rows

  // Marks just some rows of each of several grids, in one call.
  mark_parts(yard: Yard, parts: [Part]) readonly -> List<Grid>
    guarded claim result.size == parts.size
    guarded claim every i in 0..parts.size { result[i].rows() == parts[i].rows }

  // Tries every size that could be the best in every place, and returns a largest rectangle that
  // covers only marked cells.
  search(ground: Grid, limits: Limits) readonly -> Rect?
}

pub spec fn Part.is_of(self, ground: Grid, marked: Grid) -> Bool {
  every y in 0..@rows { marked.runs_in(y) == ground.runs_in(@first_row + y * @pitch) }
}

// Whether all that the module has said about this frame, whole or in parts, agrees with `ground`.
// Nothing is proved of C, so this is the condition of each claim about all of the rotations.
pub spec fn marks_as(yard: Yard, frame: Frame, ground: Grid) -> Bool {
  ground.columns == frame.columns
    and ground.rows() == frame.rows
    and (every OldModule.mark(asked, turned) returned marked {
      if identical(asked, yard) and identical(turned, frame) { marked == ground }
    })
    and every OldModule.mark_parts(asked, parts) returned marked {
      every i in 0..min(parts.size, marked.size) {
        if identical(asked, yard) and identical(parts[i].frame, frame) {
          parts[i].is_of(ground, marked[i])
        }
      }
    }
}
