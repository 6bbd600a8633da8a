// The old C module. old_module.c answers this port.
import ../frame { Frame }
import ../grid as shapes { Limits, Rect }
import ./grid { Grid }
import ../yard { Yard }

pub port PlainModule {
  // Marks each cell that's wholly inside the lot, beyond every clearance and behind the building
  // line.
  mark(yard: Yard, frame: Frame) readonly -> Grid
    guarded claim result.columns == frame.columns and result.rows.size == frame.rows

  // Tries every rectangle, and returns a largest one that covers only marked cells.
  search(ground: Grid, limits: Limits) readonly -> Rect?
}
