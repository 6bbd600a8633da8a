// The old C module. old_module.c answers this port.
import ./frame { Frame }
import ./grid { Grid, Limits, Rect }
import ./yard { Yard }

pub port OldModule {
  // Marks each cell that's wholly inside the lot, and wholly beyond every clearance.
  mark(yard: Yard, frame: Frame) readonly -> Grid
    guarded claim result.columns == frame.columns and result.rows() == frame.rows

  // Tries every rectangle, and returns a largest one that covers only marked cells.
  search(ground: Grid, limits: Limits) readonly -> Rect?
}
