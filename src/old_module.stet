// The old C module. old_module.c answers this port.
import ./grid { Grid, Limits, Rect }

pub port OldModule {
  // Tries every rectangle, and returns a largest one that covers only marked cells.
  search(ground: Grid, limits: Limits) readonly -> Rect?
}
