// The old module. It's plain and slow on purpose, since it's what the sweep is compared with.
#include "stet.h"

// Stands a rectangle's corner on every cell in turn, and tries it at every height and width.
static RectOrNone old_module_search(Grid ground, Limits limits) {
  RectOrNone best = {0};
  int64_t rows = ground.rows.size;
  for (int64_t y = 0; y < rows; y++) {
    for (int64_t x = 0; x < ground.columns; x++) {
      // A width that's blocked in one row is blocked for every taller rectangle too.
      int64_t widest = ground.columns - x < limits.longest ? ground.columns - x : limits.longest;
      for (int64_t height = 1; height <= limits.longest && y + height <= rows && widest > 0; height++) {
        const bool *row = ground.rows.data[y + height - 1].data;
        for (int64_t width = 1; width <= widest; width++) {
          if (!row[x + width - 1]) {
            widest = width - 1;
            break;
          }
          bool is_allowed = width >= limits.shortest && height >= limits.shortest;
          if (is_allowed && width * height > best.value.width * best.value.height)
            best = (RectOrNone){.is_some = true, .value = {x, y, width, height}};
        }
      }
    }
  }
  return best;
}
