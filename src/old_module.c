// The old module, tuned. It gives the same answers as plain/old_module.c. Its search is what the sweep
// is confirmed by, so it has to stay one of trial placements, and share nothing with the sweep.
// cc: -O3 -lm
#include <math.h>
#include <string.h>
#include "stet.h"

// Marking works in the grid's own coordinates, where each cell is an upright square of side 1.
// A cell counts as a millionth smaller than it is, so that rounding can't spoil an exact fit.
static const double half_cell = 0.5 - 1e-6;

static Point to_grid(Frame frame, Point point) {
  double angle = frame.degrees * M_PI / 180;
  double dx = (point.x - frame.origin.x) / frame.cell, dy = (point.y - frame.origin.y) / frame.cell;
  return (Point){dx * cos(angle) + dy * sin(angle), dy * cos(angle) - dx * sin(angle)};
}

static double squared(double x) { return x * x; }

static double cell_to_point_squared(Point middle, Point point) {
  return squared(fmax(fabs(point.x - middle.x) - half_cell, 0)) +
         squared(fmax(fabs(point.y - middle.y) - half_cell, 0));
}

static double point_to_segment_squared(Point point, Point a, Point b) {
  double dx = b.x - a.x, dy = b.y - a.y, length_squared = dx * dx + dy * dy;
  double share = length_squared == 0 ? 0 : ((point.x - a.x) * dx + (point.y - a.y) * dy) / length_squared;
  share = fmin(fmax(share, 0), 1);
  return squared(a.x + share * dx - point.x) + squared(a.y + share * dy - point.y);
}

// They're apart if they can be separated along either axis, or by the segment's own line.
static bool cell_meets_segment(Point middle, Point a, Point b) {
  if (fmax(a.x, b.x) < middle.x - half_cell || fmin(a.x, b.x) > middle.x + half_cell) return false;
  if (fmax(a.y, b.y) < middle.y - half_cell || fmin(a.y, b.y) > middle.y + half_cell) return false;
  double dx = b.x - a.x, dy = b.y - a.y;
  return fabs(dx * (middle.y - a.y) - dy * (middle.x - a.x)) <= half_cell * (fabs(dx) + fabs(dy));
}

static bool is_too_near(Point middle, Point a, Point b, double clearance) {
  if (point_to_segment_squared(middle, a, b) > squared(clearance + 1)) return false;
  if (cell_meets_segment(middle, a, b)) return true;

  // Otherwise they're nearest at an end of the segment or at a corner of the cell.
  double least = fmin(cell_to_point_squared(middle, a), cell_to_point_squared(middle, b));
  for (int i = 0; i < 4; i++) {
    Point corner = {middle.x + (i & 1 ? half_cell : -half_cell), middle.y + (i & 2 ? half_cell : -half_cell)};
    least = fmin(least, point_to_segment_squared(corner, a, b));
  }
  return least < squared(clearance);
}

// Unmarks every cell that's nearer to the segment than the clearance, or that it runs through.
static void keep_clear(Grid grid, Frame frame, Segment segment, double clearance) {
  Point a = to_grid(frame, segment.from), b = to_grid(frame, segment.to);
  for (int64_t y = 0; y < frame.rows; y++) {
    bool *row = grid.rows.data[y].data;
    for (int64_t x = 0; x < frame.columns; x++)
      if (row[x] && is_too_near((Point){x + 0.5, y + 0.5}, a, b, clearance / frame.cell)) row[x] = false;
  }
}

// Flips each cell whose middle is to the left of a side. Over all of a polygon's sides, that flips
// the cells inside it an odd number of times, and the rest an even number.
static void flip_left_of(Grid grid, Frame frame, SegmentList sides) {
  for (size_t i = 0; i < sides.size; i++) {
    Point a = to_grid(frame, sides.data[i].from), b = to_grid(frame, sides.data[i].to);
    for (int64_t y = 0; y < frame.rows; y++) {
      if ((a.y > y + 0.5) == (b.y > y + 0.5)) continue;
      double crossing = a.x + (y + 0.5 - a.y) / (b.y - a.y) * (b.x - a.x);
      for (int64_t x = 0; x < frame.columns && x + 0.5 < crossing; x++) grid.rows.data[y].data[x] ^= true;
    }
  }
}

static Grid blank_grid(Frame frame) {
  Grid grid = {.columns = frame.columns};
  for (int64_t y = 0; y < frame.rows; y++)
    stet_push(&grid.rows, (BoolList){stet_allocate(frame.columns * sizeof(bool)), frame.columns});
  return grid;
}

static Grid old_module_mark(Yard yard, Frame frame) {
  Grid grid = blank_grid(frame), indoors = blank_grid(frame);
  flip_left_of(grid, frame, yard.street);
  flip_left_of(grid, frame, yard.boundary);
  flip_left_of(indoors, frame, yard.house);
  for (int64_t y = 0; y < frame.rows; y++)
    for (int64_t x = 0; x < frame.columns; x++)
      if (indoors.rows.data[y].data[x]) grid.rows.data[y].data[x] = false;

  for (size_t i = 0; i < yard.street.size; i++) keep_clear(grid, frame, yard.street.data[i], yard.street_clearance);
  for (size_t i = 0; i < yard.boundary.size; i++) keep_clear(grid, frame, yard.boundary.data[i], yard.boundary_clearance);
  for (size_t i = 0; i < yard.house.size; i++) keep_clear(grid, frame, yard.house.data[i], yard.house_clearance);
  for (size_t i = 0; i < yard.trees.size; i++) {
    Tree tree = yard.trees.data[i];
    keep_clear(grid, frame, (Segment){tree.at, tree.at}, tree.radius + tree.clearance);
  }
  return grid;
}

static int64_t smaller(int64_t a, int64_t b) { return a < b ? a : b; }
static int64_t larger(int64_t a, int64_t b) { return a > b ? a : b; }

// Every place where a rectangle of one size fits. Bit `y * stride + x` is set if its corner can stand
// on that cell. Each row ends with a clear bit, so that no rectangle wraps around into the next.
// Only the words from `first` up to `end` are in use, and the one at `end` is 0.
typedef struct { uint64_t *words; int64_t first, end, stride, width, height; } Placements;

static void trim(Placements *fits) {
  while (fits->first < fits->end && !fits->words[fits->end - 1]) fits->end--;
  while (fits->first < fits->end && !fits->words[fits->first]) fits->first++;
}

static bool is_anywhere(const Placements *fits) { return fits->first < fits->end; }

static Placements single_cells(Grid ground) {
  int64_t stride = ground.columns + 1, rows = ground.rows.size, size = (stride * rows + 63) / 64;
  Placements fits = {stet_allocate((size + 1) * sizeof(uint64_t)), 0, size, stride, 1, 1};
  for (int64_t y = 0; y < rows; y++)
    for (int64_t x = 0, bit = y * stride; x < ground.columns; x++, bit++)
      fits.words[bit / 64] |= (uint64_t)ground.rows.data[y].data[x] << bit % 64;
  trim(&fits);
  return fits;
}

// Keeps each corner only if the rectangle also fits `offset` bits further on.
static void keep_if_also_at(Placements *fits, int64_t offset) {
  uint64_t *words = fits->words;
  int64_t skip = offset / 64, shift = offset % 64, end = larger(fits->first, fits->end - skip);
#pragma GCC ivdep
  for (int64_t i = fits->first; i < end; i++)
    words[i] &= words[i + skip] >> shift | words[i + skip + 1] << 1 << (63 - shift);
  words[fits->end = end] = 0;
  trim(fits);
}

// Tries a larger size in every place. It fits where two smaller rectangles that cover it both do.
static void grow(Placements *fits, int64_t width, int64_t height) {
  for (int64_t more; (more = smaller(fits->width, width - fits->width)) > 0; fits->width += more)
    keep_if_also_at(fits, more);
  for (int64_t more; (more = smaller(fits->height, height - fits->height)) > 0; fits->height += more)
    keep_if_also_at(fits, more * fits->stride);
}

static Placements copy_into(uint64_t *words, Placements fits) {
  memcpy(words + fits.first, fits.words + fits.first, (fits.end - fits.first + 1) * sizeof *words);
  fits.words = words;
  return fits;
}

static Rect first_place(const Placements *fits) {
  int64_t bit = 64 * fits->first + __builtin_ctzll(fits->words[fits->first]);
  return (Rect){bit % fits->stride, bit / fits->stride, fits->width, fits->height};
}

// Tries every height and width, with its corner on every cell, 64 cells at a time. It passes over a
// size only if that has no more cells than the best so far, or a smaller one was blocked everywhere.
static RectOrNone old_module_search(Grid ground, Limits limits) {
  RectOrNone best = {0};
  int64_t widest = smaller(limits.longest, ground.columns), tallest = smaller(limits.longest, ground.rows.size);
  Placements smallest = single_cells(ground);
  uint64_t *scratch = stet_allocate((smallest.end + 1) * sizeof *scratch);
  for (int64_t height = tallest; height >= limits.shortest; height--) {
    int64_t area = best.value.width * best.value.height, narrowest = larger(limits.shortest, area / height + 1);
    if (narrowest > widest) break;

    // Every size that's left to try is at least this wide and this tall, so its trial starts here.
    grow(&smallest, narrowest, larger(limits.shortest, area / widest + 1));
    if (!is_anywhere(&smallest)) break;

    Placements trial = copy_into(scratch, smallest);
    for (int64_t width = narrowest; width <= widest; width++) {
      grow(&trial, width, height);
      if (!is_anywhere(&trial)) break;
      best = (RectOrNone){.is_some = true, .value = first_place(&trial)};
    }
  }
  return best;
}
