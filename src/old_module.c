// The old module, tuned. It gives the same answers as plain/old_module.c. Its search is what the sweep
// is confirmed by, so it has to stay one of trial placements, and share nothing with the sweep.
// cc: -O3 -lm
#include <math.h>
#include <stdlib.h>
#include <string.h>
#include "stet.h"

// Marking works in the grid's own coordinates, where each cell is an upright square of side 1.
// A cell counts as a millionth smaller than it is, so that rounding can't spoil an exact fit.
static const double half_cell = 0.5 - 1e-6;

static int64_t smaller(int64_t a, int64_t b) { return a < b ? a : b; }
static int64_t larger(int64_t a, int64_t b) { return a > b ? a : b; }

// `turn` is the cosine and sine of the frame's angle.
static Point to_grid(Frame frame, Point turn, Point point) {
  double dx = (point.x - frame.origin.x) / frame.cell, dy = (point.y - frame.origin.y) / frame.cell;
  return (Point){dx * turn.x + dy * turn.y, dy * turn.x - dx * turn.y};
}

static double squared(double x) { return x * x; }

static double cell_to_point_squared(Point middle, Point point) {
  return squared(fmax(fabs(point.x - middle.x) - half_cell, 0)) +
         squared(fmax(fabs(point.y - middle.y) - half_cell, 0));
}

static double point_to_segment_squared(Point point, Point a, Point b) {
  double dx = b.x - a.x, dy = b.y - a.y, length_squared = dx * dx + dy * dy;
  double share = length_squared == 0 ? 0 : ((point.x - a.x) * dx + (point.y - a.y) * dy) / length_squared;
  share = fmin(fmax(share, 0), 1);
  return squared(a.x + share * dx - point.x) + squared(a.y + share * dy - point.y);
}

// They're apart if they can be separated along either axis, or by the segment's own line.
static bool cell_meets_segment(Point middle, Point a, Point b) {
  if (fmax(a.x, b.x) < middle.x - half_cell || fmin(a.x, b.x) > middle.x + half_cell) return false;
  if (fmax(a.y, b.y) < middle.y - half_cell || fmin(a.y, b.y) > middle.y + half_cell) return false;
  double dx = b.x - a.x, dy = b.y - a.y;
  return fabs(dx * (middle.y - a.y) - dy * (middle.x - a.x)) <= half_cell * (fabs(dx) + fabs(dy));
}

static bool is_too_near(Point middle, Point a, Point b, double clearance) {
  if (point_to_segment_squared(middle, a, b) > squared(clearance + 1)) return false;
  if (cell_meets_segment(middle, a, b)) return true;

  // Otherwise they're nearest at an end of the segment or at a corner of the cell.
  double least = fmin(cell_to_point_squared(middle, a), cell_to_point_squared(middle, b));
  for (int i = 0; i < 4; i++) {
    Point corner = {middle.x + (i & 1 ? half_cell : -half_cell), middle.y + (i & 2 ? half_cell : -half_cell)};
    least = fmin(least, point_to_segment_squared(corner, a, b));
  }
  return least < squared(clearance);
}

// The columns or rows from `from` up to, but not including, `to`.
typedef struct { int32_t from, to; } Span;

// How many of the first `count` cells have their middles before this position.
static inline int32_t cells_before(double position, double count) {
  double cells = position + 0.5;
  cells = cells > 0 ? cells : 0;
  return cells < count ? cells : count;
}

// The outline of the points that a cell's middle has to keep out of. It's a square with rounded
// corners, dragged along a segment from its lower end to its upper one.
typedef struct {
  double half;   // Half the square's side, without its rounding.
  Point offset;  // From the segment to the outline's straight right side.
} Outline;

enum { no_wall = 0, lot_wall = 1, house_wall = 2 };

// A side of the lot or the house, or a tree, which is a segment with no length.
//
// `is_too_near` is the rule. But it's true of every cell within the inner outline, and of none
// beyond the outer one, as they're further from the true outline than rounding can move it. So it's
// only asked about the rare cell between them.
typedef struct {
  Point low, high, from, to;
  double clearance, slope;
  Outline inner, outer;
  Span rows;
  int wall;
} Obstacle;

static Obstacle obstacle(Frame frame, Point turn, Segment segment, double distance, int wall) {
  Point a = to_grid(frame, turn, segment.from), b = to_grid(frame, turn, segment.to);
  Point low = a.y <= b.y ? a : b, high = a.y <= b.y ? b : a;
  double dx = high.x - low.x, dy = high.y - low.y, length = sqrt(dx * dx + dy * dy);
  double clearance = distance / frame.cell;
  double slack = 1e-13 * (fabs(a.x) + fabs(a.y) + fabs(b.x) + fabs(b.y) + clearance + frame.columns + frame.rows);
  Point normal = length > 1e-100 ? (Point){dy / length, -dx / length} : (Point){1, 0};
  Obstacle it = {low, high, a, b, clearance, dy > 1e-100 ? dx / dy : 0, .wall = wall};
  for (int i = 0; i < 2; i++) {
    double half = i ? half_cell + slack : half_cell - slack;
    Point offset = {half + clearance * normal.x, copysign(half, normal.y) + clearance * normal.y};
    *(i ? &it.outer : &it.inner) = (Outline){half, offset};
  }
  double reach = it.outer.half + clearance;
  it.rows = (Span){cells_before(low.y - reach, frame.rows), cells_before(high.y + reach, frame.rows)};
  return it;
}

// Where an outline's right side (1) or left side (-1) is at height y.
static inline double side_at(const Obstacle *it, Outline outline, double side, double y) {
  double along = y - side * outline.offset.y;
  if (along > it->low.y && along < it->high.y)
    return it->low.x + (along - it->low.y) * it->slope + side * outline.offset.x;

  Point end = along <= it->low.y ? it->low : it->high;
  double beyond = fabs(y - end.y) - outline.half;
  double rest = squared(it->clearance) - squared(beyond > 0 ? beyond : 0);
  return end.x + side * (outline.half + sqrt(rest > 0 ? rest : 0));
}

static inline Span columns_within(const Obstacle *it, Outline outline, double y, double columns) {
  return (Span){cells_before(side_at(it, outline, -1, y), columns), cells_before(side_at(it, outline, 1, y), columns)};
}

// Part of a row that's too near to an obstacle. `wall` is set if the row crosses one there.
typedef struct { Span columns; int wall; } Block;
typedef struct { Block *data; size_t size, room; } Blocks;

static inline void add_block(Blocks *blocks, Block block) {
  if (blocks->size == blocks->room) {
    blocks->room = 2 * blocks->room + 16;
    blocks->data = memcpy(stet_allocate(blocks->room * sizeof block), blocks->data, blocks->size * sizeof block);
  }
  blocks->data[blocks->size++] = block;
}

static void add_doubtful_cells(Blocks *blocks, const Obstacle *it, int32_t from, int32_t to, double y) {
  for (int32_t x = from; x < to; x++)
    if (is_too_near((Point){x + 0.5, y}, it->from, it->to, it->clearance)) add_block(blocks, (Block){{x, x + 1}});
}

static inline void add_obstacle(Blocks *blocks, const Obstacle *it, double y, double columns) {
  Span outer = columns_within(it, it->outer, y, columns);
  double reach = it->inner.half + it->clearance;
  if (y < it->low.y - reach || y > it->high.y + reach) {
    add_doubtful_cells(blocks, it, outer.from, outer.to, y);
    return;
  }

  Span inner = columns_within(it, it->inner, y, columns);
  add_block(blocks, (Block){inner, (it->low.y > y) != (it->high.y > y) ? it->wall : no_wall});
  if (outer.from < inner.from) add_doubtful_cells(blocks, it, outer.from, inner.from, y);
  if (inner.to < outer.to) add_doubtful_cells(blocks, it, inner.to, outer.to, y);
}

static int by_first_column(const void *a, const void *b) {
  return ((const Block *)a)->columns.from - ((const Block *)b)->columns.from;
}

static inline void sort_blocks(Blocks blocks) {
  if (blocks.size > 64) qsort(blocks.data, blocks.size, sizeof *blocks.data, by_first_column);
  for (size_t i = 1; i < blocks.size; i++) {
    Block block = blocks.data[i];
    size_t at = i;
    for (; at > 0 && blocks.data[at - 1].columns.from > block.columns.from; at--) blocks.data[at] = blocks.data[at - 1];
    blocks.data[at] = block;
  }
}

// Marks the gaps between blocks that have an odd number of the lot's sides to their left, and an
// even number of the house's.
static inline void add_gaps(RunList *runs, Blocks blocks) {
  size_t row_start = runs->size;
  int32_t from = 0;
  int walls = no_wall;
  for (size_t i = 0; i < blocks.size; i++) {
    Span block = blocks.data[i].columns;
    if (walls == lot_wall && from < block.from) {
      if (runs->size > row_start && runs->data[runs->size - 1].to == (uint32_t)from)
        runs->data[runs->size - 1].to = block.from;
      else
        stet_push(runs, (Run){from, block.from});
    }
    from = larger(from, block.to);
    walls ^= blocks.data[i].wall;
  }
}

static int by_first_row(const void *a, const void *b) {
  return (*(Obstacle *const *)a)->rows.from - (*(Obstacle *const *)b)->rows.from;
}

// Goes up the grid a row at a time, with a list of the obstacles that the row is near.
static Grid old_module_mark(Yard yard, Frame frame) {
  double angle = frame.degrees * M_PI / 180;
  Point turn = {cos(angle), sin(angle)};
  size_t count = yard.street.size + yard.boundary.size + yard.house.size + yard.trees.size;
  Obstacle *obstacles = stet_allocate(count * sizeof *obstacles), *it = obstacles;
  for (size_t i = 0; i < yard.street.size; i++) *it++ = obstacle(frame, turn, yard.street.data[i], yard.street_clearance, lot_wall);
  for (size_t i = 0; i < yard.boundary.size; i++) *it++ = obstacle(frame, turn, yard.boundary.data[i], yard.boundary_clearance, lot_wall);
  for (size_t i = 0; i < yard.house.size; i++) *it++ = obstacle(frame, turn, yard.house.data[i], yard.house_clearance, house_wall);
  for (size_t i = 0; i < yard.trees.size; i++) {
    Tree tree = yard.trees.data[i];
    *it++ = obstacle(frame, turn, (Segment){tree.at, tree.at}, tree.radius + tree.clearance, no_wall);
  }

  // Those before `passed` are below the row, and those from `ahead` on are above it.
  Obstacle **order = stet_allocate(count * sizeof *order);
  for (size_t i = 0; i < count; i++) order[i] = &obstacles[i];
  qsort(order, count, sizeof *order, by_first_row);
  size_t passed = 0, ahead = 0;

  Grid grid = {.columns = frame.columns, .row_starts = {stet_allocate((frame.rows + 1) * sizeof(uint32_t)), frame.rows + 1}};
  Blocks blocks = {stet_allocate(32 * sizeof(Block)), 0, 32};
  for (int64_t y = 0; y < frame.rows; y++) {
    while (ahead < count && order[ahead]->rows.from <= y) ahead++;
    blocks.size = 0;
    for (size_t i = passed; i < ahead; i++) {
      if (y < order[i]->rows.to) add_obstacle(&blocks, order[i], y + 0.5, frame.columns);
      else order[i] = order[passed++];
    }
    sort_blocks(blocks);
    add_gaps(&grid.runs, blocks);
    grid.row_starts.data[y + 1] = grid.runs.size;
  }
  return grid;
}

// Every place where a rectangle of one size fits. Bit `y * stride + x` is set if its corner can stand
// on that cell. Each row ends with a clear bit, so that no rectangle wraps around into the next.
// Only the words from `first` up to `end` are in use, and the one at `end` is 0.
typedef struct { uint64_t *words; int64_t first, end, stride, width, height; } Placements;

static void trim(Placements *fits) {
  while (fits->first < fits->end && !fits->words[fits->end - 1]) fits->end--;
  while (fits->first < fits->end && !fits->words[fits->first]) fits->first++;
}

static bool is_anywhere(const Placements *fits) { return fits->first < fits->end; }

static void set_bits(uint64_t *words, int64_t from, int64_t to) {
  for (int64_t count; from < to; from += count) {
    count = smaller(to - from, 64 - from % 64);
    words[from / 64] |= UINT64_MAX >> (64 - count) << from % 64;
  }
}

static Placements single_cells(Grid ground) {
  int64_t stride = ground.columns + 1, rows = ground.row_starts.size - 1, size = (stride * rows + 63) / 64;
  Placements fits = {stet_allocate((size + 1) * sizeof(uint64_t)), 0, size, stride, 1, 1};
  for (int64_t y = 0; y < rows; y++)
    for (size_t i = ground.row_starts.data[y]; i < ground.row_starts.data[y + 1]; i++)
      set_bits(fits.words, y * stride + ground.runs.data[i].from, y * stride + ground.runs.data[i].to);
  trim(&fits);
  return fits;
}

// Keeps each corner only if the rectangle also fits `offset` bits further on.
static void keep_if_also_at(Placements *fits, int64_t offset) {
  uint64_t *words = fits->words;
  int64_t skip = offset / 64, shift = offset % 64, end = larger(fits->first, fits->end - skip);
#pragma GCC ivdep
  for (int64_t i = fits->first; i < end; i++)
    words[i] &= words[i + skip] >> shift | words[i + skip + 1] << 1 << (63 - shift);
  words[fits->end = end] = 0;
  trim(fits);
}

// Tries a larger size in every place. It fits where two smaller rectangles that cover it both do.
static void grow(Placements *fits, int64_t width, int64_t height) {
  for (int64_t more; (more = smaller(fits->width, width - fits->width)) > 0; fits->width += more)
    keep_if_also_at(fits, more);
  for (int64_t more; (more = smaller(fits->height, height - fits->height)) > 0; fits->height += more)
    keep_if_also_at(fits, more * fits->stride);
}

static Placements copy_into(uint64_t *words, Placements fits) {
  memcpy(words + fits.first, fits.words + fits.first, (fits.end - fits.first + 1) * sizeof *words);
  fits.words = words;
  return fits;
}

static Rect first_place(const Placements *fits) {
  int64_t bit = 64 * fits->first + __builtin_ctzll(fits->words[fits->first]);
  return (Rect){bit % fits->stride, bit / fits->stride, fits->width, fits->height};
}

// Tries every height and width, with its corner on every cell, 64 cells at a time. It passes over a
// size only if that has no more cells than the best so far, or a smaller one was blocked everywhere.
static RectOrNone old_module_search(Grid ground, Limits limits) {
  RectOrNone best = {0};
  int64_t widest = smaller(limits.longest, ground.columns), tallest = smaller(limits.longest, ground.row_starts.size - 1);
  Placements smallest = single_cells(ground);
  uint64_t *scratch = stet_allocate((smallest.end + 1) * sizeof *scratch);
  for (int64_t height = tallest; height >= limits.shortest; height--) {
    int64_t area = best.value.width * best.value.height, narrowest = larger(limits.shortest, area / height + 1);
    if (narrowest > widest) break;

    // Every size that's left to try is at least this wide and this tall, so its trial starts here.
    grow(&smallest, narrowest, larger(limits.shortest, area / widest + 1));
    if (!is_anywhere(&smallest)) break;

    Placements trial = copy_into(scratch, smallest);
    for (int64_t width = narrowest; width <= widest; width++) {
      grow(&trial, width, height);
      if (!is_anywhere(&trial)) break;
      best = (RectOrNone){.is_some = true, .value = first_place(&trial)};
    }
  }
  return best;
}
