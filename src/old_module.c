// The old module, tuned. It gives the same answers as plain/old_module.c. Its search is what the sweep
// is confirmed by, so it has to stay one of trial placements, and share nothing with the sweep.
// cc: -O3 -fno-math-errno -lm
#include <math.h>
#include <stdlib.h>
#include <string.h>
#include "stet.h"

// Marking works in the grid's own coordinates, where each cell is an upright square of side 1.
// A cell counts as a millionth smaller than it is, so that rounding can't spoil an exact fit.
static const double half_cell = 0.5 - 1e-6;

// That leaves cracks between the cells. A thing that keeps this much room can't fit in one, so every
// tree and line does, and so does any part of an outline that could lie in a crack.
static const double least_room = 2e-6;
static double tree_room(Tree tree, Frame frame) { return fmax(tree.radius + tree.clearance, least_room * frame.cell); }
static double feature_room(Feature feature, Frame frame) { return fmax(feature.clearance, feature.is_outline ? 0 : least_room * frame.cell); }

// An outline is thin where two sides are this near, for longer than they are at any ordinary corner.
static const double thin_width = 3e-6, thin_length = 1e-3;

static int64_t smaller(int64_t a, int64_t b) { return a < b ? a : b; }
static int64_t larger(int64_t a, int64_t b) { return a > b ? a : b; }

// `turn` is the cosine and sine of the frame's angle.
static Point to_grid(Frame frame, Point turn, Point point) {
  double dx = (point.x - frame.origin.x) / frame.cell, dy = (point.y - frame.origin.y) / frame.cell;
  return (Point){dx * turn.x + dy * turn.y, dy * turn.x - dx * turn.y};
}

static double squared(double x) { return x * x; }

static double cell_to_point_squared(Point middle, Point point) {
  return squared(fmax(fabs(point.x - middle.x) - half_cell, 0)) +
         squared(fmax(fabs(point.y - middle.y) - half_cell, 0));
}

static double point_to_segment_squared(Point point, Point a, Point b) {
  double dx = b.x - a.x, dy = b.y - a.y, length_squared = dx * dx + dy * dy;
  double share = length_squared == 0 ? 0 : ((point.x - a.x) * dx + (point.y - a.y) * dy) / length_squared;
  share = fmin(fmax(share, 0), 1);
  return squared(a.x + share * dx - point.x) + squared(a.y + share * dy - point.y);
}

// They're apart if they can be separated along either axis, or by the segment's own line.
static bool cell_meets_segment(Point middle, Point a, Point b) {
  if (fmax(a.x, b.x) < middle.x - half_cell || fmin(a.x, b.x) > middle.x + half_cell) return false;
  if (fmax(a.y, b.y) < middle.y - half_cell || fmin(a.y, b.y) > middle.y + half_cell) return false;
  double dx = b.x - a.x, dy = b.y - a.y;
  return fabs(dx * (middle.y - a.y) - dy * (middle.x - a.x)) <= half_cell * (fabs(dx) + fabs(dy));
}

static bool is_too_near(Point middle, Point a, Point b, double clearance) {
  if (point_to_segment_squared(middle, a, b) > squared(clearance + 1)) return false;
  if (cell_meets_segment(middle, a, b)) return true;

  // Otherwise they're nearest at an end of the segment or at a corner of the cell.
  double least = fmin(cell_to_point_squared(middle, a), cell_to_point_squared(middle, b));
  for (int i = 0; i < 4; i++) {
    Point corner = {middle.x + (i & 1 ? half_cell : -half_cell), middle.y + (i & 2 ? half_cell : -half_cell)};
    least = fmin(least, point_to_segment_squared(corner, a, b));
  }
  return least < squared(clearance);
}

// Which outline a row crosses. Each feature has a number of its own, since they may overlap.
enum { no_wall, lot_wall, house_wall, first_feature_wall };

// The rows or columns from `from` up to, but not including, `to`.
typedef struct { int64_t from, to; } Span;

static inline bool is_in(Span span, int64_t n) { return span.from <= n && n < span.to; }

// A position is rounded to this many binary places, and counted from half a cell before the grid, so
// that its whole part is the number of cells whose middles are before it.
enum { places = 20 };
static inline int64_t fixed(double position) { return (position + 0.5) * (1 << places); }
static inline int64_t cells_before(double position) { return fixed(position) >> places; }

// A side of an outline or a line, a thin part of an outline, or a tree, which is a segment with no length.
//
// The points that a cell's middle has to keep out of make a square with rounded corners, dragged
// along the segment. A row meets that shape's edge twice, and `is_too_near` holds between those two
// places. So it's only asked about the rare cell that's within rounding of the edge.
typedef struct {
  Point from, to, low, high;
  Point offset;    // From the segment to the shape's straight right side.
  double clearance, slope;
  int64_t blur;    // How far rounding could move the fixed place where a row meets the edge.
  Span rows;       // Those that may meet the shape.
  Span sure_rows;  // The same, but for any that may run along its top or bottom.
  int wall;
  bool is_point;
} Obstacle;

static Obstacle obstacle_in_grid(Frame frame, Point a, Point b, double clearance, int wall) {
  Point low = a.y <= b.y ? a : b, high = a.y <= b.y ? b : a;
  double dx = high.x - low.x, dy = high.y - low.y, length = sqrt(dx * dx + dy * dy);
  double bottom = low.y - half_cell - clearance, top = high.y + half_cell + clearance;
  Point normal = length > 1e-100 ? (Point){dy / length, -dx / length} : (Point){1, 0};

  // The slack is hundreds of times what rounding can do to numbers of these sizes. Moving a row by
  // that much moves where it meets a straight side by the slope, and an arc by a square root.
  double slack = 1e-13 * (fabs(a.x) + fabs(a.y) + fabs(b.x) + fabs(b.y) + clearance + frame.columns + frame.rows);
  bool is_level = dy * 1e7 <= fabs(dx);
  double slope = is_level ? 0 : dx / dy, unsure = 2 * slack + (is_level ? dy : 0);
  double blur = 2 * slack * (1 + fabs(slope)) + 4 * sqrt(slack * clearance);
  return (Obstacle){
    a, b, low, high,
    .offset = {half_cell + clearance * normal.x, copysign(half_cell, normal.y) + clearance * normal.y},
    .clearance = clearance,
    .slope = slope,
    .blur = blur * (1 << places) + 2,
    .rows = {cells_before(bottom - slack), cells_before(top + slack)},
    .sure_rows = {cells_before(bottom + unsure), cells_before(top - unsure)},
    .wall = wall,
    .is_point = wall == no_wall && length == 0,
  };
}

static Obstacle obstacle(Frame frame, Point turn, Segment segment, double distance, int wall) {
  return obstacle_in_grid(frame, to_grid(frame, turn, segment.from), to_grid(frame, turn, segment.to), distance / frame.cell, wall);
}

// Half the width of the rounded square, this far above or below its middle.
static inline double half_width(double clearance, double rise) {
  double beyond = fabs(rise) - half_cell;
  return half_cell + (beyond > 0 ? sqrt(fabs(squared(clearance) - squared(beyond))) : clearance);
}

// Where the shape's right edge (1) or left edge (-1) is at height y.
static inline double edge_at(const Obstacle *it, double side, double y) {
  double along = y - side * it->offset.y;
  if (along <= it->low.y) return it->low.x + side * half_width(it->clearance, y - it->low.y);
  if (along >= it->high.y) return it->high.x + side * half_width(it->clearance, y - it->high.y);
  return it->low.x + (along - it->low.y) * it->slope + side * it->offset.x;
}

static inline int wall_crossed(const Obstacle *it, double y) { return it->low.y <= y && y < it->high.y ? it->wall : no_wall; }

// Some columns of a row that are too near to an obstacle. Each obstacle that the row is near has one
// block that points to it, and says whether the row crosses a wall there.
typedef struct { Span columns; const Obstacle *obstacle; int wall; } Block;
typedef struct { Block *data; size_t size, room; } Blocks;

// Returns a larger copy of a list's items if it has no room for `more` of them.
static inline void *with_room(void *items, size_t item_size, size_t size, size_t *room, size_t more) {
  if (size + more <= *room) return items;
  void *copy = stet_allocate((*room = 2 * size + more + 16) * item_size);
  return size > 0 ? memcpy(copy, items, size * item_size) : copy;
}

static void add_block(Blocks *blocks, Block block) {
  blocks->data = with_room(blocks->data, sizeof block, blocks->size, &blocks->room, 1);
  blocks->data[blocks->size++] = block;
}

// For a row in which the cells of `outer` may be too near, but only those of `inner` surely are. It
// adds blocks for all that are, and leaves the obstacle an empty one where the row crosses it.
__attribute__((noinline))
static void measure_row(Block *own, Blocks *extra, double y, int64_t columns, Span outer, Span inner) {
  const Obstacle *it = own->obstacle;
  if (inner.from < inner.to) add_block(extra, (Block){inner});
  for (int64_t x = larger(outer.from, 0); x < smaller(outer.to, columns); x++) {
    if (is_in(inner, x)) {
      x = inner.to - 1;
    } else if (is_too_near((Point){x + 0.5, y}, it->from, it->to, it->clearance)) {
      if (extra->size > 0 && extra->data[extra->size - 1].columns.to == x) extra->data[extra->size - 1].columns.to++;
      else add_block(extra, (Block){{x, x + 1}});
    }
  }

  Point a = it->from, b = it->to;
  own->wall = wall_crossed(it, y);
  own->columns.from = own->columns.to = own->wall ? cells_before(a.x + (y - a.y) / (b.y - a.y) * (b.x - a.x)) : outer.from;
}

static inline void move_block(Block *block, Blocks *extra, double y, int64_t columns) {
  const Obstacle *it = block->obstacle;
  int64_t left, right;
  if (it->is_point) {
    double half = half_width(it->clearance, y - it->low.y);
    left = fixed(it->low.x - half), right = fixed(it->low.x + half);
  } else {
    left = fixed(edge_at(it, -1, y)), right = fixed(edge_at(it, 1, y));
    block->wall = wall_crossed(it, y);
  }

  Span outer = {(left - it->blur) >> places, (right + it->blur) >> places};
  Span inner = {(left + it->blur) >> places, (right - it->blur) >> places};
  if (outer.from == inner.from && outer.to == inner.to) block->columns = inner;
  else measure_row(block, extra, y, columns, outer, inner);
}

// Moves each obstacle's block up to this row, and drops the rest.
static inline void move_blocks(Blocks *blocks, Blocks *extra, int64_t row, int64_t columns) {
  Block *end = blocks->data + blocks->size;
  double y = row + 0.5;
  size_t dropped = 0;
  for (Block *block = blocks->data; block < end; block++) {
    const Obstacle *it = block->obstacle;
    if (it && is_in(it->sure_rows, row)) {
      move_block(block, extra, y, columns);
    } else if (it && is_in(it->rows, row)) {
      double reach = it->clearance + 1;
      Span all = {cells_before(fmin(it->low.x, it->high.x) - reach), cells_before(fmax(it->low.x, it->high.x) + reach)};
      measure_row(block, extra, y, columns, all, (Span){0});
    } else {
      block->obstacle = NULL, dropped++;
    }
  }

  if (dropped > 0) {
    blocks->size = 0;
    for (Block *block = blocks->data; block < end; block++)
      if (block->obstacle) blocks->data[blocks->size++] = *block;
  }
  for (size_t i = 0; i < extra->size; i++) add_block(blocks, extra->data[i]);
  extra->size = 0;
}

// They're still in the last row's order, so few have to move.
static inline void sort_blocks(Blocks blocks) {
  for (size_t i = 1; i < blocks.size; i++) {
    if (blocks.data[i - 1].columns.from <= blocks.data[i].columns.from) continue;
    Block block = blocks.data[i];
    size_t at = i;
    for (; at > 0 && blocks.data[at - 1].columns.from > block.columns.from; at--) blocks.data[at] = blocks.data[at - 1];
    blocks.data[at] = block;
  }
}

// Marks the gaps between blocks that have an odd number of the lot's sides to their left, and an
// even number of each other outline's. Returns how many runs that makes.
//
// `rules_out` says, for each outline, whether the row is on the wrong side of it. A row begins and
// ends outside them all, and so on the wrong side of just the lot's.
static inline size_t find_gaps(Blocks blocks, int64_t columns, bool *restrict rules_out, Run *restrict runs) {
  size_t count = 0;
  int64_t from = 0, last_end = -1;
  int wrong_sides = 1;
  for (const Block *block = blocks.data; block < blocks.data + blocks.size; block++) {
    if (from < block->columns.from && wrong_sides == 0 && from < columns) {
      if (from != last_end) runs[count++].from = from;
      runs[count - 1].to = last_end = smaller(block->columns.from, columns);
    }
    from = larger(from, block->columns.to);
    if (block->wall) wrong_sides += (rules_out[block->wall] ^= true) ? 1 : -1;
  }
  return count;
}

// The building line in the grid's coordinates.
static BuildingLine line_in_grid(Frame frame, Point turn, BuildingLine line) {
  Point in = line.inward;
  return (BuildingLine){to_grid(frame, turn, line.through), {in.x * turn.x + in.y * turn.y, in.y * turn.x - in.x * turn.y}};
}

static bool is_in_front(BuildingLine line, Point middle) {
  double depth = (middle.x - line.through.x) * line.inward.x + (middle.y - line.through.y) * line.inward.y;
  return depth < half_cell * (fabs(line.inward.x) + fabs(line.inward.y));
}

// The cells of a row that are partly in front of the line. They're all at one end, so it halves the
// row until it finds where they stop.
static Span columns_in_front(BuildingLine line, double y, int64_t columns) {
  bool is_on_left = line.inward.x > 0;
  int64_t low = 0, high = columns;
  while (low < high) {
    int64_t x = (low + high) / 2;
    if (is_in_front(line, (Point){x + 0.5, y}) == is_on_left) low = x + 1;
    else high = x;
  }
  return is_on_left ? (Span){0, low} : (Span){low, columns};
}

static int by_first_row(const void *a, const void *b) {
  int64_t first = (*(Obstacle *const *)a)->rows.from, second = (*(Obstacle *const *)b)->rows.from;
  return (first > second) - (first < second);
}

// Narrows a range of shares of the way from a to b, to those at which the value is from low to high.
static void narrow(double *first, double *last, double a, double b, double low, double high) {
  if (a != b) {
    double at_low = (low - a) / (b - a), at_high = (high - a) / (b - a);
    *first = fmax(*first, fmin(at_low, at_high)), *last = fmin(*last, fmax(at_low, at_high));
  } else if (a < low || a > high) {
    *last = 0;
  }
}

// Adds the stretch of the side from a to b that's beside the one from c to d, if it's thin there.
static void add_thin_stretch(SegmentList *parts, Point a, Point b, Point c, Point d) {
  double length = sqrt(squared(d.x - c.x) + squared(d.y - c.y)), first = 0, last = 1;
  if (length < thin_length) return;

  Point along = {(d.x - c.x) / length, (d.y - c.y) / length}, from = {a.x - c.x, a.y - c.y}, to = {b.x - c.x, b.y - c.y};
  narrow(&first, &last, from.x * along.x + from.y * along.y, to.x * along.x + to.y * along.y, 0, length);
  narrow(&first, &last, from.y * along.x - from.x * along.y, to.y * along.x - to.x * along.y, -thin_width, thin_width);
  double dx = b.x - a.x, dy = b.y - a.y;
  if ((last - first) * sqrt(dx * dx + dy * dy) >= thin_length)
    stet_push(parts, (Segment){{a.x + first * dx, a.y + first * dy}, {a.x + last * dx, a.y + last * dy}});
}

// Whether a cell meets none of an outline's sides, and is inside the lot's or outside any other.
static bool is_free_of(const Obstacle *sides, size_t count, Point middle) {
  bool is_inside = false;
  for (const Obstacle *it = sides; it < sides + count; it++) {
    if (it->high.y < middle.y - 1 || it->low.y > middle.y + 1) continue;
    Point a = it->from, b = it->to;
    if (cell_meets_segment(middle, a, b)) return false;
    if (wall_crossed(it, middle.y)) is_inside ^= middle.x < a.x + (middle.y - a.y) / (b.y - a.y) * (b.x - a.x);
  }
  return is_inside == (sides->wall == lot_wall);
}

// Whether a side begins in a crack, between cells that are all free of its outline.
static bool begins_in_crack(const Obstacle *it, const Obstacle *sides, size_t count) {
  Point corner = it->from;
  if (cell_meets_segment((Point){floor(corner.x) + 0.5, floor(corner.y) + 0.5}, corner, it->to)) return false;

  for (double y = floor(corner.y - 0.5 + half_cell); y <= corner.y + 0.5 - half_cell; y++)
    for (double x = floor(corner.x - 0.5 + half_cell); x <= corner.x + 0.5 - half_cell; x++)
      if (!is_free_of(sides, count, (Point){x + 0.5, y + 0.5})) return false;
  return true;
}

// An outline that lies unseen between two cells either has a corner there, or has two sides that run
// the whole way between them. This finds both among one outline's sides, except where a clearance
// covers them already.
static void find_thin_parts(SegmentList *parts, Obstacle *sides, size_t count) {
  Obstacle **bare = stet_allocate(count * sizeof *bare);
  size_t bare_count = 0;
  for (size_t i = 0; i < count; i++)
    if (sides[i].clearance < thin_width + least_room) bare[bare_count++] = sides + i;
  qsort(bare, bare_count, sizeof *bare, by_first_row);

  for (size_t i = 0; i < bare_count; i++) {
    const Obstacle *it = bare[i];
    if (begins_in_crack(it, sides, count)) stet_push(parts, (Segment){it->from, it->from});
    for (size_t j = i + 1; j < bare_count && bare[j]->rows.from <= it->rows.to; j++) {
      add_thin_stretch(parts, it->from, it->to, bare[j]->from, bare[j]->to);
      add_thin_stretch(parts, bare[j]->from, bare[j]->to, it->from, it->to);
    }
  }
}

typedef struct { Obstacle *data; size_t size, room; } Obstacles;

// The list has to have room for them.
static void add_sides(Obstacles *all, Frame frame, Point turn, SegmentList sides, double distance, int wall) {
  for (size_t i = 0; i < sides.size; i++) all->data[all->size++] = obstacle(frame, turn, sides.data[i], distance, wall);
}

// An obstacle for each side and each tree. The sides of one outline are next to each other.
static Obstacles gather_obstacles(Yard yard, Frame frame, Point turn) {
  size_t room = yard.street.size + yard.boundary.size + yard.house.size + yard.trees.size;
  for (size_t i = 0; i < yard.features.size; i++) room += yard.features.data[i].sides.size;
  Obstacles all = {stet_allocate(room * sizeof(Obstacle)), 0, room};

  add_sides(&all, frame, turn, yard.street, yard.street_clearance, lot_wall);
  add_sides(&all, frame, turn, yard.boundary, yard.boundary_clearance, lot_wall);
  add_sides(&all, frame, turn, yard.house, yard.house_clearance, house_wall);
  for (size_t i = 0; i < yard.trees.size; i++) {
    Tree tree = yard.trees.data[i];
    all.data[all.size++] = obstacle(frame, turn, (Segment){tree.at, tree.at}, tree_room(tree, frame), no_wall);
  }
  for (size_t i = 0; i < yard.features.size; i++) {
    Feature feature = yard.features.data[i];
    add_sides(&all, frame, turn, feature.sides, feature_room(feature, frame), feature.is_outline ? first_feature_wall + i : no_wall);
  }
  return all;
}

// Adds an obstacle for each thin part of each outline, so that none lies unseen in a crack.
static void add_thin_parts(Obstacles *all, Frame frame) {
  SegmentList thin = {0};
  for (size_t first = 0, end = 0; first < all->size; first = end) {
    int wall = all->data[first].wall;
    while (end < all->size && all->data[end].wall == wall) end++;
    if (wall != no_wall) find_thin_parts(&thin, all->data + first, end - first);
  }

  all->data = with_room(all->data, sizeof(Obstacle), all->size, &all->room, thin.size);
  for (size_t i = 0; i < thin.size; i++)
    all->data[all->size++] = obstacle_in_grid(frame, thin.data[i].from, thin.data[i].to, least_room, no_wall);
}

// The obstacles that a part's rows may meet, in the order in which they come to them.
typedef struct { Obstacle **data; size_t size; } Queue;

static Queue queue_for(Part part, Obstacles all) {
  Queue queue = {stet_allocate(all.size * sizeof(Obstacle *)), 0};
  for (Obstacle *it = all.data; it < all.data + all.size; it++)
    if (it->rows.to > part.first_row && it->rows.from < part.first_row + part.rows * part.pitch) queue.data[queue.size++] = it;
  qsort(queue.data, queue.size, sizeof *queue.data, by_first_row);
  return queue;
}

// Goes up the grid a row at a time, with a block for each obstacle that the row is near.
static Grid mark_rows(Yard yard, Part part, Point turn, Queue queue) {
  Frame frame = part.frame;
  Grid grid = {.columns = frame.columns, .row_starts = {stet_allocate((part.rows + 1) * sizeof(uint32_t)), part.rows + 1}};
  Blocks blocks = {0}, extra = {0};
  bool *rules_out = stet_allocate((first_feature_wall + yard.features.size) * sizeof *rules_out);
  rules_out[lot_wall] = true;
  size_t ahead = 0, room = 0;
  grid.runs.data = with_room(NULL, sizeof(Run), 0, &room, 3 * part.rows);
  for (int64_t i = 0, y = part.first_row; i < part.rows; i++, y += part.pitch) {
    while (ahead < queue.size && queue.data[ahead]->rows.from <= y) add_block(&blocks, (Block){.obstacle = queue.data[ahead++]});
    if (yard.building_line.is_some)
      add_block(&extra, (Block){columns_in_front(line_in_grid(frame, turn, yard.building_line.value), y + 0.5, frame.columns)});
    move_blocks(&blocks, &extra, y, frame.columns);
    sort_blocks(blocks);
    grid.runs.data = with_room(grid.runs.data, sizeof(Run), grid.runs.size, &room, blocks.size);
    grid.runs.size += find_gaps(blocks, frame.columns, rules_out, grid.runs.data + grid.runs.size);
    grid.row_starts.data[i + 1] = grid.runs.size;
  }
  return grid;
}

static Grid mark_part(Yard yard, Part part) {
  double angle = part.frame.degrees * M_PI / 180;
  Point turn = {cos(angle), sin(angle)};
  Obstacles obstacles = gather_obstacles(yard, part.frame, turn);
  add_thin_parts(&obstacles, part.frame);
  return mark_rows(yard, part, turn, queue_for(part, obstacles));
}

static Grid old_module_mark(Yard yard, Frame frame) { return mark_part(yard, (Part){frame, 0, frame.rows, 1}); }

static GridList old_module_mark_parts(Yard yard, PartList parts) {
  GridList grids = {0};
  for (size_t i = 0; i < parts.size; i++) stet_push(&grids, mark_part(yard, parts.data[i]));
  return grids;
}

// Every place where a rectangle of one size fits. Bit `y * stride + x` is set if its corner can stand
// on that cell. Each row ends with a clear bit, so that no rectangle wraps around into the next.
// Only the words from `first` up to `end` are in use, and the one at `end` is 0.
typedef struct { uint64_t *words; int64_t first, end, stride, width, height; } Placements;

static void trim(Placements *fits) {
  while (fits->first < fits->end && !fits->words[fits->end - 1]) fits->end--;
  while (fits->first < fits->end && !fits->words[fits->first]) fits->first++;
}

static bool is_anywhere(const Placements *fits) { return fits->first < fits->end; }

static void set_bits(uint64_t *words, int64_t from, int64_t to) {
  for (int64_t count; from < to; from += count) {
    count = smaller(to - from, 64 - from % 64);
    words[from / 64] |= UINT64_MAX >> (64 - count) << from % 64;
  }
}

static Placements single_cells(Grid ground) {
  int64_t stride = ground.columns + 1, rows = ground.row_starts.size - 1, size = (stride * rows + 63) / 64;
  Placements fits = {stet_allocate((size + 1) * sizeof(uint64_t)), 0, size, stride, 1, 1};
  for (int64_t y = 0; y < rows; y++)
    for (size_t i = ground.row_starts.data[y]; i < ground.row_starts.data[y + 1]; i++)
      set_bits(fits.words, y * stride + ground.runs.data[i].from, y * stride + ground.runs.data[i].to);
  trim(&fits);
  return fits;
}

// Keeps each corner only if the rectangle also fits `offset` bits further on.
static void keep_if_also_at(Placements *fits, int64_t offset) {
  uint64_t *words = fits->words;
  int64_t skip = offset / 64, shift = offset % 64, end = larger(fits->first, fits->end - skip);
#pragma GCC ivdep
  for (int64_t i = fits->first; i < end; i++)
    words[i] &= words[i + skip] >> shift | words[i + skip + 1] << 1 << (63 - shift);
  words[fits->end = end] = 0;
  trim(fits);
}

// Tries a larger size in every place. It fits where two smaller rectangles that cover it both do.
static void grow(Placements *fits, int64_t width, int64_t height) {
  for (int64_t more; (more = smaller(fits->width, width - fits->width)) > 0; fits->width += more)
    keep_if_also_at(fits, more);
  for (int64_t more; (more = smaller(fits->height, height - fits->height)) > 0; fits->height += more)
    keep_if_also_at(fits, more * fits->stride);
}

static Placements copy_into(uint64_t *words, Placements fits) {
  memcpy(words + fits.first, fits.words + fits.first, (fits.end - fits.first + 1) * sizeof *words);
  fits.words = words;
  return fits;
}

static Rect first_place(const Placements *fits) {
  int64_t bit = 64 * fits->first + __builtin_ctzll(fits->words[fits->first]);
  return (Rect){bit % fits->stride, bit / fits->stride, fits->width, fits->height};
}

// The tallest height, up to `limit`, at which a rectangle as wide as this one fits anywhere.
static int64_t tallest_fit(Placements fits, int64_t limit, uint64_t *scratch) {
  int64_t height = fits.height;
  for (int64_t next = limit; height < limit; next = (height + limit + 1) / 2) {
    Placements trial = copy_into(scratch, fits);
    grow(&trial, fits.width, next);
    if (is_anywhere(&trial)) height = next;
    else limit = next - 1;
  }
  return height;
}

// Tries every height and width, with its corner on every cell, 64 cells at a time. It passes over a
// size only if that has too many cells, or no more than the best so far, or a smaller one was blocked
// everywhere.
static RectOrNone old_module_search(Grid ground, Limits limits) {
  RectOrNone best = {0};
  int64_t widest = smaller(limits.longest, ground.columns), tallest = smaller(limits.longest, ground.row_starts.size - 1);
  Placements smallest = single_cells(ground);
  uint64_t *scratch = stet_allocate((smallest.end + 1) * sizeof *scratch);
  for (int64_t height = tallest; height >= limits.shortest; height--) {
    int64_t area = best.value.width * best.value.height, narrowest = larger(limits.shortest, area / height + 1);
    if (narrowest > widest) break;

    int64_t widest_allowed = limits.max_area.is_some ? smaller(widest, limits.max_area.value / height) : widest;
    if (narrowest > widest_allowed) continue;

    // Every size that's left to try is at least this wide and this tall, so its trial starts here.
    grow(&smallest, narrowest, larger(limits.shortest, area / widest + 1));
    if (!is_anywhere(&smallest)) break;

    Placements trial = copy_into(scratch, smallest);
    for (int64_t width = narrowest; width <= widest_allowed; width++) {
      grow(&trial, width, height);
      if (!is_anywhere(&trial)) break;
      best = (RectOrNone){.is_some = true, .value = first_place(&trial)};
    }
    if (trial.width == narrowest && !is_anywhere(&trial)) height = tallest_fit(smallest, height - 1, scratch) + 1;
  }
  return best;
}
