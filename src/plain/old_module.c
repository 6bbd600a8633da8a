// The old module as it was first written, which the tests compare the tuned one with.
// cc: -lm
#include <math.h>
#include "stet.h"

// Marking works in the grid's own coordinates, where each cell is an upright square of side 1.
// A cell counts as a millionth smaller than it is, so that rounding can't spoil an exact fit.
static const double half_cell = 0.5 - 1e-6;

// That leaves cracks between the cells. A thing that keeps this much room can't fit in one, so every
// tree and line does, and so does any part of an outline that could lie in a crack.
static const double least_room = 2e-6;
static double tree_room(Tree tree, Frame frame) { return fmax(tree.radius + tree.clearance, least_room * frame.cell); }
static double feature_room(Feature feature, Frame frame) { return fmax(feature.clearance, feature.is_outline ? 0 : least_room * frame.cell); }

// An outline is thin where two sides are this near, for longer than they are at any ordinary corner.
static const double thin_width = 3e-6, thin_length = 1e-3;

static Point to_grid(Frame frame, Point point) {
  double angle = frame.degrees * M_PI / 180;
  double dx = (point.x - frame.origin.x) / frame.cell, dy = (point.y - frame.origin.y) / frame.cell;
  return (Point){dx * cos(angle) + dy * sin(angle), dy * cos(angle) - dx * sin(angle)};
}

static double squared(double x) { return x * x; }

static double cell_to_point_squared(Point middle, Point point) {
  return squared(fmax(fabs(point.x - middle.x) - half_cell, 0)) +
         squared(fmax(fabs(point.y - middle.y) - half_cell, 0));
}

static double point_to_segment_squared(Point point, Point a, Point b) {
  double dx = b.x - a.x, dy = b.y - a.y, length_squared = dx * dx + dy * dy;
  double share = length_squared == 0 ? 0 : ((point.x - a.x) * dx + (point.y - a.y) * dy) / length_squared;
  share = fmin(fmax(share, 0), 1);
  return squared(a.x + share * dx - point.x) + squared(a.y + share * dy - point.y);
}

// They're apart if they can be separated along either axis, or by the segment's own line.
static bool cell_meets_segment(Point middle, Point a, Point b) {
  if (fmax(a.x, b.x) < middle.x - half_cell || fmin(a.x, b.x) > middle.x + half_cell) return false;
  if (fmax(a.y, b.y) < middle.y - half_cell || fmin(a.y, b.y) > middle.y + half_cell) return false;
  double dx = b.x - a.x, dy = b.y - a.y;
  return fabs(dx * (middle.y - a.y) - dy * (middle.x - a.x)) <= half_cell * (fabs(dx) + fabs(dy));
}

static bool is_too_near(Point middle, Point a, Point b, double clearance) {
  if (point_to_segment_squared(middle, a, b) > squared(clearance + 1)) return false;
  if (cell_meets_segment(middle, a, b)) return true;

  // Otherwise they're nearest at an end of the segment or at a corner of the cell.
  double least = fmin(cell_to_point_squared(middle, a), cell_to_point_squared(middle, b));
  for (int i = 0; i < 4; i++) {
    Point corner = {middle.x + (i & 1 ? half_cell : -half_cell), middle.y + (i & 2 ? half_cell : -half_cell)};
    least = fmin(least, point_to_segment_squared(corner, a, b));
  }
  return least < squared(clearance);
}

// Unmarks every cell that's nearer to the segment than the clearance, or that it runs through.
static void keep_clear_in_grid(Grid grid, Frame frame, Point a, Point b, double clearance) {
  for (int64_t y = 0; y < frame.rows; y++) {
    bool *row = grid.rows.data[y].data;
    for (int64_t x = 0; x < frame.columns; x++)
      if (row[x] && is_too_near((Point){x + 0.5, y + 0.5}, a, b, clearance)) row[x] = false;
  }
}

static void keep_clear(Grid grid, Frame frame, Segment segment, double clearance) {
  keep_clear_in_grid(grid, frame, to_grid(frame, segment.from), to_grid(frame, segment.to), clearance / frame.cell);
}

// Narrows a range of shares of the way from a to b, to those at which the value is from low to high.
static void narrow(double *first, double *last, double a, double b, double low, double high) {
  if (a != b) {
    double at_low = (low - a) / (b - a), at_high = (high - a) / (b - a);
    *first = fmax(*first, fmin(at_low, at_high)), *last = fmin(*last, fmax(at_low, at_high));
  } else if (a < low || a > high) {
    *last = 0;
  }
}

// Adds the stretch of the side from a to b that's beside the one from c to d, if it's thin there.
static void add_thin_stretch(SegmentList *parts, Point a, Point b, Point c, Point d) {
  double length = sqrt(squared(d.x - c.x) + squared(d.y - c.y)), first = 0, last = 1;
  if (length < thin_length) return;

  Point along = {(d.x - c.x) / length, (d.y - c.y) / length}, from = {a.x - c.x, a.y - c.y}, to = {b.x - c.x, b.y - c.y};
  narrow(&first, &last, from.x * along.x + from.y * along.y, to.x * along.x + to.y * along.y, 0, length);
  narrow(&first, &last, from.y * along.x - from.x * along.y, to.y * along.x - to.x * along.y, -thin_width, thin_width);
  double dx = b.x - a.x, dy = b.y - a.y;
  if ((last - first) * sqrt(dx * dx + dy * dy) >= thin_length)
    stet_push(parts, (Segment){{a.x + first * dx, a.y + first * dy}, {a.x + last * dx, a.y + last * dy}});
}

// Whether a cell meets none of an outline's sides, and is inside the lot's or outside any other.
static bool is_free_of(SegmentList sides, bool is_lot, Frame frame, Point middle) {
  bool is_inside = false;
  for (size_t i = 0; i < sides.size; i++) {
    Point a = to_grid(frame, sides.data[i].from), b = to_grid(frame, sides.data[i].to);
    if (cell_meets_segment(middle, a, b)) return false;
    if ((a.y > middle.y) != (b.y > middle.y)) is_inside ^= middle.x < a.x + (middle.y - a.y) / (b.y - a.y) * (b.x - a.x);
  }
  return is_inside == is_lot;
}

// Keeps clear of an outline's thin stretches, and of each corner whose cells are all free of it.
static void keep_clear_of_thin_parts(Grid grid, Frame frame, SegmentList sides, bool is_lot) {
  SegmentList parts = {0};
  for (size_t i = 0; i < sides.size; i++) {
    Point a = to_grid(frame, sides.data[i].from), b = to_grid(frame, sides.data[i].to);
    for (size_t j = 0; j < sides.size; j++)
      if (j != i) add_thin_stretch(&parts, a, b, to_grid(frame, sides.data[j].from), to_grid(frame, sides.data[j].to));

    bool is_unseen = true;
    for (int k = 0; k < 4; k++) {
      Point middle = {floor(a.x + (k & 1 ? 1e-6 : -1e-6)) + 0.5, floor(a.y + (k & 2 ? 1e-6 : -1e-6)) + 0.5};
      is_unseen &= is_free_of(sides, is_lot, frame, middle);
    }
    if (is_unseen) stet_push(&parts, (Segment){a, a});
  }
  for (size_t i = 0; i < parts.size; i++) keep_clear_in_grid(grid, frame, parts.data[i].from, parts.data[i].to, least_room);
}

// Flips each cell whose middle is to the left of a side. Over all of a polygon's sides, that flips
// the cells inside it an odd number of times, and the rest an even number.
static void flip_left_of(Grid grid, Frame frame, SegmentList sides) {
  for (size_t i = 0; i < sides.size; i++) {
    Point a = to_grid(frame, sides.data[i].from), b = to_grid(frame, sides.data[i].to);
    for (int64_t y = 0; y < frame.rows; y++) {
      if ((a.y > y + 0.5) == (b.y > y + 0.5)) continue;
      double crossing = a.x + (y + 0.5 - a.y) / (b.y - a.y) * (b.x - a.x);
      for (int64_t x = 0; x < frame.columns && x + 0.5 < crossing; x++) grid.rows.data[y].data[x] ^= true;
    }
  }
}

static Grid blank_grid(Frame frame) {
  Grid grid = {.columns = frame.columns};
  for (int64_t y = 0; y < frame.rows; y++)
    stet_push(&grid.rows, (BoolList){stet_allocate(frame.columns * sizeof(bool)), frame.columns});
  return grid;
}

// Unmarks every cell whose middle is inside an outline.
static void keep_out(Grid grid, Frame frame, SegmentList sides) {
  Grid inside = blank_grid(frame);
  flip_left_of(inside, frame, sides);
  for (int64_t y = 0; y < frame.rows; y++)
    for (int64_t x = 0; x < frame.columns; x++)
      if (inside.rows.data[y].data[x]) grid.rows.data[y].data[x] = false;
}

// Unmarks every cell that has a corner in front of the line.
static void keep_behind(Grid grid, Frame frame, BuildingLine line) {
  Point through = to_grid(frame, line.through), inward = to_grid((Frame){.degrees = frame.degrees, .cell = 1}, line.inward);
  for (int64_t y = 0; y < frame.rows; y++)
    for (int64_t x = 0; x < frame.columns; x++)
      for (int i = 0; i < 4; i++) {
        Point corner = {x + 0.5 + (i & 1 ? half_cell : -half_cell), y + 0.5 + (i & 2 ? half_cell : -half_cell)};
        if ((corner.x - through.x) * inward.x + (corner.y - through.y) * inward.y < 0) grid.rows.data[y].data[x] = false;
      }
}

static Grid old_module_mark(Yard yard, Frame frame) {
  Grid grid = blank_grid(frame);
  flip_left_of(grid, frame, yard.street);
  flip_left_of(grid, frame, yard.boundary);
  keep_out(grid, frame, yard.house);
  if (yard.building_line.is_some) keep_behind(grid, frame, yard.building_line.value);

  for (size_t i = 0; i < yard.street.size; i++) keep_clear(grid, frame, yard.street.data[i], yard.street_clearance);
  for (size_t i = 0; i < yard.boundary.size; i++) keep_clear(grid, frame, yard.boundary.data[i], yard.boundary_clearance);
  for (size_t i = 0; i < yard.house.size; i++) keep_clear(grid, frame, yard.house.data[i], yard.house_clearance);
  for (size_t i = 0; i < yard.trees.size; i++) {
    Tree tree = yard.trees.data[i];
    keep_clear(grid, frame, (Segment){tree.at, tree.at}, tree_room(tree, frame));
  }

  SegmentList lot = {0};
  for (size_t i = 0; i < yard.street.size; i++) stet_push(&lot, yard.street.data[i]);
  for (size_t i = 0; i < yard.boundary.size; i++) stet_push(&lot, yard.boundary.data[i]);
  keep_clear_of_thin_parts(grid, frame, lot, true);
  keep_clear_of_thin_parts(grid, frame, yard.house, false);

  for (size_t i = 0; i < yard.features.size; i++) {
    Feature feature = yard.features.data[i];
    for (size_t j = 0; j < feature.sides.size; j++) keep_clear(grid, frame, feature.sides.data[j], feature_room(feature, frame));
    if (feature.is_outline) {
      keep_out(grid, frame, feature.sides);
      keep_clear_of_thin_parts(grid, frame, feature.sides, false);
    }
  }
  return grid;
}

// Stands a rectangle's corner on every cell in turn, and tries it at every height and width.
static RectOrNone old_module_search(Grid ground, Limits limits) {
  RectOrNone best = {0};
  int64_t rows = ground.rows.size;
  for (int64_t y = 0; y < rows; y++) {
    for (int64_t x = 0; x < ground.columns; x++) {
      // A width that's blocked in one row is blocked for every taller rectangle too.
      int64_t widest = ground.columns - x < limits.longest ? ground.columns - x : limits.longest;
      for (int64_t height = 1; height <= limits.longest && y + height <= rows && widest > 0; height++) {
        const bool *row = ground.rows.data[y + height - 1].data;
        for (int64_t width = 1; width <= widest; width++) {
          if (!row[x + width - 1]) {
            widest = width - 1;
            break;
          }
          bool is_allowed = width >= limits.shortest && height >= limits.shortest &&
                            (!limits.max_area.is_some || width * height <= limits.max_area.value);
          if (is_allowed && width * height > best.value.width * best.value.height)
            best = (RectOrNone){.is_some = true, .value = {x, y, width, height}};
        }
      }
    }
  }
  return best;
}
