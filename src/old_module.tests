// These tests call the real C code.
import random
import ./geometry { Segment, outline }
import ./inspection
import ./plain/old_module as plain_module { PlainModule }
import ./samples {
  any_degrees, at, bare_yard, box, fence, grid_of, irregular_yard, maybe_with_building_line, pool,
  random_grid, random_limits, room_to_spare, round_numbered_yard, thin_yard, to_plain, walkable,
  with_features, with_max_area, yard_with_features_and_line, yard_without_features,
}
import ./yard { BuildingLine, Feature, Tree }

fn mark(yard: Yard, degrees: F64, cell: F64) -> Grid {
  OldModule.mark(yard, Frame.around(yard.lot(), degrees, cell))
}

test "a cell may touch a clearance exactly" {
  yard = Yard {
    ..bare_yard(box(0.0, 0.0, 0.5, 0.5)),
    street_clearance: 0.2,
    boundary_clearance: 0.1,
  }

  expect mark(yard, 0.0, 0.1) == grid_of("..... ..... .###. .###. .....")
  expect mark(bare_yard(box(0.0, 0.0, 3.0, 2.0)), 0.0, 1.0) == grid_of("### ###")
}

test "a house or a tree that's smaller than a cell still blocks it" {
  yard = Yard {
    ..bare_yard(box(0.0, 0.0, 4.0, 1.0)),
    house: box(1.1, 0.1, 1.2, 0.2),
    trees: [Tree { at: at(3.9, 0.9), radius: 0.0, clearance: 0.0 }],
  }

  expect mark(yard, 0.0, 1.0) == grid_of("#.#.")
}

// Half the thickness of something that fits between two cells of 1.
const hair = 3e-7

fn polygon(corners: [(F64, F64)]) -> List<Segment> { outline(corners.map(((x, y)) => at(x, y))) }

// The rows of a lot of 6 by 4, from the bottom up.
fn mark_around(house: [Segment], house_clearance: F64 = 0.0) -> Grid {
  mark(Yard { ..bare_yard(box(0.0, 0.0, 6.0, 4.0)), house, house_clearance }, 0.0, 1.0)
}

test "a very thin house rules out the cells that it touches" {
  clearance = each(0.0, 1e-7)
  expect mark_around(box(1.5, 2.0 - hair, 3.5, 2.0 + hair), clearance)
    == grid_of("###### #...## #...## ######")
  expect mark_around(box(2.0, 1.5, 2.0 + hair, 3.0), clearance)
    == grid_of("###### #..### #..### #..###")
  expect mark_around(box(2.0, 1.5, 3.0, 1.5 + hair), clearance)
    == grid_of("###### #...## ###### ######")
  expect mark_around(box(2.0, 2.0, 2.0 + hair, 2.0 + hair), clearance)
    == grid_of("###### #..### #..### ######")
  expect mark_around(polygon([(0.5, 0.5), (2.5, 2.5), (2.5, 2.5 + hair)]), clearance)
    == grid_of("..#### ...### #..### ######")
}

test "a thin wing rules out the cells that it touches, but not those against the rest of its wall" {
  house =
    polygon([(0.0, 1.0), (2.0, 1.0), (2.0, 2.0 - hair), (4.5, 2.0 - hair), (4.5, 2.0), (0.0, 2.0)])
  expect mark_around(house) == grid_of("###### .....# #....# ######")
}

test "a corner rules out the cells that it pokes between, but not those that it only touches" {
  (tip, rows) = each((3.0, "###### ...### ...### ######"), (3.00001, "###### ....## ....## ######"))
  expect mark_around(polygon([(0.0, 1.9), (tip, 2.0), (0.0, 2.1)])) == grid_of(rows)
}

test "cells may stand exactly against an ordinary house, however sharp its corners" {
  expect mark_around(box(2.0, 1.0, 4.0, 3.0)) == grid_of("###### ##..## ##..## ######")
  expect mark_around(box(2.0, 1.99, 4.0, 2.0)) == grid_of("###### ##..## ###### ######")
  expect mark_around(polygon([(1.0, 2.0), (5.0, 2.0), (1.0, each(2.1, 3.0))]))
    == grid_of("###### ###### #....# ######")
}

test "a very thin slit in the lot rules out the cells that it touches" {
  lot = polygon([
    (0.0, 0.0),
    (4.0, 0.0),
    (4.0, 2.0 - hair),
    (2.5, 2.0),
    (4.0, 2.0 + hair),
    (4.0, 4.0),
    (0.0, 4.0),
  ])
  expect mark(bare_yard(lot), 0.0, 1.0) == grid_of("#### ##.. ##.. ####")
}

test "a house that hangs over the lot line frees no ground beyond it" {
  lot = outline([
    at(0.0, 0.0),
    at(3.0, 0.0),
    at(3.0, 1.0),
    at(1.0, 1.0),
    at(1.0, 3.0),
    at(0.0, 3.0),
  ])
  expect mark(Yard { ..bare_yard(lot), house: box(0.0, 2.0, 3.0, 3.0) }, 0.0, 1.0)
    == grid_of("### #.. ...")
}

fn mark_among(features: [Feature]) -> Grid {
  mark(Yard { ..bare_yard(box(0.0, 0.0, 6.0, 4.0)), features }, 0.0, 1.0)
}

test "cells may stand exactly against a feature's outline or clearance, walkable or not" {
  feature = each(pool(box(2.0, 1.0, 4.0, 3.0)), fence([at(2.5, 2.0), at(3.5, 2.0)], 0.5))
  expect mark_among([each(feature, walkable(feature))]) == grid_of("###### ##..## ##..## ######")
}

test "a line or a thin outline rules out each cell that it touches" {
  clearance = each(0.0, 1e-7)
  feature = each(
    fence([at(2.0, 2.0), at(3.0, 2.0)], clearance),
    pool(box(2.0, 2.0 - hair, 3.0, 2.0 + hair), clearance),
  )

  expect mark_among([feature]) == grid_of("###### #...## #...## ######")
}

test "a line has no inside, even if it ends where it began" {
  corners = [at(0.5, 0.5), at(5.5, 0.5), at(5.5, 3.5), at(0.5, 3.5)]
  expect mark_among([fence(corners + [corners[0]])]) == grid_of("...... .####. .####. ......")
  expect mark_among([pool(outline(corners))]).runs.is_empty()
}

test "features that overlap all apply, however many, and free no ground off the lot" {
  count = each(1, 2, 3, 64, 300)
  pools = List.filled_by(count, i => pool(box(-1.0 - F64(i % 2), -1.0, 4.0, 3.0)))
  expect mark_among(pools) == grid_of("....## ....## ....## ######")

  lot = polygon([(0.0, 0.0), (6.0, 0.0), (6.0, 4.0), (4.0, 4.0)])
  house = box(-1.0, -1.0, 5.0, 2.0)
  expect mark(Yard { ..bare_yard(lot), house, features: pools }, 0.0, 1.0)
    == grid_of(".....# .....# ....## ....##")
}

test "a feature that's off the lot still keeps its clearance" {
  expect mark_among([pool(box(7.0, -9.0, 9.0, 9.0), 3.0)]) == grid_of("####.. ####.. ####.. ####..")
}

test "a cell has to be wholly behind the building line, but may be level with it" {
  half = 0.5.sqrt()
  (through, inward, rows) = each(
    (at(50.0, 2.0), at(0.0, 1.0), "...... ...... ###### ######"),
    (at(50.0, 2.00001), at(0.0, 1.0), "...... ...... ...... ######"),
    (at(50.0, 2.0), at(0.0, -1.0), "###### ###### ...... ......"),
    (at(2.0, 50.0), at(1.0, 0.0), "..#### ..#### ..#### ..####"),
    (at(2.5, 50.0), at(-1.0, 0.0), "##.... ##.... ##.... ##...."),
    (at(2.0, 2.0), at(half, half), "....## ...### ..#### .#####"),
    (at(0.0, -1e8), at(0.0, 1.0), "###### ###### ###### ######"),
    (at(0.0, 1e8), at(0.0, 1.0), "...... ...... ...... ......"),
  )

  building_line = BuildingLine { through, inward }
  expect mark(Yard { ..bare_yard(box(0.0, 0.0, 6.0, 4.0)), building_line }, 0.0, 1.0)
    == grid_of(rows)
}

test "a turned grid lines up with a turned lot" {
  lot = outline([at(0.0, 0.0), at(8.0, 6.0), at(5.0, 10.0), at(-3.0, 4.0)])
  marked = mark(bare_yard(lot), lot[0].degrees(), 1.0)
  expect marked.runs.sum(run => Int(run.to - run.from)) == 50
}

fn expect_just_the_clear_cells(yard: Yard, frame: Frame) {
  marked = OldModule.mark(yard, frame)

  // A line also rules out a cell that it only touches, to within a millionth of the cell's side.
  var model = copy yard
  for edit feature in model.features {
    if not feature.is_outline {
      feature.clearance = max(feature.clearance, 2e-6 * frame.cell)
    }
  }

  for y in 0..frame.rows {
    for x in 0..frame.columns {
      // The cell is shrunk as the marking shrinks it, so that touching isn't taken for crossing.
      cell = box(F64(x) + 1e-6, F64(y) + 1e-6, F64(x + 1) - 1e-6, F64(y + 1) - 1e-6)
      shape = outline(cell.map(side => frame.to_plan(side.from)))

      // A wall along a cell's diagonal meets its sides only at the corners, where 0 may be rounded.
      expect marked.is_marked(x, y) == (room_to_spare(model, shape) > 1e-13)
    }
  }
}

test "a cell is marked exactly when it keeps every clearance" (seed: u32, degrees: u8) {
  yard = irregular_yard(seed)
  expect_just_the_clear_cells(yard, Frame.around(yard.lot(), F64(degrees), 1.3))
}

test "a cell is marked exactly when it's clear of features too, and behind the building line" (
  seed: u32,
  degrees: u8,
) {
  yard = maybe_with_building_line(with_features(irregular_yard(seed), seed), seed)
  expect_just_the_clear_cells(yard, Frame.around(yard.lot(), F64(degrees) + 0.3, 1.3))
}

fn expect_just_the_clear_cells_by_walls(seed: u32) {
  round = round_numbered_yard(seed)
  yard = Yard { ..bare_yard(round.lot()), house: round.house }
  expect_just_the_clear_cells(yard, Frame.around(yard.lot(), 45.0 * F64(seed % 8), 0.5))
}

test "just the clear cells are marked, with no clearances and walls along their edges" (seed: u32) {
  expect_just_the_clear_cells_by_walls(seed)
}

test "just the clear cells are marked where a wall runs along their diagonals" {
  expect_just_the_clear_cells_by_walls(659675447)
}

// Any larger rectangle is covered by these, with the edges between its cells.
fn expect_room_on_any_four_cells(yard: Yard, frame: Frame) {
  marked = OldModule.mark(yard, frame)
  for y in 1..frame.rows {
    for x in 1..frame.columns {
      cells = [(x - 1, y - 1), (x, y - 1), (x - 1, y), (x, y)]
      if cells.all(((column, row)) => marked.is_marked(column, row)) {
        expect inspection.has_room(yard, frame, Rect { x: x - 1, y: y - 1, width: 2, height: 2 })
      }
    }
  }
}

test "any four marked cells have room for a cottage, however thin the things near them" (
  seed: u32,
) {
  // Only a rare yard has a tip that ends just inside a crack.
  for i in 0..20 {
    (yard, frame) = thin_yard(seed +% u32(i))
    expect_room_on_any_four_cells(yard, frame)
  }
}

test "a feature's outline rules out just what a house would, however thin" (seed: u32) {
  (yard, frame) = thin_yard(seed)
  moved = Yard { ..yard, house: [], features: [pool(yard.house, yard.house_clearance)] }
  expect OldModule.mark(moved, frame) == OldModule.mark(yard, frame)
  expect to_plain(OldModule.mark(moved, frame)) == PlainModule.mark(moved, frame)
}

test "any four marked cells have room for a cottage, beside a line along the cells' edges" (
  seed: u32,
) {
  (yard, frame) = thin_yard(seed)
  pipe = fence(yard.house.map(wall => wall.from), yard.house_clearance)
  expect_room_on_any_four_cells(Yard { ..yard, house: [], features: [pipe] }, frame)
}

test "a thin thing rules out no cell that it's clear of, and the plain marking agrees" (seed: u32) {
  (yard, frame) = thin_yard(seed)
  marked = OldModule.mark(yard, frame)
  expect to_plain(marked) == PlainModule.mark(yard, frame)
  for y in 0..frame.rows {
    expect OldModule.mark_parts(yard, [Part { frame, first_row: y, rows: 1, pitch: 1 }])[0].row(0)
      == marked.row(y)
    for x in 0..frame.columns {
      shape = outline(frame.corners(Rect { x, y, width: 1, height: 1 }))
      if room_to_spare(yard, shape) > 2e-6 * frame.cell { expect marked.is_marked(x, y) }
    }
  }
}

test "the marking is the plain one's" (seed: u32) {
  var rng = random.new(u64(seed))
  yard = each(yard_without_features(seed), yard_with_features_and_line(seed))
  frame = Frame.around(yard.lot(), any_degrees(edit rng), [0.1, 0.25, 0.5, 1.0][rng.below(4)])
  expect to_plain(OldModule.mark(yard, frame)) == PlainModule.mark(yard, frame)
}

// The proofs about all of the rotations take this for granted, as `marks_as`.
test "a frame's rows are marked the same, whole or in parts, and whatever was asked before" (
  seed: u32,
) {
  var rng = random.new(u64(seed))
  yard = each(yard_without_features(seed), yard_with_features_and_line(seed))
  parts = List.filled_by(1 + rng.below(8), _ => {
    frame = Frame.around(yard.lot(), any_degrees(edit rng), [0.1, 0.25, 0.5][rng.below(3)])
    (first_row, pitch) = (rng.below(2) * rng.below(frame.rows), 1 + rng.below(2) * rng.below(20))
    Part { frame, first_row, rows: rng.below((frame.rows - first_row).ceil_div(pitch) + 1), pitch }
  })

  for i, marked in OldModule.mark_parts(yard, parts) {
    Part { frame, first_row, rows, pitch } = parts[i]
    whole = OldModule.mark(yard, frame)
    for y in 0..rows { expect marked.row(y) == whole.row(first_row + y * pitch) }
    expect OldModule.mark(yard, frame) == whole
  }
}

test "a clearance that ends within rounding of a cell's edge is judged as the plain marking does" {
  clearance = 1.0 + 1e-6 + 1e-13 * F64(each(-12..=12))
  tree = Tree { at: at(6.0, 6.0), radius: 0.0, clearance }
  yard = Yard { ..bare_yard(box(0.0, 0.0, 9.0, 9.0)), trees: [tree], boundary_clearance: clearance }
  frame = Frame.around(yard.lot(), each(0.0, 90.0), 1.0)
  expect to_plain(OldModule.mark(yard, frame)) == PlainModule.mark(yard, frame)
}

test "a wall that's nearly level, and a huge tree far away, are judged as the plain marking does" {
  rise = each(0.0, 1e-200, 1e-13, 1e-7, 1e-6, 1e-5, 0.01)
  height = each(3.0, 3.5, 3.0 + 1e-6)
  yard = Yard {
    ..bare_yard(box(0.0, 0.0, 12.0, 12.0)),
    house: outline([at(-2.0, height - rise), at(9.0, height + rise), at(-2.0, height + 1.0)]),
    house_clearance: each(0.0, 1.0),
    trees: [Tree { at: at(6.0, 1e8), radius: 1e8 - 10.0 + 1e-6, clearance: 0.0 }],
  }

  frame = Frame.around(yard.lot(), each(0.0, 90.0, 1e-6), 1.0)
  expect to_plain(OldModule.mark(yard, frame)) == PlainModule.mark(yard, frame)
}

fn search(picture: Str, shortest: Size, longest: Size, max_area: Size? = none) -> Rect? {
  OldModule.search(grid_of(picture), Limits { shortest, longest, max_area })
}

test "the search finds the largest rectangle" {
  expect search(".##.. .###. ##### .###.", 1, 9) == Rect { x: 1, y: 1, width: 3, height: 3 }
  expect search("... ..#", 1, 9) == Rect { x: 2, y: 1, width: 1, height: 1 }
}

test "the search keeps both sides within the limits" {
  expect search("###### ##....", 1, 9) == Rect { x: 0, y: 0, width: 6, height: 1 }
  expect search("###### ##....", 2, 9) == Rect { x: 0, y: 0, width: 2, height: 2 }
  expect search("#### #### #### ####", 1, 3) == Rect { x: 0, y: 0, width: 3, height: 3 }
}

test "the search keeps within the area, though that takes another part of the ground" {
  picture = "###.#### ###.#### ###....."
  expect search(picture, 2, 9, max_area: 9) == Rect { x: 0, y: 0, width: 3, height: 3 }
  expect search(picture, 2, 9, max_area: 8) == Rect { x: 4, y: 0, width: 4, height: 2 }
  expect search(picture, 2, 9, max_area: each(0, 3)) is none
}

test "the search finds nothing where nothing fits" {
  expect search(each("", "...", "#### #.#. ####"), 2, 9) is none
}

test "the search finds the plain search's area, on marked cells" (seed: u64) {
  var rng = random.new(seed)
  (ground, limits) = (random_grid(edit rng, 90), random_limits(edit rng))
  expect_the_plain_area(ground, limits)
  for _ in 0..4 {
    expect_the_plain_area(ground, with_max_area(limits, edit rng))
  }
}

fn expect_the_plain_area(ground: Grid, limits: Limits) {
  found = OldModule.search(ground, limits)
  expect found?.area() == PlainModule.search(to_plain(ground), limits)?.area()
  rect = found else return
  expect [rect.width, rect.height].all(side => limits.shortest <= side <= limits.longest)
  if limits.max_area is some(most) { expect rect.area() <= most }
  for y in rect.y..rect.y + rect.height {
    for x in rect.x..rect.x + rect.width { expect ground.is_marked(x, y) }
  }
}
