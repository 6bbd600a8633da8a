import random
import ./plain/footpath as plain_footpath
import ./samples {
  any_degrees, at, bare_yard, box, expect_a_clear_walk, fence, irregular_yard, pool, to_plain,
  walkable, with_features, yard_with_features, yard_without_features,
}

// A lot of 6 by 12, which the house cuts across but for a gap on the right.
fn yard_with_gap(gap: F64) -> Yard {
  Yard { ..bare_yard(box(0.0, 0.0, 6.0, 12.0)), house: box(0.0, 3.0, 6.0 - gap, 8.0) }
}

// A path 1 wide, from near (2, 10), on cells of 0.1.
fn path_from_the_back(yard: Yard, degrees: F64) -> List<Segment>? {
  frame = Frame.around(yard.lot(), degrees, 0.1)
  start = frame.to_grid(at(2.0, 10.0))
  cell = Cell { x: start.x.to_int_clamped(0, 999), y: start.y.to_int_clamped(0, 999) }
  reach = explore(yard, frame, 1.0)
  if not reach.has(cell) { return none }
  straighten(yard, frame, reach.route_from(cell), 1.0)
}

test "at any rotation, a gap needs the path's width and at most two cells more" {
  degrees = each(0.0, 10.0, 30.0, 45.0, 80.0)
  expect path_from_the_back(yard_with_gap(0.99), degrees) is none
  legs = path_from_the_back(yard_with_gap(1.2), degrees) else panic("there's a path")
  expect_a_clear_walk(yard_with_gap(1.2), legs, 1.0)
  expect legs.size <= 4
}

test "a trunk blocks a path, but its clearance doesn't" {
  tree = Tree { at: at(4.5, 5.0), radius: 0.2, clearance: 5.0 }
  expect path_from_the_back(Yard { ..yard_with_gap(3.0), trees: [tree] }, 0.0) is not none
  thick = Tree { ..tree, radius: 0.6 }
  expect path_from_the_back(Yard { ..yard_with_gap(3.0), trees: [thick] }, 0.0) is none
}

fn yard_with(features: [Feature]) -> Yard {
  Yard { ..bare_yard(box(0.0, 0.0, 6.0, 12.0)), features }
}

test "a gate or a gap between features is like any other, whatever their clearances" {
  degrees = each(0.0, 10.0, 45.0)
  gap = each(0.0, 0.99, 1.2)
  yard = yard_with([
    each(fence([at(0.0, 5.0), at(4.0, 5.0)], 3.0), pool(box(-1.0, 3.0, 4.0, 6.0), 3.0)),
    fence([at(4.0 + gap, 5.0), at(6.0, 5.0)], 3.0),
  ])

  path = path_from_the_back(yard, degrees)
  expect (path is not none) == (gap > 1.0)
  if path is some(legs) { expect_a_clear_walk(yard, legs, 1.0) }
}

test "a feature across the lot or the street stops a path, however thin, unless it's walkable" {
  y = each(-0.2, 0.0, 5.0, 5.05)
  feature = each(fence([at(0.0, y), at(6.0, y)]), pool(box(0.0, y, 6.0, y + 2e-6)))
  degrees = each(0.0, 30.0)
  expect path_from_the_back(yard_with([feature]), degrees) is none
  expect path_from_the_back(yard_with([walkable(feature)]), degrees)
    == path_from_the_back(yard_with([]), degrees)
}

test "a path doesn't start inside a feature, or inside several, but may inside a loop" {
  around = pool(box(-5.0, -5.0, 11.0, 17.0))
  expect path_from_the_back(yard_with(List.filled(each(1, 2, 3), around)), 0.0) is none
  expect path_from_the_back(yard_with([Feature { ..around, is_outline: false }]), 0.0) is not none
}

test "a walkable feature opens no way through anything else" {
  drive = walkable(pool(box(1.0, -1.0, 5.0, 11.0)))
  expect path_from_the_back(Yard { ..yard_with_gap(0.0), features: [drive] }, 0.0) is none
  expect path_from_the_back(yard_with([drive, pool(box(0.0, 3.0, 6.0, 8.0)), drive]), 0.0) is none
}

test "the street frontage has to be as wide as the path" {
  frontage = each(0.9, 1.2)
  corners = [at(0.0, 0.0), at(frontage, 0.0), at(6.0, 0.0), at(6.0, 12.0), at(0.0, 12.0)]
  path = path_from_the_back(bare_yard(geometry.outline(corners)), 0.0)
  expect (path is not none) == (frontage > 1.0)
}

test "a path goes straight to the nearer of two streets" {
  lot = box(0.0, 0.0, 6.0, 12.0)
  yard = Yard { ..bare_yard(lot), street: [lot[0], lot[2]], boundary: [lot[1], lot[3]] }
  legs = path_from_the_back(yard, 20.0) else panic("there's a path")
  expect legs.size == 1 and legs[0].to.distance(at(legs[0].from.x, 12.0)) < 1e-9
}

test "a path ends where it first meets the cottage, even at a corner" {
  frame = Frame.around(box(0.0, 0.0, 9.0, 9.0), 0.0, 1.0)
  cottage = Rect { x: 2, y: 4, width: 4, height: 4 }
  expect up_to_wall([Segment { from: at(4.0, 6.0), to: at(0.0, 2.0) }], cottage, frame)
    == [Segment { from: at(0.0, 2.0), to: at(2.0, 4.0) }]

  bend = at(8.0, 6.0)
  legs = [Segment { from: at(4.0, 6.0), to: bend }, Segment { from: bend, to: at(8.0, 0.0) }]
  expect up_to_wall(legs, cottage, frame)
    == [Segment { from: at(8.0, 0.0), to: bend }, Segment { from: bend, to: at(6.0, 6.0) }]
}

test "there's a clear walk from each cell that's reached" (seed: u32, degrees: u8, size: u8) {
  yard = each(irregular_yard(seed), with_features(irregular_yard(seed), seed))
  width = 0.1 + F64(size % 25) / 10.0
  frame = Frame.around(yard.lot(), F64(degrees), 0.7)
  reach = explore(yard, frame, width)
  for y in 0..frame.rows by 4 {
    for x in 0..frame.columns by 4 {
      cell = Cell { x, y }
      if not reach.has(cell) { continue }
      legs = straighten(yard, frame, reach.route_from(cell), width)
      expect legs_from(yard, frame, reach, cell, width) == legs
      expect legs[0].from == middle(frame, cell)
      expect_a_clear_walk(yard, legs, width)
    }
  }
}

// Whether the cell that this point is in was reached.
fn gets_to(reach: Reach, frame: Frame, point: Point) -> Bool {
  Point { x, y } = frame.to_grid(point)
  reach.has(Cell { x: x.to_int_clamped(0, frame.columns), y: y.to_int_clamped(0, frame.rows) })
}

// The grid is only a means, so where its cells happen to fall mustn't decide this.
test "a path gets to wherever one with cells to spare does on any other grid" (seed: u32) {
  var rng = random.new(u64(seed))
  yard = each(yard_without_features(seed), yard_with_features(seed))
  cell = [0.2, 0.4, 0.6][rng.below(3)]
  width = cell * [0.01, 0.3, 0.5, 1.0, 2.0, 3.0][rng.below(6)]
  spare = cell * if width < cell { 2.5 } else { 2.0 }
  other = Frame.around(yard.lot(), any_degrees(edit rng), 0.25)
  places = explore(yard, other, width + spare).cells
    .marked_cells()
    .map(each => middle(other, each))
    .filter(place => yard.street.all(side => side.distance(place) > cell))

  for degrees in [0.0, 90.0, 180.0, 270.0, any_degrees(edit rng)] {
    frame = Frame.around(yard.lot(), degrees, cell)
    reach = explore(yard, frame, width)
    for place in places { expect gets_to(reach, frame, place) }
  }
}

fn expect_the_plain_cells(yard: Yard, frame: Frame, width: F64) {
  reach = explore(yard, frame, width)
  expected = plain_footpath.explore(yard, frame, width)
  expect to_plain(reach.walkable) == expected.walkable
  entrances = Grid.filled_by(frame.columns, frame.rows, cell => {
    reach.walkable.is_marked(cell.x, cell.y) and reach.is_entrance(cell)
  })

  expect to_plain(entrances) == expected.entrances
}

test "the walkable cells and the entrances are the plain version's" (seed: u32) {
  var rng = random.new(u64(seed))
  yard = each(yard_without_features(seed), yard_with_features(seed))
  frame = Frame.around(yard.lot(), any_degrees(edit rng), [0.25, 0.5, 1.0][rng.below(3)])
  expect_the_plain_cells(yard, frame, [0.1, 0.5, 1.0, 2.5][rng.below(4)])
}

test "a trunk that leaves room to within rounding is judged as the plain version does" {
  // A path of 0.75 on cells of 1 needs 0.625 and a millionth.
  tree = Tree { at: at(4.5, 4.5), radius: 1.375 - 1e-6 + 1e-15 * F64(each(-3..=3)), clearance: 0.0 }
  yard = Yard { ..bare_yard(box(0.0, 0.0, 9.0, 9.0)), trees: [tree] }
  expect_the_plain_cells(yard, Frame.around(yard.lot(), each(0.0, 90.0), 1.0), 0.75)
}

// One of the features has a trunk inside it, which leaves as little.
test "a feature that leaves room to within rounding is judged as the plain version does" {
  x = 3.875 - 1e-6 + 1e-15 * F64(each(-3..=3))
  tree = Tree { at: at(1.5, 4.5), radius: 0.375 - 1e-6, clearance: 0.0 }
  feature = each(fence([at(x, 2.0), at(x, 7.0)]), pool(box(-1.0, 2.0, x, 7.0)))
  yard = Yard { ..bare_yard(box(0.0, 0.0, 9.0, 9.0)), trees: [tree], features: [feature] }
  expect_the_plain_cells(yard, Frame.around(yard.lot(), each(0.0, 90.0), 1.0), 0.75)
}

test "a leg is clear just when the plain version says so" (seed: u32) {
  var rng = random.new(u64(seed))
  yard = each(yard_without_features(seed), yard_with_features(seed))
  frame = Frame.around(yard.lot(), any_degrees(edit rng), 1.0)
  points = List.filled_by(30, _ => middle(frame, Cell { x: rng.below(20), y: rng.below(20) }))
  for from in points {
    for to in points {
      leg = Segment { from, to }
      expect is_clear(yard, leg, 1.0) == plain_footpath.is_clear(yard, leg, 1.0)
    }
  }
}
