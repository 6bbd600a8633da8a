// Inputs and plain checks that several modules' tests share.
import random
import ./frame { Frame }
import ./geometry { Point, Segment, encloses, outline }
import ./grid { Grid, Limits }
import ./plain/grid as plain_grid
import ./yard { BuildingLine, Distance, Feature, Tree, Yard }

// Reads rows such as "##. .##", where # is a marked cell and a space ends a row.
pub fn grid_of(picture: Str) -> Grid {
  grid_from(picture.words().map(row => row.bytes.map(cell => cell == '#')))
}

pub fn grid_from(rows: [List<Bool>]) -> Grid {
  Grid.filled_by(rows.first()?.size else 0, rows.size, cell => rows[cell.y][cell.x])
}

// A grid with scattered holes, and perhaps some round ones, whose edges slant.
pub fn random_grid(edit rng: random.Rng, largest: Int) -> Grid {
  (columns, rows) = (rng.below(largest), rng.below(largest))
  sparseness = 2 + rng.below([4, 60, 2000][rng.below(3)])
  holes =
    List.filled_by(rng.below(5), _ => (rng.below(largest), rng.below(largest), rng.below(largest)))
  Grid.filled_by(columns, rows, cell => {
    rng.below(sparseness) > 0
      and holes.all(((x, y, size)) => (cell.x - x).pow(2) + (cell.y - y).pow(2) > 4 * size)
  })
}

pub fn random_limits(edit rng: random.Rng) -> Limits {
  shortest = 1 + rng.below(6)
  Limits { shortest, longest: shortest + rng.below([4, 30, 1000][rng.below(3)]) }
}

// The area is often less than a random grid has room for, and sometimes too small for any cottage.
pub fn with_max_area(limits: Limits, edit rng: random.Rng) -> Limits {
  Limits { ..limits, max_area: rng.below([40, 200, 1500][rng.below(3)]) }
}

pub fn at(x: F64, y: F64) -> Point { Point { x, y } }

pub fn box(left: F64, bottom: F64, right: F64, top: F64) -> List<Segment> {
  outline([at(left, bottom), at(right, bottom), at(right, top), at(left, top)])
}

// A lot with nothing on it and no clearances, whose first side is on the street.
pub fn bare_yard(lot: [Segment]) -> Yard {
  Yard {
    street: lot[..1],
    boundary: lot[1..],
    house: [],
    trees: [],
    features: [],
    building_line: none,
    street_clearance: 0.0,
    boundary_clearance: 0.0,
    house_clearance: 0.0,
  }
}

pub fn pool(sides: [Segment], clearance: Distance = 0.0) -> Feature {
  Feature { name: "pool", sides, is_outline: true, clearance, is_walkable: false }
}

pub fn fence(points: [Point], clearance: Distance = 0.0) -> Feature {
  Feature { ..pool(geometry.line(points), clearance), name: "fence", is_outline: false }
}

pub fn walkable(take feature: Feature) -> Feature { Feature { ..feature, is_walkable: true } }

// An irregular lot about 20 across and around the origin, which is often concave. It has a skewed
// house and some trees.
pub fn irregular_yard(seed: u32) -> Yard {
  var rng = random.new(u64(seed))
  count = 4 + rng.below(6)
  var corners = List<Point>(), trees = List<Tree>()
  for i in 0..count {
    angle = (360.0 * (F64(i) + 0.5 * rng.float()) / F64(count)).to_radians()
    reach = 5.0 + 9.0 * rng.float()
    corners.push(at(reach * angle.cos(), reach * angle.sin()))
  }

  if rng.below(2) == 0 { corners.reverse() }
  for _ in 0..rng.below(6) {
    place = at(20.0 * rng.float() - 10.0, 20.0 * rng.float() - 10.0)
    trees.push(Tree { at: place, radius: rng.float(), clearance: 0.5 * F64(rng.below(3)) })
  }

  x = 8.0 * rng.float()
  Yard {
    ..bare_yard(outline(corners)),
    house: outline([
      at(x, -3.0),
      at(x + 2.0, -2.0),
      at(x + 1.0, 9.0 * rng.float()),
      at(x - 2.0, 1.0),
    ]),
    trees,
    street_clearance: F64(rng.below(4)),
    boundary_clearance: 0.4 * F64(rng.below(3)),
    house_clearance: 0.6 * F64(rng.below(3)),
  }
}

// A yard whose numbers are all halves, so that its edges and clearances often fall exactly on a
// cell's edge or middle. It may have slanting sides, several streets and a house that cuts it in
// two.
pub fn round_numbered_yard(seed: u32) -> Yard {
  var rng = random.new(u64(seed))
  (right, top) = (halves(edit rng, 20) + 8.0, halves(edit rng, 20) + 8.0)
  (bevel, notch) = (halves(edit rng, 8) + 0.5, halves(edit rng, 6) + 0.5)
  lot = outline([
    at(bevel, 0.0),
    at(right, 0.0),
    at(right, top - notch),
    at(right - notch, top - notch),
    at(right - notch, top),
    at(0.0, top),
    at(0.0, bevel),
  ])

  var street = List<Segment>(), boundary = List<Segment>()
  first_street = rng.below(lot.size)
  for i, side in lot {
    if i == first_street or rng.below(5) == 0 { street.push(side) } else { boundary.push(side) }
  }

  (left, front) = (halves(edit rng, 6) - 1.0, halves(edit rng, 16))
  Yard {
    street,
    boundary,
    house: box(left, front, right + 1.0 - halves(edit rng, 8), front + 0.5 + halves(edit rng, 6)),
    trees: List.filled_by(rng.below(12), _ => Tree {
      at: at(halves(edit rng, 36), halves(edit rng, 36)),
      radius: halves(edit rng, 3),
      clearance: halves(edit rng, 3),
    }),
    features: [],
    building_line: none,
    street_clearance: halves(edit rng, 4),
    boundary_clearance: halves(edit rng, 3),
    house_clearance: halves(edit rng, 3),
  }
}

fn halves(edit rng: random.Rng, below: Int) -> F64 { F64(rng.below(below)) / 2.0 }

// An irregular yard or a round-numbered one. One in four is far from the origin, where rounding is
// coarse.
pub fn yard_without_features(seed: u32) -> Yard {
  yard = if seed % 2 == 0 { irregular_yard(seed) } else { round_numbered_yard(seed) }
  offset = if seed / 2 % 4 == 3 { 9e7 } else { 0.0 }
  Yard {
    ..yard,
    street: moved(yard.street, offset),
    boundary: moved(yard.boundary, offset),
    house: moved(yard.house, offset),
    trees: yard.trees.map(tree => Tree { ..tree, at: at(tree.at.x + offset, tree.at.y - offset) }),
  }
}

fn moved(sides: [Segment], offset: F64) -> List<Segment> {
  sides.map(side => Segment {
    from: at(side.from.x + offset, side.from.y - offset),
    to: at(side.to.x + offset, side.to.y - offset),
  })
}

// Gives the yard up to five features, which often overlap.
pub fn with_features(yard: Yard, seed: u32) -> Yard {
  var rng = random.new(u64(seed) + 2)
  Yard { ..yard, features: List.filled_by(rng.below(6), _ => any_feature(edit rng, yard)) }
}

pub fn yard_with_features(seed: u32) -> Yard { with_features(yard_without_features(seed), seed) }

pub fn yard_with_features_and_line(seed: u32) -> Yard {
  maybe_with_building_line(yard_with_features(seed), seed)
}

// Half of the time, gives the yard a building line through a corner of its house. A file can't give
// that line, since it runs in any direction.
pub fn maybe_with_building_line(yard: Yard, seed: u32) -> Yard {
  var rng = random.new(u64(seed) + 4)
  if rng.below(2) == 0 { return yard }
  angle = any_degrees(edit rng).to_radians()
  line = BuildingLine {
    through: yard.house[rng.below(4)].from,
    inward: at(angle.cos(), angle.sin()),
  }

  Yard { ..yard, building_line: line }
}

// A box, a dart, a zigzag or a loop, on the lot or near it. Half of them have round numbers.
pub fn any_feature(edit rng: random.Rng, yard: Yard) -> Feature {
  (low, _) = geometry.bounds(yard.lot().map(side => side.from))
  blur = F64(rng.below(2))
  place = at(low.x + halves(edit rng, 44) - 4.0, low.y + halves(edit rng, 44) - 4.0)
  (x, y) = (place.x + blur * rng.float(), place.y + blur * rng.float())
  (width, depth) = (0.5 + halves(edit rng, 16), 0.5 + halves(edit rng, 16))
  var corners = box(x, y, x + width, y + depth).map(side => side.from)
  if rng.below(2) == 0 { corners[2] = at(x + width / 4.0, y + depth / 4.0) }
  if rng.below(2) == 0 { corners.reverse() }

  clearance = [0.0, 0.0, 0.5, 1.0 + blur * rng.float()][rng.below(4)]
  feature = match rng.below(5) {
    0 => fence(corners + [corners[0]], clearance)
    1 => fence([0, 2, 1, 3].map(i => corners[i]), clearance)
    2 => fence([at(x - 3.0 * width, y), at(x + 3.0 * width, y + blur * depth)], clearance)
    else => pool(outline(corners), clearance)
  }

  Feature { ..feature, is_walkable: rng.below(3) == 0 }
}

// A yard with little or no clearance, and the frame that it's drawn on. Its house and a notch in
// its lot run along the cells' edges, and any part of either may be thin enough to fit between
// cells.
pub fn thin_yard(seed: u32) -> (Yard, Frame) {
  var rng = random.new(u64(seed))
  (cell, degrees) = ([0.001, 0.25, 2.0, 50.0][rng.below(4)], any_degrees(edit rng))
  grid = Frame.around(box(0.0, 0.0, 12.0 * cell, 12.0 * cell), degrees, cell)
  notch = strip(edit rng, 9.0, from: 0.0)
  corners = [at(0.0, 0.0), at(12.0, 0.0), at(12.0, 12.0), at(0.0, 12.0)] + notch.reversed()
  house = strip(edit rng, 4.0, from: halves(edit rng, 6) - 1.0)
  yard = Yard {
    ..bare_yard(outline(corners.map(corner => grid.to_plan(corner)))),
    house: outline(house.map(corner => grid.to_plan(corner))),
    boundary_clearance: cell * [0.0, 0.0, 3e-6 * rng.float()][rng.below(3)],
    house_clearance: cell * [0.0, 0.0, 3e-6 * rng.float()][rng.below(3)],
  }

  (yard, Frame.around(yard.lot(), degrees + 90.0 * F64(rng.below(4)), cell))
}

// The corners of a shape that goes right along one edge to a tip, and comes back along the other.
fn strip(edit rng: random.Rng, y: F64, from: F64) -> List<Point> {
  var lower = List<Point>(), upper = List<Point>(), x = from
  steps = 1 + rng.below(4)
  for _ in 0..steps {
    middle = y + nudge(edit rng)
    lower.push(at(x, middle - thickness(edit rng)))
    upper.push(at(x, middle + thickness(edit rng)))
    next = (2.0 * x).round() / 2.0 + halves(edit rng, 20 / steps)
    x = max(next + nudge(edit rng) * [1.0, 10.0][rng.below(2)], x + 1e-7)
  }

  tip = at(x, y + nudge(edit rng))
  lower + [tip] + upper.reversed()
}

fn nudge(edit rng: random.Rng) -> F64 {
  [0.0, 1e-6, 1e-5][rng.below(3)] * (2.0 * rng.float() - 1.0)
}

fn thickness(edit rng: random.Rng) -> F64 {
  [1e-7, 1e-7, 1e-6, 1e-5, 0.02, 1.0][rng.below(6)] * (0.1 + rng.float())
}

// Often a multiple of 45°, which lines up with a round yard.
pub fn any_degrees(edit rng: random.Rng) -> F64 {
  if rng.below(2) == 0 { 45.0 * F64(rng.below(9) - 4) } else { 360.0 * rng.float() - 180.0 }
}

// The plain versions' form of a grid.
pub fn to_plain(grid: Grid) -> plain_grid.Grid {
  plain_grid.Grid.filled_by(grid.columns, grid.rows(), cell => grid.is_marked(cell.x, cell.y))
}

// By how much a convex shape keeps its tightest clearance, or a negative number if it breaks one.
// It's 0 both for a shape that touches something with no clearance, and for one that crosses it.
pub fn room_to_spare(yard: Yard, shape: [Segment]) -> F64 {
  middle = Segment { from: shape[0].from, to: shape[2].from }.point_at(0.5)
  if not encloses(yard.lot(), middle) or encloses(yard.house, middle) { return -1.0 }
  var kept_clear = yard.street.map(side => (side, F64(yard.street_clearance)))
  for side in yard.boundary { kept_clear.push((side, yard.boundary_clearance)) }
  for side in yard.house { kept_clear.push((side, yard.house_clearance)) }
  for tree in yard.trees {
    kept_clear.push((Segment { from: tree.at, to: tree.at }, tree.radius + tree.clearance))
  }

  for feature in yard.features {
    if feature.is_outline and encloses(feature.sides, middle) { return -1.0 }
    for side in feature.sides { kept_clear.push((side, feature.clearance)) }
  }

  var least = F64.infinity()
  if yard.building_line is some(line) {
    for side in shape { least = min(least, line.depth(side.from)) }
  }

  for (thing, clearance) in kept_clear {
    if encloses(shape, thing.from) { least = min(least, -clearance) }
    for side in shape { least = min(least, side.gap(thing) - clearance) }
  }

  least
}

// Walks a path in small steps, and expects all of its width to be clear until it's at the street.
pub fn expect_a_clear_walk(yard: Yard, legs: [Segment], width: F64) {
  for i in 1..legs.size { expect legs[i - 1].to == legs[i].from }
  expect yard.street.any(side => side.distance(legs[legs.size - 1].to) < 1e-6)
  for leg in legs {
    for step in 0..=50 {
      point = leg.point_at(F64(step) / 50.0)
      expect not encloses(yard.house, point)
      expect (yard.boundary + yard.house).all(side => side.distance(point) > width / 2.0 - 1e-9)
      expect yard.trees.all(tree => tree.at.distance(point) - tree.radius > width / 2.0 - 1e-9)
      for feature in yard.features {
        if feature.is_walkable { continue }
        expect not (feature.is_outline and encloses(feature.sides, point))
        expect feature.sides.all(side => side.gap(leg) > width / 2.0 - 1e-7)
      }
    }
  }
}
