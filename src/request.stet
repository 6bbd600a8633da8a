// Reads what the homeowner enters, and refuses whatever can't describe a yard.
import json { Json }
import ./geometry { Point, Segment }
import ./grid { Limits }
import ./lengths { Area, Length, digits, float }
import ./refusals { Refusal }
import ./rotations
import ./yard { BuildingLine, Distance, Feature, Tree, Yard, is_name }

pub table Unit | usual_cell: Length {
  m            | 0.1
  ft           | 0.5
}

pub data Sides { min: Length, max: Length } where min <= max, "min is above max"

pub type Request {
  pub readonly yard: Yard,
  pub readonly unit: Unit,
  pub readonly cell: Length,
  pub readonly sides: Sides,
  pub readonly max_area: Area?,
  pub readonly limits: Limits,
  pub readonly path_width: Length,
  pub readonly rotations: List<F64>,
}
  // The limits in cells allow all the sides that the owner does, and no others.
  claim allows_the_same(@limits, @sides, @cell)
  claim allows_the_same_area(@limits, @max_area, @cell)

pub spec fn allows_the_same(limits: Limits, sides: Sides, cell: Length) -> Bool {
  every cells: Int {
    (limits.shortest <= cells <= limits.longest)
      == (sides.min.units <= cells * cell.units <= sides.max.units)
  }
}

// A floor's area is in millionths here, and `max_area` in thousandths.
pub spec fn allows_the_same_area(limits: Limits, max_area: Area?, cell: Length) -> Bool {
  match (limits.max_area, max_area) {
    (some(most), some(area)) => every cells: Int {
      (cells <= most) == (cells * cell.units * cell.units <= area.units * 1000)
    }
    (none, none) => true
    else => false
  }
}

type Coordinate = F64 where -1e8 <= it <= 1e8, "must be within 100,000,000 of 0"
type Pair = (Coordinate, Coordinate)
type Corners = List<Pair> where it.size >= 3, "needs at least three corners"
type Points = List<Pair> where it.size >= 2, "needs at least two points"
type Name = Text where is_name(it), "can't be empty or have a control character"
type SideNumbers = List<Int> where not it.is_empty(), "needs at least one side"
type Degrees = F64 where -360.0 <= it <= 360.0, "must be from -360 to 360"
type Rotations = List<Degrees> where not it.is_empty(), "needs at least one angle"

// The file, as it's written.
data Form {
  unit: Unit,
  lot: Corners,
  street: SideNumbers,
  house: Corners?,
  trees: List<TreeForm> = [],
  features: List<FeatureForm> = [],
  behind_house: Behind??,  // It may be left out, but a null is refused.
  clearances: Clearances,
  sides: Sides,
  max_area: json.RawJson?,  // As an Area?, it could also be a null or a number in quotes.
  path_width: Length,
  cell: Length?,
  rotations: Rotations?,
}

type Behind = front | back

data TreeForm { at: Pair, radius: Distance, clearance: Distance? }
data Clearances { street: Distance, boundary: Distance, house: Distance, tree: Distance }

data FeatureForm {
  name: Name,
  outline: Corners?,
  line: Points?,
  clearance: Distance,
  walkable: Bool = false,
}

Form is Json

// Each clearance is the one that the owner gave. A tree's own replaces the general one, even if
// it's smaller.
spec fn Form.is_kept_in(self, yard: Yard) -> Bool {
  identical(yard.street_clearance, @clearances.street)
    and identical(yard.boundary_clearance, @clearances.boundary)
    and identical(yard.house_clearance, @clearances.house)
    and yard.trees.size == @trees.size
    and every i, given in @trees {
      identical((yard.trees[i].at.x, yard.trees[i].at.y), given.at)
        and identical(yard.trees[i].radius, given.radius)
        and match given.clearance {
          some(own) => identical(yard.trees[i].clearance, own)
          none => identical(yard.trees[i].clearance, @clearances.tree)
        }
    }
}

// The yard has every feature, in order, and a building line just if one was asked for.
spec fn Form.has_features_in(self, yard: Yard) -> Bool {
  yard.features.size == @features.size
    and (every i, given in @features { given.is_kept_as(yard.features[i]) })
    and (yard.building_line is none) == (@behind_house is none)
}

spec fn Form.has_max_area(self, max_area: Area?) -> Bool {
  match @max_area {
    some(written) => written.decode<Area>() returns given and max_area == given
    none => max_area is none
  }
}

spec fn FeatureForm.is_kept_as(self, feature: Feature) -> Bool {
  feature.name == @name
    and identical(feature.clearance, @clearance)
    and feature.is_walkable == @walkable
    and match (@outline, @line) {
      (some(corners), none) => feature.is_outline and joins(feature.sides, corners, corners.size)
      (none, some(points)) =>
        not feature.is_outline and joins(feature.sides, points, points.size - 1)
      else => false
    }
}

// There are `count` sides, each from a point to the next, or from the last back to the first.
spec fn joins(sides: [Segment], points: [Pair], count: Int) -> Bool {
  sides.size == count and count <= points.size and every i, side in sides {
    identical(side.from, point(points[i]))
      and identical(side.to, point(points[if i + 1 < points.size { i + 1 } else { 0 }]))
  }
}

pub fn parse(source: [u8]) -> Request {
  claim if succeeds {
    any json.decode_strict<Form>(_) returned decoded {
      decoded.is_kept_in(result.yard)
        and decoded.has_features_in(result.yard)
        and decoded.has_max_area(result.max_area)
    }
  }

  // A misspelled name is refused, since skipping "tres" would put a cottage on the trees.
  form = json.decode_strict<Form>(source) catch e { fail refusals.of_decoding(e, source) }
  yard = form.yard()
  cell = form.cell else form.unit.usual_cell
  max_area = form.given_max_area()
  limits = limits_in_cells(form.sides, max_area, cell)
    else fail Refusal { message: "no whole number of cells is between sides.min and sides.max" }

  // Otherwise a path couldn't get far enough into the cottage, and good ground would be set aside.
  least = form.path_width + cell * 2
  if form.sides.min < least {
    fail Refusal {
      message: "sides.min must be at least {digits(least)}, the path's width and two cells",
    }
  }

  degrees = form.rotations_to_try(yard, cell)
  Request {
    yard,
    unit: form.unit,
    cell,
    sides: form.sides,
    max_area,
    limits,
    path_width: form.path_width,
    rotations: degrees,
  }
}

fn Form.yard(self) -> Yard {
  claim if succeeds { @is_kept_in(result) and @has_features_in(result) }

  lot = polygon("lot", @lot)
  for number in @street {
    if not 1 <= number <= lot.size {
      fail Refusal { message: "street names side {number}, but the lot's are 1 to {lot.size}" }
    }
  }

  var street = List<Segment>(), boundary = List<Segment>()
  for index, side in lot {
    if @street.has(index + 1) { street.push(side) } else { boundary.push(side) }
  }

  Yard {
    street,
    boundary,
    house: if @house is some(corners) { polygon("house", corners) } else { [] },
    trees: @trees.map(tree => Tree {
      at: point(tree.at),
      radius: tree.radius,
      clearance: tree.clearance else @clearances.tree,
    }),
    features: features(@features),
    building_line: @building_line(lot),
    street_clearance: @clearances.street,
    boundary_clearance: @clearances.boundary,
    house_clearance: @clearances.house,
  }
}

// It's parallel to the first side that `street` lists, which needn't be the first around the lot.
fn Form.building_line(self, lot: [Segment]) -> BuildingLine? {
  behind = (try @behind_house)
    else fail Refusal { message: `behind_house must be "front" or "back"` }
  house = @house else fail Refusal { message: "behind_house needs a house" }
  side = lot[@street[0] - 1]
  street = BuildingLine { through: side.from, inward: geometry.inward(lot, side) }
  corner = match behind {
    :front => house.min_by(pair => street.depth(point(pair)))
    :back => house.max_by(pair => street.depth(point(pair)))
  }

  BuildingLine { ..street, through: point(corner else panic("a house has corners")) }
}

fn Form.given_max_area(self) -> Area? {
  written = try @max_area
  if written.text().to_float() is none { fail Refusal { message: `"max_area": must be a number` } }
  written.decode<Area>() catch e { fail Refusal { message: "\"max_area\": {e.reason}" } }
}

fn features(forms: [FeatureForm]) -> List<Feature> {
  claim if succeeds {
    result.size == forms.size and every i, given in forms { given.is_kept_as(result[i]) }
  }

  var all = List<Feature>()
  for index, given in forms {
    all.push(given.feature() catch e { fail e.in_feature(index, given.name) })
  }

  all
}

fn FeatureForm.feature(self) -> Feature {
  claim if succeeds { @is_kept_as(result) }

  sides = match (@outline, @line) {
    (some(corners), none) => polygon("feature", corners)
    (none, some(points)) => line(points)
    else => fail Refusal { message: "it needs either an outline or a line, and not both" }
  }

  Feature {
    name: @name,
    sides,
    is_outline: @outline is not none,
    clearance: @clearance,
    is_walkable: @walkable,
  }
}

fn line(points: Points) -> List<Segment> {
  segments = geometry.line(points.map(pair => point(pair)))
  if segments.find_where(segment => segment.length() < geometry.touching) is some(index) {
    fail Refusal { message: "points {index + 1} and {index + 2} of its line touch" }
  }

  segments
}

fn point(pair: Pair) -> Point {
  claim identical(result.x, pair.0) and identical(result.y, pair.1)

  Point { x: pair.0, y: pair.1 }
}

fn polygon(name: Str, corners: [Pair]) -> List<Segment> {
  sides = geometry.outline(corners.map(pair => point(pair)))
  if sides.find_where(side => side.length() < geometry.touching) is some(index) {
    fail Refusal { message: "side {index + 1} of the {name} has no length: list each corner once" }
  }

  if geometry.find_fold(sides) is some(index) {
    fail Refusal { message: "the {name}'s outline runs back over itself at corner {index + 1}" }
  }

  if geometry.find_tangle(sides) is some((first, second)) {
    fail Refusal {
      message: "sides {first + 1} and {second + 1} of the {name} meet: list its corners in order",
    }
  }

  sides
}

fn limits_in_cells(sides: Sides, max_area: Area?, cell: Length) -> Limits? {
  claim if result is some(limits) {
    allows_the_same(limits, sides, cell) and allows_the_same_area(limits, max_area, cell)
  }

  claim if result is none {
    every cells: Int { not sides.min.units <= cells * cell.units <= sides.max.units }
  }

  shortest = sides.min.units.ceil_div(cell.units)
  longest = sides.max.units / cell.units
  if shortest > longest { return none }
  Limits { shortest, longest, max_area: max_area.map(area => area_in_cells(area, cell)) }
}

// It divides twice, since the square of a large cell wouldn't fit in an Int.
fn area_in_cells(area: Area, cell: Length) -> Size { area.units * 1000 / cell.units / cell.units }

// The owner's rotations, each once and in her order, or else the usual ones.
fn Form.rotations_to_try(self, yard: Yard, cell: Length) -> List<F64> {
  listed = @rotations else {
    outline = geometry.outline(@lot.map(pair => point(pair)))
    return rotations.usual(yard, outline, @street, float(cell))
  }

  var distinct = List<F64>()
  for degrees in listed { distinct.push_unique(degrees) }
  distinct
}
