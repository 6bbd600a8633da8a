// Writes the yard files that tests give to the reader or to the whole program.
import json
import random
import ./geometry { Point, Segment }
import ./lengths { Thousandths }
import ./request { Request, Sides, Unit }
import ./samples { any_degrees, yard_with_features, yard_without_features }
import ./yard { Feature, Yard }

// A file's fields. Corners, trees and features are written as JSON, so that they can be wrong too.
// To vary a file, replace a field, as in `YardFile { ..file, max_area: 100 }`.
pub data YardFile {
  unit: Unit = :m,
  lot: Text,
  street: List<Int> = [1],
  house: Text? = none,
  trees: List<Text>? = none,
  features: List<Text>? = none,
  behind_house: Text? = none,
  clearances: Clearances = Clearances {},
  sides: Sides,
  max_area: Thousandths? = none,
  path_width: Thousandths = 1,
  cell: Thousandths? = none,
  rotations: List<F64>? = none,
}

pub data Clearances { street: F64 = 0.0, boundary: F64 = 0.0, house: F64 = 0.0, tree: F64 = 0.0 }

pub YardFile is Shown {
  fn text(self) -> Text {
    Clearances { street, boundary, house, tree } = @clearances
    fields: List<(Str, Text?)> = [
      ("unit", json.quote(@unit.name)),
      ("lot", @lot),
      ("street", "{@street}"),
      ("house", @house),
      ("trees", @trees.map(entries => list(entries))),
      ("features", @features.map(entries => list(entries))),
      ("behind_house", @behind_house.map(word => json.quote(word))),
      (
        "clearances",
        """
          \{"street": {street}, "boundary": {boundary}, "house": {house}, "tree": {tree}}
          """,
      ),
      ("sides", "\{\"min\": {number(@sides.min)}, \"max\": {number(@sides.max)}}"),
      ("max_area", @max_area.map(area => number(area))),
      ("path_width", number(@path_width)),
      ("cell", @cell.map(cell => number(cell))),
      ("rotations", @rotations.map(degrees => "{degrees}")),
    ]

    "\{" + fields.filter_map(((name, value)) => "\"{name}\": {try value}").join(",\n ") + "}"
  }
}

fn list(items: [Text]) -> Text { "[{items.join(",")}]" }

fn number(value: Thousandths) -> Text { value.text().without_trailing_zeros() }

pub fn YardFile.parse(self) -> Request { request.parse("{self}") }

pub fn refusal_of(source: Str) -> Text {
  _ = request.parse(source) catch e { return e.message }
  "accepted"
}

// Adds a field, such as `"cell": 0.25`, to a file that's already text.
pub fn with_field(file: Str, field: Str) -> Text { "\{{field}, {file.trim_prefix("\{")}" }

// The file that describes this yard, apart from any building line.
pub fn file_of(yard: Yard, sides: Sides) -> YardFile {
  var lot: List<Segment> = [yard.street[0]], street = List<Int>()
  while lot.size < yard.lot().size {
    lot.push(
      yard.lot().first_where(side => side.from == lot[lot.size - 1].to) else panic("it's closed")
    )
  }

  for i, side in lot {
    if yard.street.has(side) { street.push(i + 1) }
  }

  YardFile {
    lot: corners(lot),
    street,
    house: corners(yard.house),
    trees: yard.trees.map(tree => {
      "\{\"at\": {pair(tree.at)}, \"radius\": {tree.radius}, \"clearance\": {tree.clearance}}"
    }),
    features: yard.features.map(feature => feature_entry(feature)),
    clearances: Clearances {
      street: yard.street_clearance,
      boundary: yard.boundary_clearance,
      house: yard.house_clearance,
    },
    sides,
  }
}

fn feature_entry(feature: Feature) -> Text {
  starts = feature.sides.map(side => pair(side.from)).join(",")
  end = pair(feature.sides[feature.sides.size - 1].to)
  shape = if feature.is_outline { "\"outline\": [{starts}]" } else { "\"line\": [{starts},{end}]" }
  """
    \{"name": {json.quote(feature.name)}, {shape}, "clearance": {feature.clearance},
     "walkable": {feature.is_walkable}}
    """
}

fn corners(sides: [Segment]) -> Text { list(sides.map(side => pair(side.from))) }

fn pair(point: Point) -> Text { "[{point.x}, {point.y}]" }

// The sides, the cell, the path's width and up to six rotations all come from the seed.
pub fn file_with_random_settings(yard: Yard, seed: u32) -> YardFile {
  var rng = random.new(u64(seed) + 1)
  rotations = List.filled_by(1 + rng.below(6), _ => any_degrees(edit rng))
  cells: List<Thousandths> = [0.25, 0.4, 0.5]
  path_widths: List<Thousandths> = [0.3, 0.5, 1]
  cell = cells[rng.below(3)]
  shortest = Thousandths.units(1000 * (2 + rng.below(3)))
  sides = Sides { min: shortest, max: shortest + Thousandths.units(1000 * (1 + rng.below(8))) }
  YardFile { ..file_of(yard, sides), cell, path_width: path_widths[rng.below(3)], rotations }
}

pub fn file_without_features(seed: u32) -> YardFile {
  file_with_random_settings(yard_without_features(seed), seed)
}

// It may also ask to build behind the house.
pub fn file_with_features(seed: u32) -> YardFile {
  words: List<Text?> = [none, none, "front", "back"]
  file = file_with_random_settings(yard_with_features(seed), seed)
  YardFile { ..file, behind_house: words[seed / 8 % 4] }
}

// It has features too. The `max_area` is usually less than there's room for.
pub fn file_with_max_area(seed: u32) -> YardFile {
  var rng = random.new(u64(seed) + 5)
  max_area = Thousandths.units(1 + rng.below([20_000, 50_000][rng.below(2)]))
  YardFile { ..file_with_features(seed), max_area }
}
