import random
import ./lengths { Thousandths }
import ./samples { at, box, fence, pool, walkable, yard_with_features, yard_without_features }
import ./yard_files { YardFile, file_of, refusal_of, with_field }

const good_file = """
  \{"unit": "m", "lot": [[0, 0], [20, 0], [20, 30], [0, 30]], "street": [1],
   "house": [[2, 5], [12, 5], [12, 15], [2, 15]],
   "trees": [\{"at": [5, 25], "radius": 0.3}, \{"at": [15, 25], "radius": 0.5, "clearance": 4}],
   "clearances": \{"street": 6, "boundary": 1.2, "house": 1.8, "tree": 2},
   "sides": \{"min": 3, "max": 8}, "path_width": 0.9}
  """

const lot_corners = "[0, 0], [20, 0], [20, 30], [0, 30]"

fn parse_with(field: Str) -> Request { parse(with_field(good_file, field)) }

fn refusal(part: Str, replacement: Str) -> Text { refusal_of(good_file.replace(part, replacement)) }

test "a file becomes a yard" {
  lot = box(0.0, 0.0, 20.0, 30.0)
  expect parse(good_file).yard == Yard {
    street: lot[..1],
    boundary: lot[1..],
    house: box(2.0, 5.0, 12.0, 15.0),
    trees: [
      Tree { at: at(5.0, 25.0), radius: 0.3, clearance: 2.0 },
      Tree { at: at(15.0, 25.0), radius: 0.5, clearance: 4.0 },
    ],
    features: [],
    building_line: none,
    street_clearance: 6.0,
    boundary_clearance: 1.2,
    house_clearance: 1.8,
  }
}

test "any yard is read just as it was written" (seed: u32) {
  yard = each(yard_without_features(seed), yard_with_features(seed))
  found = YardFile { ..file_of(yard, Sides { min: 3, max: 8 }), path_width: 0.9 }.parse().yard
  expect found == Yard { ..yard, boundary: found.boundary }
  expect found.boundary.size == yard.boundary.size
  expect yard.boundary.all(side => found.boundary.has(side))
}

test "a tree's own clearance replaces the general one, whichever is larger" (
  general: Distance,
  own: List<Distance?>,
) {
  trees = own.map(clearance => {
    field = if clearance is some(distance) { `, "clearance": ` + "{distance}" } else { "" }
    `{"at": [5, 25], "radius": 0.3` + field + "}"
  })

  lines = good_file.replace(`"tree": 2`, "\"tree\": {general}").lines()
  source = "{lines[0]} \"trees\": [{trees.join(",")}], {lines[3]} {lines[4]}"
  expect parse(source).yard.trees.map(tree => tree.clearance)
    == own.map(clearance => clearance else general)
}

test "the owner's cell and rotations replace the usual ones, and her lengths are kept" (
  seed: u64,
  unit: Unit,
) {
  var rng = random.new(seed)
  (cell, path_width) = (length_up_to(edit rng, 1), length_up_to(edit rng, 5))
  shortest = path_width + 2 + length_up_to(edit rng, 20)
  sides = Sides { min: shortest, max: shortest + 1 + length_up_to(edit rng, 90) }
  rotations = List.filled_by(1 + rng.below(120), _ => 720.0 * rng.float() - 360.0)
  source = good_file
    .replace(`"m"`, "\"{unit.name}\"")
    .replace("0.9", "{path_width}")
    .replace(`3, "max": 8`, "{sides.min}, \"max\": {sides.max}")
  expect parse(source).cell == if unit == :m { 0.1 } else { 0.5 }

  found = parse(with_field(source, "\"cell\": {cell}, \"rotations\": {rotations}"))
  expect (found.unit, found.cell, found.sides, found.path_width, found.rotations)
    == (unit, cell, sides, path_width, rotations)
}

fn length_up_to(edit rng: random.Rng, most: Int) -> Length {
  Thousandths.units(1 + rng.below(1000 * most))
}

test "side limits round inward to whole cells" {
  expect parse(good_file).limits == Limits { shortest: 30, longest: 80 }
  expect parse_with(`"cell": 0.35`).limits == Limits { shortest: 9, longest: 22 }
  expect parse_with(`"cell": 9`) fails Refusal {
    message: "no whole number of cells is between sides.min and sides.max",
  }
}

test "max_area rounds down to whole cells, and exactly that much is allowed" {
  (area, cells) =
    each(("49", 4900), ("49.009", 4900), ("48.999", 4899), ("0.001", 0), ("1e8", 10_000_000_000))
  expect parse_with("\"max_area\": {area}").limits
    == Limits { shortest: 30, longest: 80, max_area: cells }
}

test "max_area is counted in the smallest cells and in the largest" {
  expect area_in_cells(100_000_000, 0.001) == 100_000_000_000_000
  expect area_in_cells(100_000_000, 100_000_000) == 0
}

test "a max_area that's out of range, too fine or not a number is refused by name" {
  area = each("0", "-1", "100000000.001", "1e400", "49.0001", "null", "true", "[49]", `"49"`, `""`)
  expect refusal_of(with_field(good_file, "\"max_area\": {area}")).contains("max_area")
}

test "a cottage has to be wider than its path" {
  expect refusal(`"min": 3`, `"min": 1.1`) == "accepted"
  expect refusal(`"min": 3`, `"min": 1.099`)
    == "sides.min must be at least 1.1, the path's width and two cells"
}

test "rotations are the owner's, or else the usual ones and the lot's own" {
  expect parse_with(`"rotations": [10, -5, 10]`).rotations == [10.0, -5.0]
  expect parse(good_file).rotations == [0.0, 15.0, 30.0, 45.0, 60.0, 75.0]
  expect parse(good_file.replace("[20, 30]", "[20, 45]")).rotations
      .map(degrees => degrees.to_fixed(1))
    == ["0.0", "15.0", "30.0", "36.9", "45.0", "60.0", "75.0"]
}

test "an outline that isn't one is refused" {
  expect refusal("[20, 30], [0, 30]", "[0, 30], [20, 30]")
    == "sides 2 and 4 of the lot meet: list its corners in order"
  expect refusal("[2, 15]", "[2, 15], [2, 5]")
    == "side 5 of the house has no length: list each corner once"
  expect refusal(", [20, 30], [0, 30]", "") == `"lot": needs at least three corners`
}

test "an outline that runs back over itself is refused" {
  folded = "the lot's outline runs back over itself at corner"
  expect refusal(lot_corners, "[0, 0], [50, 0], [100, 0]") == "{folded} 1"
  expect refusal(lot_corners, "[50, 0], [100, 0], [0, 0]") == "{folded} 2"
  expect refusal(lot_corners, "[0, 0], [0.1, 0.3], [0.3, 0.9]") == "{folded} 1"
  expect refusal(lot_corners, "[0, 0], [30.4, 22.8], [7.2, 5.4], [-4.8, 21.4]") == "{folded} 2"
  expect refusal("[12, 15], [2, 15]", "[7, 5]")
    == "the house's outline runs back over itself at corner 1"
}

test "a corner on a slanting side is refused, whichever way it's rounded" {
  along = each(1..40)
  corner = "[{(0.8 * F64(along)).to_fixed(1)}, {(0.6 * F64(along)).to_fixed(1)}]"
  expect refusal(lot_corners, "[0, 0], [32, 24], [32, 50], {corner}, [0, 50]")
    == "sides 1 and 3 of the lot meet: list its corners in order"
}

test "a thin lot, or a corner partway along a straight side, is accepted" {
  expect refusal(lot_corners, "[0, 0], [50, 0.001], [100, 0]") == "accepted"
  expect refusal(lot_corners, "[0, 0], [50, 0], [100, 0], [50, 30]") == "accepted"
}

test "a turned lot with a notch in one side is accepted" {
  notched = """
    [1.5, 4.8], [11.9, 12.6], [9.5, 15.8], [10.3, 16.4], [12.7, 13.2], [19.9, 18.6], [13.9, 26.6],
    [-4.5, 12.8]
    """
  expect refusal(lot_corners, notched) == "accepted"
}

test "a wrong number or name is refused" {
  expect refusal("[1]", "[5]") == "street names side 5, but the lot's are 1 to 4"
  expect refusal("[1]", "[0]") == "street names side 0, but the lot's are 1 to 4"
  expect refusal("[1]", "[]") == `"street": needs at least one side`
  expect refusal("1.2", each("-1", `"NaN"`))
    == `"clearances.boundary": must be from 0 to 100,000,000`
  expect refusal(`"min": 3`, `"min": 9`) == `"sides": min is above max`
  expect refusal(`"min": 3`, `"min": 3.0001`)
    == `"sides.min": must have at most 3 digits after the point`
  expect refusal("trees", "tres") == "line 3: tres isn't allowed here. Did you mean trees?"
  expect refusal(`, "tree": 2`, "") == `"clearances.tree": is needed`
}

const pool_entry = `{"name": "pool", "outline": [[1, 2], [3, 2], [3, 4], [1, 4]], "clearance": 8}`

test "features are read in order, and aren't walkable unless they say so" {
  fence_entry = """
    \{"name": "fence", "line": [[0, 0], [5, 5], [5, 0], [0, 5], [0, 0], [0, 1]], "clearance": 0,
     "walkable": true}
    """
  points = [at(0.0, 0.0), at(5.0, 5.0), at(5.0, 0.0), at(0.0, 5.0), at(0.0, 0.0), at(0.0, 1.0)]
  expected = pool(box(1.0, 2.0, 3.0, 4.0), 8.0)
  expect parse_with("\"features\": [{pool_entry}, {fence_entry}, {pool_entry}]").yard.features
    == [expected, walkable(fence(points)), expected]
}

// The feature comes after a good one.
fn feature_refusal(fields: Str) -> Text {
  refusal_of(with_field(good_file, "\"features\": [{pool_entry}, \{{fields}}]"))
}

fn shape_refusal(shape: Str) -> Text {
  feature_refusal("{shape}, \"clearance\": 1, \"name\": \"shed\"")
}

test "a feature with a bad outline is refused by its name" {
  (corners, reason) = each(
    (
      "[0, 0], [3, 3], [3, 0], [0, 3]",
      "sides 1 and 3 of the feature meet: list its corners in order",
    ),
    (
      "[0, 0], [3, 0], [3, 3], [0, 0]",
      "side 4 of the feature has no length: list each corner once",
    ),
    ("[0, 0], [1, 0], [3, 0]", "the feature's outline runs back over itself at corner 1"),
    ("[0, 0], [1, 0]", `"outline": needs at least three corners`),
    ("[0, 0], [1, 0], [1, 1e9]", `item 3 of "outline": must be within 100,000,000 of 0`),
    ("[0, 0], [1, 0], 7", `item 3 of "outline": must be a list`),
  )

  expect shape_refusal("\"outline\": [{corners}]") == "feature 2 (shed): {reason}"
}

test "a feature with a bad line, or with both shapes or neither, is refused by its name" {
  (shape, reason) = each(
    (`"line": [[0, 0]]`, `"line": needs at least two points`),
    (`"line": [[0, 0], [1, 1], [1, 1.0000009]]`, "points 2 and 3 of its line touch"),
    (`"walkable": true`, "it needs either an outline or a line, and not both"),
    (
      `"line": [[0, 0], [1, 1]], "outline": [[0, 0], [1, 0], [1, 1]]`,
      "it needs either an outline or a line, and not both",
    ),
  )

  expect shape_refusal(shape) == "feature 2 (shed): {reason}"
  expect shape_refusal(`"line": [[1, 1], [1, 1.000002], [1, 1]]`) == "accepted"
}

const short_line = `"line": [[0, 0], [1, 1]]`

test "a feature with a missing, repeated, unknown or negative field is refused for that field" {
  expect feature_refusal(short_line + `, "name": "shed"`)
    == `feature 2 (shed): "clearance": is needed`
  expect feature_refusal(short_line + `, "name": "shed", "clearance": -1`)
    == `feature 2 (shed): "clearance": must be from 0 to 100,000,000`
  expect shape_refusal(short_line + `, "walkble": true`)
    == `feature 2 (shed): "walkble": line 1: walkble isn't allowed here. Did you mean walkable?`
  expect shape_refusal(short_line + `, "clearance": 2`) == `feature 2: "clearance": appears twice`
  expect feature_refusal(short_line + `, "clearance": 1`) == `feature 2: "name": is needed`
}

test "a name is refused just if it's empty or has a control character" {
  with_name = short_line + `, "clearance": 1, "name": "NAME"`
  bad = each("", `a\nb`, `\t`, `\u0000`, `\u001f`, `\u007f`, `a\u0080`, `\u009f`)
  expect feature_refusal(with_name.replace("NAME", bad))
    == `feature 2: "name": can't be empty or have a control character`
  for good in [" ", "~", `\u00a0`, "池 & <étang>", `\"\\`] {
    expect feature_refusal(with_name.replace("NAME", good)) == "accepted"
  }
}

test "depth runs into the lot from the first side that street lists, whichever way its corners run" {
  (corners, street, inward, front, back) = each(
    (lot_corners, "[1]", at(0.0, 1.0), 5.0, 15.0),
    (lot_corners, "[3, 1]", at(0.0, -1.0), 15.0, 5.0),
    (lot_corners, "[2, 1, 4]", at(-1.0, 0.0), 12.0, 2.0),
    ("[0, 0], [0, 30], [20, 30], [20, 0]", "[4, 1]", at(0.0, 1.0), 5.0, 15.0),
    ("[0, 0], [0, 30], [20, 30], [20, 0]", "[1, 4]", at(1.0, 0.0), 2.0, 12.0),
    // Most of this lot is on the street's side of its fourth side.
    ("[0, 0], [20, 0], [20, 30], [2, 30], [2, 31], [0, 31]", "[4]", at(-1.0, 0.0), 12.0, 2.0),
  )

  (word, level) = each(("front", front), ("back", back))
  source =
    good_file.replace(lot_corners, corners).replace("[1]", "{street}, \"behind_house\": \"{word}\"")
  line = parse(source).yard.building_line else panic("there's a line")
  expect line.inward == inward and line.depth(at(level, level)) == 0.0
}

test "behind_house is refused unless it's front or back, and there's a house" {
  value = each(`"side"`, `"Front"`, `""`, "true", "0", "null", `["back"]`, `{"back": 1}`)
  expect refusal_of(with_field(good_file, "\"behind_house\": {value}")).contains("behind_house")
  expect refusal(`"house": [[2, 5], [12, 5], [12, 15], [2, 15]]`, `"behind_house": "front"`)
    == "behind_house needs a house"
}
