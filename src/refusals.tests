import random
import ./yard_files { file_with_features, refusal_of }

// A list with the bad item at this place, counting from 1.
fn list_with(good: Str, bad: Str, place: Int) -> Text {
  "[{"{good}, ".repeat(place - 1)}{bad}, {good}, {good}]"
}

// The file has just this field, whose fault is met before any other is missed.
fn field_refusal(name: Str, value: Str) -> Text { refusal_of("\{\n\"{name}\": {value}}") }

type Ordinal = Int where 1 <= it <= 200

test "a bad side or rotation is counted from 1" (place: Ordinal) {
  (name, bad) = (each("street", "rotations"), each(`"x"`, "null", "[1]", "400.5"))
  expect field_refusal(name, list_with("1", bad, place)).starts_with("item {place} of \"{name}\": ")
}

const good_feature = `{"name": "pool", "outline": [[1, 2], [3, 2], [3, 4], [1, 4]], "clearance": 8}`

test "a bad point is counted from 1, and so is its feature" (place: Ordinal, feature: Ordinal) {
  points = list_with("[1, 2]", each(`["x", 2]`, "[1, 1e9]", "[1]", "[1, 2, 3]", "7", "null"), place)
  for name in ["lot", "house"] {
    expect field_refusal(name, points).starts_with("item {place} of \"{name}\": ")
  }

  for name in ["outline", "line"] {
    entry = "\{\"{name}\": {points}, \"name\": \"shed\"}"
    expect field_refusal("features", list_with(good_feature, entry, feature))
      .starts_with("feature {feature} (shed): item {place} of \"{name}\": ")
  }
}

test "a tree is counted from 1, whatever is wrong with it" (place: Ordinal) {
  (tree, fault) = each(
    ("7", "must be an object"),
    (`{"at": [1, 2]}`, `"radius": is needed`),
    (`{"at": [1]}`, `"at": has the wrong number of items`),
    (`{"at": [1e9, 2]}`, `item 1 of "at": must be within 100,000,000 of 0`),
    (`{"at": [1, "x"]}`, `item 2 of "at": must be a number`),
    (`{"clearance": -1}`, `"clearance": must be from 0 to 100,000,000`),
    (`{"radius": 1, "radius": 1}`, `"radius": appears twice`),
    (`{"radus": 1}`, `"radus": line 2: radus isn't allowed here. Did you mean radius?`),
    (`{"\ud800": 1}`, "has half of a surrogate pair"),
  )

  expect field_refusal("trees", list_with(`{"at": [1, 2], "radius": 1}`, tree, place))
    == "tree {place}: {fault}"
}

test "an unknown name isn't taken for a place in a list" {
  name = each("trees[0]", "features[0].x", "at[0]", "features[9223372036854775807]", "[")
  expect field_refusal(name, "1").starts_with("line 2: the name at column 1 ")
  expect field_refusal("trees", "[\{\"{name}\": 1}]").starts_with("tree 1: line 2: ")
  expect field_refusal("features", "[\{\"{name}\": 1}]").starts_with("feature 1: line 2: ")
}

test "a slip in the JSON is placed by a byte, or a line and a column, counted from 1" (
  place: Ordinal,
) {
  slip = " ".repeat(place - 1) + each("?", "// a comment", "NaN")
  expect refusal_of(slip).ends_with(" at byte {place}")
  expect refusal_of("\{\n{slip}").ends_with(" at line 2, column {place}")
}

test "no refusal of a damaged file has a square bracket" (seed: u32) {
  var rng = random.new(u64(seed))
  file = "{file_with_features(seed)}"
  for _ in 0..20 {
    var words = file.split(' ').map(word => "{word}")
    edit word = words[rng.below(words.size)]
    value = word.trim_chars(ascii_set("[]\{}:,\n"))
    if value.is_empty() { continue }
    word = word.replace(value, [`"x"`, "null", "-1e9", "[1]", "1, 1", "?"][rng.below(6)])
    expect not refusal_of(words.join(" ")).has('[')
  }
}
