// Tells the owner where her file is wrong, in her own terms.
import json
import ./yard { is_name }

pub data Refusal { message: Text }

// The refusal of a file that the JSON decoder didn't accept.
pub fn of_decoding(error: json.Error, source: [u8]) -> Refusal {
  Refusal { message: explain(error, source) }
}

// Says which feature this is about. `index` counts from 0.
pub fn Refusal.in_feature(self, index: Int, name: Str) -> Refusal {
  Refusal { message: "{feature_label(index, name)}: {@message}" }
}

// The decoder gives a place such as trees[1].at[0], which counts from 0. The owner counts from 1.
fn explain(error: json.Error, source: [u8]) -> Text {
  path = path_of(error)
  (list, index, rest) = cut_at_item(path) else return count_bytes_from_1("{error}")
  label = match list {
    "trees" => "tree {index + 1}"
    "features" => feature_label_in(source, index)
    else => return "{field_label(path)}: {error.reason}"
  }

  field = rest.strip_prefix(".") else return "{label}: {error.reason}"
  "{label}: {field_label(field)}: {error.reason}"
}

// Leaves out an unknown name that could be taken for a place in a list.
fn path_of(error: json.Error) -> Str {
  known = error.logged_path()
  if error.path.strip_prefix(known) is some(name) and name.has('[') { known } else { error.path }
}

// Cuts "trees[1].at" into ("trees", 1, ".at").
fn cut_at_item(path: Str) -> (Str, Int, Str)? {
  (list, after) = path.cut('[')
  (position, rest) = (try after).cut(']')
  (list, try position.to_int(), try rest)
}

// A point in a list is one item, whichever of its numbers is at fault.
fn field_label(path: Str) -> Text {
  (list, index, _) = cut_at_item(path) else return "\"{path}\""
  "item {index + 1} of \"{list}\""
}

// The decoder counts lines and columns from 1, but on the first line it counts bytes, from 0.
fn count_bytes_from_1(message: Str) -> Text {
  (fault, after) = message.cut_text(" at byte ")
  offset = after?.to_int() else return message
  "{fault} at byte {offset + 1}"
}

// The decoder only knows a feature by its position, so this looks up its name.
fn feature_label_in(source: [u8], index: Int) -> Text {
  file = json.parse(source) catch _ { return feature_label(index, none) }
  feature_label(index, file.at("features").item(index).at("name").as_text())
}

fn feature_label(index: Int, name: Str?) -> Text {
  if name is some(text) and is_name(text) {
    "feature {index + 1} ({text})"
  } else {
    "feature {index + 1}"
  }
}
