// Finds a place on the drawing for each feature's name.
import unicode
import ./geometry { Point }
import ./yard { Feature }

// These are in pixels. Names are set in a monospaced font, so that their widths are known.
pub const font_size = 10
const column_width = 6
const line_height = 12

const most_columns = 60

// A name moves to the first of these lines, counted from its own, that has room for it.
const shifts = [0, -1, 1, -2, 2, -3, 3]

// The point that a feature's name belongs at. It's on the part that's in the box from `low` to
// `high`, or else near to that box.
pub fn anchor(feature: Feature, low: Point, high: Point) -> Point {
  (first, last) = geometry.bounds(feature.sides.flat_map(side => [side.from, side.to]))
  middle = Point {
    x: (first.x.clamp(low.x, high.x) + last.x.clamp(low.x, high.x)) / 2.0,
    y: (first.y.clamp(low.y, high.y) + last.y.clamp(low.y, high.y)) / 2.0,
  }

  if feature.encloses(middle) { return middle }
  side = feature.sides.min_by(each => each.distance(middle)) else panic("a feature has sides")
  side.nearest(middle)
}

// The bytes are limited too, since accents take no columns.
pub fn shortened(name: Str) -> Text {
  unicode.truncate(name.first_bytes(8 * most_columns), most_columns)
}

// The left end of a name's baseline, in pixels.
pub data Place { x: Int, y: Int }

data Span { from: Int, to: Int }

// A panel, as lines of text, with the stretches of each that names have taken.
pub type Sheet { width: Int, lines: List<List<Span>> }

pub fn Sheet.new(width: Int, height: Int) -> Sheet {
  Sheet { width, lines: List.filled_by(height / line_height, _ => []) }
}

// Puts the text wholly on the panel, about the pixel (x, y). It only covers an earlier name if none
// of the lines near there has room.
pub fn Sheet.place(edit self, text: Str, x: F64, y: F64) -> Place {
  width = column_width * unicode.display_width(text)
  from = (x - F64(width) / 2.0).to_int_clamped(column_width, @width - column_width - width)
  span = Span { from, to: from + width + column_width }
  own = (y / F64(line_height)).to_int_clamped(0, @lines.size - 1)
  for shift in shifts {
    edit line = @lines.get(own + shift) else continue
    if line.all(other => other.to <= span.from or span.to <= other.from) {
      line.push(span)
      return Place { x: from, y: baseline(own + shift) }
    }
  }

  Place { x: from, y: baseline(own) }
}

fn baseline(line: Int) -> Int { line * line_height + font_size }
