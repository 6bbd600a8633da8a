import ./geometry { outline }
import ./plain/footpath as plain_footpath
import ./samples { any_file, any_file_of, full_file, full_yard, room_to_spare }
import ./yard { Yard }

// Reads back the points on a line of the report.
fn points_in(line: Str) -> List<Point> {
  line.split('(').list()[1..].map(part => {
    (x, some(y)) = part.trim().trim_suffix(")").cut(',') else panic("a point has two numbers")
    Point { x: number_in(x), y: number_in(y) }
  })
}

fn number_in(word: Str) -> F64 { word.trim().to_float() else panic("it's a number") }

// Three decimal places move a point by less than this.
const rounding = 0.00071

test "the corners and the path that are printed keep the rules" (seed: u32) {
  wanted = request.parse(each(any_file(seed), full_file(seed)))
  findings = survey.best(wanted, 3, confirms: false)
  if findings.surveys[0].site is none { return }

  printed = text(wanted, findings)
  lines = printed.lines()
  expect printed.count("Site") == findings.surveys.size
  for index in 0..findings.surveys.size {
    walls = outline(points_in(lines[3 * index + 1]))
    expect walls.size == 4 and room_to_spare(wanted.yard, walls) > -rounding

    heading_words = lines[3 * index].words().list()
    for i, wall in walls {
      side = number_in(heading_words[if i % 2 == 0 { 2 } else { 4 }])
      expect float(wanted.sides.min) <= side <= float(wanted.sides.max)
      expect (wall.length() - side).abs() < 2.0 * rounding
    }

    bends = points_in(lines[3 * index + 2])
    expect wanted.yard.street.any(side => side.distance(bends[0]) < rounding)
    expect walls.any(wall => wall.distance(bends[bends.size - 1]) < 2.0 * rounding)
    for leg in outline(bends).first_items(bends.size - 1) {
      expect plain_footpath.is_clear(wanted.yard, leg, float(wanted.path_width) - 2.0 * rounding)
    }
  }
}

// This measures from the street itself, and finds which way is into the lot by taking a step.
test "no printed corner is less deep than the house's front or back" (seed: u32, is_back: Bool) {
  yard = full_yard(seed)
  field = if is_back { `"behind_house": "back", ` } else { `"behind_house": "front", ` }
  wanted = request.parse(any_file_of(yard, seed).replace(`"unit"`, field + `"unit"`))
  depths = yard.house.map(wall => depth_in(yard, wall.from)).sorted_by(depth => depth)
  level = depths[if is_back { depths.size - 1 } else { 0 }]
  for line in text(wanted, survey.best(wanted, 3, confirms: false)).lines() {
    if not line.starts_with("  corners") { continue }
    expect points_in(line).all(corner => depth_in(yard, corner) > level - rounding)
  }
}

fn depth_in(yard: Yard, point: Point) -> F64 {
  (side, middle) = (yard.street[0], yard.street[0].point_at(0.5))
  left = (side.degrees() + 90.0).to_radians()
  step = Point { x: middle.x + 0.001 * left.cos(), y: middle.y + 0.001 * left.sin() }
  depth = (point.x - middle.x) * left.cos() + (point.y - middle.y) * left.sin()
  if geometry.encloses(yard.lot(), step) { depth } else { -depth }
}
