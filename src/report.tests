import ./geometry { outline }
import ./plain/footpath as plain_footpath
import ./samples { room_to_spare, yard_with_features }
import ./yard { Yard }
import ./yard_files {
  YardFile, file_with_features, file_with_max_area, file_with_random_settings,
  file_without_features,
}

// Reads back the points on a line of the report.
fn points_in(line: Str) -> List<Point> {
  line.split('(').list()[1..].map(part => {
    (x, some(y)) = part.trim().trim_suffix(")").cut(',') else panic("a point has two numbers")
    Point { x: number_in(x), y: number_in(y) }
  })
}

fn number_in(word: Str) -> F64 { word.trim().to_float() else panic("it's a number") }

// Three decimal places move a point by less than this.
const rounding = 0.00071

test "the corners and the path that are printed keep the rules" (seed: u32) {
  wanted =
    each(file_without_features(seed), file_with_features(seed), file_with_max_area(seed)).parse()
  findings = survey.best(wanted, 3, confirms: false)
  if findings.surveys[0].site is none { return }

  printed = text(wanted, findings)
  lines = printed.lines()
  expect printed.count("Site") == findings.surveys.size
  for index in 0..findings.surveys.size {
    walls = outline(points_in(lines[3 * index + 1]))
    expect walls.size == 4 and room_to_spare(wanted.yard, walls) > -rounding

    heading_words = lines[3 * index].words().list()
    for i, wall in walls {
      side = number_in(heading_words[if i % 2 == 0 { 2 } else { 4 }])
      expect float(wanted.sides.min) <= side <= float(wanted.sides.max)
      expect (wall.length() - side).abs() < 2.0 * rounding
    }

    bends = points_in(lines[3 * index + 2])
    expect wanted.yard.street.any(side => side.distance(bends[0]) < rounding)
    expect walls.any(wall => wall.distance(bends[bends.size - 1]) < 2.0 * rounding)
    for leg in outline(bends).first_items(bends.size - 1) {
      expect plain_footpath.is_clear(wanted.yard, leg, float(wanted.path_width) - 2.0 * rounding)
    }
  }
}

test "no area that's printed is larger than max_area" (seed: u32, confirms: Bool) {
  wanted = file_with_max_area(seed).parse()
  max_area = float(wanted.max_area else panic("the file gives one"))
  words = text(wanted, survey.best(wanted, 3, confirms)).words().list()
  for i, word in words {
    if word == "m²" { expect number_in(words[i - 1]) <= max_area }
  }
}

test "smaller cells are suggested once, just if nothing fits or there's room with no path" (
  seed: u32,
  unit: request.Unit,
  confirms: Bool,
) {
  file = each(file_with_features(seed), file_with_max_area(seed))
  wanted = YardFile { ..file, unit }.parse()
  printed = text(wanted, survey.best(wanted, 3, confirms), shows_distances: seed % 3 == 0)
  falls_short = printed.contains("No cottage fits.") or printed.contains("There's room for")
  expect printed.count("Cells smaller") == Int(falls_short)
  if falls_short {
    expect printed.lines().last_items(2)[0]
      == "Cells smaller than {float(wanted.cell)} {unit.name} may find a close fit or a narrow passage."
  }
}

// This measures from the street itself, and finds which way is into the lot by taking a step.
test "no printed corner is less deep than the house's front or back" (seed: u32, is_back: Bool) {
  yard = yard_with_features(seed)
  behind_house: Text = if is_back { "back" } else { "front" }
  wanted = YardFile { ..file_with_random_settings(yard, seed), behind_house }.parse()
  depths = yard.house.map(wall => depth_in(yard, wall.from)).sorted_by(depth => depth)
  level = depths[if is_back { depths.size - 1 } else { 0 }]
  for line in text(wanted, survey.best(wanted, 3, confirms: false)).lines() {
    if not line.starts_with("  corners") { continue }
    expect points_in(line).all(corner => depth_in(yard, corner) > level - rounding)
  }
}

fn depth_in(yard: Yard, point: Point) -> F64 {
  (side, middle) = (yard.street[0], yard.street[0].point_at(0.5))
  left = (side.degrees() + 90.0).to_radians()
  step = Point { x: middle.x + 0.001 * left.cos(), y: middle.y + 0.001 * left.sin() }
  depth = (point.x - middle.x) * left.cos() + (point.y - middle.y) * left.sin()
  if geometry.encloses(yard.lot(), step) { depth } else { -depth }
}

// Finds the distance from a rectangle to a side by closing in on the side's nearest point, and so
// shares nothing with `gap`.
fn slow_distance(corners: [Point], side: Segment) -> F64 {
  var low = 0.0, high = 1.0
  for _ in 0..60 {
    (first, second) = ((2.0 * low + high) / 3.0, (low + 2.0 * high) / 3.0)
    if beyond(corners, side.point_at(first)) < beyond(corners, side.point_at(second)) {
      high = second
    } else {
      low = first
    }
  }

  beyond(corners, side.point_at(low))
}

fn beyond(corners: [Point], point: Point) -> F64 {
  squares = [corners[1], corners[3]].map(end => {
    (start, length) = (corners[0], corners[0].distance(end))
    along =
      ((point.x - start.x) * (end.x - start.x) + (point.y - start.y) * (end.y - start.y)) / length
    (along - along.clamp(0.0, length)).powi(2)
  })

  squares.sum().sqrt()
}

test "each site's distances are the shortest, in order, and no less than the clearances" (
  seed: u32,
) {
  wanted = each(file_with_features(seed), file_with_max_area(seed)).parse()
  (yard, findings) = (wanted.yard, survey.best(wanted, 3, confirms: false))
  lines = text(wanted, findings, shows_distances: true).lines()
  expect lines.filter(line => not line.starts_with("  distances")) == text(wanted, findings).lines()

  for index, survey in findings.surveys {
    corners = survey.frame.corners((survey.site else return).rect)
    var expected = List<(Str, List<F64>, F64)>()
    for (name, sides, clearance) in [
      ("street", yard.street, yard.street_clearance),
      ("boundary", yard.boundary, yard.boundary_clearance),
      ("house", yard.house, yard.house_clearance),
    ] {
      expected.push((name, sides.map(side => slow_distance(corners, side)), clearance))
    }

    expected.push(("trees", yard.trees.map(tree => beyond(corners, tree.at) - tree.radius), 0.0))
    for feature in yard.features {
      lengths = feature.sides.map(side => slow_distance(corners, side))
      expected.push((feature.name, lengths, feature.clearance))
    }

    expected.retain(((_, lengths, _)) => not lengths.is_empty())
    entries = lines[4 * index + 3].trim_prefix("  distances: ").split(',').list()
    expect entries.size == expected.size
    for i, (name, lengths, clearance) in expected {
      [label, length, "m"] = entries[i].words().list() else panic("it's a name and a length")
      shortest = lengths.min() else panic("it isn't empty")
      expect label == name and (number_in(length) - shortest).abs() < 0.00051
      expect number_in(length) > clearance - 0.00051
    }
  }
}
