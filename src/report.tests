import ./geometry { outline }
import ./plain/footpath as plain_footpath
import ./samples { any_file, full_file, room_to_spare }

// Reads back the points on a line of the report.
fn points_in(line: Str) -> List<Point> {
  line.split('(').list()[1..].map(part => {
    (x, some(y)) = part.trim().trim_suffix(")").cut(',') else panic("a point has two numbers")
    Point { x: number_in(x), y: number_in(y) }
  })
}

fn number_in(word: Str) -> F64 { word.trim().to_float() else panic("it's a number") }

// Three decimal places move a point by less than this.
const rounding = 0.00071

test "the corners and the path that are printed keep the rules" (seed: u32) {
  wanted = request.parse(each(any_file(seed), full_file(seed)))
  findings = survey.best(wanted, 3, confirms: false)
  if findings.surveys[0].site is none { return }

  printed = text(wanted, findings)
  lines = printed.lines()
  expect printed.count("Site") == findings.surveys.size
  for index in 0..findings.surveys.size {
    walls = outline(points_in(lines[3 * index + 1]))
    expect walls.size == 4 and room_to_spare(wanted.yard, walls) > -rounding

    heading_words = lines[3 * index].words().list()
    for i, wall in walls {
      side = number_in(heading_words[if i % 2 == 0 { 2 } else { 4 }])
      expect float(wanted.sides.min) <= side <= float(wanted.sides.max)
      expect (wall.length() - side).abs() < 2.0 * rounding
    }

    bends = points_in(lines[3 * index + 2])
    expect wanted.yard.street.any(side => side.distance(bends[0]) < rounding)
    expect walls.any(wall => wall.distance(bends[bends.size - 1]) < 2.0 * rounding)
    for leg in outline(bends).first_items(bends.size - 1) {
      expect plain_footpath.is_clear(wanted.yard, leg, float(wanted.path_width) - 2.0 * rounding)
    }
  }
}
