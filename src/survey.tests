import random
import ./geometry { outline }
import ./grid { Cell }
import ./lengths { Thousandths }
import ./plain/survey as plain_survey
import ./request { Sides }
import ./samples {
  any_feature, at, expect_a_clear_walk, irregular_yard, room_to_spare, to_plain, yard_with_features,
}
import ./yard { Yard }
import ./yard_files {
  YardFile, file_of, file_with_features, file_with_max_area, file_with_random_settings,
  file_without_features, with_field,
}

// The lot is 10 by 5, and turned by 36.87°.
fn turned_lot(min: Length, max: Length) -> YardFile {
  YardFile { lot: "[[0, 0], [8, 6], [5, 10], [-3, 4]]", sides: Sides { min, max }, cell: 0.25 }
}

fn surveys(file: YardFile, count: Size) -> List<Survey> { best(file.parse(), count).surveys }

test "the best site lies along a turned lot, and the rest follow by area" {
  found = surveys(turned_lot(3, 12), 3)
  expect found.map(survey => survey.frame.degrees.to_fixed(1)) == ["36.9", "30.0", "45.0"]
  site = found[0].site else panic("there's a site")
  expect site.width == 10 and site.depth == 5
  for i, corner in [at(0.0, 0.0), at(8.0, 6.0), at(5.0, 10.0), at(-3.0, 4.0)] {
    expect found[0].frame.corners(site.rect)[i].distance(corner) < 1e-9
  }
}

test "the earlier rotation wins a tie" {
  found = surveys(YardFile { ..turned_lot(3, 3), rotations: [40.0, 10.0, 20.0] }, 2)
  expect found.map(survey => (survey.frame.degrees, survey.cells())) == [(40.0, 144), (10.0, 144)]
}

test "rotations without a site are left out, unless there's no site at all" {
  expect surveys(turned_lot(5, 6), 3).map(each => each.cells()) == [480]
  expect surveys(turned_lot(6, 6), 3).map(each => each.cells()) == [0]
}

test "a disagreement at any rotation stops the search" {
  OldModule.search.answer_next(Rect { x: 0, y: 0, width: 2, height: 2 })
  expect surveys(turned_lot(5, 6), 3) fails Disagreement { swept: 0, searched: 4, .. }
}

test "each rotation is confirmed, even one that can't be shown" {
  file = YardFile { ..turned_lot(3, 3), rotations: [40.0, 10.0, 20.0, 30.0] }
  wrong = each(0..4)
  for order in 0..4 {
    OldModule.search.answer_next(Rect {
      x: 0,
      y: 0,
      width: 12,
      height: if order == wrong { 13 } else { 12 },
    })

    if order == wrong { break }
  }

  expect surveys(file, 1) fails Disagreement { swept: 144, searched: 156, .. }
}

const narrow_way_back = YardFile {
  lot: "[[0, 0], [10, 0], [10, 20], [0, 20]]",
  house: "[[0, 4], [9.5, 4], [9.5, 12], [0, 12]]",
  sides: Sides { min: 3, max: 9 },
  cell: 0.25,
  rotations: [0.0],
}

test "a smaller site in front wins if the way to the back is too narrow" {
  findings = best(narrow_way_back.parse(), 1)
  expect findings.surveys[0].site?.rect == Rect { x: 0, y: 0, width: 36, height: 16 }
  expect findings.cells_without_path == 36 * 32
}

test "a passage has to be wider than the path, however small the cell" {
  cell = each<Length>(0.5, 0.05)
  is_wider = each(false, true)
  wall = if is_wider { 17.0 - 2.0 * float(cell) } else { 17.0 }
  wanted = YardFile {
    lot: "[[0, 0], [20, 0], [20, 30], [0, 30]]",
    house: "[[0, 2], [{wall}, 2], [{wall}, 9], [0, 9]]",
    sides: Sides { min: 10, max: 10 },
    path_width: 3,
    cell,
    rotations: [0.0, 30.0],
  }.parse()

  findings = best(wanted, 1)
  expect findings.cells_without_path > 0 and (findings.surveys[0].site is not none) == is_wider
}

test "an empty lot has a path, even if its street runs through the middles of a row of cells" {
  file = YardFile {
    lot: "[[20.35, 20.35], [0, 20.35], [0, 0], [20.35, 0]]",
    sides: Sides { min: 4, max: 30 },
    rotations: [0.0],
  }

  expect surveys(file, 1)[0].cells() == 203 * 203
}

test "a cottage isn't put over a tree with no size, even one on the corner of a cell" {
  place = each("[4, 5]", "[4, 5.1]", "[4.1, 5.1]")
  file = YardFile {
    lot: "[[0, 0], [10, 0], [10, 10], [0, 10]]",
    trees: ["\{\"at\": {place}, \"radius\": 0}"],
    sides: Sides { min: 3, max: 10 },
    cell: 0.25,
    rotations: [0.0],
  }

  expect surveys(file, 1)[0].site?.rect == Rect { x: 17, y: 0, width: 23, height: 40 }
}

test "the old search also confirms the room that there was before any ground was set aside" {
  OldModule.search.answer_next(Rect { x: 0, y: 0, width: 36, height: 16 })
  OldModule.search.answer_next(Rect { x: 0, y: 48, width: 36, height: 33 })
  expect best(narrow_way_back.parse(), 1) fails Disagreement { swept: 1152, searched: 1188, .. }
}

fn expect_the_old_best(seed: u32) {
  wanted =
    each(file_without_features(seed), file_with_features(seed), file_with_max_area(seed)).parse()
  findings = best(wanted, 1, confirms: seed % 3 == 0)
  var most = 0
  for degrees in wanted.rotations {
    frame = Frame.around(wanted.yard.lot(), degrees, float(wanted.cell))
    found = OldModule.search(OldModule.mark(wanted.yard, frame), wanted.limits) else continue
    most = max(most, found.area())

    // A straight path with a cell to spare on each side is always found.
    corners = frame.corners(found)
    middle = Segment { from: corners[0], to: corners[2] }.point_at(0.5)
    legs = wanted.yard.street.map(side => Segment { from: middle, to: side.nearest(middle) })
    if legs.any(
      leg => footpath.is_clear(wanted.yard, leg, float(wanted.path_width + wanted.cell * 2))
    ) {
      expect findings.surveys[0].cells() >= found.area()
    }
  }

  expect findings.cells_without_path == most
}

test "the old search's best on all of the marked ground is the site's area, or is reported" (
  seed: u32,
) {
  expect_the_old_best(seed)
}

test "the old search's best is found on a lot that's 22.5 cells deep from its street" {
  expect_the_old_best(3068433685)
}

const example: Str = embed "../examples/corner.json"

test "where the path is no obstacle, the best area is the old module's own, with nothing set aside" {
  wanted = request.parse(with_field(example, `"cell": 0.25`))
  old_areas = wanted.rotations.map(degrees => {
    marked = OldModule.mark(wanted.yard, Frame.around(wanted.yard.lot(), degrees, 0.25))
    OldModule.search(marked, wanted.limits)?.area() else 0
  })

  expect best(wanted, 99, confirms: false).surveys.map(survey => survey.cells())
    == old_areas.sorted().reversed()
}

fn expect_the_plain_findings(wanted: Request, count: Int, confirms: Bool) {
  found = best(wanted, count, confirms)
  expected = plain_survey.best(wanted, count, confirms: false)
  expect found.cells_without_path == expected.cells_without_path
  expect found.surveys.map(survey => (survey.frame, survey.site))
    == expected.surveys.map(survey => (survey.frame, survey.site))
  expect found.surveys.map(survey => (to_plain(survey.buildable), to_plain(survey.served)))
    == expected.surveys.map(survey => (survey.buildable, survey.served))
}

test "the example's findings are the plain version's" {
  wanted = request.parse(with_field(example, `"cell": 0.25`))
  expect_the_plain_findings(wanted, 3, confirms: each(false, true))
}

test "the findings for a yard without features are the plain version's" (
  seed: u32,
  count: u8,
  confirms: Bool,
) {
  expect_the_plain_findings(file_without_features(seed).parse(), 1 + count % 4, confirms)
}

test "the findings for a yard with features are the plain version's" (
  seed: u32,
  count: u8,
  confirms: Bool,
) {
  expect_the_plain_findings(file_with_features(seed).parse(), 1 + count % 4, confirms)
}

test "the findings for a yard with a max_area are the plain version's" (
  seed: u32,
  count: u8,
  confirms: Bool,
) {
  expect_the_plain_findings(file_with_max_area(seed).parse(), 1 + count % 4, confirms)
}

test "a max_area changes just the sites that are larger" (seed: u32, place: u8, confirms: Bool) {
  free = file_with_features(seed)
  before = surveys(free, 9)

  // It's the area of one of the sites, rounded up to three places.
  site = before[place % before.size].site else return
  max_area = Thousandths.units((site.width.units * site.depth.units).ceil_div(1000))
  after = best(YardFile { ..free, max_area }.parse(), 9, confirms).surveys
  cells = site.rect.area()
  if cells == before[0].cells() { expect after == before }
  for survey in before {
    now = after.first_where(other => other.frame == survey.frame)
    expect if survey.cells() <= cells { now == survey } else { (now?.cells() else 0) <= cells }
  }
}

test "the earlier rotation still wins a tie, though a later one has a squarer cottage" {
  strip = YardFile {
    lot: "[[0, 0], [20, 0], [20, 3], [0, 3]]",
    sides: Sides { min: 2, max: 20 },
    max_area: 9,
    cell: 0.25,
    rotations: [5.0, 0.0],
  }

  found = surveys(strip, 2)
  expect found.map(survey => (survey.frame.degrees, survey.site?.width, survey.site?.depth))
    == [(5.0, 4, 2.25), (0.0, 3, 3)]
}

test "adding a feature never gets a larger cottage, or more room, at any rotation" (seed: u32) {
  var rng = random.new(u64(seed) + 3), yard = yard_with_features(seed)
  max_area = each<Thousandths?>(none, Thousandths.units(5000 + 100 * Int(seed % 300)))
  var before = best(YardFile { ..file_with_random_settings(yard, seed), max_area }.parse(), 9)
  for _ in 0..3 {
    added = any_feature(edit rng, yard)
    yard.features.insert(rng.below(yard.features.size + 1), added)
    after = best(YardFile { ..file_with_random_settings(yard, seed), max_area }.parse(), 9)
    expect after.cells_without_path <= before.cells_without_path
    for survey in after.surveys {
      earlier = before.surveys.first_where(other => other.frame == survey.frame)
      expect survey.cells() <= (earlier?.cells() else 0)
    }

    before = after
  }
}

test "a walkable feature makes no difference to where a path gets" (seed: u32, degrees: u8) {
  yard = yard_with_features(seed)
  without = Yard { ..yard, features: yard.features.filter(feature => not feature.is_walkable) }
  frame = Frame.around(yard.lot(), F64(degrees), 0.5)
  expect footpath.explore(yard, frame, 1.0).cells == footpath.explore(without, frame, 1.0).cells
}

test "a site passes its inspection at any scale, even right on the street" {
  cell = each<Length>(0.001, 0.25, 1_000_000)
  (x, y) = (16.0 * float(cell), 12.0 * float(cell))
  file = YardFile {
    lot: "[[0, 0], [{x}, {y}], [{x - y}, {x + y}], [{-y}, {x}]]",
    sides: Sides { min: cell * 12, max: cell * 20 },
    path_width: cell,
    cell,
  }

  found = surveys(file, 9)
  expect found[0].cells() == 400 and found.size == 7
}

fn random_request(seed: u32, degrees: u8, path_width: Length) -> Request {
  file = file_of(irregular_yard(seed), Sides { min: path_width + 0.8, max: 7 })
  YardFile { ..file, path_width, cell: 0.4, rotations: [F64(degrees)] }.parse()
}

type PathWidth = Length where it <= 4

test "on the plan, a site keeps every clearance and has a clear path" (
  seed: u32,
  degrees: u8,
  path_width: PathWidth,
) {
  wanted = random_request(seed, degrees, path_width)
  survey = best(wanted, 1).surveys[0]
  site = survey.site else return
  walls = outline(survey.frame.corners(site.rect))
  expect room_to_spare(wanted.yard, walls) > -1e-6
  expect (walls[0].length() - float(site.width)).abs() < 1e-9
  expect (walls[1].length() - float(site.depth)).abs() < 1e-9

  outward = site.path.reversed().map(leg => Segment { from: leg.to, to: leg.from })
  expect_a_clear_walk(wanted.yard, outward, float(path_width))
  expect walls.any(wall => wall.distance(outward[0].from) < 1e-9)
  expect outward[1..].all(leg => walls.all(wall => wall.gap(leg) > 0.0))
}

test "no square whose middle a path gets to is set aside" (
  seed: u32,
  degrees: u8,
  path_width: PathWidth,
) {
  wanted = random_request(seed, degrees, path_width)
  survey = best(wanted, 1).surveys[0]
  reach = footpath.explore(wanted.yard, survey.frame, float(path_width))
  side = wanted.limits.shortest + Int(seed % 4)
  for y in 0..survey.frame.rows {
    for x in 0..survey.frame.columns {
      if reach.has(Cell { x: x + side / 2, y: y + side / 2 })
          and has_square(survey.buildable, x, y, side) {
        expect has_square(survey.served, x, y, side)
      }
    }
  }
}

fn has_square(grid: Grid, left: Int, bottom: Int, side: Int) -> Bool {
  for y in bottom..bottom + side {
    for x in left..left + side {
      if not grid.is_marked(x, y) { return false }
    }
  }

  true
}
