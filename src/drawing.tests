import json
import random
import ./grid { Rect }
import ./plain/footpath as plain_footpath
import ./plain/reach as plain_reach
import ./request { Sides }
import ./samples { any_degrees, grid_from, random_grid, to_plain, yard_without_features }
import ./yard_files { YardFile, file_with_features }

// The lot is 10 by 20, so a unit is 31 pixels, and the lot's top left corner is at (85, 30). The
// house leaves a way past on its right.
const small_yard = YardFile {
  lot: "[[0, 0], [10, 0], [10, 20], [0, 20]]",
  house: "[[0, 0], [8, 0], [8, 12], [0, 12]]",
  trees: [`{"at": [10, 20], "radius": 0.5, "clearance": 0.5}`],
  sides: Sides { min: 3, max: 9 },
  cell: 0.25,
  rotations: [0.0],
}

fn draw(file: YardFile) -> Text {
  wanted = file.parse()
  picture_of(wanted, survey.best(wanted, 3).surveys)
}

fn picture_of(wanted: Request, surveys: [Survey]) -> Text {
  var picture = List<u8>()
  svg(wanted, surveys, piece => picture.extend(piece))
  picture.into_text() else panic("it's UTF-8")
}

// Each panel's path data for the ground that's in this ink. The green goes over the other.
fn ground_in(picture: Str, ink: Ink) -> List<List<u8>> {
  picture.lines().filter_map(line => {
    start = try line.strip_suffix("\" fill=\"{ink.color}\"/>")
    concat([try start.strip_prefix(`<path d="`)])
  })
}

test "things are drawn to scale, with y running up" {
  picture = draw(small_yard)
  expect picture.contains(`"M85.00 278.00L364.00 278.00L364.00 30.00L85.00 30.00" fill="#c8553d"`)
  expect picture.contains(`"M85.00 650.00L333.00 650.00L333.00 278.00L85.00 278.00" fill="#8d99a6"`)
  expect picture.contains(`<circle cx="395.00" cy="30.00" r="31.00"`)
  expect picture.contains(`stroke="#e9b44c" stroke-width="31.00"`)
  expect picture.contains(`width="31.00" height="3"`) and picture.contains(">1 m<")
}

test "with no site, the ground that's cut off is still drawn" {
  picture = draw(YardFile { ..small_yard, house: "[[0, 0], [10, 0], [10, 12], [0, 12]]" })
  expect picture.contains(">No cottage fits.<") and picture.contains(`<path d="" fill="#cfe8c0"`)
  expect picture.contains(`<path d="M85.00 278.00L395.00 278.00L395.00 270.25L85.00 270.25M`)
}

// A feature with no clearance. `shape` gives its outline or line, and whether it's walkable.
fn entry(name: Str, shape: Str) -> Text {
  "\{\"name\": {json.quote(name)}, \"clearance\": 0, {shape}}"
}

fn draw_features(entries: [Text]) -> Text {
  draw(YardFile { ..small_yard, features: copy entries })
}

fn position(picture: Str, part: Str) -> Int { picture.find_bytes(part) else panic("no {part}") }

const drive = `"outline": [[8, 0], [10, 0], [10, 10], [8, 10]], "walkable": true`
const hedge = `"line": [[1, 19], [1, 20], [0, 20]]`

test "the green stops at a solid fence" {
  wanted = YardFile {
    lot: "[[0, 0], [12, 0], [12, 30], [0, 30]]",
    features: [entry("fence", `"line": [[0, 14.2], [12, 14.2]]`)],
    sides: Sides { min: 6, max: 20 },
    cell: 0.5,
    rotations: [0.0],
  }.parse()

  surveys = survey.best(wanted, 3).surveys
  (frame, view) = (surveys[0].frame, View(wanted.yard, 0.5))
  picture = picture_of(wanted, surveys)
  expect ground_in(picture, :entered)
    == [strips_of(Grid.filled_by(24, 60, cell => cell.y < 28), frame, view)]
  expect ground_in(picture, :cut_off)
    == [strips_of(Grid.filled_by(24, 60, cell => cell.y != 28), frame, view)]
}

test "the green is just the patches of served ground that a path gets into" (seed: u32) {
  wanted = file_with_features(seed).parse()
  (surveys, view) = (survey.best(wanted, 4).surveys, View(wanted.yard, float(wanted.cell)))
  picture = picture_of(wanted, surveys)
  expect ground_in(picture, :cut_off)
    == surveys.map(each => strips_of(each.buildable, each.frame, view))
  expect ground_in(picture, :entered) == surveys.map(each => {
    reached = plain_footpath.explore(wanted.yard, each.frame, float(wanted.path_width)).cells()
    patches = plain_reach.Reach(to_plain(each.served), reached).cells()
    strips_of(grid_from(patches.rows), each.frame, view)
  })
}

test "each feature is drawn with its name, and the path goes over it" {
  picture = draw_features([entry("drive", drive), entry("hedge", hedge)])
  paving = `"M333.00 650.00L395.00 650.00L395.00 340.00L333.00 340.00L333.00 650.00" fill="#a8794f"`
  expect position(picture, paving) < position(picture, `stroke="#e9b44c"`)
  expect picture.contains(`"M116.00 61.00L116.00 30.00L85.00 30.00" fill="none"`)
  expect picture.contains(`<text x="349" y="502" font-family="monospace" font-size="10">drive<`)
  expect picture.contains(">hedge<")
}

test "each kind of feature has its own look and key, if the yard has any" {
  (has_drive, has_hedge) = (each(false, true), each(false, true))
  var entries = List<Text>()
  if has_drive { entries.push(entry("drive", drive)) }
  if has_hedge { entries.push(entry("hedge", hedge)) }
  picture = draw_features(entries)
  expect picture.contains(">walkable feature<") == has_drive
  expect picture.contains(">feature, not walkable<") == has_hedge
  expect picture.count(`"#a8794f" stroke-width="2" stroke-dasharray="4 3"`) == 2 * Int(has_drive)
  expect picture.count(`"#2f6fb3" stroke-width="2" stroke-dasharray="none"`) == 2 * Int(has_hedge)
  expect (picture == draw(small_yard)) == entries.is_empty()
}

test "the line to stay behind runs right across the panel, under the path" {
  (word, y) = each(("front", "650.00"), ("back", "278.00"))
  picture = draw(YardFile { ..small_yard, behind_house: word })
  expect position(picture, "\"M-1160.00 {y}L1160.00 {y}\"") < position(picture, `stroke="#e9b44c"`)
  expect picture.contains(">line to stay behind<") and not draw(small_yard).contains("stay behind")
}

test "the plan takes in a feature that's off the lot, and names one that's too far for that" {
  near = draw_features([entry("well", `"line": [[4, 31], [6, 31]]`)])
  expect near.contains(`"M220.00 30.00L260.00 30.00"`) and near.contains(">well<")

  far = draw_features([entry("well", `"line": [[4, 1e8], [6, 1e8]]`)])
  expect far.contains(`"M85.00 278.00L364.00 278.00L364.00 30.00L85.00 30.00" fill="#c8553d"`)
  expect far.contains(`y="10" font-family="monospace" font-size="10">well (off the plan)<`)
}

test "a name can't add markup, break the XML or run off the plan" {
  long = "w".repeat(61)
  (name, shown) = each(
    ("drain & <gas>", "drain &amp; &lt;gas&gt;"),
    ("</text></svg>]]>", "&lt;/text&gt;&lt;/svg&gt;]]&gt;"),
    ("a\u{ffff}", "a\u{fffd}"),
    (long[1..], long[1..]),
    (long, "{long[2..]}…<title>{long}</title>"),
  )

  expect draw_features([entry(name, hedge)]).contains(">{shown}</text>")
}

test "the ground is drawn as a plain line around each run" (seed: u32) {
  var rng = random.new(u64(seed)), expected = ""
  (yard, grid) = (yard_without_features(seed), random_grid(edit rng, 20))
  (frame, view) = (Frame.around(yard.lot(), any_degrees(edit rng), 0.5), View(yard, 0.5))
  for y in 0..grid.rows() {
    for run in grid.row(y) {
      expected.add(view.line(frame.corners(Rect { x: run.from, y, width: run.size(), height: 1 })))
    }
  }

  expect strips_of(grid, frame, view) == expected.bytes
}
