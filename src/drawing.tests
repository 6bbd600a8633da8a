import ./samples { yard_file }

// The lot is 10 by 20, so a unit is 31 pixels, and the lot's top left corner is at (85, 30).
fn draw(gap: Str) -> Text {
  wanted = request.parse(yard_file("""
    "lot": [[0, 0], [10, 0], [10, 20], [0, 20]], "house": [[0, 0], [{gap}, 0], [{gap}, 12], [0, 12]],
    "trees": [\{"at": [10, 20], "radius": 0.5, "clearance": 0.5}],
    "cell": 0.25, "rotations": [0], "sides": \{"min": 3, "max": 9}
    """))
  svg(wanted, survey.best(wanted, 3).surveys)
}

test "things are drawn to scale, with y running up" {
  picture = draw("8")
  expect picture.contains(`"M85.00 278.00L364.00 278.00L364.00 30.00L85.00 30.00" fill="#c8553d"`)
  expect picture.contains(`"M85.00 650.00L333.00 650.00L333.00 278.00L85.00 278.00" fill="#8d99a6"`)
  expect picture.contains(`<circle cx="395.00" cy="30.00" r="31.00"`)
  expect picture.contains(`stroke="#e9b44c" stroke-width="31.00"`)
  expect picture.contains(`width="31.00" height="3"`) and picture.contains(">1 m<")
}

test "with no site, the ground that's cut off is still drawn" {
  picture = draw("10")
  expect picture.contains(">No cottage fits.<") and picture.contains(`<path d="" fill="#cfe8c0"`)
  expect picture.contains(`<path d="M85.00 278.00L395.00 278.00L395.00 270.25L85.00 270.25M`)
}
