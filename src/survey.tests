import ./samples { at, yard_file }

// The lot is 10 by 5, and turned by 36.87°.
const turned_lot = `"lot": [[0, 0], [8, 6], [5, 10], [-3, 4]], "cell": 0.25`

fn surveys(fields: Str, count: Size) -> List<Survey> {
  best(request.parse(yard_file(fields)), count)
}

test "the best site lies along a turned lot, and the rest follow by area" {
  found = surveys(turned_lot + `, "sides": {"min": 3, "max": 12}`, 3)
  expect found.map(survey => survey.frame.degrees.to_fixed(1)) == ["36.9", "30.0", "45.0"]
  site = found[0].site else panic("there's a site")
  expect site.width == 10 and site.depth == 5
  for i, corner in [at(0.0, 0.0), at(8.0, 6.0), at(5.0, 10.0), at(-3.0, 4.0)] {
    expect site.corners(found[0].frame)[i].distance(corner) < 1e-9
  }
}

test "the earlier rotation wins a tie" {
  found = surveys(turned_lot + `, "sides": {"min": 3, "max": 3}, "rotations": [40, 10, 20]`, 2)
  expect found.map(survey => (survey.frame.degrees, survey.cells())) == [(40.0, 144), (10.0, 144)]
}

test "rotations without a site are left out, unless there's no site at all" {
  expect surveys(turned_lot + `, "sides": {"min": 5, "max": 6}`, 3).map(each => each.cells())
    == [480]
  expect surveys(turned_lot + `, "sides": {"min": 6, "max": 6}`, 3).map(each => each.cells()) == [0]
}

test "a disagreement at any rotation stops the search" {
  OldModule.search.answer_next(Rect { x: 0, y: 0, width: 2, height: 2 })
  expect surveys(turned_lot + `, "sides": {"min": 5, "max": 6}`, 3) fails Disagreement {
    swept: 0,
    searched: 4,
    ..,
  }
}
