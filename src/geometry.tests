fn at(x: F64, y: F64) -> Point { Point { x, y } }

const bottom = Segment { from: at(0.0, 0.0), to: at(10.0, 0.0) }

test "a point's distance is to the nearest part of a segment" {
  expect bottom.distance(at(4.0, 3.0)) == 3.0
  expect bottom.distance(each(at(-3.0, 4.0), at(13.0, -4.0))) == 5.0
  expect Segment { from: at(1.0, 1.0), to: at(1.0, 1.0) }.distance(at(4.0, 5.0)) == 5.0
}

test "segments that cross or touch have no gap" {
  expect bottom.gap(Segment { from: at(5.0, each(-1.0, 0.0)), to: at(5.0, 1.0) }) == 0.0
  expect bottom.gap(Segment { from: at(5.0, 2.0), to: at(6.0, 9.0) }) == 2.0
  expect bottom.gap(Segment { from: at(-5.0, 2.0), to: at(15.0, 2.0) }) == 2.0
  expect bottom.gap(Segment { from: at(13.0, 0.0), to: at(20.0, 0.0) }) == 3.0
}

test "two segments on one slanting line don't cross" {
  first = Segment { from: at(1.5, 4.8), to: at(11.9, 12.6) }
  second = Segment { from: at(12.7, 13.2), to: at(19.9, 18.6) }
  expect (first.gap(second) - 1.0).abs() < 1e-9
  expect first.keeps_from(second, each(0.5, 0.9))
}

test "an L encloses its arms and not its notch, whichever way its corners run" {
  var corners = [at(0.0, 0.0), at(4.0, 0.0), at(4.0, 2.0), at(2.0, 2.0), at(2.0, 4.0), at(0.0, 4.0)]
  if each(false, true) { corners.reverse() }
  sides = outline(corners)
  expect [at(3.0, 1.0), at(1.0, 3.0), at(1.0, 2.0)].all(point => encloses(sides, point))
  expect not [at(3.0, 3.0), at(-1.0, 2.0), at(5.0, 1.0)].any(point => encloses(sides, point))
  expect find_tangle(sides) is none
}

test "a bow tie is tangled" {
  expect find_tangle(outline([at(0.0, 0.0), at(4.0, 0.0), at(0.0, 4.0), at(4.0, 4.0)])) == (1, 3)
}

expect bounds([at(1.0, 5.0), at(-2.0, 7.0), at(3.0, 6.0)]) == (at(-2.0, 5.0), at(3.0, 7.0))
