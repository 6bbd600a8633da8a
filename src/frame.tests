import random
import ./samples { any_degrees, at, box, irregular_yard, yard_without_features }

test "a frame covers its lot, with less than a cell to spare" (seed: u32, degrees: i16) {
  lot = irregular_yard(seed).lot()
  frame = Frame.around(lot, F64(degrees), 0.25)
  (low, high) = geometry.bounds(lot.map(side => frame.to_grid(side.from)))
  expect low.distance(at(0.0, 0.0)) < 1e-9
  expect -1e-6 < F64(frame.columns) - high.x < 1.0 and -1e-6 < F64(frame.rows) - high.y < 1.0
}

test "a lot reaches into its frame's last row and column by more than rounding" (seed: u32) {
  var rng = random.new(u64(seed))
  lot = yard_without_features(seed).lot()
  frame = Frame.around(lot, any_degrees(edit rng), [0.1, 0.25, 0.5][rng.below(3)])
  (_, high) = geometry.bounds(lot.map(side => frame.to_grid(side.from)))
  expect high.x - F64(frame.columns - 1) > 5e-7 and high.y - F64(frame.rows - 1) > 5e-7
}

test "a grid that's too large is refused" {
  expect Frame.around(box(0.0, 0.0, 5000.0, 5000.0), 0.0, 1.0).rows == 5000
  expect Frame.around(box(0.0, 0.0, 5000.0, each(5001.0, 1e8)), 0.0, 1.0) fails TooManyCells {}
}

test "the largest grid is allowed at a quarter turn too" {
  frame = Frame.around(box(0.0, 0.0, 500.0, 500.0), each(0.0, 90.0, 180.0, 270.0, 360.0), 0.1)
  expect frame.columns == 5000 and frame.rows == 5000
}
