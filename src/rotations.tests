import random
import ./request { Request, Sides }
import ./yard_files { YardFile }

// The sides of a convex lot, in tenths. Each is 65 or 130 long, so that many tie.
fn tying_sides(edit rng: random.Rng) -> List<(Int, Int)> {
  var sides: List<(Int, Int)> = [(130, 0), (0, 65)]
  for (x, y) in [(63, 16), (60, 25), (56, 33), (52, 39), (39, 52), (33, 56), (25, 60), (16, 63)] {
    scale = 1 + rng.below(2)
    if rng.below(3) == 0 { sides.push((scale * x, scale * y)) }
    if rng.below(3) == 0 { sides.push((-y, x)) }
  }

  (sides + sides.map(((x, y)) => (-x, -y))).sorted_by(((x, y)) => F64(y).atan2(F64(x)))
}

fn with_sides(sides: [(Int, Int)], street: Int) -> Request {
  corners = List.filled_by(sides.size, i => {
    "[{F64(sides[..i].sum(side => side.0)) / 10.0}, {F64(sides[..i].sum(side => side.1)) / 10.0}]"
  })

  lot = "[{corners.join(",")}]"
  YardFile { lot, street: [street], sides: Sides { min: 3, max: 8 } }.parse()
}

fn is_square_to(degrees: F64, rotations: [F64]) -> Bool {
  rotations.any(other => {
    quarters = (degrees - other) / 90.0
    90.0 * (quarters - quarters.round()).abs() <= 0.01
  })
}

fn expect_the_usual_rotations(seed: u64) {
  var rng = random.new(seed), expected = List.filled_by(6, i => 15.0 * F64(i))
  sides = tying_sides(edit rng)
  for (x, y) in sides.sorted_by(((x, y)) => -(x * x + y * y)) {
    degrees = F64(y).atan2(F64(x)).to_degrees()
    if expected.size < 10 and not is_square_to(degrees, expected) { expected.push(degrees) }
  }

  wanted = with_sides(sides, 1 + rng.below(sides.size))
  rotations = wanted.rotations
  expect rotations.size == expected.size and rotations == rotations.sorted_by(degrees => degrees)
  expect rotations.all(degrees => 0.0 <= degrees < 90.0)

  longest = wanted.yard.lot().sorted_by(side => -side.length())[..4].map(side => side.degrees())
  expect (expected[..6] + longest).all(degrees => is_square_to(degrees, rotations))

  // Any of the four longest that this order leaves out takes the place of the last of the others.
  added = expected[6..].filter(degrees => not is_square_to(degrees, longest))
  places = added.size - rotations.count(degrees => not is_square_to(degrees, expected))
  expect added[..places].all(degrees => is_square_to(degrees, rotations))
  expect rotations.all(degrees => is_square_to(degrees, expected + longest))
}

test "the usual rotations follow the longest sides that need one, and include the four longest" (
  seed: u64,
) {
  expect_the_usual_rotations(seed)
}

test "one of the four longest sides keeps its rotation, though it's the last in order" {
  expect_the_usual_rotations(2520730481660511038)
}
