// Chooses the rotations to try if the owner lists none.
import ./frame { Frame }
import ./geometry { Segment }
import ./yard { Yard }

// A quarter turn gives the same rectangles again, so every usual rotation is less than one.
const quarter_turn = 90.0
const regular_rotations: List<F64> = [0.0, 15.0, 30.0, 45.0, 60.0, 75.0]

// A tight fit usually lies along a long side, so up to this many sides add a rotation of their own.
const most_added = 4

// Rotations that are within this many degrees of each other count as the same one.
const same_within = 0.01

// `number` counts from 1, in order around the lot, and `rotation` is square to the side.
data Side { number: Int, length: F64, rotation: F64 }

// Every 15°, and square to some of the lot's sides, in rising order. `outline` has those sides in
// the owner's order, and `street` the numbers of the ones on the street.
pub fn usual(yard: Yard, outline: [Segment], street: [Int], cell: F64) -> List<F64> {
  sides = longest_first(outline, Set.of(street))
  var taken = regular_rotations, tried = regular_rotations
  for _ in 0..most_added {
    place = next_place(sides, taken) else break
    rotation = sides[place].rotation
    taken.push(rotation)

    // A shorter side isn't worth having the lot refused for, but it has still used up its turn.
    if is_among_the_longest(place) or has_grid(yard, rotation, cell) { tried.push(rotation) }
  }

  tried.sorted_by(degrees => degrees)
}

// Of two sides with exactly the same length, one on the street comes first, or else the earlier.
fn longest_first(outline: [Segment], street: Set<Int>) -> List<Side> {
  sides = List.filled_by(outline.size, index => Side {
    number: index + 1,
    length: outline[index].length(),
    rotation: square_to(outline[index]),
  })

  sides.sorted_by(side => (-side.length, not street.has(side.number), side.number))
}

// The sides in these places are sure of a rotation, since there are enough turns for them all.
fn is_among_the_longest(place: Int) -> Bool { place < most_added }

// The place in `sides`, which are longest first, of the next one to add a rotation.
fn next_place(sides: [Side], taken: [F64]) -> Int? {
  first = try sides.find_where(side => is_new(side.rotation, taken))
  if is_among_the_longest(first) { return first }

  // After those, sides that differ only by rounding are equal, and the earliest of them wins.
  var earliest = first
  for place in first + 1..sides.size {
    side = sides[place]
    if sides[first].length - side.length >= geometry.touching { break }
    if side.number < sides[earliest].number and is_new(side.rotation, taken) { earliest = place }
  }

  earliest
}

fn square_to(side: Segment) -> F64 {
  degrees = side.degrees()
  degrees - quarter_turn * (degrees / quarter_turn).floor()
}

// One that's nearly a quarter turn is the same as 0°, which is always taken.
fn is_new(rotation: F64, taken: [F64]) -> Bool {
  rotation < quarter_turn - same_within
    and taken.all(other => (other - rotation).abs() > same_within)
}

fn has_grid(yard: Yard, degrees: F64, cell: F64) -> Bool {
  _ = Frame.around(yard.lot(), degrees, cell) catch frame.TooManyCells(_) { return false }
  true
}
