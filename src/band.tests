import random
import ./samples { any_degrees, yard_without_features }

test "a band's cells may be near if they are, and are if they're surely so" (seed: u32) {
  var rng = random.new(u64(seed))
  yard = yard_without_features(seed)
  frame = Frame.around(yard.lot(), any_degrees(edit rng), 1.0)
  side = yard.house[rng.below(yard.house.size)]
  segment = if rng.below(4) == 0 { Segment { ..side, to: side.from } } else { side }
  distance = F64(rng.below(8)) / 2.0
  band = Band(frame, segment, distance)
  for y in 0..frame.rows {
    maybe = if band.first_row <= y < band.end_row { band.maybe(y) } else { Run { from: 0, to: 0 } }
    for x in 0..frame.columns {
      beyond = segment.distance(frame.to_plan(Point { x: F64(x) + 0.5, y: middle(y) })) - distance
      is_sure = band.surely(y) is some(run) and run.from <= x < run.to
      expect if maybe.from <= x < maybe.to { beyond < 1e-3 } else { beyond > 0.0 }
      expect if is_sure { beyond < 0.0 } else { beyond > -1e-3 }
    }
  }
}
