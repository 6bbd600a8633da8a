import random
import ./samples { any_degrees, yard_without_features }

test "no rotation beats its bound, and the leaders' bounds are exact" (seed: u32) {
  var rng = random.new(u64(seed))
  yard = yard_without_features(seed)
  frames =
    List.filled_by(1 + rng.below(60), _ => Frame.around(yard.lot(), any_degrees(edit rng), 0.1))
  shortest = 3 + rng.below(40)
  (longest, count) = (shortest + rng.below(90), 1 + rng.below(4))
  limits = Limits { shortest, longest, max_area: each<Size?>(none, rng.below(longest * longest)) }
  areas = frames.map(frame => sweep.most_cells(OldModule.mark(yard, frame), limits))
  found = bounds(yard, frames, limits, [], count)
  expect found.size == areas.size
  for i in 0..areas.size { expect found[i] >= areas[i] }

  leaders = areas.sorted_indexes((a, b) => a > b).first_items(count).map(i => (i, areas[i]))
  expect found.sorted_indexes((a, b) => a > b).first_items(count).map(i => (i, found[i])) == leaders
}
