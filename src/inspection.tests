import ./samples { at, bare_yard, box, fence, pool, walkable }
import ./yard { BuildingLine, Feature, Tree }

// The street is along the bottom, and the cottage stands from (4, 10) to (8, 14).
const empty_yard = bare_yard(box(0.0, 0.0, 12.0, 20.0))
const cottage = Rect { x: 4, y: 10, width: 4, height: 4 }

fn upright() -> Frame { Frame.around(empty_yard.lot(), 0.0, 1.0) }

fn fits(yard: Yard) -> Bool { has_room(yard, upright(), cottage) }

fn with_tree(place: Point, radius: F64, clearance: F64) -> Yard {
  Yard { ..empty_yard, trees: [Tree { at: place, radius, clearance }] }
}

test "a cottage may touch each clearance, but not overstep it" {
  over = each(0.0, 0.0001)
  house = box(0.0, 2.0, 9.0, 7.0)
  yard = each(
    Yard { ..empty_yard, street_clearance: 10.0 + over },
    Yard { ..empty_yard, boundary_clearance: 4.0 + over },
    Yard { ..empty_yard, house, house_clearance: 3.0 + over },
    Yard { ..empty_yard, house: box(0.0, 2.0, 9.0, 10.0 + over) },
    with_tree(at(11.0, 18.0), 2.0, 3.0 + over),
  )

  expect fits(yard) == (over == 0.0)
}

test "a cottage can't be off the lot, in the house, or around anything" {
  expect not has_room(empty_yard, upright(), Rect { ..cottage, x: each(-9, -1, 9, 13) })
  expect not fits(Yard { ..empty_yard, house: box(1.0, 1.0, 11.0, 19.0) })
  expect not fits(Yard { ..empty_yard, house: box(5.0, 11.0, 6.0, 12.0) })
  expect not fits(Yard { ..empty_yard, house: box(1.0, 11.0, 11.0, 12.0) })
  expect not fits(with_tree(at(6.0, 12.0), each(0.0, 0.1), 0.0))
}

// It comes after one that's out of the way.
fn with_feature(take feature: Feature) -> Yard {
  Yard { ..empty_yard, features: [pool(box(0.0, 18.0, 1.0, 19.0)), feature] }
}

test "a cottage may touch a feature's clearance, but not overstep it, walkable or not" {
  over = each(0.0, 0.0001)
  feature = each(
    pool(box(0.0, 2.0, 9.0, 7.0), 3.0 + over),
    pool(box(0.0, 2.0, 9.0, 10.0 + over)),
    fence([at(0.0, 0.0), at(10.0, 1.0), at(10.0, 20.0)], 2.0 + over),
  )

  expect fits(with_feature(each(feature, walkable(feature)))) == (over == 0.0)
}

test "a cottage can't be in a feature or over one, but a line may go around it" {
  around = box(1.0, 1.0, 11.0, 19.0)
  expect not fits(with_feature(pool(each(around, box(5.0, 11.0, 6.0, 12.0)))))
  expect not fits(with_feature(fence([at(each(1.0, 5.0), 11.0), at(each(6.0, 11.0), 11.0)])))
  expect fits(with_feature(Feature { ..pool(around), is_outline: false }))
}

test "each of a cottage's corners may be level with the building line, but not in front" {
  over = each(0.0, 0.0001)
  (x, y) = each((0.6, 0.8), (-0.6, 0.8), (0.6, -0.8), (-0.6, -0.8))
  through = at(if x > 0.0 { 4.0 + over } else { 8.0 - over }, if y > 0.0 { 10.0 } else { 14.0 })
  expect fits(Yard { ..empty_yard, building_line: BuildingLine { through, inward: at(x, y) } })
    == (over == 0.0)
}

fn legs(points: [Point]) -> List<Segment> { outline(points).first_items(points.size - 1) }

fn is_way_in(path: [Segment]) -> Bool {
  yard = Yard { ..with_tree(at(11.0, 8.0), 0.5, 9.0), house: box(0.0, 2.0, 9.0, 7.0) }
  has_path(yard, upright(), cottage, path, 1.0)
}

const good_path = legs([at(9.5, 0.0), at(9.5, 9.0), at(8.0, 11.0)])

test "a path has to join up from the street to the wall" {
  expect is_way_in(good_path)
  expect not is_way_in([]) and not is_way_in(good_path[..1]) and not is_way_in(good_path[1..])
  expect not is_way_in([good_path[0], Segment { ..good_path[1], from: at(9.5, 9.1) }])
  expect not is_way_in([good_path[0], Segment { ..good_path[1], to: at(each(7.9, 8.1), 11.0) }])
}

test "a path has to keep half its width from the house, a trunk and the boundary" {
  expect is_way_in(legs([at(10.0, 0.0), at(10.0, 11.0), at(11.5, 11.0), at(8.0, 12.0)]))
  for x in [5.0, 9.499, 10.001] {
    expect not is_way_in(legs([at(x, 0.0), at(x, 9.0), at(8.0, 11.0)]))
  }

  expect not is_way_in(legs([at(10.0, 0.0), at(10.0, 11.0), at(11.501, 11.0), at(8.0, 12.0)]))
}

test "a path has to keep half its width from a feature, unless that's walkable" {
  path = legs([at(6.0, 0.0), at(6.0, 10.0)])
  expect has_path(with_feature(pool(box(6.5, 2.0, 9.0, 7.0), 5.0)), upright(), cottage, path, 1.0)

  feature = each(
    pool(box(6.499, 2.0, 9.0, 7.0)),
    pool(box(1.0, -1.0, 11.0, 11.0)),
    fence([at(0.0, 9.0), at(0.0, 5.0), at(each(5.501, 12.0), 5.0)]),
  )

  expect not has_path(with_feature(feature), upright(), cottage, path, 1.0)
  expect has_path(with_feature(walkable(feature)), upright(), cottage, path, 1.0)
}
