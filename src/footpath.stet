// Finds footpaths from the street.
//
// A path is known by its middle line, which has to stay half the path's width from the boundary,
// the house, every trunk and every feature that isn't walkable. That's measured on the plan and not
// in cells, so that a passage doesn't look narrower when the grid is turned. Clearances are for the
// cottage, and don't apply.
import ./band { Band }
import ./frame { Frame }
import ./geometry { Point, Segment, encloses, touching }
import ./grid { Cell, Grid, Rect, Run, add_run }
import ./reach { Reach }
import ./yard { Feature, Tree, Yard }

// Whether a path of this width can run along the leg without touching anything.
pub fn is_clear(yard: Yard, leg: Segment, width: F64) -> Bool {
  yard.boundary.all(side => side.keeps_from(leg, width / 2.0))
    and yard.house.all(wall => wall.keeps_from(leg, width / 2.0))
    and yard.trees.all(tree => passes(tree, leg, width))
    and yard.features.all(feature => {
      feature.is_walkable or feature.sides.all(side => side.keeps_from(leg, width / 2.0))
    })
}

inline fn passes(tree: Tree, leg: Segment, width: F64) -> Bool {
  room = tree.radius + width / 2.0
  leg.is_far_from(tree.trunk(), room) or leg.distance(tree.at) >= room
}

fn is_walkable(yard: Yard, point: Point, radius: F64) -> Bool {
  encloses(yard.lot(), point)
    and not encloses(yard.house, point)
    and yard.boundary.all(side => side.distance(point) >= radius)
    and yard.house.all(wall => wall.distance(point) >= radius)
    and yard.trees.all(tree => tree.at.distance(point) >= tree.radius + radius)
    and yard.features.all(feature => {
      feature.is_walkable
        or (not feature.encloses(point)
          and feature.sides.all(side => side.distance(point) >= radius))
    })
}

fn middle(frame: Frame, cell: Cell) -> Point {
  frame.to_plan(Point { x: F64(cell.x) + 0.5, y: F64(cell.y) + 0.5 })
}

fn leg_to_street(yard: Yard, from: Point) -> Segment {
  side = yard.street.min_by(each => each.distance(from)) else panic("a yard has a street")
  Segment { from, to: side.nearest(from) }
}

// Finds the cells whose middles a path of this width can get to.
pub fn explore(yard: Yard, frame: Frame, width: F64) -> Reach {
  // If two neighboring cells have this much room, the step between them is clear too. The last
  // term is for rounding.
  radius = (width * width + frame.cell * frame.cell).sqrt() / 2.0 + 1e-6
  walkable = walkable_cells(yard, frame, radius)
  Reach(walkable, frontage(yard, frame), is_open(yard, frame, width, _))
}

// A street that runs through one cell's middle is a whole cell from the next. Rounding may put the
// first off the lot, so it mustn't put the second out of reach too.
fn longest_step(frame: Frame) -> F64 { frame.cell + touching }

// Whether the cell's middle is one clear step from the street.
fn is_open(yard: Yard, frame: Frame, width: F64, cell: Cell) -> Bool {
  leg = leg_to_street(yard, middle(frame, cell))
  leg.length() <= longest_step(frame) and is_clear(yard, leg, width)
}

// The cells whose middles may be as near as that to the street.
fn frontage(yard: Yard, frame: Frame) -> Grid {
  verges = yard.street.map(side => Band(frame, side, longest_step(frame)))
  Grid.by_rows(frame.columns, frame.rows, (y, edit row) => {
    for verge in verges {
      if not verge.first_row <= y < verge.end_row { continue }
      run = verge.maybe(y)
      if run.size() > 0 { add_run(edit row, run.from, run.to) }
    }
  })
}

// Which outline a row crosses. Each feature has a number of its own, since they may overlap.
const no_wall: u32 = 0
const lot_wall: u32 = 1
const house_wall: u32 = 2
const first_feature_wall = 3

data Obstacle { band: Band, wall: u32 }

// The cells of a row that an obstacle may rule out, and the wall that the row crosses there.
data Block { obstacle: u32, run: Run = Run { from: 0, to: 0 }, wall: u32 = no_wall }

// In order of the first row that they're near.
fn obstacles(yard: Yard, frame: Frame, radius: F64) -> List<Obstacle> {
  var all = yard.street.map(side => Obstacle { band: Band(frame, side, 0.0), wall: lot_wall })
  for side in yard.boundary {
    all.push(Obstacle { band: Band(frame, side, radius), wall: lot_wall })
  }

  for side in yard.house {
    all.push(Obstacle { band: Band(frame, side, radius), wall: house_wall })
  }

  for tree in yard.trees {
    all.push(Obstacle { band: Band(frame, tree.trunk(), tree.radius + radius), wall: no_wall })
  }

  for index, feature in yard.features {
    if feature.is_walkable { continue }
    wall = if feature.is_outline { u32(first_feature_wall + index) } else { no_wall }
    for side in feature.sides { all.push(Obstacle { band: Band(frame, side, radius), wall }) }
  }

  all.sorted_by(obstacle => obstacle.band.first_row)
}

// The cells whose middles are walkable. They're the gaps between obstacles that are in the lot and
// out of every other outline, so `is_walkable` is only asked about a cell on the very edge of one.
fn walkable_cells(yard: Yard, frame: Frame, radius: F64) -> Grid {
  all = obstacles(yard, frame, radius)

  // Whether the row is on the wrong side of each outline. It begins and ends outside them all.
  var rules_out = List.filled_by(first_feature_wall + yard.features.size, wall => wall == lot_wall)
  var ahead = 0, blocks = List<Block>(), doubtful = List<Run>()
  Grid.by_rows(frame.columns, frame.rows, (y, edit row) => {
    while ahead < all.size and all[ahead].band.first_row <= y {
      blocks.push(Block { obstacle: u32(ahead) })
      ahead += 1
    }

    // The blocks are still in the last row's order, so an insertion sort has few to move.
    var kept = 0
    for i in 0..blocks.size {
      index = blocks[i].obstacle
      obstacle = all[index]
      if y >= obstacle.band.end_row { continue }
      run = obstacle.band.maybe(y)
      sure = obstacle.band.surely(y) else Run { from: run.to, to: run.to }
      if sure != run {
        doubtful.extend([Run { ..run, to: sure.from }, Run { ..run, from: sure.to }])
      }

      var at = kept
      while at > 0 and blocks[at - 1].run.from > run.from {
        blocks[at] = blocks[at - 1]
        at -= 1
      }

      wall = if obstacle.band.crosses(y) { obstacle.wall } else { no_wall }
      blocks[at] = Block { obstacle: index, run, wall }
      kept += 1
    }

    blocks.truncate(kept)
    var from: u32 = 0, wrong_sides = 1
    for block in blocks {
      if wrong_sides == 0 and from < block.run.from { add_run(edit row, from, block.run.from) }
      from = max(from, block.run.to)
      if block.wall != no_wall {
        rules_out[block.wall] = not rules_out[block.wall]
        wrong_sides += if rules_out[block.wall] { 1 } else { -1 }
      }
    }

    while doubtful.pop() is some(run) {
      for x in Int(run.from)..run.to {
        if is_walkable(yard, middle(frame, Cell { x, y }), radius) { add_run(edit row, x, x + 1) }
      }
    }
  })
}

// The legs that lead from a reached cell to the street. With a clear view of it, there's no need
// for a route.
pub fn legs_from(yard: Yard, frame: Frame, reach: Reach, start: Cell, width: F64) -> List<Segment> {
  claim every leg in result { is_clear(yard, leg, width) }

  direct = leg_to_street(yard, middle(frame, start))
  if is_clear(yard, direct, width) { return [direct] }
  straighten(yard, frame, reach.route_from(start), width)
}

// Straightens a route of cells into a few legs, which lead from its first cell to the street.
fn straighten(yard: Yard, frame: Frame, route: [Cell], width: F64) -> List<Segment> {
  claim every leg in result { is_clear(yard, leg, width) }

  points = route.map(cell => middle(frame, cell))
  var legs = List<Segment>(), at = 0
  loop {
    from = points[at]
    last = leg_to_street(yard, from)
    if is_clear(yard, last, width) { return legs + [last] }

    ahead = farthest_in_sight(yard, from, points[at + 1..], width)
      else panic("each step of a route is clear, and so is the way out of its entrance")
    at += 1 + ahead
    legs.push(Segment { from, to: points[at] })
  }
}

// The position of the last point that a clear leg leads to.
fn farthest_in_sight(yard: Yard, from: Point, points: [Point], width: F64) -> Int? {
  claim if result is some(index) {
    0 <= index < points.size and is_clear(yard, Segment { from, to: points[index] }, width)
  }

  // What's in the way of one point is usually in the way of the next, so that's tried first.
  var suspects = Yard { ..yard, boundary: [], house: [], trees: [], features: [] }
  for index, to in reverse points {
    leg = Segment { from, to }
    if not is_clear(suspects, leg, width) { continue }
    if is_clear(yard, leg, width) { return index }
    suspects.boundary = yard.boundary.filter(side => not side.keeps_from(leg, width / 2.0))
    suspects.house = yard.house.filter(wall => not wall.keeps_from(leg, width / 2.0))
    suspects.trees = yard.trees.filter(tree => not passes(tree, leg, width))
    suspects.features = yard.features.filter_map(feature => part_in_the_way(feature, leg, width))
  }

  none
}

fn part_in_the_way(feature: Feature, leg: Segment, width: F64) -> Feature? {
  if feature.is_walkable { return none }
  sides = feature.sides.filter(side => not side.keeps_from(leg, width / 2.0))
  if sides.is_empty() { none } else { Feature { ..feature, sides } }
}

// Follows legs that start inside a cottage back from the street, until they first meet its wall.
pub fn up_to_wall(legs: [Segment], cottage: Rect, frame: Frame) -> List<Segment> {
  var path = List<Segment>()
  for leg in reverse legs {
    inward = Segment { from: leg.to, to: leg.from }
    if entry(frame.to_grid(inward.from), frame.to_grid(inward.to), cottage) is some(share) {
      return path + [Segment { ..inward, to: inward.point_at(share) }]
    }

    path.push(inward)
  }

  panic("the first leg starts inside the cottage")
}

// How much of the way from one point of the grid to another is done when it enters the rectangle.
fn entry(from: Point, to: Point, rect: Rect) -> F64? {
  var enters = 0.0, leaves = 1.0
  for (start, end, low, size) in [
    (from.x, to.x, rect.x, rect.width),
    (from.y, to.y, rect.y, rect.height),
  ] {
    if start == end {
      if start < F64(low) or start > F64(low + size) { return none }
    } else {
      at_low = (F64(low) - start) / (end - start)
      at_high = (F64(low + size) - start) / (end - start)
      enters = max(enters, min(at_low, at_high))
      leaves = min(leaves, max(at_low, at_high))
    }
  }

  if enters <= leaves { enters } else { none }
}
