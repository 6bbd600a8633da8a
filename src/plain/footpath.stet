// Finds footpaths from the street.
//
// A path is known by its middle line, which has to stay half the path's width from the boundary,
// the house, every trunk and every feature that isn't walkable. That's measured on the plan and not
// in cells, so that a passage doesn't look narrower when the grid is turned. Clearances are for the
// cottage, and don't apply.
import ../frame { Frame }
import ../geometry { Point, Segment, encloses, touching }
import ../grid as shapes { Cell }
import ./grid { Grid }
import ./reach { Reach }
import ../yard { Yard }

// Whether a path of this width can run along the leg without touching anything.
pub fn is_clear(yard: Yard, leg: Segment, width: F64) -> Bool {
  yard.boundary.all(side => side.gap(leg) >= width / 2.0)
    and yard.house.all(wall => wall.gap(leg) >= width / 2.0)
    and yard.trees.all(tree => leg.distance(tree.at) >= tree.radius + width / 2.0)
    and yard.features.all(feature => {
      feature.is_walkable or feature.sides.all(side => side.gap(leg) >= width / 2.0)
    })
}

fn has_room(yard: Yard, point: Point, radius: F64) -> Bool {
  yard.boundary.all(side => side.distance(point) >= radius)
    and yard.house.all(wall => wall.distance(point) >= radius)
    and yard.trees.all(tree => tree.at.distance(point) >= tree.radius + radius)
    and yard.features.all(feature => {
      is_inside = feature.is_outline and encloses(feature.sides, point)
      is_near = feature.sides.any(side => side.distance(point) < radius)
      feature.is_walkable or not (is_inside or is_near)
    })
}

fn middle(frame: Frame, cell: Cell) -> Point {
  frame.to_plan(Point { x: F64(cell.x) + 0.5, y: F64(cell.y) + 0.5 })
}

fn leg_to_street(yard: Yard, from: Point) -> Segment {
  side = yard.street.min_by(each => each.distance(from)) else panic("a yard has a street")
  Segment { from, to: side.nearest(from) }
}

// Finds the cells whose middles a path of this width can get to.
pub fn explore(yard: Yard, frame: Frame, width: F64) -> Reach {
  // If two neighboring cells have this much room, the step between them is clear too. The last
  // term is for rounding.
  radius = (width * width + frame.cell * frame.cell).sqrt() / 2.0 + 1e-6
  lot = yard.lot()
  walkable = Grid.filled_by(frame.columns, frame.rows, cell => {
    point = middle(frame, cell)
    encloses(lot, point) and not encloses(yard.house, point) and has_room(yard, point, radius)
  })

  entrances = Grid.filled_by(frame.columns, frame.rows, cell => {
    if not walkable.is_marked(cell.x, cell.y) { return false }
    leg = leg_to_street(yard, middle(frame, cell))
    leg.length() <= frame.cell + touching and is_clear(yard, leg, width)
  })

  Reach(walkable, entrances)
}

// Straightens a route of cells into a few legs, which lead from its first cell to the street.
pub fn straighten(yard: Yard, frame: Frame, route: [Cell], width: F64) -> List<Segment> {
  claim every leg in result { is_clear(yard, leg, width) }

  points = route.map(cell => middle(frame, cell))
  var legs = List<Segment>(), at = 0
  loop {
    from = points[at]
    last = leg_to_street(yard, from)
    if is_clear(yard, last, width) { return legs + [last] }

    ahead = points[at + 1..].find_last_where(to => is_clear(yard, Segment { from, to }, width))
      else panic("each step of a route is clear, and so is the way out of its entrance")
    at += 1 + ahead
    legs.push(Segment { from, to: points[at] })
  }
}
