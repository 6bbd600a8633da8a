// Checks a finished site on the owner's plan. It knows nothing of how the site or its path was
// found.
import ./footpath { is_clear }
import ./frame { Frame }
import ./geometry { Point, Segment, encloses, outline, touching }
import ./grid { Rect }
import ./yard { Yard }

// The marking lets a cell overstep by a millionth of its side, and the rest is for rounding.
fn leeway(frame: Frame) -> F64 { touching * (1.0 + 2.0 * frame.cell) }

// Whether the cottage is inside the lot, keeps every clearance and is far enough back.
pub fn has_room(yard: Yard, frame: Frame, cottage: Rect) -> Bool {
  walls = inner_walls(frame, cottage)
  encloses(yard.lot(), walls[0].from)
    and not encloses(yard.house, walls[0].from)
    and yard.street.all(side => keeps_clear(walls, side, yard.street_clearance))
    and yard.boundary.all(side => keeps_clear(walls, side, yard.boundary_clearance))
    and yard.house.all(wall => keeps_clear(walls, wall, yard.house_clearance))
    and yard.trees.all(tree => keeps_clear(walls, tree.trunk(), tree.radius + tree.clearance))
    and yard.features.all(feature => {
      not feature.encloses(walls[0].from)
        and feature.sides.all(side => keeps_clear(walls, side, feature.clearance))
    })
    and match yard.building_line {
      some(line) => walls.all(wall => line.depth(wall.from) >= 0.0)
      none => true
    }
}

// The cottage's walls, moved in by the leeway.
fn inner_walls(frame: Frame, cottage: Rect) -> List<Segment> {
  inset = leeway(frame) / frame.cell
  (left, right) = (F64(cottage.x) + inset, F64(cottage.x + cottage.width) - inset)
  (bottom, top) = (F64(cottage.y) + inset, F64(cottage.y + cottage.height) - inset)
  corners = [(left, bottom), (right, bottom), (right, top), (left, top)]
  outline(corners.map(((x, y)) => frame.to_plan(Point { x, y })))
}

// Even with no clearance, nothing may cross a wall or stand inside.
fn keeps_clear(walls: [Segment], thing: Segment, clearance: F64) -> Bool {
  not encloses(walls, thing.from)
    and walls.all(wall => wall.keeps_from(thing, max(clearance, touching / 10.0)))
}

// Whether the legs join up from the street to the cottage's wall, and are all clear.
pub fn has_path(yard: Yard, frame: Frame, cottage: Rect, path: [Segment], width: F64) -> Bool {
  not path.is_empty()
    and yard.street.any(side => side.distance(path[0].from) <= touching)
    and (every i in 1..path.size { path[i - 1].to == path[i].from })
    and path.all(leg => is_clear(yard, leg, width - touching))
    and yard.features.all(feature => feature.is_walkable or not feature.encloses(path[0].from))
    and outline(frame.corners(cottage))
      .any(wall => { wall.distance(path[path.size - 1].to) <= leeway(frame) })
}
