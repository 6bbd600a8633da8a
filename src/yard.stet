// What's on the ground, and how far a cottage has to keep from it.
import ./geometry { Point, Segment }

pub type Distance = F64 where 0.0 <= it <= 1e8, "must be from 0 to 100,000,000"

// The lot's outline is split in two: the sides on the street, and the rest, called its boundary.
pub data Yard {
  street: List<Segment>,
  boundary: List<Segment>,
  house: List<Segment>,
  trees: List<Tree>,
  features: List<Feature>,
  building_line: BuildingLine?,
  street_clearance: Distance,
  boundary_clearance: Distance,
  house_clearance: Distance,
}

// The radius is the trunk's, and the clearance is measured from its bark.
pub data Tree { at: Point, radius: Distance, clearance: Distance }

// The middle of the trunk, as a segment with no length.
pub fn Tree.trunk(self) -> Segment { Segment { from: @at, to: @at } }

// Anything else that the cottage keeps clear of, such as a pool, a fence or an easement. Its sides
// are those of an outline, or of a line, which has no inside even if it ends where it began.
pub data Feature {
  name: Text,
  sides: List<Segment>,
  is_outline: Bool,
  clearance: Distance,
  is_walkable: Bool,
}

// Whether a feature may be called this.
pub fn is_name(text: Str) -> Bool {
  not text.is_empty() and text.char_list().all(c => Int(c) is not (0..=0x1f | 0x7f..=0x9f))
}

pub fn Feature.encloses(self, point: Point) -> Bool {
  @is_outline and geometry.encloses(@sides, point)
}

// The line that the cottage has to stay behind. `inward` is of length 1, and square to it.
pub data BuildingLine { through: Point, inward: Point }

// How far behind the line a point is, or a negative number if it's in front.
pub fn BuildingLine.depth(self, point: Point) -> F64 {
  (point.x - @through.x) * @inward.x + (point.y - @through.y) * @inward.y
}

// Every side of the lot. Those on the street come first, so they aren't in order around it.
pub fn Yard.lot(self) -> List<Segment> { @street + @boundary }
