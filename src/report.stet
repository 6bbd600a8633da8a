// Puts the findings into words.
import ./geometry { Point, Segment, outline }
import ./lengths { digits, float }
import ./request { Request }
import ./survey { Findings, Site, Survey }
import ./yard { Tree }

pub fn text(request: Request, findings: Findings, shows_distances: Bool = false) -> Text {
  var lines = List<Text>()
  for index, survey in findings.surveys {
    lines.push(heading(request, index, survey))
    site = survey.site else continue
    lines.push("  corners: {points(survey.frame.corners(site.rect))}")
    lines.push("  footpath: {footpath(request, site)}")
    if shows_distances {
      lines.push("  distances: {distances(request, outline(survey.frame.corners(site.rect)))}")
    }
  }

  has_more_room = findings.cells_without_path > findings.surveys[0].cells()
  if has_more_room {
    lost = area(request, findings.cells_without_path)
    width = "{digits(request.path_width)} {request.unit.name}"
    lines.push("There's room for {lost}, but no path {width} wide was found to it.")
  }

  if has_more_room or findings.surveys[0].site is none {
    cell = "{digits(request.cell)} {request.unit.name}"
    lines.push("Cells smaller than {cell} may find a close fit or a narrow passage.")
  }

  rotations = request.rotations.size.with_noun("rotation", "rotations")
  verdict = if findings.is_confirmed { "Confirmed" } else { "Not confirmed" }
  lines.push("{verdict} by the old search at {rotations}.")
  lines.join("\n") + "\n"
}

pub fn heading(request: Request, index: Int, survey: Survey) -> Text {
  site = survey.site else return "No cottage fits."
  size = "{digits(site.width)} × {digits(site.depth)} {request.unit.name}"
  "Site {index + 1}: {size} = {area(request, survey.cells())}, turned {number(survey.frame.degrees)}°"
}

fn footpath(request: Request, site: Site) -> Text {
  length = site.path.sum(leg => leg.length()).to_fixed(1)
  "{length} {request.unit.name}, by {points(site.path_points())}"
}

// Nothing is inside the cottage, so each distance is from one of its walls.
fn distances(request: Request, walls: [Segment]) -> Text {
  yard = request.yard
  var gaps: List<(Str, F64?)> = [
    ("street", gap(walls, yard.street)),
    ("boundary", gap(walls, yard.boundary)),
    ("house", gap(walls, yard.house)),
    ("trees", yard.trees.filter_map(tree => gap_to_bark(walls, tree)).min()),
  ]

  for feature in yard.features { gaps.push((feature.name, gap(walls, feature.sides))) }
  gaps.filter_map(((name, length)) => "{name} {number(try length)} {request.unit.name}").join(", ")
}

// It's none if there are no sides.
fn gap(walls: [Segment], sides: [Segment]) -> F64? {
  sides.flat_map(side => walls.map(wall => wall.gap(side))).min()
}

// A cottage that touches a trunk may overstep it by a millionth of a cell, which is no distance.
fn gap_to_bark(walls: [Segment], tree: Tree) -> F64? {
  max((try gap(walls, [tree.trunk()])) - tree.radius, 0.0)
}

fn area(request: Request, cells: Int) -> Text {
  amount = F64(cells) * float(request.cell) * float(request.cell)
  "{number(amount)} {request.unit.name}² ({cells.with_noun("cell", "cells")})"
}

fn points(places: [Point]) -> Text {
  places.map(point => "({number(point.x)}, {number(point.y)})").join(" ")
}

// Rounds to three places, like the owner's own lengths.
fn number(value: F64) -> Text {
  rounded = value.to_fixed(3).without_trailing_zeros()
  if rounded == "-0" { "0" } else { rounded }
}
