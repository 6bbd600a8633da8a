// Puts the findings into words.
import ./request { Request }
import ./survey { Site, Survey }

pub fn text(request: Request, surveys: [Survey]) -> Text {
  var lines = List<Text>()
  for index, survey in surveys {
    site = survey.site else continue
    corners = site.corners(survey.frame).map(corner => "({number(corner.x)}, {number(corner.y)})")
    lines.push("Site {index + 1}: {summary(request, survey, site)}")
    lines.push("  corners: {corners.join(" ")}")
  }

  if lines.is_empty() { lines.push("No cottage fits.") }
  rotations = request.rotations.size.with_noun("rotation", "rotations")
  lines.push("Confirmed by the old search at {rotations}.")
  lines.join("\n") + "\n"
}

fn summary(request: Request, survey: Survey, site: Site) -> Text {
  sides = [site.width, site.depth].map(side => side.text().without_trailing_zeros())
  size = "{sides.join(" × ")} {request.unit.name} = {area(request, survey.cells())}"
  "{size}, turned {number(survey.frame.degrees)}°"
}

fn area(request: Request, cells: Int) -> Text {
  amount = F64(cells) * request.cell_size() * request.cell_size()
  "{number(amount)} {request.unit.name}² ({cells.with_noun("cell", "cells")})"
}

// Rounds to three places, like the owner's own lengths.
fn number(value: F64) -> Text {
  digits = value.to_fixed(3).without_trailing_zeros()
  if digits == "-0" { "0" } else { digits }
}
