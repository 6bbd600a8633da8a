// Searches the yard at each rotation, and ranks the sites that it finds.
import ./frame { Frame }
import ./geometry { Point }
import ./grid { Grid, Rect }
import ./old_module { OldModule }
import ./request { Length, Request }
import ./sweep

pub data Site { rect: Rect, width: Length, depth: Length }

// What was found at one rotation.
pub data Survey { frame: Frame, buildable: Grid, site: Site? }

// The sweep and the old search found different areas, in cells. Only a bug can cause this.
pub data Disagreement { degrees: F64, swept: Int, searched: Int }

// Returns the surveys with the largest sites, best first, and the earlier rotation on a tie.
// If there's no site at all, it returns the first survey, which can still be drawn.
pub fn best(request: Request, count: Size) -> List<Survey> {
  require count >= 1

  var kept = List<Survey>()
  for degrees in request.rotations {
    frame = Frame.around(request.yard.lot(), degrees, request.cell_size())
    kept.push(at_rotation(request, frame, OldModule.mark(request.yard, frame)))
    kept.sort_by(survey => -survey.cells())
    kept.truncate(min(count, max(1, kept.count(survey => survey.site is not none))))
  }

  kept
}

fn at_rotation(request: Request, frame: Frame, take buildable: Grid) -> Survey {
  claim if succeeds and result.site is some(site) {
    site.rect.is_on(old buildable)
      and site.width.units == site.rect.width * request.cell.units
      and site.depth.units == site.rect.height * request.cell.units
      and request.sides.min <= site.width <= request.sides.max
      and request.sides.min <= site.depth <= request.sides.max
  }

  swept = sweep.largest(buildable, request.limits)
  confirm(frame.degrees, swept, OldModule.search(buildable, request.limits))
  rect = swept else return Survey { frame, buildable, site: none }
  site = Site { rect, width: request.cell * rect.width, depth: request.cell * rect.height }
  Survey { frame, buildable, site }
}

fn confirm(degrees: F64, by_sweep: Rect?, by_search: Rect?) {
  swept = by_sweep?.area() else 0
  searched = by_search?.area() else 0
  if swept != searched { fail Disagreement { degrees, swept, searched } }
}

pub fn Survey.cells(self) -> Int { @site?.rect.area() else 0 }

// A site's corners on the owner's plan, counterclockwise.
pub fn Site.corners(self, frame: Frame) -> List<Point> {
  Rect { x, y, width, height } = @rect
  [(x, y), (x + width, y), (x + width, y + height), (x, y + height)].map(
    corner => frame.to_plan(Point { x: F64(corner.0), y: F64(corner.1) })
  )
}
