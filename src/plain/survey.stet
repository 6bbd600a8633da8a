// Searches the yard at each rotation, and ranks the sites that it finds.
import ../footpath as walls { up_to_wall }
import ./footpath
import ../frame { Frame }
import ../geometry { Segment }
import ../survey as fast { Disagreement, Site }
import ../grid as shapes { Rect }
import ./grid { Grid }
import ./ground
import ../lengths { float }
import ./old_module { PlainModule }
import ./reach { Reach }
import ../request { Request }
import ./sweep

// What was found at one rotation. `served` has the buildable cells that a footpath gets near.
pub data Survey { frame: Frame, buildable: Grid, served: Grid, site: Site? }

pub data Findings {
  // Those with the largest sites, best first, and the earlier rotation on a tie. If there's no
  // site at all, this has just the first survey, which can still be drawn.
  surveys: List<Survey>,
  // The largest area that would fit if no footpath were needed.
  cells_without_path: Int,
  is_confirmed: Bool,
}

pub fn best(request: Request, count: Int, confirms: Bool = true) -> Findings {
  require count >= 1

  var surveys = List<Survey>(), cells_without_path = 0
  for degrees in request.rotations {
    frame = Frame.around(request.yard.lot(), degrees, float(request.cell))
    buildable = PlainModule.mark(request.yard, frame)
    cells_without_path = max(cells_without_path, area(sweep.largest(buildable, request.limits)))
    surveys.push(at_rotation(request, frame, buildable, confirms))
    surveys.sort_by(survey => -survey.cells())
    surveys.truncate(surveys.count(survey => survey.site is not none).clamp(1, count))
  }

  Findings { surveys, cells_without_path, is_confirmed: confirms }
}

fn at_rotation(request: Request, frame: Frame, take buildable: Grid, confirms: Bool) -> Survey {
  claim if succeeds and result.site is some(site) {
    (old buildable).holds(site.rect)
      and site.width.units == site.rect.width * request.cell.units
      and site.depth.units == site.rect.height * request.cell.units
      and request.sides.min <= site.width <= request.sides.max
      and request.sides.min <= site.depth <= request.sides.max
  }

  claim if succeeds {
    every other: Rect {
      if result.served.holds(other) and other.is_within(request.limits) {
        sweep.matches(result.site?.rect, other)
      }
    }
  }

  reach = footpath.explore(request.yard, frame, float(request.path_width))
  served = ground.served(buildable, reach.cells(), request.limits)
  swept = sweep.largest(served, request.limits)
  if confirms {
    searched = PlainModule.search(served, request.limits)
    if area(swept) != area(searched) {
      fail Disagreement { degrees: frame.degrees, swept: area(swept), searched: area(searched) }
    }
  }

  rect = swept else return Survey { frame, buildable, served, site: none }
  site = Site {
    rect,
    width: request.cell * rect.width,
    depth: request.cell * rect.height,
    path: path_to(rect, request, frame, reach),
  }

  Survey { frame, buildable, served, site }
}

fn path_to(cottage: Rect, request: Request, frame: Frame, reach: Reach) -> List<Segment> {
  start = ground.destination(cottage, reach.cells()) else panic("served ground is near a path")
  legs =
    footpath.straighten(request.yard, frame, reach.route_from(start), float(request.path_width))
  up_to_wall(legs, cottage, frame)
}

fn area(rect: Rect?) -> Int { rect?.area() else 0 }

pub fn Survey.cells(self) -> Int { area(@site?.rect) }
