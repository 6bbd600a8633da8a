// Searches the yard at each rotation, and ranks the sites that it finds.
import ./footpath
import ./frame { Frame }
import ./geometry { Point, Segment }
import ./grid { Grid, Rect }
import ./ground
import ./old_module { OldModule }
import ./reach { Reach }
import ./request { Length, Request, float }
import ./sweep

// The path leads from the street to the cottage's wall.
pub data Site { rect: Rect, width: Length, depth: Length, path: List<Segment> }

// What was found at one rotation. `served` has the buildable cells that a footpath gets near.
pub data Survey { frame: Frame, buildable: Grid, served: Grid, site: Site? }

pub data Findings {
  // Those with the largest sites, best first, and the earlier rotation on a tie. If there's no
  // site at all, this has just the first survey, which can still be drawn.
  surveys: List<Survey>,
  // The largest area that would fit if no footpath were needed.
  cells_without_path: Int,
  is_confirmed: Bool,
}

// The sweep and the old search found different areas, in cells. Only a bug can cause this.
pub data Disagreement { degrees: F64, swept: Int, searched: Int }

// How a rotation ranks. `order` is its position in the request, which settles a tie.
data Rank { cells: Int, order: Int }

fn Rank.beats(self, other: Rank) -> Bool {
  @cells > other.cells or (@cells == other.cells and @order < other.order)
}

// A rotation that's still to be searched, and the best rank that it could get.
data Candidate { at_best: Rank, is_measured: Bool }

// A rotation that's been searched. Only those that are shown go on to get a footpath.
data Plot {
  order: Int,
  frame: Frame,
  buildable: Grid,
  served: Grid,
  reach: Reach,
  rect: Rect?,
  cells_without_path: Int,
}

fn Plot.rank(self) -> Rank { Rank { cells: area(@rect), order: @order } }

// Takes the most promising rotation each time, and stops once none of the rest could be shown. But
// if the old search is to confirm them, they're all searched, in order.
pub fn best(request: Request, count: Int, confirms: Bool = true) -> Findings {
  require count >= 1

  lot = request.yard.lot()
  frames = request.rotations.map(degrees => Frame.around(lot, degrees, float(request.cell)))
  var candidates = Heap.of(
    List.filled_by(frames.size, order => {
      longest = min(request.limits.longest, frame.max_cells)
      Candidate { at_best: Rank { cells: longest * longest, order }, is_measured: false }
    }),
    is_more_promising,
  )

  var shown = List<Plot>(), cells_without_path = 0
  while candidates.pop(is_more_promising) is some(candidate) {
    if not confirms and not has_place_for(candidate.at_best, shown, count) { break }
    order = candidate.at_best.order
    buildable = OldModule.mark(request.yard, frames[order])
    if not confirms and not candidate.is_measured {
      at_best = Rank { cells: sweep.most_cells(buildable, request.limits), order }
      if candidate.at_best.beats(at_best) {
        candidates.push(Candidate { at_best, is_measured: true }, is_more_promising)
        continue
      }
    }

    plot = at_rotation(request, order, frames[order], buildable, confirms)
    cells_without_path = max(cells_without_path, plot.cells_without_path)
    shown.insert(shown.partition_point(other => other.rank().beats(plot.rank())), plot)
    shown.truncate(shown.count(other => other.rect is not none).clamp(1, count))
  }

  var surveys = List<Survey>()
  for plot in take shown {
    site = plot.rect.map(rect => site_at(rect, request, plot.frame, plot.reach))
    surveys.push(Survey { frame: plot.frame, buildable: plot.buildable, served: plot.served, site })
  }

  Findings { surveys, cells_without_path, is_confirmed: confirms }
}

fn is_more_promising(first: Candidate, second: Candidate) -> Bool {
  first.at_best.beats(second.at_best)
}

// A rotation with no site is only shown if it's the first, and no other has one.
fn has_place_for(rank: Rank, shown: [Plot], count: Int) -> Bool {
  last = shown.last() else return true
  rank.beats(last.rank()) or (rank.cells > 0 and shown.size < count)
}

fn at_rotation(
  request: Request,
  order: Int,
  frame: Frame,
  take buildable: Grid,
  confirms: Bool,
) -> Plot {
  tested claim if succeeds and result.rect is some(rect) {
    rect.is_on(old buildable) and rect.is_within(request.limits)
  }

  reach = footpath.explore(request.yard, frame, float(request.path_width))
  served = ground.served(buildable, reach.cells, request.limits)
  rect = sweep.largest(served, request.limits)
  if confirms {
    searched = OldModule.search(served, request.limits)
    if area(rect) != area(searched) {
      fail Disagreement { degrees: frame.degrees, swept: area(rect), searched: area(searched) }
    }
  }

  cells_without_path = if served == buildable {
    area(rect)
  } else {
    sweep.most_cells(buildable, request.limits)
  }

  Plot { order, frame, buildable, served, reach, rect, cells_without_path }
}

fn site_at(rect: Rect, request: Request, frame: Frame, reach: Reach) -> Site {
  require request.limits.shortest <= rect.width <= request.limits.longest
  require request.limits.shortest <= rect.height <= request.limits.longest
  tested claim result.rect == rect
    and result.width.units == rect.width * request.cell.units
    and result.depth.units == rect.height * request.cell.units
    and request.sides.min <= result.width <= request.sides.max
    and request.sides.min <= result.depth <= request.sides.max

  Site {
    rect,
    width: request.cell * rect.width,
    depth: request.cell * rect.height,
    path: path_to(rect, request, frame, reach),
  }
}

fn path_to(cottage: Rect, request: Request, frame: Frame, reach: Reach) -> List<Segment> {
  start = ground.destination(cottage, reach.cells) else panic("served ground is near a path")
  legs =
    footpath.straighten(request.yard, frame, reach.route_from(start), float(request.path_width))
  footpath.up_to_wall(legs, cottage, frame)
}

fn area(rect: Rect?) -> Int { rect?.area() else 0 }

pub fn Survey.cells(self) -> Int { area(@site?.rect) }

// Where the path starts, bends and ends.
pub fn Site.path_points(self) -> List<Point> { [@path[0].from] + @path.map(leg => leg.to) }
