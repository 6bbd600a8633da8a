// Searches the yard at each rotation, and ranks the sites that it finds.
import cores
import ./footpath
import ./frame { Frame }
import ./geometry { Point, Segment }
import ./grid { Grid, Limits, Rect }
import ./ground
import ./inspection
import ./old_module { OldModule }
import ./reach { Reach }
import ./request { Length, Request, float }
import ./screen
import ./sweep

// The path leads from the street to the cottage's wall.
pub data Site { rect: Rect, width: Length, depth: Length, path: List<Segment> }

// The rules for a site, apart from those about the grid's cells.
pub spec fn Site.keeps_rules(self, request: Request, frame: Frame) -> Bool {
  @width.units == @rect.width * request.cell.units
    and @depth.units == @rect.height * request.cell.units
    and request.sides.min <= @width <= request.sides.max
    and request.sides.min <= @depth <= request.sides.max
    and inspection.has_room(request.yard, frame, @rect)
    and inspection.has_path(request.yard, frame, @rect, @path, float(request.path_width))
}

// What was found at one rotation. `served` has the buildable cells that a footpath gets near.
pub data Survey { frame: Frame, buildable: Grid, served: Grid, site: Site? }

pub data Findings {
  // Those with the largest sites, best first, and the earlier rotation on a tie. If there's no
  // site at all, this has just the first survey, which can still be drawn.
  surveys: List<Survey>,
  // The largest area that would fit if no footpath were needed.
  cells_without_path: Int,
  is_confirmed: Bool,
}

// The sweep and the old search found different areas, in cells. Only a bug can cause this.
pub data Disagreement { degrees: F64, swept: Int, searched: Int }

// A finished site breaks a rule on the plan. Only a bug can cause this too.
pub data FailedInspection { degrees: F64, fault: Fault }

pub table Fault | message: Str {
  no_room       | "it doesn't keep its clearances"
  no_path       | "its path isn't clear from the street to the wall"
}

// How a rotation ranks. `order` is its position in the request, which settles a tie.
data Rank { cells: Int, order: Int }

fn Rank.beats(self, other: Rank) -> Bool {
  @cells > other.cells or (@cells == other.cells and @order < other.order)
}

// A rotation that's been searched. Only those that are shown go on to get a footpath.
data Plot {
  order: Int,
  frame: Frame,
  buildable: Grid,
  served: Grid,
  reach: Reach,
  rect: Rect?,
  cells_without_path: Int,
}

fn Plot.rank(self) -> Rank { Rank { cells: area(@rect), order: @order } }

// The best `count` plots so far, as `Findings` has them.
type Podium { count: Int, plots: List<Plot> = [], cells_without_path: Int = 0 }

fn Podium.add(edit self, take plot: Plot) {
  @cells_without_path = max(@cells_without_path, plot.cells_without_path)
  @plots.insert(@plots.partition_point(other => other.rank().beats(plot.rank())), plot)
  @plots.truncate(@plots.count(other => other.rect is not none).clamp(1, @count))
}

// A rotation with no site is only shown if it's the first, and no other has one.
fn Podium.has_place_for(self, rank: Rank) -> Bool {
  last = @plots.last() else return true
  rank.beats(last.rank()) or (rank.cells > 0 and @plots.size < @count)
}

// The old search confirms every rotation. Without it, those that can't be shown aren't searched.
pub fn best(request: Request, count: Int, confirms: Bool = true) -> Findings {
  require count >= 1

  lot = request.yard.lot()
  frames = request.rotations.map(degrees => Frame.around(lot, degrees, float(request.cell)))

  // The largest cottage that's allowed often fits at the first rotations, and then they win.
  searched = if confirms { frames.size } else { min(count, frames.size) }
  var podium = search(Podium { count }, request, frames, List.filled_by(searched, i => i), confirms)

  known = podium.plots.map(plot => area(plot.rect))
  bounds = screen.bounds(request.yard, frames[searched..], request.limits, known, count)
  ranks = List.filled_by(bounds.size, i => Rank { cells: bounds[i], order: searched + i })
  for group in ranks.sorted_by(rank => -rank.cells).chunks(count) {
    orders = group.filter(rank => podium.has_place_for(rank)).map(rank => rank.order)
    if orders.is_empty() { break }
    podium = search(podium, request, frames, orders, confirms)
  }

  Podium { plots, cells_without_path, .. } = take podium
  sites =
    cores.map(plots, plot => plot.rect.map(rect => site_at(rect, request, plot.frame, plot.reach)))
  var surveys = List<Survey>()
  for index, plot in take plots {
    Plot { frame, buildable, served, .. } = take plot
    surveys.push(Survey { frame, buildable, served, site: sites[index] })
  }

  Findings { surveys, cells_without_path, is_confirmed: confirms }
}

// Searches these rotations on all cores. If the searches disagree at several, it reports the first.
fn search(
  take podium: Podium,
  request: Request,
  frames: [Frame],
  orders: [Int],
  confirms: Bool,
) -> Podium {
  cores.fold(
    orders,
    :in_order,
    podium,
    order => at_rotation(request, order, frames[order], confirms),
    (edit so_far, take plot) => so_far.add(plot),
  )
}

fn at_rotation(request: Request, order: Int, frame: Frame, confirms: Bool) -> Plot {
  claim if succeeds and result.rect is some(rect) { rect.fits(result.served, request.limits) }
  claim if succeeds {
    every other: Rect {
      if other.fits(result.served, request.limits) { sweep.matches(result.rect, other) }
    }
  }

  claim if succeeds {
    ground.is_served(result.served, result.buildable, result.reach.cells, request.limits)
  }

  claim if succeeds and result.rect is some(rect) { rect.is_on(result.buildable) }

  buildable = OldModule.mark(request.yard, frame)
  reach = footpath.explore(request.yard, frame, float(request.path_width))
  served = ground.served(buildable, reach.cells, request.limits)
  rect = sweep.largest(served, request.limits)
  if confirms { confirm(area(rect), served, request.limits, frame) }

  // This is confirmed too, so that ground can't be set aside without the report saying what it
  // cost.
  var cells_without_path = area(rect)
  if served != buildable {
    cells_without_path = sweep.most_cells(buildable, request.limits)
    if confirms {
      confirm(cells_without_path, buildable, request.limits, frame)
    }
  }

  Plot { order, frame, buildable, served, reach, rect, cells_without_path }
}

fn confirm(swept: Int, cells: Grid, limits: Limits, frame: Frame) {
  searched = area(OldModule.search(cells, limits))
  if searched != swept {
    fail Disagreement { degrees: frame.degrees, swept, searched }
  }
}

fn site_at(rect: Rect, request: Request, frame: Frame, reach: Reach) -> Site {
  require request.limits.shortest <= rect.width <= request.limits.longest
  require request.limits.shortest <= rect.height <= request.limits.longest
  claim if succeeds { result.rect == rect and result.keeps_rules(request, frame) }

  if not inspection.has_room(request.yard, frame, rect) {
    fail FailedInspection { degrees: frame.degrees, fault: :no_room }
  }

  path = path_to(rect, request, frame, reach)
  if not inspection.has_path(request.yard, frame, rect, path, float(request.path_width)) {
    fail FailedInspection { degrees: frame.degrees, fault: :no_path }
  }

  Site { rect, width: request.cell * rect.width, depth: request.cell * rect.height, path }
}

fn path_to(cottage: Rect, request: Request, frame: Frame, reach: Reach) -> List<Segment> {
  start = ground.destination(cottage, reach.cells) else panic("served ground is near a path")
  legs = footpath.legs_from(request.yard, frame, reach, start, float(request.path_width))
  footpath.up_to_wall(legs, cottage, frame)
}

fn area(rect: Rect?) -> Int { rect?.area() else 0 }

pub fn Survey.cells(self) -> Int { area(@site?.rect) }

// Where the path starts, bends and ends.
pub fn Site.path_points(self) -> List<Point> { [@path[0].from] + @path.map(leg => leg.to) }
