// Searches the yard at each rotation, and ranks the sites that it finds.
import cores
import ./footpath
import ./frame { Frame }
import ./geometry { Point, Segment }
import ./grid { Grid, Limits, Rect }
import ./ground
import ./inspection
import ./lengths { Length, float }
import ./old_module { OldModule, marks_as }
import ./reach { Reach }
import ./request { Request }
import ./screen
import ./sweep { is_bound }

part proofs/survey

// The path leads from the street to the cottage's wall.
pub data Site { rect: Rect, width: Length, depth: Length, path: List<Segment> }

// The rules for a site, apart from those about the grid's cells.
pub spec fn Site.keeps_rules(self, request: Request, frame: Frame) -> Bool {
  opaque
  @width.units == @rect.width * request.cell.units
    and @depth.units == @rect.height * request.cell.units
    and request.sides.min <= @width <= request.sides.max
    and request.sides.min <= @depth <= request.sides.max
    and is_allowed(@width.units * @depth.units, request)
    and inspection.has_room(request.yard, frame, @rect)
    and inspection.has_path(request.yard, frame, @rect, @path, float(request.path_width))
}

// Whether the town allows a floor of this many millionths of the unit squared.
pub spec fn is_allowed(millionths: Int, request: Request) -> Bool {
  if request.max_area is some(most) { millionths <= most.units * 1000 } else { true }
}

// What was found at one rotation. `reached` has the cells that a footpath gets to, and `served` the
// buildable ones that it gets near, even if that's across a fence.
pub data Survey { frame: Frame, buildable: Grid, reached: Grid, served: Grid, site: Site? }

// The site is on ground that's buildable, and none that's served has room for a larger one.
pub spec fn Survey.keeps_rules(self, request: Request) -> Bool {
  is_bound(cells_in(@site?.rect), @served, request.limits)
    and if @site is some(site) {
      site.rect.fits(@buildable, request.limits) and site.keeps_rules(request, @frame)
    } else {
      true
    }
}

pub spec fn cells_in(rect: Rect?) -> Int {
  if rect is some(it) { it.width * it.height } else { 0 }
}

pub data Findings {
  // Those with the largest sites, best first, and the earlier rotation on a tie. If there's no
  // site at all, this has just the first survey, which can still be drawn.
  surveys: List<Survey>,
  // The largest area that would fit if no footpath were needed.
  cells_without_path: Int,
  is_confirmed: Bool,
}

// There's something to show, and each survey keeps the rules, with the largest site first.
pub spec fn Findings.keep_rules(self, request: Request) -> Bool {
  @surveys.size > 0
    and (every survey in @surveys { survey.keeps_rules(request) })
    and every i in 1..@surveys.size {
      cells_in(@surveys[i - 1].site?.rect) >= cells_in(@surveys[i].site?.rect)
    }
}

// Whether a site of this many cells is as large as any at this rotation that a path gets near, and
// no rectangle there at all is larger than both it and `without_path`.
pub spec fn is_unbeaten(cells: Int, without_path: Int, request: Request, frame: Frame) -> Bool {
  every buildable: Grid {
    if marks_as(request.yard, frame, buildable) {
      is_bound(max(cells, without_path), buildable, request.limits)
        and is_served_bound(cells, buildable, request, frame)
    }
  }
}

// Whether this is what the C module marked at this rotation.
pub spec fn is_marked(buildable: Grid, request: Request, frame: Frame) -> Bool {
  every marked: Grid {
    if marks_as(request.yard, frame, marked) { buildable == marked }
  }
}

// No buildable rectangle that a path gets near all over has more than this many cells.
pub spec fn is_served_bound(cells: Int, buildable: Grid, request: Request, frame: Frame) -> Bool {
  every rect: Rect {
    if rect.fits(buildable, request.limits)
        and footpath.explore(request.yard, frame, float(request.path_width)) returns reach
        and ground.is_all_near(rect, reach.cells, request.limits) {
      rect.width * rect.height <= cells
    }
  }
}

// The sweep searched this rotation, and the old search found the same areas there.
pub spec fn is_agreed(request: Request, frame: Frame) -> Bool {
  any at_rotation(asked, _, turned, _) returned plot {
    identical(asked, request) and identical(turned, frame) and plot.is_confirmed(request.limits)
  }
}

// The sweep and the old search found different areas, in cells. Only a bug can cause this.
pub data Disagreement { degrees: F64, swept: Int, searched: Int }

// A finished site breaks a rule on the plan. Only a bug can cause this too.
pub data FailedInspection { degrees: F64, fault: Fault }

pub table Fault | message: Str {
  no_room       | "it doesn't keep its clearances"
  no_path       | "its path isn't clear from the street to the wall"
}

// How a rotation ranks. `order` is its position in the request, which settles a tie.
data Rank { cells: Int, order: Int }

fn Rank.beats(self, other: Rank) -> Bool {
  @cells > other.cells or (@cells == other.cells and @order < other.order)
}

// A rotation that's been searched. Only those that are shown go on to get a footpath.
type Plot {
  order: Int,
  frame: Frame,
  buildable: Grid,
  served: Grid,
  reach: Reach,
  rect: Rect?,
  cells_without_path: Int,
}
  claim cells_in(@rect) >= 0

fn Plot.rank(self) -> Rank { Rank { cells: area(@rect), order: @order } }

// The best `count` plots so far, as `Findings` has them.
type Podium {
  count: Int,
  plots: List<Plot> = [],
  cells_without_path: Int = 0,
  added: ProofOnly<List<Plot>> = proof_only([]),
}
  claim @count >= 1 and min(@added.size, 1) <= @plots.size <= @count
  claim every j in 0..@plots.size {
    every i in 0..j { cells_in(@plots[i].rect) >= cells_in(@plots[j].rect) }
  }
  // It has only plots that were added, and none of those beats its first.
  claim every kept in @plots {
    any plot in @added { identical(kept, plot) }
  }
  claim every plot in @added {
    cells_in(plot.rect) <= leading_cells(@plots) and plot.cells_without_path <= @cells_without_path
  }
  claim @cells_without_path == 0
    or any plot in @added { plot.cells_without_path == @cells_without_path }

fn Podium.add(edit self, take plot: Plot) {
  claim @count == old @count and identical(@added, old @added + [plot])

  @added = proof_only(@added + [plot])
  @cells_without_path = max(@cells_without_path, plot.cells_without_path)
  rank = plot.rank()
  at = @plots.find_where(other => not other.rank().beats(rank)) else @plots.size
  prove every i in 0..at { cells_in(@plots[i].rect) >= rank.cells }
  @plots.insert(at, plot)
  @plots.truncate(@plots.count(other => other.rect is not none).clamp(1, @count))
}

// A rotation with no site is only shown if it's the first, and no other has one.
fn Podium.has_place_for(self, rank: Rank) -> Bool {
  claim result or rank.cells <= leading_cells(@plots)

  last = @plots.last() else return true
  rank.beats(last.rank()) or (rank.cells > 0 and @plots.size < @count)
}

// The old search confirms every rotation. Without it, those that can't be shown aren't searched.
pub fn best(request: Request, count: Int, confirms: Bool = true) -> Findings {
  require count >= 1
  claim if succeeds { result.keep_rules(request) and result.surveys.size <= count }

  // Each survey's buildable cells are the ones that the C module marked.
  claim if succeeds {
    every survey in result.surveys { is_marked(survey.buildable, request, survey.frame) }
  }

  // The first site is the best of all the rotations, even those that weren't searched.
  claim if succeeds {
    every degrees in request.rotations {
      if frame_at(request, degrees) returns frame {
        is_unbeaten(
          cells_in(result.surveys[0].site?.rect),
          result.cells_without_path,
          request,
          frame,
        )
      }
    }
  }

  // The report's "There's room for" line offers no more than is allowed.
  claim if succeeds {
    is_allowed(result.cells_without_path * request.cell.units * request.cell.units, request)
  }

  // "Confirmed" means at every rotation.
  claim if succeeds { result.is_confirmed == confirms }
  claim if succeeds and result.is_confirmed {
    every degrees in request.rotations {
      if frame_at(request, degrees) returns frame { is_agreed(request, frame) }
    }
  }

  frames = request.rotations.map(degrees => frame_at(request, degrees))
  findings_of(rank_rotations(request, frames, count, confirms), request, confirms)
}

pub fn frame_at(request: Request, degrees: F64) -> Frame {
  Frame.around(request.yard.lot(), degrees, float(request.cell))
}

fn rank_rotations(request: Request, frames: [Frame], count: Int, confirms: Bool) -> Podium {
  require count >= 1, frames.size > 0
  claim if succeeds {
    result.count == count and result.plots.size > 0 and result.is_sound(request)
  }

  claim if succeeds {
    every frame in frames {
      is_unbeaten(leading_cells(result.plots), result.cells_without_path, request, frame)
    }
  }

  claim if succeeds and confirms {
    every frame in frames { is_agreed(request, frame) }
  }

  // The largest cottage that's allowed often fits at the first rotations, and then they win.
  searched = if confirms { frames.size } else { min(count, frames.size) }
  leaders = search(Podium { count }, request, frames, List.filled_by(searched, i => i), confirms)

  known = leaders.plots.map(plot => area(plot.rect))
  bounds = screen.bounds(request.yard, frames[searched..], request.limits, known, count)
  ranks = List.filled_by(bounds.size, i => Rank { cells: bounds[i], order: searched + i })
  spec in_order = ranks
  prove leaders.added.size > 0 and leaders.is_sound(request) by {
    prove leaders.has_searched(0, frames)
  }

  podium =
    search_promising(leaders, request, frames, ranks.sorted_by(rank => -rank.cells), confirms)
  prove podium.plots.size > 0 and podium.is_sound(request)
  prove every i in 0..frames.size {
    is_unbeaten(leading_cells(podium.plots), podium.cells_without_path, request, frames[i])
  } by {
    if i >= searched {
      prove podium.settles(in_order[i - searched], frames)
    } else {
      prove podium.has_searched(i, frames)
    }
  }

  podium
}

// Searches the rotations, most promising first, for as long as any could be shown.
fn search_promising(
  take leaders: Podium,
  request: Request,
  frames: [Frame],
  ranks: [Rank],
  confirms: Bool,
) -> Podium {
  proved require every j in 0..ranks.size {
    every i in 0..j { ranks[i].cells >= ranks[j].cells }
  }

  claim if succeeds {
    result.follows(leaders, request) and every rank in ranks { result.settles(rank, frames) }
  }

  var podium = leaders, done = 0
  while done < ranks.size {
    invariant every i in 0..done { podium.settles(ranks[i], frames) }

    group = ranks[done..].first_items(podium.count)
    orders = group.filter(rank => podium.has_place_for(rank)).map(rank => rank.order)
    prove every i in done..done + group.size {
      ranks[i].cells <= leading_cells(podium.plots) or orders.has(ranks[i].order)
    }

    if orders.is_empty() { break }
    podium = search(podium, request, frames, orders, confirms)
    done += group.size
  }

  podium
}

// Searches these rotations on all cores. If the searches disagree at several, it reports the first.
fn search(
  take podium: Podium,
  request: Request,
  frames: [Frame],
  orders: [Int],
  confirms: Bool,
) -> Podium {
  claim if succeeds { result.follows(podium, request) }
  claim if succeeds {
    every order in orders { result.has_searched(order, frames) }
  }

  claim if succeeds and confirms {
    every order in orders { is_agreed(request, frames[order]) }
  }

  spec before = podium
  after = cores.fold(
    orders,
    :in_order,
    podium,
    order => at_rotation(request, order, frames[order], confirms),
    (edit so_far, take plot) => so_far.add(plot),
  )

  spec first = before.added.size
  prove after.count == before.count and after.added.size == first + orders.size
  prove every i in 0..first { identical(after.added[i], before.added[i]) }

  after
}

fn at_rotation(request: Request, order: Int, frame: Frame, confirms: Bool) -> Plot {
  claim if succeeds { identical(result.frame, frame) and result.is_sound(request) }

  // The ground that's set aside is just what no path gets near, and a path gets into the site.
  claim if succeeds {
    ground.is_served(result.served, result.buildable, result.reach.cells, request.limits)
  }

  claim if succeeds and result.rect is some(rect) { ground.is_entered(rect, result.reach.cells) }

  claim if succeeds and confirms { result.is_confirmed(request.limits) }

  buildable = OldModule.mark(request.yard, frame)
  reach = footpath.explore(request.yard, frame, float(request.path_width))
  served = ground.served(buildable, reach.cells, request.limits)
  rect = sweep.largest(served, request.limits)
  if confirms { confirm(area(rect), served, request.limits, frame) }

  // This is confirmed too, so that ground can't be set aside without the report saying what it
  // cost.
  var cells_without_path = area(rect)
  if served != buildable {
    cells_without_path = sweep.most_cells(buildable, request.limits)
    if confirms {
      confirm(cells_without_path, buildable, request.limits, frame)
    }
  }

  proof ground.keeps_good_ground(served, buildable, reach.cells, request.limits)
  proof if rect is some(found) {
    ground.every_site_is_entered(served, buildable, reach.cells, request.limits, found)
  }

  Plot { order, frame, buildable, served, reach, rect, cells_without_path }
}

fn findings_of(take podium: Podium, request: Request, is_confirmed: Bool) -> Findings {
  proved require podium.plots.size > 0, every plot in podium.plots { plot.keeps_rules(request) }
  claim if succeeds {
    result.keep_rules(request) and result.surveys.size <= podium.count
  }

  claim if succeeds {
    every survey in result.surveys {
      any plot in podium.plots {
        identical(survey.frame, plot.frame) and survey.buildable == plot.buildable
      }
    }
  }

  claim if succeeds {
    cells_in(result.surveys[0].site?.rect) == leading_cells(podium.plots)
      and result.cells_without_path == podium.cells_without_path
      and result.is_confirmed == is_confirmed
  }

  spec shown = podium.plots
  Podium { plots, cells_without_path, .. } = take podium
  sites = cores.map(plots, plot => site_of(plot, request))
  var surveys = List<Survey>()
  for index, plot in take plots {
    invariant surveys.size == index
    invariant every i in 0..index { is_survey_of(surveys[i], shown[i], request) }

    Plot { frame, buildable, served, reach, .. } = take plot
    surveys.push(Survey { frame, buildable, reached: reach.cells, served, site: sites[index] })
  }

  Findings { surveys, cells_without_path, is_confirmed }
}

fn site_of(plot: Plot, request: Request) -> Site? {
  claim if succeeds { result?.rect == plot.rect }
  claim if succeeds and result is some(site) { site.keeps_rules(request, plot.frame) }

  site_at(try plot.rect, request, plot.frame, plot.reach)
}

fn confirm(swept: Int, cells: Grid, limits: Limits, frame: Frame) {
  claim if succeeds { is_confirmed(swept, cells, limits) }

  searched = area(OldModule.search(cells, limits))
  if searched != swept {
    fail Disagreement { degrees: frame.degrees, swept, searched }
  }
}

fn site_at(rect: Rect, request: Request, frame: Frame, reach: Reach) -> Site {
  require request.limits.shortest <= rect.width <= request.limits.longest
  require request.limits.shortest <= rect.height <= request.limits.longest
  require if request.limits.max_area is some(most) { rect.area() <= most }
  claim if succeeds { result.rect == rect and result.keeps_rules(request, frame) }

  if not inspection.has_room(request.yard, frame, rect) {
    fail FailedInspection { degrees: frame.degrees, fault: :no_room }
  }

  path = path_to(rect, request, frame, reach)
  if not inspection.has_path(request.yard, frame, rect, path, float(request.path_width)) {
    fail FailedInspection { degrees: frame.degrees, fault: :no_path }
  }

  Site { rect, width: request.cell * rect.width, depth: request.cell * rect.height, path }
}

fn path_to(cottage: Rect, request: Request, frame: Frame, reach: Reach) -> List<Segment> {
  start = ground.destination(cottage, reach.cells) else panic("served ground is near a path")
  legs = footpath.legs_from(request.yard, frame, reach, start, float(request.path_width))
  footpath.up_to_wall(legs, cottage, frame)
}

fn area(rect: Rect?) -> Int {
  claim result == cells_in(rect)

  rect?.area() else 0
}

pub fn Survey.cells(self) -> Int { area(@site?.rect) }

// Where the path starts, bends and ends.
pub fn Site.path_points(self) -> List<Point> { [@path[0].from] + @path.map(leg => leg.to) }
