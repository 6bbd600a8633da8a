// The terms that the proofs about ranking the rotations use.
part of survey

spec fn is_confirmed(cells: Int, grid: Grid, limits: Limits) -> Bool {
  any OldModule.search(searched, within) returned found {
    searched == grid and within == limits and cells_in(found) == cells
  }
}

// The old search agreed, both on the ground that's served and on all that's buildable.
spec fn Plot.is_confirmed(self, limits: Limits) -> Bool {
  is_confirmed(cells_in(@rect), @served, limits)
    and is_confirmed(@cells_without_path, @buildable, limits)
}

spec fn Plot.keeps_rules(self, request: Request) -> Bool {
  is_bound(cells_in(@rect), @served, request.limits)
    and is_bound(@cells_without_path, @buildable, request.limits)
    and request.limits.allows(@cells_without_path)
    and is_served_bound(cells_in(@rect), @buildable, request, @frame)
    and if @rect is some(rect) { rect.fits(@buildable, request.limits) } else { true }
}

spec fn Plot.is_sound(self, request: Request) -> Bool {
  @keeps_rules(request) and is_marked(@buildable, request, @frame)
}

spec fn is_survey_of(survey: Survey, plot: Plot, request: Request) -> Bool {
  identical(survey.frame, plot.frame)
    and survey.buildable == plot.buildable
    and survey.served == plot.served
    and survey.site?.rect == plot.rect
    and if survey.site is some(site) { site.keeps_rules(request, plot.frame) } else { true }
}

spec fn leading_cells(plots: [Plot]) -> Int {
  if plots.size == 0 { 0 } else { cells_in(plots[0].rect) }
}

spec fn Podium.is_sound(self, request: Request) -> Bool {
  every plot in @added { plot.is_sound(request) }
}

spec fn Podium.has_searched(self, order: Int, frames: [Frame]) -> Bool {
  0 <= order < frames.size and any plot in @added { identical(plot.frame, frames[order]) }
}

// The rotation has been searched, or can't beat the best so far.
spec fn Podium.settles(self, rank: Rank, frames: [Frame]) -> Bool {
  rank.cells <= leading_cells(@plots) or @has_searched(rank.order, frames)
}

// It has had all that `before` had, and sound plots since.
spec fn Podium.follows(self, before: Podium, request: Request) -> Bool {
  @count == before.count
    and before.added.size <= @added.size
    and leading_cells(before.plots) <= leading_cells(@plots)
    and (every i in 0..before.added.size { identical(@added[i], before.added[i]) })
    and every i in before.added.size..@added.size { @added[i].is_sound(request) }
}
