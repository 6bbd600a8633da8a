// The terms and lemmas that the screen's proof uses.
part of screen

// Each part is of consecutive rows, of the frame at its owner's position.
spec fn are_owned(parts: [Part], owners: [Int], frames: [Frame]) -> Bool {
  parts.size == owners.size and every j in 0..parts.size {
    0 <= owners[j] < frames.size
      and identical(parts[j].frame, frames[owners[j]])
      and parts[j].pitch == 1
  }
}

// Whether one of this owner's parts has all the rows from `first` up to `end`.
spec fn has_rows(parts: [Part], owners: [Int], owner: Int, first: Int, end: Int) -> Bool {
  any j in 0..min(parts.size, owners.size) {
    owners[j] == owner and parts[j].first_row <= first and end <= parts[j].first_row + parts[j].rows
  }
}

spec fn have_every_rival(
  parts: [Part],
  owners: [Int],
  owner: Int,
  ground: Grid,
  wanted: Int,
  limits: Limits,
) -> Bool {
  every rect: Rect {
    if rect.fits(ground, limits) and rect.width * rect.height >= wanted {
      has_rows(parts, owners, owner, rect.y, rect.y + rect.height)
    }
  }
}

proof fn fits_in_part(
  rect: Rect,
  part: Part,
  ground: Grid,
  stretch: Grid,
  cells: Int,
  limits: Limits,
) {
  require part.is_of(ground, stretch), part.pitch == 1, is_bound(cells, stretch, limits)
  require rect.fits(ground, limits),
    part.first_row <= rect.y,
    rect.y + rect.height <= part.first_row + part.rows
  claim rect.width * rect.height <= cells

  moved = Rect { ..rect, y: rect.y - part.first_row }
  prove every x in rect.x..rect.x + rect.width {
    every y in moved.y..moved.y + rect.height { stretch.marks(x, y) }
  } by {
    prove ground.marks(x, part.first_row + y)
  }

  prove moved.fits(stretch, limits)
}

proof fn bounds_the_whole(
  cells: Int,
  ground: Grid,
  parts: [Part],
  owners: [Int],
  stretches: [Grid],
  owner: Int,
  wanted: Int,
  limits: Limits,
) {
  require owners.size == parts.size, stretches.size == parts.size, cells >= wanted - 1
  require have_every_rival(parts, owners, owner, ground, wanted, limits)
  require every j in 0..parts.size {
    if owners[j] == owner {
      parts[j].pitch == 1
        and parts[j].is_of(ground, stretches[j])
        and is_bound(cells, stretches[j], limits)
    }
  }

  claim is_bound(cells, ground, limits)

  prove every rect: Rect {
    every j in 0..parts.size {
      if rect.fits(ground, limits)
          and owners[j] == owner
          and parts[j].first_row <= rect.y
          and rect.y + rect.height <= parts[j].first_row + parts[j].rows {
        rect.width * rect.height <= cells
      }
    }
  } by {
    fits_in_part(rect, parts[j], ground, stretches[j], cells, limits)
  }
}

proof fn is_ceiling(cells: Int, limits: Limits) {
  require cells == min(limits.longest, frame.max_cells) * min(limits.longest, frame.max_cells)
    or limits.max_area == cells
  claim every ground: Grid {
    if ground.columns <= frame.max_cells and ground.rows() <= frame.max_cells {
      is_bound(cells, ground, limits)
    }
  } by {
    grid.rects_are_inside(ground, limits)
  }
}

// Each area, of the frames from `first` on, is a bound, unless all have fewer cells than are
// wanted.
spec fn are_screened(
  areas: [Int],
  yard: Yard,
  frames: [Frame],
  first: Int,
  limits: Limits,
  wanted: Int,
) -> Bool {
  0 <= first and first + areas.size <= frames.size and every i in 0..areas.size {
    every ground: Grid {
      if marks_as(yard, frames[first + i], ground) {
        is_bound(max(areas[i], wanted - 1), ground, limits)
      }
    }
  }
}
