# Notes

## Rules that must always hold

1. My cottage stands only on buildable cells: inside my lot, as far back as I asked, and clear of
   everything by as much as I was told. Neither it nor the "There's room for" figure ever covers a
   house or a feature, however thin.
2. I can walk from the street to my cottage on a clear path of the width that I asked for. It never
   touches a feature that I can't walk on, however thin.
3. No side of my cottage is shorter or longer than my limits. No site that I'm shown is larger than
   my `max_area`, and nor is the "There's room for" figure.
4. No larger cottage that I'm allowed fits at the same rotations, on the ground that a path gets
   near: its area in cells is the old search's best there.
5. "Confirmed" means that the old search agreed at every rotation that the report counts. If the two
   searches disagree, or a site fails its final check, I'm told so, and no site is proposed.
6. The old search shares no code with the sweep, and is tested against the one-at-a-time original in
   src/plain/.
7. Adding a feature never gets me a larger cottage.
8. A `max_area` that my first site was already within changes none of my sites.
9. Unless I list my own rotations, 0°, 15°, 30°, 45°, 60° and 75° are always tried, and so is a
   rotation that's square, to within 0.01°, to each of my lot's four longest sides.
10. The program never replaces a file of mine that has anything in it, unless it begins with the
    program's signature.
11. Whatever a refusal counts, it counts from 1.

## Other rules that a user would notice

### Where a cottage may stand

- A cell is buildable only if all of it keeps every clearance. Touching a clearance exactly is fine.
- Even with no clearance, a very thin thing rules out each cell that it's in or touches. That means
  a tree with no radius, a corner that pokes between two cells without getting into either, and any
  part of a house or a feature's outline, or slit in the lot, whose sides are within three millionths
  of a cell of each other for a thousandth of a cell or more. A cottage may stand exactly against
  other walls.
- The front yard counts, unless `behind_house` or a large street clearance rules it out.
- The line that `behind_house` sets runs right across the lot, even if the house is off it. On a lot
  that wraps around its first street side, ground on the street's side of that is less deep than 0.
- The house and trees may lie partly or wholly off the lot, as a neighbor's tree does.
- A cottage is whole cells, so `sides` rounds inward and `max_area` rounds down. A `max_area` that's
  too small for any cottage isn't refused, and gets "No cottage fits."

### The footpath

- A footpath may run through any clearance. It keeps half its width from the things that it has to
  avoid, even where they're off the lot.
- A passage, including a gate, needs a margin beyond the path's width. A smaller `cell` narrows that
  margin, but never to nothing.
- A footpath ends where its middle line first meets the cottage, which may be at any part of it,
  even a corner. It's a clear path, and not always the shortest.

### Rotations

- For the default rotations, two sides are equal if they differ by less than a millionth of a unit.
  But a tie for a place among the lot's four longest goes to a side that's longer at all, even by
  rounding, then to one on the street, and only then to the earlier one. Any rotation that the winner
  adds counts toward the four, so an earlier side may get none.
- If a side that isn't among the four longest would need a grid of over 25,000,000 cells, its default
  rotation is left out, so that the lot isn't refused. No other takes its place.
- A rotation that's listed twice is searched once. Those that are a quarter turn apart are each
  searched, and may show the same site.
- Of two sites with the same area, the one at the earlier rotation comes first, even if the other is
  squarer.

### The report and the drawing

- The report rounds corners and bends to three decimal places, after the site has been checked.
- The rotations that `--no-confirm` skips make no difference to the report or the drawing.
- If no cottage fits, the drawing shows the buildable ground at the first rotation.
- A path only reaches a cell if its middle line can. So a scrap of buildable ground that's right
  beside a wall, and joined to no other, may be drawn as "buildable, but no path".
- The drawing takes in a feature that's off the lot by up to the lot's own length. One that's further
  off is only named, at the edge of the plan. A name that's too long for the plan is cut short, and
  is whole in its tooltip. The legend only has keys for the kinds of feature that the yard has.
- Standard output and error are known by their names in /dev, /dev/fd and /proc/self/fd, or by a
  link straight to one of those. By any other name, a file that they're redirected to is an ordinary
  file.

### Refusals

- An unknown field is refused. So is a number beyond 100,000,000, or a grid of over 25,000,000 cells
  at any rotation that's tried.
- `sides`, `path_width` and `cell` have at most three decimal places. `sides.min` has to be at least
  the path's width and two cells, so that the path can lead in.
- An outline is refused if it lists a corner twice, or crosses, touches or runs back over itself, as
  one with no area does. Things that are less than a millionth of a unit apart count as touching.
- The control characters that a name can't have are U+0000 to U+001F and U+007F to U+009F.
- `"behind_house": null` is refused, like any other value that isn't `"front"` or `"back"`. So is
  `"max_area": null`, like any other that isn't a number.
- A refusal gives a feature's name too, if that's a good one. It calls a tree's x and y items 1 and 2
  of `"at"`, but doesn't say which of a corner's is wrong.
- A slip in the JSON's first line is placed by its byte, not counting a byte-order mark. A later one
  is placed by its line and column.
- A bad yard is reported before anything that's wrong with the drawing's file. Naming the yard's own
  file as the drawing is refused with a message of its own.
