# Notes

## Open questions about the spec

The rule for the default rotations clashes with rule 14 in two rare cases, and there rule 14 wins.
Is that what the owner wants?

- Where sides tie for a place among the lot's four longest, one on the street was tried before an
  earlier one that isn't, and so was one that's longer only by rounding. It still gets its rotation,
  which counts toward the four, so the earlier side may get none.
- If a side that isn't among the four longest would need a grid of over 25,000,000 cells, its rotation
  is left out, so that the lot isn't refused. No other takes its place.

## Rules that must always hold

1. My cottage stands only on buildable cells: inside my lot, and clear of everything by as much as
   I was told.
2. I can walk from the street to my cottage on a clear path of the width that I asked for.
3. No side of my cottage is shorter or longer than my limits.
4. No larger cottage that I'm allowed fits at the same rotations, on the ground that a path gets
   near: its area in cells is the old search's best there.
5. If the two searches disagree, or a site fails its final check, I'm told so, and no site is
   proposed.
6. The program never replaces a file of mine that has anything in it, unless it begins with the
   program's own mark.
7. Neither a site nor the "There's room for" figure ever covers a house or a feature, however thin.
8. "Confirmed" means that the old search agreed at every rotation that the report counts.
9. My cottage keeps clear of every feature by as much as I was told, and stands as far back as I
   asked.
10. My path never touches a feature that I can't walk on, however thin.
11. Adding a feature never gets me a larger cottage.
12. No site that I'm shown is larger than my `max_area`, and nor is the "There's room for" figure.
13. A `max_area` that my first site was already within changes none of my sites.
14. Every rotation that was tried by default is still tried, so my first site never gets smaller.
15. Whatever a refusal counts, it counts from 1.

## Other rules that a user would notice

- Both searches run on the buildable ground that a path gets near, and the report says when that
  cost some area. The old search confirms that figure too, on all of the buildable cells.
- The front yard counts, unless `behind_house` or a large street clearance rules it out.
- The line that `behind_house` sets runs right across the lot, even if the house is off it. On a lot
  that wraps around its first street side, ground on the street's side of that is less deep than 0.
- The old search may be as fast as it is, so long as it shares no code with the sweep and is tested
  against the one-at-a-time original in src/plain/. It may be slow on a lot millions of cells wide.
- A cell is buildable only if all of it keeps every clearance. Touching a clearance exactly is fine.
- A tree with no radius and no clearance rules out each cell that it's in or touches.
- So does a feature's line. So does any part of a house or a feature's outline, or slit in the lot,
  whose sides are within three millionths of a cell of each other for a thousandth of a cell or more.
  So does a corner that pokes between two cells without getting into either. With no clearance, a
  cottage may stand exactly against other walls.
- A footpath avoids the boundary, the house, trunks and features that aren't walkable, but may run
  through their clearances. It keeps half its width from them even where they're off the lot.
- A gate is a passage like any other, so it has to be wider than the path.
- A footpath ends where its middle line first meets the cottage, which may be at any part of it,
  even a corner. No site is given up for that. It's a clear path, and not always the shortest.
- A smaller `cell` narrows the margin that a passage needs beyond the path's width, but never to
  nothing. So no `cell` gets a path through a passage of exactly its width.
- `sides.min` has to be at least the path's width and two cells, so that the path can lead in.
- Sides are whole cells, so the limits round inward. `sides`, `path_width` and `cell` have at most
  three decimal places.
- `max_area` rounds down to whole cells. One that's too small for any cottage isn't refused, and
  gets "No cottage fits."
- The report rounds corners and bends to three decimal places, after the site has been checked.
- For the default rotations, two sides are equal if they differ by less than a millionth of a unit.
- Listed rotations that are a quarter turn apart are each searched, and may show the same site.
- Of two sites with the same area, the one at the earlier rotation comes first, even if the other is
  squarer. The order among cottages that `max_area` made smaller only applies within a rotation.
- With `--no-confirm`, a rotation that can't be among those shown isn't searched in full. The report
  and the drawing are the same as if it were.
- The house and trees may lie partly or wholly off the lot, as a neighbor's tree does.
- An outline is refused if it lists a corner twice, or crosses, touches or runs back over itself, as
  one with no area does. Things that are less than a millionth of a unit apart count as touching.
- A refusal gives a feature's name too, if that's a good one. It calls a tree's x and y items 1 and 2
  of `"at"`, but doesn't say which of a corner's is wrong.
- A slip in the JSON's first line is placed by its byte, not counting a byte-order mark. A later one
  is placed by its line and column.
- The control characters that a name can't have are U+0000 to U+001F and U+007F to U+009F.
- `"behind_house": null` is refused, like any other value that isn't `"front"` or `"back"`. So is
  `"max_area": null`, like any other that isn't a number.
- An unknown field is refused. So is a number beyond 100,000,000, or a grid of over 25,000,000 cells
  at any rotation.
- A path only reaches a cell if its middle line can. So a scrap of buildable ground that's right
  beside a wall, and joined to no other, may be drawn as "buildable, but no path".
- If no cottage fits, the drawing shows the buildable ground at the first rotation.
- The drawing takes in a feature that's off the lot by up to the lot's own length. One that's further
  off is only named, at the edge of the plan. A name that's too long for the plan is cut short, and
  is whole in its tooltip. The legend only has keys for the kinds of feature that the yard has.
- A bad yard is reported before anything that's wrong with the drawing's file. The yard's own file
  is refused with a message of its own.
- Standard output and error are known by their names in /dev, /dev/fd and /proc/self/fd, or by a
  link straight to one of those. By any other name, a file that they're redirected to is an ordinary
  file.
