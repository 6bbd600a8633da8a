# Room for a Backyard Cottage

This program tells a homeowner how large a cottage she can build in her yard, and where. You describe
your lot, your house, your trees and the clearances that you've been told to keep. It finds the
largest rectangular cottage that fits and has a footpath to the street, and it can draw the best
sites on a plan.

## Try it

Build the program with `stet build`, which needs a C compiler. That writes tmp/main, and a second
file, tmp/main.foreign, which has to stay beside it.

Save this yard as tmp/yard.json:

```json
{
  "unit": "ft",
  "lot": [[0, 0], [50, 0], [50, 100], [0, 100]],
  "street": [1],
  "house": [[5, 20], [40, 20], [40, 60], [5, 60]],
  "trees": [{"at": [8, 90], "radius": 1}],
  "clearances": {"street": 20, "boundary": 4, "house": 10, "tree": 8},
  "sides": {"min": 10, "max": 30},
  "path_width": 3
}
```

Each point is `[x, y]`, with x running right and y running up. This lot is 50 by 100 ft, and its
first side, from (0, 0) to (50, 0), is on the street. The cottage has to keep 20 ft from the street,
4 ft from the rest of the boundary, 10 ft from the house and 8 ft from the tree's bark. Each of its
sides may be from 10 to 30 ft long, and it needs a path that's 3 ft wide.

Now ask for the two best sites, and a drawing of them:

```console
$ tmp/main tmp/yard.json tmp/sites.svg -n 2
Site 1: 29 × 26 ft = 754 ft² (3,016 cells), turned 0°
  corners: (17, 70) (46, 70) (46, 96) (17, 96)
  footpath: 70.9 ft, by (41.75, 0) (41.75, 59.75) (37.388, 70)
Site 2: 19 × 27.5 ft = 522.5 ft² (2,090 cells), turned 75°
  corners: (40.888, 70.313) (45.805, 88.666) (19.243, 95.783) (14.325, 77.431)
  footpath: 73.0 ft, by (41.987, 0) (41.987, 59.925) (36.058, 71.607)
Confirmed by the old search at 6 rotations.
```

Open tmp/sites.svg in a browser to see them. The folder examples/ has more yards to try.

## Reading the report

The program lays a grid of small square *cells* over the lot, here 0.5 ft across, and a cottage is a
rectangle of whole cells. It tries the grid at several angles, called *rotations*, and finds the best
site at each. The sites are alternatives to choose from, and the largest comes first.

- The **Site** line gives the cottage's sides and floor area, and how far it's turned
  counterclockwise. Site 1 above is 29 by 26 ft, and stands square to the plan.
- The **corners** line says where the cottage stands, in the same coordinates as your file.
- The **footpath** line gives the path's length, and then the points where its middle line leaves the
  street, bends and meets the cottage. Here it runs up the right side of the house.
- The last line says **Confirmed** when a second, slower search found the same area at every rotation.
  That's the *old search*, which tries placing rectangles and is part of an older module written in C.

A report may have three other lines:

- **No cottage fits.** means that no site with a path was found.
- **There's room for** gives the area that would fit if the cottage needed no path. It only appears
  if that's more than the first site has, or if there's such room and no site.
- **Cells smaller than** suggests a smaller `cell`. It's the line before the last whenever either of
  those two appears, whether or not smaller cells would help.

## How far you can trust it

Stet's compiler proves some of the program's rules for every yard, in any run that finishes.

- **It's proved** that a site covers only cells that were found to be buildable, and keeps within your
  limits on its sides and its area. It's also proved that the first site is the largest within those
  limits at any of the rotations, on the buildable ground that a path was found to get near.
- **It's only tested** that the right cells are found to be buildable, or to have room for a path. The
  proofs take those cells as given, and assume that the C module finds the same ones each time. The
  choice of rotations, most of the reading of your file, and what's printed and drawn are only tested
  too.
- **It's checked on every run** that each site keeps every clearance, and that its path is clear from
  the street to the wall. If that check fails, or the two searches disagree, you get an error and no
  site.

The [last section](#whats-proved-and-what-isnt) has the whole list. The sections before it are for
looking things up.

## The command

    tmp/main YARD [DRAWING] [options]

The second file is optional, and gets a drawing of the sites, as SVG.

| Option | Meaning |
|-|-|
| `-n N` or `--sites N` | Shows up to N sites, each at a different rotation. The default is 3 |
| `--no-confirm` | Skips the old search, and with it any rotation that can't be among those shown. The report then ends with "Not confirmed" |
| `--distances` | Adds a line to each site, with its shortest distance from the street, the rest of the boundary, the house, the nearest bark and each feature |

It exits with 0 if it found a site, 1 if none fits, 2 for bad input, 3 if the drawing or the report
couldn't be written, and 4 if the two searches disagree or a site fails its final check. If the
report's reader goes away, it exits with 141.

## The yard file

The file is JSON, like [examples/corner.json](examples/corner.json). A point is `[x, y]`, with y
running up. A file of over 10,000,000 bytes is refused, and the rest of it isn't read. Whatever a
refusal counts, it counts from 1, as in `tree 2: "radius": must be from 0 to 100,000,000` or
`item 3 of "lot": must be a number`.

| Field | Meaning |
|-|-|
| `unit` | `"m"` or `"ft"`, for every length in the file |
| `lot` | The lot's corners, in order around it |
| `street` | Which sides are on the street. Side 1 runs from the first corner to the second. If the street bends, list first the side that your house faces |
| `house` | Optional. The house's corners, in order around it |
| `trees` | Optional. Each has `at`, its trunk's `radius`, and perhaps a `clearance` of its own, which replaces the general one even if it's smaller |
| `features` | Optional. Anything else to keep clear of, as below |
| `behind_house` | Optional. With `"front"` or `"back"`, the cottage is at least as deep in the lot as the house's shallowest or deepest corner. Depth is square to the first side that `street` lists |
| `clearances` | How far to keep from the `street`, the rest of the `boundary`, the `house`, and a `tree`'s bark |
| `sides` | The `min` and `max` for every side of the cottage |
| `max_area` | Optional. The largest floor area that's allowed, in the unit squared, with at most three decimal places |
| `path_width` | How wide the footpath has to be |
| `cell` | Optional. The side of a grid cell, 0.1 m or 0.5 ft by default |
| `rotations` | Optional, in degrees counterclockwise. By default, every 15° and up to four more, as below |

The four more rotations are square to the lot's sides, which are taken from longest to shortest, and
the earlier of two equal ones first. A side that's within 0.01° of being square to a rotation that's
already chosen doesn't count toward the four. They're all tried in rising order. [NOTES.md](NOTES.md)
has two rare exceptions, and other small rules.

A passage has to be wider than the path. One of exactly 3 ft takes no 3 ft path, even with cells of
0.05 ft. Two cells to spare are enough, or two and a half if the path is narrower than a cell.

At a rotation where the largest cottage is within `max_area`, it's the site. At any other, the site is
the largest that's allowed. Of several as large, it's the squarest, then the one whose first side is
the longer, and then the lowest and the leftmost, with the plan turned so that the cottage stands
square. The "There's room for" line keeps within `max_area` too.

A feature is a garage, a pool, a fence, a sewer or an easement. Features may overlap anything and lie
off the lot, and all of them apply. [examples/permit.json](examples/permit.json) has several.

| A feature's field | Meaning |
|-|-|
| `name` | Not empty, and with no control characters. Names may repeat |
| `outline` or `line` | Its corners in order around it, or two or more points along it. A line has no inside, and a gate is a gap between two lines |
| `clearance` | How far the cottage keeps from it. With 0 it may stand against an outline, but on no cell that a line touches |
| `walkable` | Optional. If it's `true`, the path may cross it. Otherwise the path goes around, as it does the house |

## The drawing

The drawing shows each feature with its name, and the line that `behind_house` sets. A walkable
feature is brown with a dashed edge, and any other is blue.

Buildable ground is green if a path gets to within half of `sides.min` of it, across and up, and also
reaches some cell of its patch. A patch is such ground that's joined side to side. The rest is drawn
as "buildable, but no path". So the green stops at a solid fence, but may run on through a gap that's
too narrow, by up to half of `sides.min` across and up from where a path gets.

Every drawing begins with the program's signature, which is exactly `<svg data-drawn-by="cottage"`. A
drawing only replaces an ordinary file, or one that a link leads to, if that's empty or begins with
that signature, whatever its name. Any other is left as it was, with no report, and the exit code is
2, or 3 if it can't be read. That includes a drawing from a version that didn't write the signature,
so delete it or choose another name. Pipes, terminals, /dev/null and /dev/stdout are written and
never read.

## How it works, and how fast

At each rotation, the old C module marks the buildable cells of the grid. The command sets aside those
that no footpath gets near, sweeps the rows for the largest rectangle, and confirms its area against
the old module's search of every rectangle.

The times below are of whole runs with a drawing, on four cores. About 8 ms of each goes on starting
the program and the C module's sandbox, and on syncing the drawing. The memory leaves out the C
module's process.

| Yard in examples/ | Run | Time | Memory |
|-|-|-|-|
| acre.json | 90 rotations, `--no-confirm` | 17 ms | 5.4 MB |
| wooded-acre.json, where no 12 m square fits | 90 rotations, `--no-confirm` | 23 ms | 5.9 MB |
| quarter-acre.json | 10 rotations, confirmed | 12 ms | 4.6 MB |

Grids are kept as runs of cells, so most of the work goes with their rows and not their area.
src/plain/ has the versions that go cell by cell. They aren't part of the program, and the tests
check that it gives exactly their answers. The old search does go with the area, for each size that
it tries, so it's slow if the cottage can be many thousands of cells wide.

## What's proved, and what isn't

The proofs are about runs that finish. None says that the program can't panic, or that it ends.

Here, a cottage is *allowed* if it's within `sides` and any `max_area`. A cell is *buildable* if the
C module marked it, and *walkable* if a path has room there. An *entrance* is a walkable cell that's
one clear step from the street.

**Proved of the sites:**
- A site covers only buildable cells, and both of its sides are within the owner's limits.
- No site is larger than the file's `max_area`, and nor is the area in the "There's room for" line.
  Exactly `max_area` is allowed.
- The first site is the largest allowed cottage at any of the rotations, even those that
  `--no-confirm` skips, on the buildable cells that weren't set aside. If there's any such cottage, a
  site is found. The other sites follow from large to small.
- Even on the cells that were set aside, no allowed cottage is larger than both the first site and
  the "There's room for" area. That there really is that much room is checked by the old search, and
  with `--no-confirm` it's only tested.
- At each rotation, the sweep chooses the cottage that it would without `max_area`, if that's allowed.
  Otherwise it chooses the largest that's allowed, and settles a tie in the order given above. That
  its choice is the site that's shown is only tested. So it's also only tested that a `max_area`
  which the first site was within changes none of the sites or their paths.
- A search only counts as confirmed if the old search found the same area at every rotation, both on
  the cells that weren't set aside and on all of the buildable ones.

**Proved of where a path can go:**
- A cell is reached if, and only if, a walk by neighboring walkable cells leads to it from an
  entrance. The route that's found to it is such a walk.
- The buildable cells that are set aside are exactly those with no reached cell within half of
  `sides.min`, across and up. Every site has a reached cell in it.
- Given some ground and the reached cells, the patches that are picked are exactly those with a
  reached cell. That those of the ground that wasn't set aside are drawn green is only tested.
- Taking buildable or reached cells away never makes room for a cottage that had none. That a new
  feature does nothing but take cells away is only tested.

**Proved of the files:**
- The search is given `max_area`, each clearance, and each tree's place and radius, just as they were
  decoded from the JSON. A tree's own clearance replaces the general one, even if it's smaller.
- It's given every feature, in order, with its name, its points, its clearance and whether it's
  walkable. It's given a line to stay behind if, and only if, the file has `behind_house`.
- The report and the drawing are only made from a search that finished, so there's neither after a
  disagreement or a failed check.
- No ordinary file is replaced unless it was read and found to be empty or to begin with the
  program's signature. One that's named as standard output or error is written without being read.

**Where those proofs stop:**
- Nothing is proved of the C module. What's said above of its cells holds if it marks a row the same
  way each time that it's asked, whole or in parts. That's tested.
- Which cells are walkable, and which are entrances, is floating-point geometry, and only tested. A
  slip there could set good ground aside with every proof still true. The old search wouldn't
  disagree, and the only sign would be the "There's room for" line.
- A site's sides and area are proved as counts of the owner's cells. That its grid is at one of her
  rotations, and lies on the plan with cells of that size, is only tested.
- Reading the rest of the file is only tested: the unit, the lot, the street, the house, `sides`,
  `path_width`, `cell`, `rotations`, and where the line for `behind_house` runs.
- The proofs end with the values that the report and the drawing are given, and not with what's
  printed or drawn. They assume that work on several cores gives the same results as on one.
- The drawing's file is looked at just before it's drawn. What another program puts there between
  that and the save would still be replaced.

**Checked on every run,** on the plan, to within a few millionths of a unit or a cell. It's proved
that no site gets past these checks without passing. That the checks are right is tested.
- The cottage is inside the lot, off every feature and behind the line that `behind_house` sets, and
  keeps every clearance, whatever the C module marked.
- The legs of the path that's printed join up from the street to the cottage's wall, and each keeps
  half the path's width from the boundary, the house, every trunk and every feature that isn't
  walkable.

Unless `--no-confirm` is given, the area at each rotation is also checked against the old search's,
both on the cells that weren't set aside and on all of the buildable ones.

**Only tested:**
- That a good yard gets its answer, and doesn't fail one of those checks.
- Which rotations come second and later, who wins any other tie, and that a route is a shortest one.
- That a path is found through any gap that's two cells wider than it, or two and a half if the
  path is narrower than a cell.
- That the marked cells, and so the "There's room for" area, cover no part of a house or a
  feature, however thin, and no ground in front of the line.
- That adding a feature never gets a larger cottage, and a walkable one never changes where a path
  can get to.
- Which rotations are the default ones, and that the lot's four longest sides each have one.
- The wording and numbers of the report and the drawing, including the distances, the line about
  smaller cells and the signature that begins a drawing.
- That a refusal counts from 1.

On generated lots, the whole answer is compared with the plain versions' and the area with the old
search's, and the printed corners, path and distances are read back and measured.
