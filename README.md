# Room for a Backyard Cottage

Finds the largest rectangular cottage that fits an irregular yard and has a footpath to the street.
At each of several rotations, the old C module marks the buildable cells of a grid. The command sets
aside those that no footpath gets near, sweeps the rows for the largest rectangle, and confirms its
area against the old module's search of every rectangle.

Build it with `stet build`, which needs a C compiler. Keep tmp/main.foreign beside the program.

    $ tmp/main examples/corner.json tmp/sites.svg -n 1
    Site 1: 9.1 × 12 m = 109.2 m² (10,920 cells), turned 30°
      corners: (11.187, 19.623) (19.068, 24.173) (13.068, 34.565) (5.187, 30.015)
      footpath: 21.8 m, by (16.701, 0) (16.701, 13.973) (14.134, 21.324)
    Confirmed by the old search at 9 rotations.

The second file is optional, and gets a drawing of the sites. `-n` says how many to show, 3 by
default, each at a different rotation. `--no-confirm` skips the old search, which takes over a minute
on an acre, where all the rest takes about a second.

It exits with 0 if it found a site, 1 if none fits, 2 for bad input, 3 if the drawing or the report
couldn't be written, and 4 if the two searches disagree.

## The yard file

It's JSON, like [examples/corner.json](examples/corner.json). A point is `[x, y]`, with y running up.

| Field | Meaning |
|-|-|
| `unit` | `"m"` or `"ft"`, for every length in the file |
| `lot` | The lot's corners, in order around it |
| `street` | Which sides are on the street. Side 1 runs from the first corner to the second |
| `house` | Optional. The house's corners, in order around it |
| `trees` | Optional. Each has `at`, its trunk's `radius`, and perhaps a `clearance` of its own |
| `clearances` | How far to keep from the `street`, the rest of the `boundary`, the `house`, and a `tree`'s bark |
| `sides` | The `min` and `max` for every side of the cottage |
| `path_width` | How wide the footpath has to be |
| `cell` | Optional. The side of a grid cell, 0.1 m or 0.5 ft by default |
| `rotations` | Optional, in degrees counterclockwise. By default, every 15° and along the lot's four longest sides |

## What's proved, and what isn't

**Proved,** for the site that's found at each rotation:
- It covers only cells that the C module marked as buildable.
- Both of its sides are within the owner's limits, in her own unit.
- No rectangle within those limits, on the cells that weren't set aside, has more cells. If there's
  any such rectangle, a site is found.

Two parts of the footpath are proved too. Every rectangle within the limits, on cells that weren't
set aside, has a cell that's been reached. The route from a reached cell goes by neighboring
walkable cells to an entrance from the street. Which cells are walkable, or are entrances, is only
tested.

**Checked on every run:** each leg of a footpath keeps half the path's width from the boundary, the
house and every trunk. Unless `--no-confirm` is given, the area at each rotation equals the old
search's on the same cells.

**Only tested:** the C module, all of the floating-point geometry, that no reachable ground is
missed, that a path's legs join up from the street to the wall, ranking the rotations, reading the
file, the report and the drawing. The marking, the sites and their paths are checked on generated
irregular lots, and the sweep is compared with the old search on generated grids.
