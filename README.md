# Room for a Backyard Cottage

Finds the largest rectangular cottage that fits an irregular yard and has a footpath to the street.
At each of several rotations, the old C module marks the buildable cells of a grid. The command sets
aside those that no footpath gets near, sweeps the rows for the largest rectangle, and confirms its
area against the old module's search of every rectangle.

Build it with `stet build`, which needs a C compiler. Keep tmp/main.foreign beside the program.

    $ tmp/main examples/corner.json tmp/sites.svg -n 1
    Site 1: 9.1 × 12 m = 109.2 m² (10,920 cells), turned 30°
      corners: (11.187, 19.623) (19.068, 24.173) (13.068, 34.565) (5.187, 30.015)
      footpath: 21.8 m, by (16.701, 0) (16.701, 13.973) (14.134, 21.324)
    Confirmed by the old search at 9 rotations.

The second file is optional, and gets a drawing of the sites. `-n` says how many to show, 3 by
default, each at a different rotation. `--no-confirm` skips the old search, and with it any rotation
that can't be among those shown.

It exits with 0 if it found a site, 1 if none fits, 2 for bad input, 3 if the drawing or the report
couldn't be written, and 4 if the two searches disagree or a site fails its final check.

## The yard file

It's JSON, like [examples/corner.json](examples/corner.json). A point is `[x, y]`, with y running up.

| Field | Meaning |
|-|-|
| `unit` | `"m"` or `"ft"`, for every length in the file |
| `lot` | The lot's corners, in order around it |
| `street` | Which sides are on the street. Side 1 runs from the first corner to the second |
| `house` | Optional. The house's corners, in order around it |
| `trees` | Optional. Each has `at`, its trunk's `radius`, and perhaps a `clearance` of its own |
| `clearances` | How far to keep from the `street`, the rest of the `boundary`, the `house`, and a `tree`'s bark |
| `sides` | The `min` and `max` for every side of the cottage |
| `path_width` | How wide the footpath has to be |
| `cell` | Optional. The side of a grid cell, 0.1 m or 0.5 ft by default |
| `rotations` | Optional, in degrees counterclockwise. By default, every 15° and along the lot's four longest sides |

## Speed

These are whole runs with a drawing, on four cores. About 8 ms of each goes on starting the program
and the C module's sandbox, and on syncing the drawing. The memory leaves out the C module's process.

| Yard in examples/ | Run | Time | Memory |
|-|-|-|-|
| acre.json | 90 rotations, `--no-confirm` | 17 ms | 5.4 MB |
| wooded-acre.json, where no 12 m square fits | 90 rotations, `--no-confirm` | 23 ms | 5.9 MB |
| quarter-acre.json | 10 rotations, confirmed | 12 ms | 4.6 MB |

Grids are kept as runs of cells, so most of the work goes with their rows and not their area.
src/plain/ has the versions that go cell by cell. They aren't part of the program, and the tests
check that it gives exactly their answers.

## What's proved, and what isn't

**Proved:**
- Both sides of each site are within the owner's limits, in her own unit.
- Given the heights of the marked columns that end at one row, the sweep picks a rectangle that fits
  under them, and no other within the limits has more cells. Finding that row and those heights is
  only tested.
- A footpath's route starts at the cell that it's asked for, and goes only by walkable cells. Which
  cells are walkable is only tested.

**Proved of the plain versions, and only tested of the program,** by comparing the two on generated
grids and lots:
- A site covers only cells that the C module marked as buildable.
- No rectangle within the limits, on the cells that weren't set aside, has more cells. If there's
  any such rectangle, a site is found.
- Every such rectangle has a cell that's been reached, and the route from a reached cell goes by
  neighboring cells to an entrance from the street.

**Checked on every run:** each leg of a footpath keeps half the path's width from the boundary, the
house and every trunk. Unless `--no-confirm` is given, the area at each rotation equals the old
search's on the same cells.

**Only tested:** the C module, all of the floating-point geometry, that no reachable ground is
missed, that a path's legs join up from the street to the wall, ranking the rotations and skipping
those that can't be shown, reading the file, the report and the drawing. The marking, the sites and
their paths are checked on generated irregular lots, and the sweep is compared with the old search on
generated grids.
