# Reviews

## 2027-01-07, after `max_area` (e2fffd4)

**No bug found.**

### What I tried

All of it was on the built program.

- The 24 given cases, and 47 ways to write `max_area`: at and past each limit, with exponents, in
  quotes, as null and given twice.
- 10,500 random yards with features and a `max_area`, against a marking and a search of my own. I
  compared the best area, the "There's room for" figure, the choice among smaller cottages, the
  path's width and the distances. The choice differed only where ground had been set aside for want
  of a path, which mine didn't do. Every site that was within `max_area` stayed the same, and
  `--no-confirm` gave the same sites and drawing.
- 11,000 yards turned and moved, as far as a surveyor's coordinates, which kept their first site's
  size. 11,000 gates, slanting drives and short street fronts with just two cells to spare, which
  all got a path. 11,000 yards without `max_area`, which print and draw as before the ticket.
- Grids of up to 25,000,000 cells, tapering, round or with 4,000 trees, with and without an awkward
  `max_area`, and an acre at 3,600 rotations. None took over 1.3 s.
- Names with markup, emoji, long runs of accents and characters that XML forbids.
- A yard that's cut short or empty, the two files swapped, a drawing that's a link to the yard, to
  nothing or to itself, a full disk, the program piped into itself, and six runs saving one drawing.

### For the owner to decide

These follow the rules as they're written, but could hurt a user. "The plain yard" is:

    {"unit": "m", "lot": [[0, 0], [12, 0], [12, 30], [0, 30]], "street": [1],
     "clearances": {"street": 6, "boundary": 1, "house": 2, "tree": 1},
     "sides": {"min": 3, "max": 20}, "path_width": 1, "cell": 0.5, "rotations": [0]}

1. **Someone else's SVG is replaced without a word, if it begins with `<svg`.** A file that held
   `<svg>my own survey</svg>` was lost when I named it as the drawing. Many programs export SVG with
   no `<?xml` line. Should a drawing carry a mark of its own?
2. **`max_area` can move the cottage into the front yard.** Make the plain yard 40 m deep, with a
   house from (3, 16) to (11, 24). The site is behind the house. With `"max_area": 49` it's in front,
   at (1, 6), since the lowest place wins, though the same 7 × 7 m fits behind. `behind_house` puts
   it back.
3. **One more cell beats any shape.** In the plain yard with cells of 0.1 m, a `max_area` of 65.03
   (700 ft²) gets 3.3 × 19.7 m, where 65 gets 10 × 6.5 m. The gain is 0.01 m².
4. **The squarest only wins within a rotation.** The plain yard with `"rotations": [10, 0]` and
   `"max_area": 100` has 5 × 20 m as site 1, though 10 × 10 m fits at 0°. With `-n 1` that isn't shown.
5. **A gate that's wide enough can still get no path.** On a lot of 60 × 100 ft with the usual cells,
   a fence along y = 10 with a gate from x = 20 to 23.25 takes no 3 ft path. The report says "No
   cottage fits." and that no path was found, with no hint that a smaller `cell` might find one.
6. **The drawing shows some ground behind a solid fence as having a path.** In the plain yard with
   `sides.min` of 6 and a fence right across at y = 14.2, the green goes on to y = 16, and only then
   turns to "buildable, but no path". No site was put there.
7. **Two inputs that no real yard has are slow.** A lot with 75,000 corners took 16 s. One of
   8,000,000 by 3 cells was still running after a minute, as NOTES.md allows.

## 2027-01-07, a second look (ac84bd7)

**No bug found.**

### What I tried

I looked where the review above didn't, again on the built program.

- 20,000 yards against a cell-by-cell model of my own that also finds paths and sets ground aside.
  They had flag, notched and waisted lots, several streets, courtyards and gates, and in 3,400 the
  want of a path cost some area. I compared each site's area and rank, the "There's room for" figure
  and the choice among smaller cottages. Twelve differed, each over a passage with less than the
  promised margin or an exact fit, and all agreed once the lot's corners were moved by a millimetre.
- 40,000 yards full of things that touch, or miss by a billionth to a ten-thousandth of a metre, up
  to 99,000,000 from the origin. None panicked or failed a final check.
- 10,000 gates on or beside the street line, with exactly the promised margin. All got a path at
  each of six rotations.
- 8,000 drawings, with names in several scripts, parsed and measured. The cottage, the path, the
  house, the trees, the features and the scale bar matched the yard and the report. I didn't see one
  rendered.
- About 60 odd values and shapes, mostly in fields other than `max_area`, a byte-order mark and UTF-16.
- The program run through a link, without main.foreign, with closed streams, and on one, two and
  four cores. A drawing named by a hard link, a descriptor or a roundabout path.
- 35,000 trees, 14,400 features, a pond with 10,000 corners, and 900 sites drawn. None took over 0.5 s.

### For the owner to decide

These too follow the rules as they're written. The numbers go on from the list above, and the plain
yard is the same.

8. **`behind_house` can leave the cottage in the front yard if the street bends.** Give the plain yard
   the lot `[[0, 2], [2, 0], [28, 0], [30, 2], [30, 30], [0, 30]]`, `"street": [1, 2, 3]`, a house from
   (3, 14) to (11, 20) and `"behind_house": "front"`. The cottage begins at y = 8, which is 6 m nearer
   the street than the house, since depth is square to the short cut corner. With `[2, 1, 3]` it
   begins at y = 14. Only the drawing shows the slanting line.
9. **An easement that's entered as a closed `line` gets the cottage inside it.** In the plain yard,
   `[[1, 8], [11, 8], [11, 28], [1, 28], [1, 8]]` is refused as an `outline`, for its repeated corner.
   As a walkable `line` with no clearance it's taken without a word, and the site is 9 × 19 m within it.
10. **A path may begin behind a solid wall that's just off the lot.** In the plain yard, a `line` from
    (-5, -0.4) to (17, -0.4) leaves no path. At y = -0.6 it's over half the path's width away, and the
    path begins at (6.25, 0) as if there were no wall between that and the road.
11. **A long drive can use up the default rotations.** Give the plain yard no `cell` or `rotations`,
    and the lot `[[0, 0], [4, 0], [4, 26], [30, 26], [41.9, 27.5], [39.9, 43.4], [28, 41.9],
    [29.5, 30], [0, 30]]`. Its four longest sides are the drive's. Site 1 is 111.8 m², though 137.61 m²
    fits at 7.17°, square to the yard itself.
12. **"No cottage fits" may only mean that a clearance falls between cells.** The plain yard with no
    `cell`, a boundary clearance of 1.25 and a `sides.min` of 9.5 gets that, with no hint. With cells
    of 0.05 m it gets 9.5 × 20 m.
13. **`cottage yard.json out.svg > out.svg` loses the report,** and exits with 0.
14. **A refusal counts trees from 0, but features and sides from 1.** A bad second tree is
    `"trees[1].radius"`, and a bad first feature is `feature 1`.
15. **A maze that no real yard has is slow.** With 110 fences of 198 points each, which made the path
    21 km long, a run took two minutes. With straight fences it took 11 s.
