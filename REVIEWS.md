# Reviews

## 2027-01-07, after `max_area` (e2fffd4)

**No bug found.**

### What I tried

All of it was on the built program.

- The 24 given cases, and 47 ways to write `max_area`: at and past each limit, with exponents, in
  quotes, as null and given twice.
- 10,500 random yards with features and a `max_area`, against a marking and a search of my own. I
  compared the best area, the "There's room for" figure, the choice among smaller cottages, the
  path's width and the distances. The choice differed only where ground had been set aside for want
  of a path, which mine didn't do. Every site that was within `max_area` stayed the same, and
  `--no-confirm` gave the same sites and drawing.
- 11,000 yards turned and moved, as far as a surveyor's coordinates, which kept their first site's
  size. 11,000 gates, slanting drives and short street fronts with just two cells to spare, which
  all got a path. 11,000 yards without `max_area`, which print and draw as before the ticket.
- Grids of up to 25,000,000 cells, tapering, round or with 4,000 trees, with and without an awkward
  `max_area`, and an acre at 3,600 rotations. None took over 1.3 s.
- Names with markup, emoji, long runs of accents and characters that XML forbids.
- A yard that's cut short or empty, the two files swapped, a drawing that's a link to the yard, to
  nothing or to itself, a full disk, the program piped into itself, and six runs saving one drawing.

### For the owner to decide

These follow the rules as they're written, but could hurt a user. "The plain yard" is:

    {"unit": "m", "lot": [[0, 0], [12, 0], [12, 30], [0, 30]], "street": [1],
     "clearances": {"street": 6, "boundary": 1, "house": 2, "tree": 1},
     "sides": {"min": 3, "max": 20}, "path_width": 1, "cell": 0.5, "rotations": [0]}

1. **Someone else's SVG is replaced without a word, if it begins with `<svg`.** A file that held
   `<svg>my own survey</svg>` was lost when I named it as the drawing. Many programs export SVG with
   no `<?xml` line. Should a drawing carry a mark of its own?
2. **`max_area` can move the cottage into the front yard.** Make the plain yard 40 m deep, with a
   house from (3, 16) to (11, 24). The site is behind the house. With `"max_area": 49` it's in front,
   at (1, 6), since the lowest place wins, though the same 7 × 7 m fits behind. `behind_house` puts
   it back.
3. **One more cell beats any shape.** In the plain yard with cells of 0.1 m, a `max_area` of 65.03
   (700 ft²) gets 3.3 × 19.7 m, where 65 gets 10 × 6.5 m. The gain is 0.01 m².
4. **The squarest only wins within a rotation.** The plain yard with `"rotations": [10, 0]` and
   `"max_area": 100` has 5 × 20 m as site 1, though 10 × 10 m fits at 0°. With `-n 1` that isn't shown.
5. **A gate that's wide enough can still get no path.** On a lot of 60 × 100 ft with the usual cells,
   a fence along y = 10 with a gate from x = 20 to 23.25 takes no 3 ft path. The report says "No
   cottage fits." and that no path was found, with no hint that a smaller `cell` might find one.
6. **The drawing shows some ground behind a solid fence as having a path.** In the plain yard with
   `sides.min` of 6 and a fence right across at y = 14.2, the green goes on to y = 16, and only then
   turns to "buildable, but no path". No site was put there.
7. **Two inputs that no real yard has are slow.** A lot with 75,000 corners took 16 s. One of
   8,000,000 by 3 cells was still running after a minute, as NOTES.md allows.
