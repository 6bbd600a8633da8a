{
  "unit": "m",
  "lot": [[0, 0], [18, 0], [21, 24], [13, 37], [-2, 31]],
  "street": [1],
  "house": [[1.5, 6], [16, 6], [16, 14], [10, 14], [10, 18], [1.5, 18]],
  "trees": [
    {"at": [3, 27], "radius": 0.4, "clearance": 3},
    {"at": [17, 19], "radius": 0.25}
  ],
  "clearances": {"street": 6, "boundary": 1.2, "house": 2, "tree": 1.5},
  "sides": {"min": 4, "max": 12},
  "path_width": 1.2
}
