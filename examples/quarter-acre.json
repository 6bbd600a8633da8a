{
  "unit": "m",
  "lot": [
    [0, 0], [12, -0.75], [25, 0.5], [27, 9], [26.25, 19.5], [27.5, 30.5],
    [24.5, 39.5], [17.5, 41.75], [9, 40], [2, 41], [0.25, 29], [1.5, 14.5]
  ],
  "street": [1, 2],
  "house": [
    [7, 5], [18, 5], [18, 9.5], [15.5, 9.5], [15.5, 13], [10, 13], [10, 10.5], [7, 10.5]
  ],
  "trees": [
    {"at": [3.7, 35.2], "radius": 0.42}, {"at": [7.0, 20.6], "radius": 0.31},
    {"at": [17.9, 32.7], "radius": 0.18}, {"at": [11.9, 31.6], "radius": 0.15}
  ],
  "clearances": {"street": 6, "boundary": 1.5, "house": 2, "tree": 1.5},
  "sides": {"min": 4, "max": 12},
  "path_width": 1.2,
  "cell": 0.1
}
