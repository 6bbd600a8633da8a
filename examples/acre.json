{
  "unit": "m",
  "lot": [
    [0, 0], [24, -1.5], [50, 1], [54, 18], [52.5, 39], [55, 61],
    [49, 79], [35, 83.5], [18, 80], [4, 82], [0.5, 58], [3, 29]
  ],
  "street": [1, 2],
  "house": [
    [14, 10], [36, 10], [36, 19], [31, 19], [31, 26], [20, 26], [20, 21], [14, 21]
  ],
  "trees": [
    {"at": [3.1, 7.0], "radius": 0.44}, {"at": [40.5, 55.6], "radius": 0.26},
    {"at": [33.3, 50.4], "radius": 0.35}, {"at": [8.7, 35.7], "radius": 0.29},
    {"at": [52.2, 45.2], "radius": 0.31}, {"at": [14.8, 3.0], "radius": 0.16},
    {"at": [25.6, 26.4], "radius": 0.28}, {"at": [49.0, 43.6], "radius": 0.35},
    {"at": [13.0, 2.0], "radius": 0.26}, {"at": [7.5, 42.3], "radius": 0.5},
    {"at": [37.1, 15.1], "radius": 0.46}, {"at": [43.8, 61.0], "radius": 0.47},
    {"at": [42.0, 65.5], "radius": 0.27}, {"at": [8.9, 62.6], "radius": 0.4},
    {"at": [25.4, 44.0], "radius": 0.32}, {"at": [50.9, 41.6], "radius": 0.44},
    {"at": [19.5, 73.3], "radius": 0.46}, {"at": [25.4, 47.1], "radius": 0.47},
    {"at": [39.8, 40.4], "radius": 0.23}, {"at": [17.9, 58.1], "radius": 0.21},
    {"at": [49.9, 22.3], "radius": 0.47}, {"at": [17.0, 79.5], "radius": 0.4},
    {"at": [27.7, 43.0], "radius": 0.38}, {"at": [32.3, 25.9], "radius": 0.22},
    {"at": [28.2, 77.5], "radius": 0.37}, {"at": [4.1, 68.1], "radius": 0.4},
    {"at": [49.9, 15.9], "radius": 0.41}, {"at": [3.2, 54.2], "radius": 0.25},
    {"at": [12.5, 72.7], "radius": 0.19}, {"at": [28.7, 70.9], "radius": 0.24},
    {"at": [11.6, 73.1], "radius": 0.3}, {"at": [39.4, 2.6], "radius": 0.28},
    {"at": [9.5, 55.8], "radius": 0.18}, {"at": [40.1, 1.8], "radius": 0.24},
    {"at": [44.7, 13.0], "radius": 0.21}, {"at": [38.0, 32.0], "radius": 0.17},
    {"at": [33.8, 61.6], "radius": 0.19}, {"at": [18.5, 2.6], "radius": 0.31},
    {"at": [42.1, 61.4], "radius": 0.47}, {"at": [41.6, 71.6], "radius": 0.4}
  ],
  "clearances": {"street": 6, "boundary": 1.5, "house": 2, "tree": 3},
  "sides": {"min": 4, "max": 12},
  "path_width": 1.2,
  "cell": 0.1,
  "rotations": [
    0, 1, 2, 3, 4, 5, 6, 7, 8, 9, 10, 11, 12, 13, 14, 15, 16, 17, 18, 19, 20, 21, 22,
    23, 24, 25, 26, 27, 28, 29, 30, 31, 32, 33, 34, 35, 36, 37, 38, 39, 40, 41, 42, 43, 44, 45,
    46, 47, 48, 49, 50, 51, 52, 53, 54, 55, 56, 57, 58, 59, 60, 61, 62, 63, 64, 65, 66, 67, 68,
    69, 70, 71, 72, 73, 74, 75, 76, 77, 78, 79, 80, 81, 82, 83, 84, 85, 86, 87, 88, 89
  ]
}
