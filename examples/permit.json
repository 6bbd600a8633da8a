{
  "unit": "ft",
  "lot": [[0, 0], [80, 0], [86, 130], [0, 140]],
  "street": [1],
  "house": [[5, 25], [45, 25], [45, 65], [5, 65]],
  "trees": [{"at": [76, 45], "radius": 1}],
  "features": [
    {"name": "driveway", "outline": [[52, -4], [66, -4], [66, 30], [52, 30]], "clearance": 0, "walkable": true},
    {"name": "garage", "outline": [[50, 30], [68, 30], [68, 52], [50, 52]], "clearance": 5},
    {"name": "fence", "line": [[45, 60], [56, 60]], "clearance": 0},
    {"name": "fence", "line": [[61, 60], [83, 60]], "clearance": 0},
    {"name": "pool", "outline": [[8, 82], [32, 82], [32, 108], [8, 108]], "clearance": 8},
    {"name": "sewer", "line": [[-5, 127], [90, 117]], "clearance": 2, "walkable": true},
    {"name": "sewer easement", "outline": [[-5, 122], [90, 112], [90, 122], [-5, 132]], "clearance": 0, "walkable": true},
    {"name": "neighbor's well", "outline": [[104, 88], [107, 88], [107, 91], [104, 91]], "clearance": 30}
  ],
  "behind_house": "back",
  "clearances": {"street": 20, "boundary": 4, "house": 10, "tree": 5},
  "sides": {"min": 12, "max": 36},
  "path_width": 3
}
