// These tests run the real main, and the real C module, on a simulated machine. The yards that
// several subjects share come first, and then each subject has a section.
import file_details
import server/scenarios {
  CommandResult, main_host, read_file, run_command, start_command, write_file,
}
import ./grid { Grid, Rect }
import ./lengths { Thousandths }
import ./old_module { OldModule }
import ./request { Sides }
import ./yard_files { Clearances, YardFile }

// Plays the scene on a machine that has this YardFile, or this text, in a file called "yard".
fn with_yard<T: Shown>(file: T, scene: fn()) {
  scenarios.run(main, autostart: false, files: [("yard", "{file}")], scene)
}

// A lot of 12 by 30 m with nothing on it. Its clearances leave 10 by 23.
const empty_lot = YardFile {
  lot: "[[0, 0], [12, 0], [12, 30], [0, 30]]",
  clearances: Clearances { street: 6.0, boundary: 1.0, house: 2.0, tree: 1.0 },
  sides: Sides { min: 3, max: 20 },
  cell: 0.5,
  rotations: [0.0],
}

// The empty lot, for a cottage of 4 to 12 m that may stand 2 m from the street.
const small_cottage_lot = YardFile {
  ..empty_lot,
  clearances: Clearances { street: 2.0, boundary: 1.0 },
  sides: Sides { min: 4, max: 12 },
}

// A lot of 10 by 20 m, with a house that leaves a gap of 2 on its right, and 8 behind it.
const house_lot = YardFile {
  lot: "[[0, 0], [10, 0], [10, 20], [0, 20]]",
  house: "[[0, 2], [8, 2], [8, 12], [0, 12]]",
  sides: Sides { min: 3, max: 9 },
  cell: 0.25,
  rotations: [0.0, 45.0],
}

// It has a street on two sides, and the house faces the longer.
const corner_lot = YardFile {
  lot: "[[0, 0], [0, 22], [30, 22], [30, 0]]",
  street: [4, 1],
  house: "[[4, 10], [18, 10], [18, 18], [4, 18]]",
  behind_house: "front",
  clearances: Clearances { street: 3.0, boundary: 1.0, house: 2.0 },
  sides: Sides { min: 4, max: 12 },
  cell: 0.5,
  rotations: [0.0],
}

// A lot of 50 by 100 ft, with a house, and `town_site` behind it.
const town_lot = YardFile {
  unit: :ft,
  lot: "[[0, 0], [50, 0], [50, 100], [0, 100]]",
  house: "[[5, 20], [40, 20], [40, 65], [5, 65]]",
  clearances: Clearances { street: 20.0, boundary: 4.0, house: 10.0 },
  sides: Sides { min: 10, max: 30 },
  path_width: 3,
  rotations: [0.0],
}

const town_site = """
  Site 1: 30 × 21 ft = 630 ft² (2,520 cells), turned 0°
    corners: (4, 75) (34, 75) (34, 96) (4, 96)
    footpath: 77.6 ft, by (3.25, 0) (3.25, 65.25) (10.86, 75)
  """

fn fence(line: Str) -> Text { "\{\"name\": \"fence\", \"line\": {line}, \"clearance\": 0}" }

const easement = """
  \{"name": "easement", "outline": [[-1, -1], [13, -1], [13, 18], [-1, 18]], "clearance": 0.5,
   "walkable": true}
  """

const septic_field = """
  \{"name": "septic field", "outline": [[0, 2], [12, 2], [12, 17], [0, 17]], "clearance": 0,
   "walkable": true}
  """

const confirmed_once = "Confirmed by the old search at 1 rotation.\n"

fn hint(cell: Str) -> Text {
  "Cells smaller than {cell} may find a close fit or a narrow passage."
}

// --- Sites and the report ---

test "the best sites are printed" with scenarios {
  with_yard(house_lot, () => {
    expect run_command("yard") == CommandResult {
      stdout: """
        Site 1: 9 × 8 m = 72 m² (1,152 cells), turned 0°
          corners: (0, 12) (9, 12) (9, 20) (0, 20)
          footpath: 12.0 m, by (8.625, 0) (8.625, 12)
        Site 2: 5.5 × 5.5 m = 30.25 m² (484 cells), turned 45°
          corners: (5.884, 12.147) (9.773, 16.036) (5.884, 19.926) (1.995, 16.036)
          footpath: 14.1 m, by (8.712, 0) (8.712, 11.971) (7.51, 13.774)
        Confirmed by the old search at 2 rotations.

        """,
    }

    expect run_command("yard -n 1").stdout.count("Site") == 1
  })
}

test "the longest side rounds down to whole cells" with scenarios {
  with_yard(YardFile { ..empty_lot, sides: Sides { min: 3.1, max: 9.9 } }, () => {
    expect run_command("yard") == CommandResult {
      stdout: """
        Site 1: 9.5 × 9.5 m = 90.25 m² (361 cells), turned 0°
          corners: (1, 6) (10.5, 6) (10.5, 15.5) (1, 15.5)
          footpath: 6.0 m, by (5.75, 0) (5.75, 6)
        {confirmed_once}
        """,
    }
  })
}

test "a tree's own small clearance leaves room that the general one wouldn't" with scenarios {
  yard = YardFile {
    ..small_cottage_lot,
    lot: "[[0, 0], [12, 0], [12, 14], [0, 14]]",
    trees: [`{"at": [6, 12], "radius": 0.5, "clearance": 0.5}`],
    clearances: Clearances { street: 2.0, boundary: 1.0, tree: 5.0 },
  }

  with_yard(yard, () => {
    expect run_command("yard") == CommandResult {
      stdout: """
        Site 1: 10 × 9 m = 90 m² (360 cells), turned 0°
          corners: (1, 2) (11, 2) (11, 11) (1, 11)
          footpath: 2.0 m, by (6.25, 0) (6.25, 2)
        Confirmed by the old search at 1 rotation.

        """,
    }
  })
}

// The house lies along the cells' edges at y = 14.
test "neither a site nor the room that's reported covers a very thin house" with scenarios {
  (left, right) = each((7, 13), (1, 19))
  (front, back) = each((13.9, 14.1), (13.999998, 14.000002), (13.9999994, 14.0000006))
  yard = YardFile {
    lot: "[[0, 0], [20, 0], [20, 24], [0, 24]]",
    house: "[[{left}, {front}], [{right}, {front}], [{right}, {back}], [{left}, {back}]]",
    clearances: Clearances { street: 2.0 },
    sides: Sides { min: 6, max: 20 },
    cell: 2,
    rotations: [0.0],
  }

  with_yard(yard, () => {
    expect run_command("yard") == CommandResult {
      stdout: """
        Site 1: 20 × 10 m = 200 m² (50 cells), turned 0°
          corners: (0, 2) (20, 2) (20, 12) (0, 12)
          footpath: 2.0 m, by (11, 0) (11, 2)
        Confirmed by the old search at 1 rotation.

        """,
    }
  })
}

test "a reader that goes away ends the tool with 141" with scenarios {
  with_yard(house_lot, () => {
    process = start_command("yard")
    process.close_output()
    expect process.wait_for_exit(1m) == 141
  })
}

// --- No room, or no path to it ---

test "a yard with no room says so" with scenarios {
  with_yard(YardFile { ..house_lot, sides: Sides { min: 8.5, max: 9 } }, () => {
    expect run_command("yard") == CommandResult {
      exit_code: 1,
      stdout: "No cottage fits.\n{hint("0.25 m")}\nConfirmed by the old search at 2 rotations.\n",
    }
  })
}

test "a cottage that only fits on smaller cells gets a hint to try them" with scenarios {
  close_fit = YardFile {
    ..empty_lot,
    clearances: Clearances { ..empty_lot.clearances, boundary: 1.25 },
    sides: Sides { min: 9.5, max: 20 },
    cell: none,
  }

  with_yard(close_fit, () => {
    expect run_command("yard sites.svg") == CommandResult {
      exit_code: 1,
      stdout: "No cottage fits.\n{hint("0.1 m")}\n{confirmed_once}",
    }

    expect read_file("sites.svg") is some(picture) and not picture.contains("Cells smaller")
    write_file("yard", YardFile { ..close_fit, cell: 0.05 }.text())
    expect run_command("yard").stdout.starts_with("Site 1: 9.5 × 20 m")
  })
}

test "a backyard that no path gets to isn't proposed" with scenarios {
  with_yard(YardFile { ..house_lot, house: "[[0, 2], [9.1, 2], [9.1, 12], [0, 12]]" }, () => {
    expect run_command("yard") == CommandResult {
      exit_code: 1,
      stdout: """
        No cottage fits.
        There's room for 72 m² (1,152 cells), but no path 1 m wide was found to it.
        {hint("0.25 m")}
        Confirmed by the old search at 2 rotations.

        """,
    }
  })
}

test "room with no path gets the hint about smaller cells, though there's a site" with scenarios {
  yard = YardFile {
    ..empty_lot,
    features: [fence("[[0, 14.2], [12, 14.2]]")],
    sides: Sides { min: 6, max: 20 },
  }

  with_yard(yard, () => {
    for _ in 0..2 {
      expect run_command("yard sites.svg") == CommandResult {
        stdout: """
          Site 1: 10 × 8 m = 80 m² (320 cells), turned 0°
            corners: (1, 6) (11, 6) (11, 14) (1, 14)
            footpath: 6.0 m, by (6.25, 0) (6.25, 6)
          There's room for 145 m² (580 cells), but no path 1 m wide was found to it.
          {hint("0.5 m")}
          {confirmed_once}
          """,
      }
    }
  })
}

// --- Features ---

test "the cottage keeps off walkable features, and the path crosses them" with scenarios {
  with_yard(YardFile { ..small_cottage_lot, features: [easement, septic_field] }, () => {
    expect run_command("yard") == CommandResult {
      stdout: """
        Site 1: 10 × 10.5 m = 105 m² (420 cells), turned 0°
          corners: (1, 18.5) (11, 18.5) (11, 29) (1, 29)
          footpath: 18.5 m, by (6.25, 0) (6.25, 18.5)
        {confirmed_once}
        """,
    }
  })
}

const pond = `{"name": "pond", "outline": [[0, 2], [12, 2], [12, 17], [0, 17]], "clearance": 0}`

test "an easement opens no way through a pond" with scenarios {
  with_yard(YardFile { ..small_cottage_lot, features: [easement, pond] }, () => {
    expect run_command(each("yard", "yard --distances")) == CommandResult {
      exit_code: 1,
      stdout: """
        No cottage fits.
        There's room for 105 m² (420 cells), but no path 1 m wide was found to it.
        {hint("0.5 m")}
        {confirmed_once}
        """,
    }
  })
}

test "the path goes through the gate in a fence" with scenarios {
  yard = YardFile {
    ..small_cottage_lot,
    features: [fence("[[0, 10.1], [8.1, 10.1]]"), fence("[[10.3, 10.1], [12, 10.1]]")],
    clearances: Clearances { street: 18.0, boundary: 1.0 },
  }

  with_yard(yard, () => {
    expect run_command("yard") == CommandResult {
      stdout: """
        Site 1: 10 × 11 m = 110 m² (440 cells), turned 0°
          corners: (1, 18) (11, 18) (11, 29) (1, 29)
          footpath: 18.1 m, by (8.75, 0) (8.75, 9.75) (7.277, 18)
        {confirmed_once}
        """,
    }
  })
}

test "the cottage may stand inside a loop of pipe, but not against it" with scenarios {
  drain = """
    \{"name": "drain & <gas>", "clearance": 0, "walkable": true,
     "line": [[0.2, 14], [11.8, 14], [11.8, 29.8], [0.2, 29.8], [0.2, 14]]}
    """
  yard = YardFile { ..empty_lot, features: [drain], sides: Sides { min: 4, max: 15 } }
  with_yard(yard, () => {
    expect run_command("yard sites.svg --distances") == CommandResult {
      stdout: """
        Site 1: 10 × 14.5 m = 145 m² (580 cells), turned 0°
          corners: (1, 14.5) (11, 14.5) (11, 29) (1, 29)
          footpath: 14.5 m, by (6.25, 0) (6.25, 14.5)
          distances: street 14.5 m, boundary 1 m, drain & <gas> 0.5 m
        {confirmed_once}
        """,
    }
  })
}

// --- behind_house ---

test "the cottage may be level with the house, and the path crosses the front yard" with scenarios {
  with_yard(corner_lot, () => {
    expect run_command("yard") == CommandResult {
      stdout: """
        Site 1: 9 × 11 m = 99 m² (396 cells), turned 0°
          corners: (20, 10) (29, 10) (29, 21) (20, 21)
          footpath: 10.0 m, by (24.75, 0) (24.75, 10)
        {confirmed_once}
        """,
    }

    // The front yard isn't counted as room that no path gets to, either.
    write_file("yard", YardFile { ..corner_lot, behind_house: "back" }.text())
    expect run_command("yard") == CommandResult {
      exit_code: 1,
      stdout: "No cottage fits.\n{hint("0.5 m")}\n{confirmed_once}",
    }
  })
}

// --- max_area ---

test "the cottage is no larger than max_area" with scenarios {
  with_yard(YardFile { ..empty_lot, max_area: 100 }, () => {
    expect run_command("yard") == CommandResult {
      stdout: """
        Site 1: 10 × 10 m = 100 m² (400 cells), turned 0°
          corners: (1, 6) (11, 6) (11, 16) (1, 16)
          footpath: 6.0 m, by (6.25, 0) (6.25, 6)
        {confirmed_once}
        """,
    }
  })
}

test "a site of exactly max_area stays" with scenarios {
  with_yard(YardFile { ..empty_lot, max_area: 200 }, () => {
    expect run_command("yard") == CommandResult {
      stdout: """
        Site 1: 10 × 20 m = 200 m² (800 cells), turned 0°
          corners: (1, 6) (11, 6) (11, 26) (1, 26)
          footpath: 6.0 m, by (6.25, 0) (6.25, 6)
        {confirmed_once}
        """,
    }
  })
}

test "the longer side comes first, and the distances are the smaller cottage's" with scenarios {
  yard = YardFile {
    unit: :ft,
    lot: "[[0, 0], [60, 0], [60, 100], [0, 100]]",
    clearances: Clearances { street: 20.0, boundary: 4.0, house: 10.0, tree: 5.0 },
    sides: Sides { min: 12, max: 40 },
    max_area: 915,
    path_width: 3,
    rotations: [0.0],
  }

  with_yard(yard, () => {
    expect run_command("yard --distances") == CommandResult {
      stdout: """
        Site 1: 30.5 × 30 ft = 915 ft² (3,660 cells), turned 0°
          corners: (4, 20) (34.5, 20) (34.5, 50) (4, 50)
          footpath: 20.0 ft, by (19.25, 0) (19.25, 20)
          distances: street 20 ft, boundary 4 ft
        {confirmed_once}
        """,
    }
  })
}

test "a max_area of 49 allows 4,900 cells of 0.1" with scenarios {
  yard = YardFile { ..empty_lot, max_area: 49, cell: 0.1 }
  with_yard(yard, () => {
    expect run_command("yard --no-confirm") == CommandResult {
      stdout: """
        Site 1: 7 × 7 m = 49 m² (4,900 cells), turned 0°
          corners: (1, 6) (8, 6) (8, 13) (1, 13)
          footpath: 6.0 m, by (4.55, 0) (4.55, 6)
        Not confirmed by the old search at 1 rotation.

        """,
    }
  })
}

test "a smaller cottage is lowest and leftmost on the turned plan" with scenarios {
  yard = YardFile { ..empty_lot, max_area: 64.2, rotations: [90.0] }
  with_yard(yard, () => {
    expect run_command("yard") == CommandResult {
      stdout: """
        Site 1: 8 × 8 m = 64 m² (256 cells), turned 90°
          corners: (11, 6) (11, 14) (3, 14) (3, 6)
          footpath: 6.0 m, by (6.75, 0) (6.75, 6)
        {confirmed_once}
        """,
    }
  })
}

test "the room that no path gets to is no more than max_area" with scenarios {
  yard = YardFile { ..empty_lot, features: [fence("[[0, 3], [12, 3]]")], max_area: 100 }
  with_yard(yard, () => {
    expect run_command("yard") == CommandResult {
      exit_code: 1,
      stdout: """
        No cottage fits.
        There's room for 100 m² (400 cells), but no path 1 m wide was found to it.
        {hint("0.5 m")}
        {confirmed_once}
        """,
    }
  })
}

test "room that's only larger beyond max_area isn't mentioned" with scenarios {
  yard = YardFile { ..empty_lot, features: [fence("[[0, 14.2], [12, 14.2]]")], max_area: 49 }
  with_yard(yard, () => {
    expect run_command("yard") == CommandResult {
      stdout: """
        Site 1: 7 × 7 m = 49 m² (196 cells), turned 0°
          corners: (1, 6) (8, 6) (8, 13) (1, 13)
          footpath: 6.0 m, by (4.75, 0) (4.75, 6)
        {confirmed_once}
        """,
    }
  })
}

test "no cottage fits in a max_area that's below the shortest side squared" with scenarios {
  with_yard(YardFile { ..empty_lot, max_area: each<Thousandths>(0.001, 8.999) }, () => {
    expect run_command("yard") == CommandResult {
      exit_code: 1,
      stdout: "No cottage fits.\n{hint("0.5 m")}\n{confirmed_once}",
    }
  })
}

// --- Rotations ---

test "rotations are searched in the order listed, and one that's repeated only once"
    with scenarios {
  with_yard(YardFile { ..empty_lot, rotations: [90.0, 0.0, 90.0, 180.0] }, () => {
    expect run_command("yard --sites 2") == CommandResult {
      stdout: """
        Site 1: 20 × 10 m = 200 m² (800 cells), turned 90°
          corners: (11, 6) (11, 26) (1, 26) (1, 6)
          footpath: 6.0 m, by (5.75, 0) (5.75, 6)
        Site 2: 10 × 20 m = 200 m² (800 cells), turned 0°
          corners: (1, 6) (11, 6) (11, 26) (1, 26)
          footpath: 6.0 m, by (6.25, 0) (6.25, 6)
        Confirmed by the old search at 3 rotations.

        """,
    }
  })
}

test "a long drive doesn't use up the usual rotations" with scenarios {
  flag_lot = YardFile {
    ..empty_lot,
    lot: """
      [[0, 0], [4, 0], [4, 26], [30, 26], [41.9, 27.5], [39.9, 43.4], [28, 41.9], [29.5, 30], [0, 30]]
      """,
    cell: none,
    rotations: none,
  }

  with_yard(flag_lot, () => {
    expect run_command("yard -n 1") == CommandResult {
      stdout: """
        Site 1: 9.9 × 13.9 m = 137.61 m² (13,761 cells), turned 7.169°
          corners: (30.95, 27.176) (40.773, 28.411) (39.038, 42.203) (29.216, 40.967)
          footpath: 56.6 m, by (0.594, 0) (0.594, 26.129) (29.702, 29.488) (30.554, 30.326)
        Confirmed by the old search at 8 rotations.

        """,
    }
  })
}

const five_sided_lot: Str = embed "../examples/corner.json"

test "a lot's fifth side gets a rotation if a longer one needs none" with scenarios {
  with_yard(five_sided_lot, () => {
    expect run_command("yard -n 1") == CommandResult {
      stdout: """
        Site 1: 9.1 × 12 m = 109.2 m² (10,920 cells), turned 30°
          corners: (11.187, 19.623) (19.068, 24.173) (13.068, 34.565) (5.187, 30.015)
          footpath: 21.8 m, by (16.701, 0) (16.701, 13.973) (14.134, 21.324)
        Confirmed by the old search at 10 rotations.

        """,
    }
  })
}

// All ten sides are 65 ft long. The fifth gets 59.49°, and so the fourth doesn't get 22.62°.
test "a side on the street wins a tie for a usual rotation" with scenarios {
  ten_sided_lot = YardFile {
    unit: :ft,
    lot: """
      [[0, 0], [63, 16], [102, 68], [127, 128], [102, 188], [46, 221], [-17, 205], [-56, 153],
       [-81, 93], [-56, 33]]
      """,
    street: [5],
    clearances: Clearances { street: 20.0, boundary: 5.0 },
    sides: Sides { min: 20, max: 20 },
    path_width: 3,
  }

  with_yard(ten_sided_lot, () => {
    expect run_command("yard -n 7") == CommandResult {
      stdout: """
        Site 1: 20 × 20 ft = 400 ft² (1,600 cells), turned 0°
          corners: (-5, 9) (15, 9) (15, 29) (-5, 29)
          footpath: 195.3 ft, by (47.475, 220.131) (47.25, 219.75) (7.292, 29)
        Site 2: 20 × 20 ft = 400 ft² (1,600 cells), turned 14.25°
          corners: (1.08, 5.433) (20.465, 10.356) (15.542, 29.741) (-3.843, 24.818)
          footpath: 184.7 ft, by (79.369, 201.336) (79.115, 200.906) (12.796, 29.043)
        Site 3: 20 × 20 ft = 400 ft² (1,600 cells), turned 15°
          corners: (25.196, 11.564) (44.514, 16.741) (39.338, 36.059) (20.019, 30.883)
          footpath: 166.0 ft, by (100.292, 189.006) (100.141, 188.749) (37.108, 35.462)
        Site 4: 20 × 20 ft = 400 ft² (1,600 cells), turned 30°
          corners: (47.192, 17.266) (64.513, 27.266) (54.513, 44.586) (37.192, 34.586)
          footpath: 152.0 ft, by (100.571, 188.842) (100.416, 188.579) (54.914, 43.891)
        Site 5: 20 × 20 ft = 400 ft² (1,600 cells), turned 45°
          corners: (54.78, 19.094) (68.922, 33.236) (54.78, 47.378) (40.638, 33.236)
          footpath: 150.8 ft, by (100.454, 188.911) (100.388, 188.799) (57.912, 44.246)
        Site 6: 20 × 20 ft = 400 ft² (1,600 cells), turned 53.13°
          corners: (60.32, 20.76) (72.32, 36.76) (56.32, 48.76) (44.32, 32.76)
          footpath: 149.0 ft, by (100.449, 188.914) (100.27, 188.61) (61.037, 45.222)
        Site 7: 20 × 20 ft = 400 ft² (1,600 cells), turned 59.49°
          corners: (89.866, 60.213) (100.02, 77.443) (82.789, 87.597) (72.636, 70.367)
          footpath: 104.9 ft, by (100.426, 188.928) (100.424, 188.924) (87.544, 84.795)
        Confirmed by the old search at 10 rotations.

        """,
    }
  })
}

// At 53.13°, which is square to the short second side, the grid would have over 25,000,000 cells.
test "a lot isn't refused for the grid that a shorter side's rotation would need" with scenarios {
  strip = YardFile {
    lot: "[[0, 0], [700, 92], [703, 96], [703, 102], [0, 6]]",
    sides: Sides { min: 3, max: 3 },
  }

  with_yard(strip, () => {
    expect run_command("yard").stdout.ends_with("Confirmed by the old search at 8 rotations.\n")
    expect run_command("yard -n 1") == CommandResult {
      stdout: """
        Site 1: 3 × 3 m = 9 m² (900 cells), turned 0°
          corners: (0, 0.4) (3, 0.4) (3, 3.4) (0, 3.4)
          footpath: 0.2 m, by (1.776, 0.233) (1.754, 0.4)
        Confirmed by the old search at 8 rotations.

        """,
    }

    write_file("yard", YardFile { ..strip, rotations: [53.13] }.text())
    expect run_command("yard").exit_code == 2
  })
}

// --- --distances ---

test "--distances says how far the cottage is from each thing" with scenarios {
  pool = `{"name": "pool", "outline": [[8, 92], [40, 92], [40, 112], [8, 112]], "clearance": 8}`
  power_easement = """
    \{"name": "power easement", "outline": [[-5, 110], [85, 110], [85, 125], [-5, 125]],
     "clearance": 0, "walkable": true}
    """
  yard = YardFile {
    unit: :ft,
    lot: "[[0, 0], [80, 0], [80, 120], [0, 120]]",
    house: "[[5, 45], [35, 45], [35, 80], [5, 80]]",
    trees: [`{"at": [70, 60], "radius": 1}`],
    features: [pool, power_easement],
    behind_house: "back",
    clearances: Clearances { street: 20.0, boundary: 4.0, house: 10.0, tree: 5.0 },
    sides: Sides { min: 12, max: 36 },
    path_width: 3,
    rotations: [0.0],
  }

  with_yard(yard, () => {
    expect run_command("yard --distances") == CommandResult {
      stdout: """
        Site 1: 28 × 30 ft = 840 ft² (3,360 cells), turned 0°
          corners: (48, 80) (76, 80) (76, 110) (48, 110)
          footpath: 80.0 ft, by (62.25, 0) (62.25, 80)
          distances: street 80 ft, boundary 4 ft, house 13 ft, trees 19 ft, pool 8 ft, power easement 0 ft
        {confirmed_once}
        """,
    }
  })
}

test "--distances leaves out what the yard doesn't have" with scenarios {
  (yard, line) = each(
    (corner_lot, "street 10 m, boundary 1 m, house 2 m"),
    (YardFile { ..corner_lot, street: [4, 1, 2, 3] }, "street 3 m, house 2 m"),
    (YardFile { ..small_cottage_lot, trees: [], features: [] }, "street 2 m, boundary 1 m"),
  )

  with_yard(yard, () => {
    without = run_command("yard").stdout
    expect run_command("yard --distances")
      == CommandResult { stdout: without.replace("Confirmed", "  distances: {line}\nConfirmed") }
  })
}

// --- The old search and the final check ---

test "the usual six rotations are confirmed, though only one is shown" with scenarios {
  with_yard(YardFile { ..town_lot, rotations: none }, () => {
    write_file("empty.svg", "")
    expect run_command("yard empty.svg -n 1")
      == CommandResult { stdout: "{town_site}\nConfirmed by the old search at 6 rotations.\n" }
    expect OldModule.search.calls.size == 6
  })
}

// The cottage is 6 cells square in front of the house, and no path gets to the ground behind it. So
// the old search is asked twice at each rotation.
fn cut_in_two(rotations: Int) -> YardFile {
  YardFile {
    lot: "[[0, 0], [8, 0], [8, 16], [0, 16]]",
    house: "[[0, 8], [8, 8], [8, 9], [0, 9]]",
    sides: Sides { min: 3, max: 3 },
    cell: 0.5,
    rotations: List.filled_by(rotations, i => F64(i)),
  }
}

test "the old search is asked about all the ground at each rotation that's counted" with scenarios {
  count = each(2, 7, 90)
  with_yard(cut_in_two(count), () => {
    expect run_command("yard").stdout
      .ends_with("\nConfirmed by the old search at {count} rotations.\n")
    asked = OldModule.search.calls.map(call => call.args.ground)
    expect OldModule.mark.calls.size == count and asked.size == 2 * count
    for call in OldModule.mark.calls { expect asked.any(ground => call.result == ground) }
  })
}

test "no site is proposed if the searches disagree" with scenarios {
  with_yard(house_lot, () => {
    OldModule.search.answer_next(Rect { x: 0, y: 0, width: 40, height: 30 })
    expect run_command("yard") == CommandResult {
      exit_code: 4,
      stderr: "cottage: at 0° the sweep found 1152 cells, but the old search 1200\n",
    }
  })
}

test "a disagreement at any of ninety rotations is reported, on either ground" with scenarios {
  with_yard(cut_in_two(90), () => {
    for wrong in 0..180 {
      for _ in 0..wrong {
        OldModule.search.answer_next(Rect { x: 0, y: 0, width: 6, height: 6 })
      }

      height = [5, 7][wrong / 2 % 2]
      OldModule.search.answer_next(Rect { x: 0, y: 0, width: 6, height })
      expect run_command("yard") == CommandResult {
        exit_code: 4,
        stderr: "cottage: at {wrong / 2}° the sweep found 36 cells, but the old search {6 * height}\n",
      }
    }
  })
}

test "no site is proposed on ground that was wrongly marked, though both searches agree"
    with scenarios {
  with_yard(YardFile { ..house_lot, rotations: [0.0] }, () => {
    OldModule.mark.answer_next(Grid.filled_by(40, 80, cell => cell.y >= 47))
    expect run_command("yard sites.svg") == CommandResult {
      exit_code: 4,
      stderr: "cottage: at 0° the site failed its final check: it doesn't keep its clearances\n",
    }

    expect read_file("sites.svg") is none
  })
}

test "no site is proposed on a feature that the marking missed" with scenarios {
  with_yard(YardFile { ..small_cottage_lot, features: [easement, septic_field] }, () => {
    OldModule.mark.answer_next(
      Grid.filled_by(24, 60, cell => 2 <= cell.x < 22 and 36 <= cell.y < 58)
    )
    expect run_command("yard") == CommandResult {
      exit_code: 4,
      stderr: "cottage: at 0° the site failed its final check: it doesn't keep its clearances\n",
    }
  })
}

test "--no-confirm finds the same sites without the old search, and says so" with scenarios {
  with_yard(house_lot, () => {
    quick = run_command("yard --no-confirm")
    expect OldModule.search never called
    expect quick.stdout == run_command("yard").stdout.replace("Confirmed", "Not confirmed")
  })
}

test "--no-confirm still reports the room that no path gets to" with scenarios {
  with_yard(YardFile { ..empty_lot, house: "[[0, 6], [11, 6], [11, 12], [0, 12]]" }, () => {
    expect run_command("yard --no-confirm") == CommandResult {
      exit_code: 1,
      stdout: """
        No cottage fits.
        There's room for 150 m² (600 cells), but no path 1 m wide was found to it.
        {hint("0.5 m")}
        Not confirmed by the old search at 1 rotation.

        """,
    }
  })
}

// --- The drawing's file ---

const signature = `<svg data-drawn-by="cottage"`

const not_a_drawing = CommandResult {
  exit_code: 2,
  stderr: "cottage: the drawing would overwrite a file that isn't one of its drawings\n",
}

test "each site is drawn, and the report stays the same" with scenarios {
  with_yard(house_lot, () => {
    expect run_command("yard sites.svg") == run_command("yard")
    svg = read_file("sites.svg") else panic("it was saved")
    expect svg.contains(">Site 1: 9 × 8 m") and svg.contains(">Site 2: 5.5 × 5.5 m")
  })
}

test "a drawing that can't be saved is an error, and never replaces the yard" with scenarios {
  with_yard(house_lot, () => {
    expect run_command("yard ./yard") == CommandResult {
      exit_code: 2,
      stderr: "cottage: the drawing would overwrite the yard's file\n",
    }

    expect read_file("yard") == "{house_lot}"
    expect run_command("yard missing/sites.svg") == CommandResult {
      exit_code: 3,
      stderr: "cottage: the drawing wasn't saved: \"missing/sites.svg\": no such file or folder\n",
    }
  })
}

test "a second yard or a surveyor's plan isn't drawn over" with scenarios {
  second_version = YardFile { ..town_lot, sides: Sides { min: 10, max: 24 } }.text()
  plan = "<?xml version=\"1.0\"?>\n<svg xmlns=\"http://www.w3.org/2000/svg\"></svg>\n"
  with_yard(town_lot, () => {
    write_file("second.json", second_version)
    write_file("survey.svg", plan)
    expect run_command("yard second.json") == not_a_drawing
    expect run_command("yard survey.svg") == not_a_drawing
    expect read_file("second.json") == second_version and read_file("survey.svg") == plan
    expect run_command("second.json") == CommandResult {
      stdout: """
        Site 1: 24 × 21 ft = 504 ft² (2,016 cells), turned 0°
          corners: (4, 75) (28, 75) (28, 96) (4, 96)
          footpath: 76.8 ft, by (3.25, 0) (3.25, 65.25) (9.433, 75)
        Confirmed by the old search at 1 rotation.

        """,
    }
  })
}

test "an SVG without the program's signature isn't drawn over" with scenarios {
  theirs = each("<svg>my own survey</svg>\n", "<svg xmlns=\"http://www.w3.org/2000/svg\"></svg>\n")
  with_yard(empty_lot, () => {
    write_file("survey.svg", theirs)
    expect run_command("yard survey.svg") == not_a_drawing
    expect read_file("survey.svg") == theirs
  })
}

test "an empty file or an earlier drawing is replaced, whatever its name" with scenarios {
  with_yard(town_lot, () => {
    write_file("sites.old", each("", "{signature} xmlns=\"http://www.w3.org/2000/svg\"></svg>\n"))
    for _ in 0..2 {
      expect run_command("yard sites.old")
        == CommandResult { stdout: "{town_site}\nConfirmed by the old search at 1 rotation.\n" }
      expect scenarios.holds(read_file("sites.old"), ">Site 1: 30 × 21 ft")
    }
  })
}

type Piece =
  | whole
  | cut_short(u8)
  | misspelled(u8)
  | any_svg
  | capitals
  | space
  | byte_order_mark
  | declaration
  | bytes(List<u8>)

fn Piece.contents(self) -> List<u8> {
  match self {
    :whole => concat([signature])
    :cut_short(size) => concat([signature[..size % signature.size]])
    :misspelled(at) =>
      concat([signature[..at % signature.size], "'", signature[at % signature.size + 1..]])
    :any_svg => concat(["<svg"])
    :capitals => concat([signature.upper_ascii()])
    :space => concat([" "])
    :byte_order_mark => [0xef, 0xbb, 0xbf]
    :declaration => concat(["<?xml?>"])
    :bytes(others) => others
  }
}

test "a file is replaced just if it's empty or begins with the signature" (pieces: List<Piece>)
    with scenarios {
  contents = pieces.flat_map(piece => piece.contents())
  with_yard(house_lot, () => {
    name = each("mine", "mine.svg", "link.svg", "link_to_link")
    target = if name == "mine.svg" { "mine.svg" } else { "mine" }
    write_file(target, contents)
    main_host().run_function(() => {
      file_details.make_symlink("mine", "link.svg")
      file_details.make_symlink("link.svg", "link_to_link")
    })

    outcome = run_command("yard {name}")
    if contents.is_empty() or contents.starts_with(signature) {
      expect outcome.exit_code == 0 and scenarios.holds(read_file(target), ">Site 1: 9 × 8 m")
      expect read_file(target) is some(picture) and picture.starts_with(signature)
    } else {
      expect outcome == not_a_drawing and scenarios.read_file_bytes(target) == contents
    }
  })
}

test "a file that can't be read isn't drawn over" with scenarios {
  with_yard(house_lot, () => {
    contents = each("", "<svg/>", "{signature}/>", "my notes")
    write_file("locked", contents)
    main_host().run_function(() => file_details.chmod("locked", 0o200))
    expect run_command("yard locked") == CommandResult {
      exit_code: 3,
      stderr: "cottage: the drawing wasn't saved: \"locked\": access is denied\n",
    }

    expect read_file("locked") == contents
  })
}

test "a bad yard is reported before a file that isn't a drawing" with scenarios {
  with_yard(YardFile { ..house_lot, cell: each<Thousandths>(0, 0.001) }, () => {
    write_file("notes", "my notes")
    expect run_command("yard notes") == run_command("yard")
  })
}

// --- Refusals ---

test "bad input is refused" with scenarios {
  with_yard(YardFile { ..house_lot, cell: 0.001 }, () => {
    expect run_command("yard") == CommandResult {
      exit_code: 2,
      stderr: "cottage: the lot needs over 25,000,000 cells: set a larger cell\n",
    }

    expect run_command("x")
      == CommandResult { exit_code: 2, stderr: "cottage: \"x\": no such file or folder\n" }
    expect run_command("yard -n 0").exit_code == 2
  })
}

test "a refusal places a slip in the JSON by its byte" with scenarios {
  with_yard("\{\"unit\": ?}\n", () => {
    expect run_command("yard") == CommandResult {
      exit_code: 2,
      stderr: "cottage: must be JSON, but has a syntax error at byte 10\n",
    }
  })
}

test "a refusal calls the third corner item 3" with scenarios {
  with_yard(YardFile { ..empty_lot, lot: `[[0, 0], [12, 0], [12, "x"], [0, 30]]` }, () => {
    expect run_command("yard")
      == CommandResult { exit_code: 2, stderr: "cottage: item 3 of \"lot\": must be a number\n" }
  })
}

test "a refusal calls the second tree tree 2" with scenarios {
  trees: List<Text> = [`{"at": [3, 20], "radius": 0.5}`, `{"at": [9, 25], "radius": -0.5}`]
  with_yard(YardFile { ..empty_lot, trees }, () => {
    expect run_command("yard") == CommandResult {
      exit_code: 2,
      stderr: "cottage: tree 2: \"radius\": must be from 0 to 100,000,000\n",
    }
  })
}

test "a refusal names the feature, and counts its points from 1" with scenarios {
  pipe = `{"name": "pipe", "line": [[1, 1], [2, "x"]], "clearance": 0}`
  with_yard(YardFile { ..empty_lot, features: [fence("[[1, 1], [2, 2]]"), pipe] }, () => {
    expect run_command("yard") == CommandResult {
      exit_code: 2,
      stderr: "cottage: feature 2 (pipe): item 2 of \"line\": must be a number\n",
    }
  })
}

test "a shed whose outline crosses itself is refused" with scenarios {
  shed = `{"name": "shed", "outline": [[2, 20], [5, 23], [5, 20], [2, 23]], "clearance": 1}`
  with_yard(YardFile { ..small_cottage_lot, features: [shed] }, () => {
    expect run_command("yard") == CommandResult {
      exit_code: 2,
      stderr: "cottage: feature 1 (shed): sides 1 and 3 of the feature meet: list its corners in order\n",
    }
  })
}

test "there's no building behind a house that isn't there" with scenarios {
  with_yard(YardFile { ..small_cottage_lot, behind_house: "back" }, () => {
    expect run_command("yard")
      == CommandResult { exit_code: 2, stderr: "cottage: behind_house needs a house\n" }
  })
}

test "a max_area of 0 is refused" with scenarios {
  with_yard(YardFile { ..empty_lot, max_area: 0 }, () => {
    expect run_command("yard") == CommandResult {
      exit_code: 2,
      stderr: "cottage: \"max_area\": must be above 0 and at most 100,000,000\n",
    }
  })
}
