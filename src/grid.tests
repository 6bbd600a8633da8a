fn run(from: u32, to: u32) -> Run { Run { from, to } }

test "a grid whose runs are out of order, touch or stick out is refused" {
  expect is_well_formed(5, [run(0, 2), run(3, 5), run(0, 1)], [0, 2, 2, 3])
  expect not is_well_formed(
    5,
    [run(1, 3), each(run(0, 1), run(3, 4), run(4, 4), run(4, 6))],
    [0, 2],
  )
  expect not is_well_formed(5, [run(0, 2)], each<List<u32>>([], [0], [1, 1], [0, 2], [0, 1, 0, 1]))
}

test "cells that touch make one run" {
  grid = Grid.filled_by(6, 1, cell => cell.x != 3)
  expect grid.row(0) == [run(0, 3), run(4, 6)]
}

test "runs can be added to a row in any order" (added: List<(u8, u8)>) {
  var row = List<Run>(), cells = List.filled(300, false)
  for (from, size) in added {
    end = Int(from) + 1 + size % 40
    add_run(edit row, from, end)
    cells[from..end].fill(true)
  }

  expect row == Grid.filled_by(300, 1, cell => cells[cell.x]).runs
}
