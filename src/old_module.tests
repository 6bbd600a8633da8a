// These tests call the real C code.
import ./samples { grid_of }

fn search(picture: Str, shortest: Size, longest: Size) -> Rect? {
  OldModule.search(grid_of(picture), Limits { shortest, longest })
}

test "the search finds the largest rectangle" {
  expect search(".##.. .###. ##### .###.", 1, 9) == Rect { x: 1, y: 1, width: 3, height: 3 }
  expect search("... ..#", 1, 9) == Rect { x: 2, y: 1, width: 1, height: 1 }
}

test "the search keeps both sides within the limits" {
  expect search("###### ##....", 1, 9) == Rect { x: 0, y: 0, width: 6, height: 1 }
  expect search("###### ##....", 2, 9) == Rect { x: 0, y: 0, width: 2, height: 2 }
  expect search("#### #### #### ####", 1, 3) == Rect { x: 0, y: 0, width: 3, height: 3 }
}

test "the search finds nothing where nothing fits" {
  expect search(each("", "...", "#### #.#. ####"), 2, 9) is none
}
