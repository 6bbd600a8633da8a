import ./samples { at, box, fence, pool }

fn anchor_on_lot(feature: Feature) -> Point { anchor(feature, at(0.0, 0.0), at(10.0, 20.0)) }

test "a name belongs on the part of its feature that's on the lot, or nearest to it" {
  expect anchor_on_lot(pool(box(2.0, 2.0, 4.0, 8.0))) == at(3.0, 5.0)
  expect anchor_on_lot(pool(box(-900.0, 16.0, 50.0, 99.0))) == at(5.0, 18.0)
  expect anchor_on_lot(pool(box(14.0, 2.0, 18.0, 8.0))) == at(14.0, 5.0)
  expect anchor_on_lot(fence([at(0.0, 0.0), at(4.0, 0.0), at(4.0, 8.0)])) == at(4.0, 4.0)
}

test "names at one point go on different lines, while there are any near" {
  var sheet = Sheet(480, 600)
  expect List.filled_by(8, _ => sheet.place("pool", 100.0, 125.0).y)
    == [130, 118, 142, 106, 154, 94, 166, 130]
  expect sheet.place("pool", 130.0, 125.0) == Place { x: 118, y: 130 }
}

test "any name is wholly on the panel" (name: Text, times: u8, x: F64, y: F64) {
  var sheet = Sheet(480, 60)
  text = shortened(name.repeat(times))
  for _ in 0..3 {
    place = sheet.place(text, x, y)
    expect 0 <= place.x and place.x + 6 * unicode.display_width(text) <= 480
    expect font_size <= place.y < 60
  }
}
