fn expect_the_usual_digits(pixels: F64) {
  var out = List<u8>()
  add_pixels(edit out, 'L', pixels)
  expect out == "L{pixels.to_fixed(2)}".bytes
}

test "pixels are written as to_fixed writes them" (thousandths: u32, any_float: F64) {
  expect_the_usual_digits(any_float)
  expect_the_usual_digits(F64(thousandths % 1_100_000) / 1000.0)
}

test "pixels are rounded as to_fixed rounds them, at a tie or where they gain a digit" {
  for whole in [-1, 0, 9, 10, 99, 100, 999, 1000] {
    for thousandths in -20..=1000 {
      pixels = F64(whole) + F64(thousandths) / 1000.0
      for toward in [-1e9, pixels, 1e9] { expect_the_usual_digits(pixels.nextafter(toward)) }
    }
  }
}
