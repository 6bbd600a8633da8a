// Writes the numbers in an SVG path quickly.
//
// The ground of an acre takes tens of thousands of them for each site that's drawn. So a number's
// digits are looked up, packed into one word and added in one write. A whole run that draws 90
// sites on examples/acre.json takes about 40% longer with `to_fixed`, and 10% with a push for each
// digit.

// Each holds some digits, with the first in its lowest byte.
const whole_digits = List.filled_by(1000, n => packed("{n}"))
const decimal_digits = List.filled_by(100, n => packed(".{n.zero_pad(2)}"))

fn packed(text: Str) -> u32 {
  (text.bytes + [0, 0, 0]).le32(0) else panic("it has four bytes")
}

// Adds a separator and `pixels.to_fixed(2)`, which is only called if the number is off the panel,
// or so near to halfway between two hundredths that the product here might round the wrong way.
pub inline fn add_pixels(edit out: List<u8>, separator: u8, pixels: F64) {
  scaled = pixels * 100.0 + 0.5
  hundredths = scaled.to_int_clamped(1, 99_999)
  if not 1e-6 < scaled - F64(hundredths) < 1.0 - 1e-6 {
    out.push(separator)
    out.extend(pixels.to_fixed(2))
    return
  }

  // The word holds the separator, the whole digits, and the point with its two. The rest is cut
  // off.
  places = 1 + Int(hundredths >= 1000) + Int(hundredths >= 10_000)
  size = out.size
  out.put_le64(
    u64(separator)
      | (u64(whole_digits[hundredths / 100]) << 8)
      | (u64(decimal_digits[hundredths % 100]) << (8 + 8 * places))
  )

  out.truncate(size + places + 4)
}
