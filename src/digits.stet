// Writes numbers in decimal, eight digits at a time, so that they end at a given place in a row.

type UpTo8Digits = Int where 0 <= it < 100_000_000

const zeros: u64 = 0x3030_3030_3030_3030
const spaces: u64 = 0x2020_2020_2020_2020

// Returns the value of a digit in each byte, with the first in the lowest.
inline fn digits_of(number: UpTo8Digits) -> u64 {
  fours = (u64(number) / 10_000) | ((u64(number) % 10_000) << 32)

  // These multiplications divide each half by 100, and then each quarter by 10.
  hundreds = ((fours * 10_486) >> 20) & 0x7f_0000_007f
  twos = hundreds | ((fours - 100 * hundreds) << 16)
  tens = ((twos * 103) >> 10) & 0x000f_000f_000f_000f
  tens | ((twos - 10 * tens) << 8)
}

// Writes the eight digits that come just before `end`, with leading zeros.
pub inline fn put_eight(edit row: [u8], end: Int, number: UpTo8Digits) {
  row.store_le64(end - 8, digits_of(number) | zeros)
}

// Writes the number just before `end`. It may also blank up to eight bytes before the number.
pub inline fn put(edit row: [u8], end: Int, number: Int) {
  if not (-10_000_000 < number < 10_000_000) { return put_long(edit row, end, number) }
  digits = digits_of(number.abs())
  blank_bits = (digits | (1 << 56)).trailing_zeros() & 56
  row.store_le64(end - 8, digits | spaces | ((zeros >> blank_bits) << blank_bits))
  row[end - 9 + blank_bits / 8] = if number < 0 { '-' } else { ' ' }
}

fn put_long(edit row: [u8], end: Int, number: Int) {
  if -100_000_000 < number < 100_000_000 {
    put_eight(edit row, end, number.abs())
    if number < 0 { row[end - 9] = '-' }
  } else {
    put_eight(edit row, end, (number % 100_000_000).abs())
    put(edit row, end - 8, number / 100_000_000)
  }
}

pub inline fn put_wide(edit row: [u8], end: Int, number: i128) {
  if Int.of(number) is some(narrow) { return put(edit row, end, narrow) }
  text = "{number}"
  row[end - text.size..end].copy_from(text.bytes)
}

fn padded(number: i128) -> Text {
  var row = [u8(' '); 50]
  put_wide(edit row, row.size, number)
  row.utf8_lossy()
}

test "any number is written as it would be printed" (number: i128, narrow: Int, shift: u8) {
  expect padded(number) == "{number}".pad_start(50)
  expect padded(narrow >> (shift % 64)) == "{narrow >> (shift % 64)}".pad_start(50)
}

test "so is each one that's next to a power of ten" {
  number = each(-1, 1) * (10.pow(each(0..19)) + each(-1, 0, 1))
  expect padded(number) == "{number}".pad_start(50)
}

test "each group of four digits comes out right, in either half" {
  for group in 0..10_000 {
    expect padded(group * 10_000 + 9999 - group) == "{group * 10_000 + 9999 - group}".pad_start(50)
  }
}
