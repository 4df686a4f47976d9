// Writes numbers in decimal, eight digits at a time, so that they end at a given place in a row.

type UpTo8Digits = Int where 0 <= it < 100_000_000

const zeros: u64 = 0x3030_3030_3030_3030
const spaces: u64 = 0x2020_2020_2020_2020

// Each has the value of a digit in each byte, with the first in the lowest.
const four_digits: List<u32> = List.filled_by(10_000, n => {
  u32(n / 1000 + ((n / 100 % 10) << 8) + ((n / 10 % 10) << 16) + ((n % 10) << 24))
})

inline fn digits_of(number: UpTo8Digits) -> u64 {
  u64(four_digits[number / 10_000]) | (u64(four_digits[number % 10_000]) << 32)
}

// Returns the first `count` of eight digits, with leading zeros, and then spaces. The others have
// to be zeros.
pub inline fn first_digits(number: UpTo8Digits, count: Int) -> u64 {
  require 0 <= count <= 8

  digits_of(number) | spaces | ((zeros >> (32 - 4 * count)) >> (32 - 4 * count))
}

// Writes the number just before `end`, and up to seven spaces after it. Returns where it starts.
pub inline fn put_natural(edit row: [u8], end: Int, number: u64) -> Int {
  if number >= 100_000_000 { return put_long(edit row, end, number) }
  digits = digits_of(Int(number))
  unused_bits = (digits | (1 << 56)).trailing_zeros() & 56
  start = end - 8 + unused_bits / 8
  row.store_le64(start, ((digits | zeros) >> unused_bits) | spaces)
  start
}

fn put_long(edit row: [u8], end: Int, number: u64) -> Int {
  start = put_natural(edit row, end - 8, number / 100_000_000)
  row.store_le64(end - 8, digits_of(Int(number % 100_000_000)) | zeros)
  start
}

// The byte before the digits gets a minus or a space.
pub inline fn put(edit row: [u8], end: Int, number: Int) {
  start = put_natural(edit row, end, u64(i128(number).abs()))
  row[start - 1] = if number < 0 { '-' } else { ' ' }
}

// Like `put`, and quicker where most numbers have one digit.
pub inline fn put_small(edit row: [u8], end: Int, number: Int) {
  if 0 <= number <= 9 { row[end - 1] = '0' + u8(number) } else { put(edit row, end, number) }
}

pub inline fn put_wide(edit row: [u8], end: Int, number: i128) {
  if Int.of(number) is some(narrow) { return put(edit row, end, narrow) }
  text = "{number}"
  row[end - text.size..end].copy_from(text.bytes)
}
