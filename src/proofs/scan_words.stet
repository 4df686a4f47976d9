// Why a sample's word has its value.
part of scan

spec fn word_at(words: [u8], index: Int) -> u64 {
  if 0 <= index < words.size / word_bytes { words.load_le64(word_bytes * index) } else { 0 }
}

// What `put_row` works out in one lane.
spec fn value_of_word(word: u64) -> i32 {
  opaque

  row = word.swap_bytes()
  size = number_of(digits_of(row))
  i32.wrap(if (row & stop_of(row)) != 0 { -size } else { size })
}

spec fn stop_of(row: u64) -> u64 {
  others = (~row & 0x1010_1010_1010_1010) >> 4
  others & (0 -% others)
}

spec fn digits_of(row: u64) -> u64 { row & 0x0f0f_0f0f_0f0f_0f0f & (stop_of(row) -% 1) }

// The number whose digits are this word's bytes, with the lowest first.
spec fn number_of(digits: u64) -> Int {
  Int(byte_of(digits, 0))
    + 10 * Int(byte_of(digits, 1))
    + 100 * Int(byte_of(digits, 2))
    + 1000 * Int(byte_of(digits, 3))
    + 10_000 * Int(byte_of(digits, 4))
    + 100_000 * Int(byte_of(digits, 5))
    + 1_000_000 * Int(byte_of(digits, 6))
    + 10_000_000 * Int(byte_of(digits, 7))
}

spec fn four_digits_at(digits: [u8], at: Int) -> Int {
  require 0 <= at <= digits.size - 4

  Int(digits[at])
    + 10 * Int(digits[at + 1])
    + 100 * Int(digits[at + 2])
    + 1000 * Int(digits[at + 3])
}

proof fn fours_make_number(digits: [u8; 64], fours: [u8; 64], k: Int) {
  require 0 <= k < 8
  require every j in 0..16 { fours.load_le32(4 * j) == four_digits_at(digits, 4 * j) }

  spec halves = fours.load_le64(8 * k)
  claim Int(halves & 0xffff_ffff) + 10_000 * Int(halves >> 32) == number_of(digits.load_le64(8 * k))
}

// Whether the text has a space, perhaps a minus, and then `count` digits that end at `end`.
spec fn is_short_sample(text: [u8], space: Int, count: Int, end: Int) -> Bool {
  0 <= space
    and 8 <= end <= text.size
    and 1 <= count < end - space <= 9
    and text[space] == ' '
    and (end - count == space + 1 or (end - count == space + 2 and text[space + 1] == '-'))
    and every i in end - count..end { '0' <= text[i] <= '9' }
}

proof fn word_has_value(text: [u8], space: Int, count: Int, end: Int) {
  require is_short_sample(text, space, count, end)

  spec word = text.load_le64(end - 8)
  claim parsed_int(text[space + 1..end]) == value_of_word(word)

  row = word.swap_bytes()
  prove every k in 0..8 { byte_of(row, k) == text[end - 1 - k] }
  stop_follows_digits(row, count)
  digits_make_number(text[end - count..end], digits_of(row))
}

proof fn stop_follows_digits(row: u64, count: Int) {
  require 1 <= count <= 8
  require every k in 0..8 { k >= count or '0' <= byte_of(row, k) <= '9' }
  require every k in 0..8 {
    k != count or byte_of(row, k) == ' ' or byte_of(row, k) == '-'
  }

  claim every k in 0..8 {
    byte_of(digits_of(row), k) == if k < count { byte_of(row, k) - '0' } else { 0 }
  } by bits

  claim ((row & stop_of(row)) != 0)
    == (any k in 0..8 { k == count and byte_of(row, k) == '-' }) by bits
}

proof fn digits_make_number(text: [u8], digits: u64) {
  require 1 <= text.size <= 8 and every c in text { '0' <= c <= '9' }
  require every k in 0..8 {
    byte_of(digits, k) == if k < text.size { text[text.size - 1 - k] - '0' } else { 0 }
  }

  claim value_of_digits(text, 10) == number_of(digits) and number_of(digits) < 100_000_000
}
