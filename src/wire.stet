// The pieces of Stet's binary format (`stet doc BYTES.binary`) that blocks are made of.

// A value's first byte has its kind in the top three bits, and a number in the other five.
pub table Kind | bits: u8 {
  natural      | 0
  negative     | 32
  byte_string  | 64
  records      | 160
}

pub fn is_kind(first: u8, kind: Kind) -> Bool { (first & 0xe0) == kind.bits }

// How many bytes follow the first, to hold a number.
pub spec fn extra_bytes(number: Int) -> Int {
  claim 0 <= result <= 8

  if number < 24 { return 0 }
  if number < 1 << 32 {
    if number < 1 << 8 {
      1
    } else if number < 1 << 16 {
      2
    } else if number < 1 << 24 {
      3
    } else {
      4
    }
  } else {
    if number < 1 << 40 {
      5
    } else if number < 1 << 48 {
      6
    } else if number < 1 << 56 {
      7
    } else {
      8
    }
  }
}

// Whether a value with this kind and number begins at `at`.
pub spec fn has_number(saved: [u8], at: Int, kind: Kind, number: Int) -> Bool {
  extra = extra_bytes(number)
  0 <= number <= Int.max_value()
    and 0 <= at < saved.size - extra
    and saved[at] == kind.bits + (if number < 24 { number } else { 23 + extra })
    and every k in 0..extra { saved[at + 1 + k] == u8.wrap(number >> (8 * k)) }
}

// Reads the number of the value at `at`, whatever its kind. Returns none if it's cut off, isn't in
// its shortest form or is too large for an Int.
pub inline fn read_number(saved: [u8], edit at: Size) -> Int? {
  claim if result is some(number) { number >= 0 and old at < at <= saved.size }
  claim every kind: Kind, number: Int {
    if has_number(saved, old at, kind, number) {
      result == number and at == old at + 1 + extra_bytes(number)
    }
  }

  short = Int((try saved.get(at)) & 31)
  at += 1
  if short < 24 { return short }
  size = short - 23
  if size > saved.size - at { return none }
  word = if at + 8 <= saved.size { saved.load_le64(at) } else { saved[at..].load_le64_padded() }
  prove every kind: Kind, wanted: Int {
    if has_number(saved, at - 1, kind, wanted) {
      size == extra_bytes(wanted) and (word & (u64.max_value() >> (64 - 8 * size))) == wanted
    }
  } by {
    low_bytes_are_number(word, size, wanted)
  }

  number = try Int.of(word & (u64.max_value() >> (64 - 8 * size)))
  at += size
  if number < 24 or (number >> (8 * size - 8)) == 0 { none } else { number }
}

pub inline fn read_natural(saved: [u8], edit at: Size) -> Int? {
  claim if result is some(number) { number >= 0 and old at < at <= saved.size }
  claim every number: Int {
    if has_number(saved, old at, :natural, number) {
      result == number and at == old at + 1 + extra_bytes(number)
    }
  }

  if is_kind(try saved.get(at), :natural) { read_number(saved, edit at) } else { none }
}

pub inline fn read_int(saved: [u8], edit at: Size) -> Int? {
  first = try saved.get(at)
  if first >= Kind.byte_string.bits { return none }

  // A negative n is saved as -1 - n. Signs are hard to predict, so this flips it with no branch.
  (try read_number(saved, edit at)) ^ -Int(first >> 5)
}

// Writes a value's first byte, and the rest of its number if that doesn't fit there.
pub inline fn put_number(edit out: List<u8>, kind: Kind, number: Int) {
  require number >= 0
  claim out.size == old out.size + 1 + extra_bytes(number) and out[..old out.size] == old out
  claim has_number(out, old out.size, kind, number)

  if number < 24 { return out.push(kind.bits + u8(number)) }
  size = (number.bit_width() + 7) / 8
  out.push(kind.bits + u8(23 + size))
  out.put_le64(u64(number))
  out.truncate(out.size - (8 - size))
}

proof fn low_bytes_are_number(word: u64, size: Int, number: Int) {
  require 24 <= number <= Int.max_value() and size == extra_bytes(number)
  require every k in 0..8 {
    k >= size or u8.wrap(word >> (8 * k)) == u8.wrap(number >> (8 * k))
  }

  claim (word & (u64.max_value() >> (64 - 8 * size))) == number by bits
}
