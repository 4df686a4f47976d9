// Reads a block of spans in the form that `bytes.encode` gives it. This is faster than the general
// decoder, since the names and order of the fields are known.
import ./spans { Link, Span }
import ./summary { Summary }
import ./wire

// A record begins with its number of fields, and then two bytes for each one's name.
const spans_case: [u8; 3] = [0xc1, 0x56, 0x81]
const span_names: [u8; 9] = [4, 0x24, 0x1f, 0xa0, 0x38, 0xb7, 0x57, 0xf4, 0x61]
const link_names: [u8; 9] = [0x84, 0x50, 0x47, 0x87, 0xab, 0x02, 0xc7, 0xfc, 0xfa]
const summary_names: [u8; 9] = [0x84, 0xbb, 0x34, 0xd8, 0x8c, 0x45, 0xe4, 0xe6, 0xe7]
const nothing: u8 = 0xe0

// Returns none if the block isn't in that form, is wrong, or has a sum of over 64 bits.
pub fn decode(saved: [u8]) -> List<Span>? {
  var at: Size = spans_case.size
  if not saved.starts_with(spans_case) or not wire.is_kind(try saved.get(at), :records) {
    return none
  }

  count = try wire.read_number(saved, edit at)
  if count > saved.size or not skip_names(saved, edit at, span_names) { return none }

  var found = List<Span>()
  found.reserve(min(count, usual_count))
  for _ in 0..count { found.push(try read_span(saved, edit at)) }
  if at == saved.size { found } else { none }
}

const usual_count = 32

inline fn read_span(saved: [u8], edit at: Size) -> Span? {
  end = try wire.read_natural(saved, edit at)
  detail = if skip_nothing(saved, edit at) { none } else { some(try read_link(saved, edit at)) }
  summary = if skip_nothing(saved, edit at) { none } else { some(try read_summary(saved, edit at)) }
  start = try wire.read_natural(saved, edit at)
  if start >= end or (summary?.count else 0) > end - start { return none }
  if detail is none and summary is not none and end - start > 1 { return none }
  Span { start, end, summary, detail }
}

inline fn read_link(saved: [u8], edit at: Size) -> Link? {
  if not skip_names(saved, edit at, link_names) { return none }
  layer = try u8.of(try wire.read_natural(saved, edit at))
  checksum = try u32.of(try wire.read_natural(saved, edit at))
  offset = try Size.of(try wire.read_natural(saved, edit at))
  size = try Size.of(try wire.read_natural(saved, edit at))
  Link { layer, offset, size, checksum }
}

inline fn read_summary(saved: [u8], edit at: Size) -> Summary? {
  if not skip_names(saved, edit at, summary_names) { return none }
  high = try wire.read_int(saved, edit at)
  low = try wire.read_int(saved, edit at)
  count = try wire.read_natural(saved, edit at)
  sum = try wire.read_int(saved, edit at)
  if count >= 1 and low <= high { Summary { count, min: low, max: high, sum } } else { none }
}

inline fn skip_nothing(saved: [u8], edit at: Size) -> Bool {
  if saved.get(at) != nothing { return false }
  at += 1
  true
}

inline fn skip_names(saved: [u8], edit at: Size, names: [u8; 9]) -> Bool {
  if at + 9 > saved.size or saved[at] != names[0] { return false }
  at += 9
  saved.load_le64(at - 8) == names.load_le64(1)
}
