// Writes and summarizes blocks of raw samples in the form that they're saved in, which is what
// `bytes.encode` makes of them. Going by way of a Run would take many times as long.
import ./spans { Run, is_recorded }
import ./summary { Sample, Summary, combine }
import ./timing { Tick }
import ./wire

// A block's samples all have the narrowest of these types that holds each of them.
pub table Packing | tag: u8 | width: Width {
  unsigned8       | 64      | 1
  signed8         | 236     | 1
  unsigned16      | 233     | 2
  signed16        | 237     | 2
  unsigned32      | 234     | 4
  signed32        | 238     | 4
  unsigned64      | 235     | 8
  signed64        | 239     | 8
}

type Width = Int where 1 <= it <= 8

// What `bytes.encode` begins a Block of samples with: its case, and the names of a Run's fields.
const opening: [u8; 8] = [0xc1, 0x9a, 0xaf, 0x82, 0xf4, 0x61, 0x7c, 0x78]

// The samples on the ticks from `start` to `end`, which lie in some buffer from `at` on.
pub data Packed { start: Tick, end: Tick, packing: Packing, at: Size }

pub spec fn Packed.is_true_of(self, buffer: [u8], samples: [Sample]) -> Bool {
  @at + (@end - @start) * @packing.width <= buffer.size and every i in 0..@end - @start {
    is_recorded(samples, @start + i, @packing.value_at(buffer[@at..], i))
  }
}

spec fn Packing.value_at(self, samples: [u8], i: Int) -> Int {
  require 0 <= i and (i + 1) * @width <= samples.size

  match self {
    :unsigned8 => samples[i]
    :signed8 => i8.wrap(samples[i])
    :unsigned16 => samples.load_le16(2 * i)
    :signed16 => i16.wrap(samples.load_le16(2 * i))
    :unsigned32 => samples.load_le32(4 * i)
    :signed32 => i32.wrap(samples.load_le32(4 * i))
    :unsigned64 | :signed64 => Int.wrap(samples.load_le64(8 * i))
  }
}

// Finds the samples of the block that's in `buffer[from..to]`. Returns none unless it's laid out as
// a writer lays out samples.
pub fn find(buffer: [u8], from: Size, to: Size) -> Packed? {
  saved = buffer[..to]
  if not saved[from..].starts_with(opening) { return none }
  var at: Size = from + opening.size
  start = try wire.read_natural(saved, edit at)
  tag = try saved.get(at)
  (packing, count) = if wire.is_kind(tag, :byte_string) {
    (Packing.unsigned8, try wire.read_number(saved, edit at))
  } else {
    at += 1
    (try packing_with(tag), try wire.read_natural(saved, edit at))
  }

  if i128(count) * packing.width != to - at { return none }
  Packed { start, end: try start.checked_add(count), packing, at }
}

fn packing_with(tag: u8) -> Packing? {
  for packing in Packing.all {
    if packing.tag == tag { return packing }
  }

  none
}

// Adds the block of these samples, which begin at tick `start`, to the end of the buffer. `found`
// is their summary.
pub simd fn put_block(start: Tick, values: [i32], found: Summary, edit buffer: List<u8>) {
  packing = narrowest(found.min, found.max)
  buffer.extend(opening)
  wire.put_number(edit buffer, :natural, start)
  if packing is :unsigned8 {
    wire.put_number(edit buffer, :byte_string, values.size)
  } else {
    buffer.push(packing.tag)
    wire.put_number(edit buffer, :natural, values.size)
  }

  at = buffer.size
  buffer.grow_by(values.size * packing.width, 0)
  edit samples = buffer[at..]
  match packing.width {
    1 => for i, value in values { samples[i] = u8.wrap(value) }
    2 => for i, value in values { samples.store_le16(2 * i, u16.wrap(value)) }
    else => for i, value in values { samples.store_le32(4 * i, u32.wrap(value)) }
  }
}

// Both have to fit in an i32.
fn narrowest(low: Int, high: Int) -> Packing {
  if low >= 0 {
    if high < 1 << 8 { :unsigned8 } else if high < 1 << 16 { :unsigned16 } else { :unsigned32 }
  } else {
    reach = max(-1 - low, high)
    if reach < 1 << 7 { :signed8 } else if reach < 1 << 15 { :signed16 } else { :signed32 }
  }
}

// Fills the buffer with the run's samples.
pub fn pack(run: Run, edit buffer: List<u8>) -> Packed {
  buffer.clear()
  for value in run.values { buffer.put_le64(u64.wrap(value)) }
  Packed { start: run.start, end: run.end(), packing: :signed64, at: 0 }
}

// Returns the summary of the samples from `start` up to `end`.
pub fn Packed.summary(self, buffer: [u8], start: Tick, end: Tick) -> Summary {
  require @start <= start < end <= @end

  width = @packing.width
  samples = buffer[@at + (start - @start) * width..@at + (end - @start) * width]
  batch_bytes = max_batch * width
  if samples.size <= batch_bytes { return summarize(@packing, samples) }

  var total: Summary? = none
  for batch in samples.chunks(batch_bytes) { total = combine(total, summarize(@packing, batch)) }
  total else panic("there's at least one batch")
}

// The sum of this many 16-bit samples fits in 32 bits.
const max_batch = 1 << 15

fn summarize(packing: Packing, samples: [u8]) -> Summary {
  match packing {
    :signed16 => summarize16(samples, 0)
    :unsigned16 => summarize16(samples, 0x8000)
    :unsigned64 | :signed64 => summarize64(samples)
    else => summarize_other(packing, samples)
  }
}

// With a `bias` of 0x8000, unsigned samples are moved down to the range of signed ones and back.
simd fn summarize16(samples: [u8], bias: u16) -> Summary {
  require 2 <= samples.size <= 2 * max_batch

  count = samples.size / 2
  var low = i16.max_value(), high = i16.min_value(), sum = 0
  if count < 32 {
    for i in 0..count {
      value = i16.wrap(samples.load_le16(2 * i) ^ bias)
      (low, high) = (min(low, value), max(high, value))
      sum += value
    }
  } else {
    // The last row overlaps the one before it, so only its new lanes count toward the sum.
    rows = (count - 1) / 32
    last = row_at(samples, samples.size - 64, bias)
    repeated = i16(32 * rows + 32 - count)
    var lows = copy last, highs = copy last, fresh = [i16(0); 32], sums = [i32(0); 16]
    for k in 0..32 {
      fresh[k] = if i16(k) < repeated { 0 } else { last[k] }
    }

    for k in 0..16 { sums[k] = i32(fresh[2 * k]) + i32(fresh[2 * k + 1]) }
    for done in 0..rows {
      // Each row adds two samples to a lane, so the sums need no overflow guards.
      invariant every k in 0..16 { -65536 * (done + 1) <= sums[k] <= 65536 * (done + 1) }

      row = row_at(samples, 64 * done, bias)
      for k in 0..32 { lows[k] = min(lows[k], row[k]) }
      for k in 0..32 { highs[k] = max(highs[k], row[k]) }
      for k in 0..16 { sums[k] += i32(row[2 * k]) + i32(row[2 * k + 1]) }
    }

    for k in 0..32 { low = min(low, lows[k]) }
    for k in 0..32 { high = max(high, highs[k]) }
    for k in 0..16 { sum += sums[k] }
  }

  shift = Int(bias)
  Summary { count, min: Int(low) + shift, max: Int(high) + shift, sum: i128(sum + count * shift) }
}

inline fn row_at(samples: [u8], at: Size, bias: u16) -> [i16; 32] {
  require at + 64 <= samples.size

  var row = [i16(0); 32]
  for k in 0..32 { row[k] = i16.wrap(samples.load_le16(at + 2 * k) ^ bias) }
  row
}

simd fn summarize_other(packing: Packing, samples: [u8]) -> Summary {
  require samples.size <= 4 * max_batch

  match packing {
    :unsigned8 => summarize_each(samples.size, i => samples[i])
    :signed8 => summarize_each(samples.size, i => i8.wrap(samples[i]))
    :unsigned32 => summarize_each(samples.size / 4, i => samples.load_le32(4 * i))
    else => summarize_each(samples.size / 4, i => i32.wrap(samples.load_le32(4 * i)))
  }
}

type Within32Bits = Int where -(1 << 32) < it < 1 << 32

inline fn summarize_each(count: Size, value_at: fn(Size) -> Within32Bits) -> Summary {
  var low = Int.max_value(), high = Int.min_value(), sum = 0
  for i in 0..count {
    invariant -(i << 32) <= sum <= i << 32

    value = value_at(i)
    (low, high) = (min(low, value), max(high, value))
    sum += value
  }

  Summary { count, min: low, max: high, sum }
}

fn summarize64(samples: [u8]) -> Summary {
  var low = Int.max_value(), high = Int.min_value(), sum = i128(0)
  for i in 0..samples.size / 8 {
    value = Int.wrap(samples.load_le64(8 * i))
    (low, high) = (min(low, value), max(high, value))
    sum += value
  }

  Summary { count: samples.size / 8, min: low, max: high, sum }
}
