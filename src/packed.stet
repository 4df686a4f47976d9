// Writes and summarizes blocks of raw samples in the form that they're saved in, which is what
// `bytes.encode` makes of them. Going by way of a Run would take many times as long.
import ./limits { Limits }
import ./spans { Run, are_recorded64, summary_is_exact }
import ./summary { Sample, Summary, combine, is_exact, summarizes }
import ./timing { Tick }
import ./wire { extra_bytes, has_number }

part proofs/packed

// A block's samples all have the narrowest of these types that holds each of them.
pub table Packing | tag: u8 | width: Width {
  unsigned8       | 64      | 1
  signed8         | 236     | 1
  unsigned16      | 233     | 2
  signed16        | 237     | 2
  unsigned32      | 234     | 4
  signed32        | 238     | 4
  unsigned64      | 235     | 8
  signed64        | 239     | 8
}

type Width = Int where 1 <= it <= 8

// What `bytes.encode` begins a Block of samples with: its case, and the names of a Run's fields.
const opening: [u8; 8] = [0xc1, 0x9a, 0xaf, 0x82, 0xf4, 0x61, 0x7c, 0x78]

// The samples on the ticks from `start` to `end`, which lie in some buffer from `at` on.
pub data Packed { start: Tick, end: Tick, packing: Packing, at: Size }

// The samples, as the buffer has them.
pub spec fn Packed.values(self, buffer: [u8]) -> [Int] {
  @packing.values_in(buffer[min(@at, buffer.size)..], @end - @start)
}

pub spec fn Packed.is_true_of(self, buffer: [u8], samples: [Sample]) -> Bool {
  are_recorded64(samples, @start, @values(buffer))
}

spec fn Packing.values_in(self, samples: [u8], count: Int) -> [Int] {
  claim result.size == max(count, 0)
  claim every i in 0..count { result[i] == @value_at(samples, i) }

  range_list(0, count).map(i => @value_at(samples, i))
}

// Past the end of the bytes this is 0, and the code would panic.
spec fn Packing.value_at(self, samples: [u8], i: Int) -> Int {
  match self {
    :unsigned8 => samples.get(i) else 0
    :signed8 => i8.wrap(samples.get(i) else 0)
    :unsigned16 => bits16(samples, i)
    :signed16 => i16.wrap(bits16(samples, i))
    :unsigned32 => bits32(samples, i)
    :signed32 => i32.wrap(bits32(samples, i))
    :unsigned64 | :signed64 => Int.wrap(bits64(samples, i))
  }
}

spec fn bits16(samples: [u8], i: Int) -> u16 {
  if 0 <= i < samples.size / 2 { samples.load_le16(2 * i) } else { 0 }
}

spec fn bits32(samples: [u8], i: Int) -> u32 {
  if 0 <= i < samples.size / 4 { samples.load_le32(4 * i) } else { 0 }
}

spec fn bits64(samples: [u8], i: Int) -> u64 {
  if 0 <= i < samples.size / 8 { samples.load_le64(8 * i) } else { 0 }
}

// Whether `buffer[from..to]` is a block of these values, in this packing, from tick `start` on.
spec fn is_packed(
  buffer: [u8],
  from: Int,
  to: Int,
  start: Int,
  values: [i32],
  packing: Packing,
) -> Bool {
  tag_at = from + 9 + extra_bytes(start)
  count_at = if packing is :unsigned8 { tag_at } else { tag_at + 1 }
  at = count_at + 1 + extra_bytes(values.size)
  0 <= from
    and at + values.size * packing.width == to
    and to <= buffer.size
    and (every k in 0..8 { buffer[from + k] == opening[k] })
    and has_number(buffer, from + 8, :natural, start)
    and (packing is :unsigned8 or buffer[tag_at] == packing.tag)
    and has_number(
      buffer,
      count_at,
      if packing is :unsigned8 { :byte_string } else { :natural },
      values.size,
    )
    and every i in 0..values.size { packing.value_at(buffer[at..], i) == values[i] }
}

pub spec fn is_block_of(saved: [u8], start: Int, values: [i32]) -> Bool {
  any packing: Packing { is_packed(saved, 0, saved.size, start, values, packing) }
}

// Finds the samples of the block that's in `buffer[from..to]`. Returns none unless it's laid out as
// a writer lays out samples.
pub fn find(buffer: [u8], from: Size, to: Size) -> Packed? {
  // Wherever a block from `put_block` lies, it's found, and has the values that it was given.
  claim every start: Tick, values: List<i32> {
    if from <= to <= buffer.size
        and start + values.size <= Int.max_value()
        and is_block_of(buffer[from..to], start, values) {
      result is some(found)
        and found.start == start
        and found.end == start + values.size
        and every i in 0..values.size { found.values(buffer)[i] == values[i] }
    }
  } by {
    prove every packing: Packing {
      if is_packed(buffer[from..to], 0, to - from, start, values, packing) {
        is_packed(buffer[..to], from, to, start, values, packing)
      }
    } by {
      packed_in_place(buffer, from, to, start, values, packing)
    }
  }

  saved = buffer[..to]
  if not saved[from..].starts_with(opening) { return none }
  var at: Size = from + opening.size
  start = try wire.read_natural(saved, edit at)
  tag = try saved.get(at)
  (packing, count) = if wire.is_kind(tag, :byte_string) {
    (Packing.unsigned8, try wire.read_number(saved, edit at))
  } else {
    at += 1
    (try packing_with(tag), try wire.read_natural(saved, edit at))
  }

  if i128(count) * packing.width != to - at { return none }
  Packed { start, end: try start.checked_add(count), packing, at }
}

fn packing_with(tag: u8) -> Packing? {
  claim every packing: Packing {
    if packing.tag == tag { result == packing }
  }

  for packing in Packing.all {
    if packing.tag == tag { return packing }
  }

  none
}

// Adds the block of these samples, which begin at tick `start`, to the end of the buffer. `found`
// is their summary.
pub simd fn put_block(start: Tick, values: [i32], found: Summary, edit buffer: List<u8>) {
  proved require every value in values { found.min <= value <= found.max }
  claim buffer.size > old buffer.size and buffer[..old buffer.size] == old buffer
  claim is_block_of(buffer[old buffer.size..], start, values)

  packing = narrowest(found.min, found.max)
  buffer.extend(opening)
  wire.put_number(edit buffer, :natural, start)
  if packing is :unsigned8 {
    wire.put_number(edit buffer, :byte_string, values.size)
  } else {
    buffer.push(packing.tag)
    wire.put_number(edit buffer, :natural, values.size)
  }

  at = buffer.size
  buffer.grow_by(values.size * packing.width, 0)
  put_values(values, packing, edit buffer[at..])
}

inline fn put_values(values: [i32], packing: Packing, edit samples: [u8]) {
  proved require samples.size == values.size * packing.width
  proved require every value in values { packing.has_room_for(value) }
  claim every i in 0..values.size { packing.value_at(samples, i) == values[i] }

  match packing.width {
    1 => for i, value in values { samples[i] = u8.wrap(value) }
    2 => for i, value in values { samples.store_le16(2 * i, u16.wrap(value)) }
    else => for i, value in values { samples.store_le32(4 * i, u32.wrap(value)) }
  }
}

spec fn Packing.has_room_for(self, value: i32) -> Bool {
  match self {
    :unsigned8 => 0 <= value < 1 << 8
    :signed8 => -(1 << 7) <= value < 1 << 7
    :unsigned16 => 0 <= value < 1 << 16
    :signed16 => -(1 << 15) <= value < 1 << 15
    :unsigned32 => 0 <= value
    :signed32 => true
    :unsigned64 | :signed64 => false  // `put_values` doesn't write these.
  }
}

// Both have to fit in an i32.
fn narrowest(low: Int, high: Int) -> Packing {
  claim every value: i32 {
    if low <= value <= high { result.has_room_for(value) }
  }

  if low >= 0 {
    if high < 1 << 8 { :unsigned8 } else if high < 1 << 16 { :unsigned16 } else { :unsigned32 }
  } else {
    reach = max(-1 - low, high)
    if reach < 1 << 7 { :signed8 } else if reach < 1 << 15 { :signed16 } else { :signed32 }
  }
}

// Fills the buffer with the run's samples.
pub fn pack(run: Run, edit buffer: List<u8>) -> Packed {
  claim result.start == run.start and result.end == run.end()
  claim result.values(buffer) == run.values

  buffer.clear()
  for done, value in run.values {
    invariant buffer.size == 8 * done
    invariant every i in 0..done { Int.wrap(buffer.load_le64(8 * i)) == run.values[i] }

    buffer.put_le64(u64.wrap(value))
  }

  Packed { start: run.start, end: run.end(), packing: :signed64, at: 0 }
}

// Returns the sample at this tick.
pub inline fn Packed.value(self, buffer: [u8], tick: Tick) -> Int {
  require @start <= tick < @end
  claim result == @values(buffer)[tick - @start]

  (samples, i) = (buffer[@at..], tick - @start)
  match @packing {
    :unsigned8 => samples[i]
    :signed8 => i8.wrap(samples[i])
    :unsigned16 => samples.load_le16(2 * i)
    :signed16 => i16.wrap(samples.load_le16(2 * i))
    :unsigned32 => samples.load_le32(4 * i)
    :signed32 => i32.wrap(samples.load_le32(4 * i))
    :unsigned64 | :signed64 => Int.wrap(samples.load_le64(8 * i))
  }
}

// Returns the first tick from `start` whose sample is beyond the limits, or else `end`.
pub fn Packed.first_beyond(self, buffer: [u8], start: Tick, end: Tick, limits: Limits) -> Tick {
  require @start <= start <= end <= @end
  claim start <= result <= end
  claim every i in start - @start..result - @start { not limits.is_beyond(@values(buffer)[i]) }

  for tick in start..end {
    if limits.is_beyond(@value(buffer, tick)) { return tick }
  }

  end
}

// Returns the summary of the samples from `start` up to `end`.
pub fn Packed.summary(self, buffer: [u8], start: Tick, end: Tick) -> Summary {
  require @start <= start < end <= @end
  spec values = @values(buffer)[start - @start..end - @start]
  claim summarizes(result, values)
  claim every samples: List<Sample> {
    if @is_true_of(buffer, samples) { is_exact(result, samples, start, end) }
  } by {
    if @is_true_of(buffer, samples) { summary_is_exact(result, values, samples, start) }
  }

  decreases end - start

  if end - start > max_batch {
    middle = start + (end - start) / 2
    (earlier, later) = (@summary(buffer, start, middle), @summary(buffer, middle, end))
    return combine(earlier, later) else panic("both halves have samples")
  }

  width = @packing.width
  samples = buffer[@at + (start - @start) * width..@at + (end - @start) * width]
  proof values_of_part(@packing, buffer[@at..], @end - @start, start - @start, end - @start)
  summarize(@packing, samples)
}

// The sum of this many 16-bit samples fits in 32 bits.
const max_batch = 1 << 15

fn summarize(packing: Packing, samples: [u8]) -> Summary {
  proved require samples.size % packing.width == 0
  claim summarizes(result, packing.values_in(samples, samples.size / packing.width))

  match packing {
    :signed16 => summarize16(samples, 0)
    :unsigned16 => summarize16(samples, 0x8000)
    :unsigned64 | :signed64 => summarize64(samples)
    else => summarize_other(packing, samples)
  }
}

// With a `bias` of 0x8000, unsigned samples are moved down to the range of signed ones and back.
simd fn summarize16(samples: [u8], bias: u16) -> Summary {
  require 2 <= samples.size <= 2 * max_batch
  proved require samples.size % 2 == 0 and (bias == 0 or bias == 0x8000)
  spec packing = if bias == 0 { Packing.signed16 } else { Packing.unsigned16 }
  spec values = packing.values_in(samples, samples.size / 2)
  claim summarizes(result, values)

  count = samples.size / 2
  (low, high, sum) = if count < 32 {
    total_of_few(samples, bias)
  } else {
    total_of_rows(samples, bias)
  }

  shift = Int(bias)
  proof moves_back(low, high, sum, moved_down(samples, bias), values, shift)
  Summary { count, min: Int(low) + shift, max: Int(high) + shift, sum: i128(sum + count * shift) }
}

spec fn moved_down(samples: [u8], bias: u16) -> [Int] {
  claim result.size == samples.size / 2
  claim every i in 0..samples.size / 2 { result[i] == i16.wrap(samples.load_le16(2 * i) ^ bias) }

  range_list(0, samples.size / 2).map(i => Int(i16.wrap(bits16(samples, i) ^ bias)))
}

// Returns the minimum, maximum and sum.
inline fn total_of_few(samples: [u8], bias: u16) -> (i16, i16, Int) {
  require 2 <= samples.size < 64
  spec values = moved_down(samples, bias)
  claim is_total_of(result.0, result.1, result.2, values)

  var low = i16.max_value(), high = i16.min_value(), sum = 0
  for i in 0..samples.size / 2 {
    invariant if i == 0 {
      low == i16.max_value() and high == i16.min_value() and sum == 0
    } else {
      is_total_of(low, high, sum, values[..i])
    }

    value = i16.wrap(samples.load_le16(2 * i) ^ bias)
    (low, high) = (min(low, value), max(high, value))
    sum += value
  }

  (low, high, sum)
}

inline fn total_of_rows(samples: [u8], bias: u16) -> (i16, i16, Int) {
  require 64 <= samples.size <= 2 * max_batch
  proved require samples.size % 2 == 0
  spec values = moved_down(samples, bias)
  claim is_total_of(result.0, result.1, result.2, values)

  // The last row overlaps the one before it, so only its new lanes count toward the sum.
  count = samples.size / 2
  rows = (count - 1) / 32
  last = row_at(samples, samples.size - 64, bias)
  repeated = i16(32 * rows + 32 - count)
  var lows = copy last, highs = copy last, fresh = [i16(0); 32], sums = [i32(0); 16]
  for k in 0..32 {
    fresh[k] = if i16(k) < repeated { 0 } else { last[k] }
  }

  for k in 0..16 { sums[k] = i32(fresh[2 * k]) + i32(fresh[2 * k + 1]) }
  proof pairs_add_up([0; 16], fresh, sums)
  proof lanes_add_up(fresh, repeated, values[32 * rows..])
  for done in 0..rows {
    invariant sums.sum() == values[32 * rows..].sum() + values[..32 * done].sum()
    invariant every k in 0..32 { values.has(lows[k]) and values.has(highs[k]) }
    invariant every k in 0..32 { lows[k] <= last[k] <= highs[k] }
    invariant every i in 0..32 * done { lows[i % 32] <= values[i] <= highs[i % 32] }

    // Each row adds two samples to a lane, so the sums need no overflow guards.
    invariant every k in 0..16 { -65536 * (done + 1) <= sums[k] <= 65536 * (done + 1) }

    row = row_at(samples, 64 * done, bias)
    spec before = sums
    for k in 0..32 { lows[k] = min(lows[k], row[k]) }
    for k in 0..32 { highs[k] = max(highs[k], row[k]) }
    for k in 0..16 { sums[k] += i32(row[2 * k]) + i32(row[2 * k + 1]) }
    proof pairs_add_up(before, row, sums)
    proof lanes_add_up(row, 0, values[32 * done..32 * done + 32])
  }

  var low = i16.max_value(), high = i16.min_value(), sum = 0
  for k in 0..32 {
    invariant (every j in 0..k { low <= lows[j] })
      and if k == 0 { low == i16.max_value() } else { values.has(low) }

    low = min(low, lows[k])
  }

  for k in 0..32 {
    invariant (every j in 0..k { highs[j] <= high })
      and if k == 0 { high == i16.min_value() } else { values.has(high) }

    high = max(high, highs[k])
  }

  for k in 0..16 { sum += sums[k] }
  prove every i in count - 32..count {
    values[i] == last[i - (count - 32)] and low <= values[i] <= high
  }

  (low, high, sum)
}

inline fn row_at(samples: [u8], at: Size, bias: u16) -> [i16; 32] {
  require at + 64 <= samples.size
  claim every k in 0..32 { result[k] == i16.wrap(samples.load_le16(at + 2 * k) ^ bias) }

  var row = [i16(0); 32]
  for k in 0..32 { row[k] = i16.wrap(samples.load_le16(at + 2 * k) ^ bias) }
  row
}

simd fn summarize_other(packing: Packing, samples: [u8]) -> Summary {
  require samples.size <= 4 * max_batch
  proved require packing.width == 1 or packing.width == 4
  claim summarizes(result, packing.values_in(samples, samples.size / packing.width))

  match packing {
    :unsigned8 => summarize_each(samples.size, i => samples[i])
    :signed8 => summarize_each(samples.size, i => i8.wrap(samples[i]))
    :unsigned32 => summarize_each(samples.size / 4, i => samples.load_le32(4 * i))
    else => summarize_each(samples.size / 4, i => i32.wrap(samples.load_le32(4 * i)))
  }
}

type Within32Bits = Int where -(1 << 32) < it < 1 << 32

inline fn summarize_each(count: Size, value_at: fn(Size) -> Within32Bits) -> Summary {
  spec values = range_list(0, count).map(i => Int(value_at(i)))
  claim summarizes(result, values)

  var low = Int.max_value(), high = Int.min_value(), sum = 0
  for i in 0..count {
    invariant is_total_of(low, high, sum, values[..i])

    value = value_at(i)
    (low, high) = (min(low, value), max(high, value))
    sum += value
  }

  Summary { count, min: low, max: high, sum }
}

fn summarize64(samples: [u8]) -> Summary {
  spec values = Packing.signed64.values_in(samples, samples.size / 8)
  claim summarizes(result, values)

  var low = Int.max_value(), high = Int.min_value(), sum = i128(0)
  for i in 0..samples.size / 8 {
    invariant is_total_of(low, high, sum, values[..i])

    value = Int.wrap(samples.load_le64(8 * i))
    (low, high) = (min(low, value), max(high, value))
    sum += value
  }

  Summary { count: samples.size / 8, min: low, max: high, sum }
}

// What a loop's variables hold once it has passed these values.
spec fn is_total_of(low: Int, high: Int, sum: Int, values: [Int]) -> Bool {
  if values.is_empty() {
    return low == Int.max_value() and high == Int.min_value() and sum == 0
  }

  sum == values.sum()
    and (every value in values { low <= value <= high })
    and values.has(low)
    and values.has(high)
}
