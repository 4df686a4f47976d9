// The plain versions are `bytes.encode` and `Run.summary`.
import bytes
import random
import ./spans { Block, summary_of32 }

pub table Range | low: Int        | high: Int {
  unsigned8     | 0               | 255
  signed8       | -128            | 127
  just_over8    | -1              | 128
  unsigned16    | 0               | 65_535
  signed16      | -32_768         | 32_767
  just_over16   | -1              | 32_768
  unsigned32    | 0               | (1 << 32) - 1
  signed32      | -(1 << 31)      | (1 << 31) - 1
  unsigned64    | 0               | Int.max_value()
  signed64      | Int.min_value() | Int.max_value()
}

// Half of the values are at the ends of the range.
fn Range.values(self, count: Int, seed: u64) -> List<Int> {
  var rng = random.new(seed)
  List.filled_by(count, _ => match rng.below(4) {
    0 => @low
    1 => @high
    else => @low / 100 * rng.below(100) + @high / 100 * rng.below(100)
  })
}

fn saved_form(run: Run) -> List<u8> { bytes.encode(Block.samples(run)) }

test "any stretch of a saved block has the summary of its samples" (
  range: Range,
  start: u32,
  skipped: u8,
  count: u8,
  seed: u64,
) {
  run = Run { start, values: range.values(Int(skipped) + count + 3, seed) }
  buffer = concat(["before", saved_form(run), "after"])
  found = find(buffer, 6, buffer.size - 5) else panic("a writer laid it out")
  expect found.start == run.start and found.end == run.end()

  part = Run { start: run.start + skipped, values: copy run.values[skipped..][..Int(count) + 1] }
  expect found.summary(buffer, part.start, part.end()) == part.summary()

  var other = List<u8>()
  expect pack(run, edit other).summary(other, part.start, part.end()) == part.summary()
}

test "a saved block gives each of its samples" (range: Range, start: u32, count: u8, seed: u64) {
  run = Run { start, values: range.values(Int(count) + 3, seed) }
  buffer = concat(["before", saved_form(run)])
  found = find(buffer, 6, buffer.size) else panic("a writer laid it out")
  expect List.filled_by(run.values.size, i => found.value(buffer, run.start + i)) == run.values
}

test "a long block of extreme samples doesn't overflow" {
  range = each(Range.all)
  run = Run { start: 0, values: List.filled(2 * max_batch + 1, each(range.low, range.high)) }
  saved = saved_form(run)
  expect find(saved, 0, saved.size)?.summary(saved, 0, run.end()) == run.summary()
}

test "a block is only found if it's whole" {
  saved = saved_form(Run { start: 300, values: each(Range.all).values(30, 1) })
  for size in 0..saved.size { expect find(saved, 0, size) is none }
  expect find(saved + [0], 0, saved.size + 1) is none
}

fn expect_usual_form(start: Tick, values: [i32]) {
  var buffer = copy "before".bytes
  put_block(start, values, summary_of32(values) else panic("there are values"), edit buffer)
  expect buffer[6..] == saved_form(Run { start, values: values.map(value => Int(value)) })
}

test "a block is written just as bytes.encode would" (
  start: Size,
  first: i32,
  rest: List<i32>,
  shift: u8,
) {
  expect_usual_form(start >> (shift % 56), ([first] + rest).map(value => value >> (shift % 32)))
}

test "a block at the limit of a packing, or of a count's size, is written as bytes.encode would" {
  low: i32 = each(0, -1, -128, -129, -32_768, -32_769, i32.min_value())
  high: i32 = each(0, 127, 128, 255, 256, 32_767, 32_768, 65_535, 65_536, i32.max_value())
  for count in [23, 24, 255, 256] {
    expect_usual_form(count, List.filled(count - 1, low) + [high])
  }
}
