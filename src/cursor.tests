import system { FakeDisk }
import ./track { Shape }
import ./track_helpers { record }

with Fs, Disk, FileInfo, FileControl = FakeDisk.new()

fn plain_summary(values: [Int?], start: Int, end: Int) -> Summary? {
  var found = List<Int>()
  for tick, slot in values {
    if start <= tick < end and slot is some(value) { found.push(value) }
  }

  sum = found.sum(value => i128(value))
  Summary { count: found.size, min: try found.min(), max: try found.max(), sum }
}

type Small = Int where 1 <= it <= 3
type Step = Int where 0 <= it <= 20

test "each stretch matches its raw samples" (
  values: List<Int?>,
  steps: List<Step>,
  block_samples: Small,
  extra_spans: Small,
) {
  (track, blocks) = record(values, Shape { block_samples, block_spans: 1 + extra_spans })
  var cursor = Cursor(track), start = 0
  for step in steps {
    expect cursor.read_to(start + step, blocks) == plain_summary(values, start, start + step)
    start += step
  }

  expect cursor.read_to(Int.max_value(), blocks) == plain_summary(values, start, Int.max_value())
}

test "a cursor knows which ticks have samples" (
  values: List<Int?>,
  steps: List<Step>,
  block_samples: Small,
) {
  (track, blocks) = record(values, Shape { block_samples, block_spans: 2 })
  var cursor = Cursor(track), tick = 0
  for step in steps {
    tick += step
    expect cursor.has_sample_at(tick, blocks) == (tick < values.size and values[tick] is not none)
  }
}

test "every stretch of a deep track with pauses matches its raw samples" {
  var values = List<Int?>()
  for tick in 0..70 {
    values.push(if tick % 23 < 3 { none } else { tick * 37 % 101 - 50 })
  }

  (track, blocks) = record(values, Shape { block_samples: 2, block_spans: 2 })
  for start in 0..=72 {
    for end in start..=72 {
      var cursor = Cursor(track)
      _ = cursor.read_to(start, blocks)
      expect cursor.read_to(end, blocks) == plain_summary(values, start, end)
    }
  }
}

test "an edge needs at most one block from each layer" {
  (track, blocks) = record(List<Int?>.filled(256, 1), Shape { block_samples: 4, block_spans: 4 })
  (edge, block_count) = each((256, 0), (128, 1), (144, 2), (148, 3), (149, 4))
  before = Disk.read_at.calls.size
  var cursor = Cursor(track)
  expect cursor.read_to(edge, blocks)?.count == edge
  expect Disk.read_at.calls.size - before == block_count
}

test "a cursor that knows its stops reads neighbors together, but only those that it needs" {
  (track, blocks) = record(List<Int?>.filled(20, 1), Shape { block_samples: 4, block_spans: 8 })
  (step, last, read_count, blocks_per_read) = each((3, 18, 1, 5), (3, 9, 1, 3), (7, 14, 2, 1))
  block_bytes = track.top[0].detail?.size else panic("it was saved")
  before = Disk.read_at.calls.size
  var cursor = Cursor(track, Stops { ticks: step, last })
  for end in step..=last by step { expect cursor.read_to(end, blocks)?.count == step }

  reads = Disk.read_at.calls[before..]
  expect reads.size == read_count
  expect reads.all(call => call.result == :ok(blocks_per_read * block_bytes))
}

// Returns the stretch that each tick from `start` up to `end` was passed in.
fn stretches(
  track: Track,
  blocks: Reader,
  start: Tick,
  end: Tick,
  limits: Limits,
) -> List<Stretch> {
  var cursor = Cursor(track), found = List<Stretch>()
  _ = cursor.read_to(start, blocks)
  while cursor.position < end {
    stretch = cursor.next_stretch(end, limits, blocks)
    found.grow_to(cursor.position - start, stretch)
  }

  found
}

test "each tick is passed as a pause, or as within or beyond the limits" (
  values: List<Int?>,
  start: Step,
  length: Step,
  limits: Limits,
  block_samples: Small,
) {
  (track, blocks) = record(values, Shape { block_samples, block_spans: 2 })
  expect stretches(track, blocks, start, start + length, limits) == List.filled_by(length, i => {
    some(some(value)) = values.get(start + i) else return Stretch.pause
    if limits.below <= value <= limits.above { Stretch.within } else { Stretch.beyond(value) }
  })
}

test "a spike needs one block from each layer, and a quiet track needs none" {
  var values = List<Int?>.filled(256, 1)
  values[149] = 9
  (track, blocks) = record(values, Shape { block_samples: 4, block_spans: 4 })
  (above, block_count) = each((9, 0), (8, 4))
  before = Disk.read_at.calls.size
  _ = stretches(track, blocks, 0, 256, Limits { above })
  expect Disk.read_at.calls.size - before == block_count
}
