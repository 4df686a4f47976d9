// Spans of a channel's ticks, and the blocks that hold a span's finer detail.
import bytes { Bytes }
import ./summary { Sample, Summary, combine, is_exact, summarizes }
import ./timing { Tick }

// Where a block is in the block file. A block of raw samples is summarized in layer 1, a block of
// those summaries in layer 2, and so on.
pub data Link { layer: u8, offset: Size, size: Size, checksum: u32 }

// The ticks from `start` up to `end`. Only a pause or a single sample has no block of detail.
pub data Span { start: Tick, end: Tick, summary: Summary?, detail: Link? = none }
  where start < end,
    (summary?.count else 0) <= end - start,
    detail is not none or summary is none or end - start == 1

// Samples on consecutive ticks.
pub data Run { start: Tick, values: List<Int> = [] } where values.size <= Int.max_value() - start

pub type Block = samples(Run) | spans(List<Span>)

pub Block is Bytes { is_saved = true }

pub spec fn Span.is_true_of(self, samples: [Sample]) -> Bool {
  is_exact(@summary, samples, @start, @end)
}

// Whether `value` is the one sample at this tick.
pub spec fn is_recorded(samples: [Sample], tick: Int, value: Int) -> Bool {
  is_exact(Summary { count: 1, min: value, max: value, sum: value }, samples, tick, tick + 1)
}

// Whether these 64-bit values are the samples on consecutive ticks from `start`.
pub spec fn are_recorded64(samples: [Sample], start: Int, values: [Int]) -> Bool {
  every i in 0..values.size { is_recorded(samples, start + i, values[i]) }
}

// The same for 32-bit values, which are what the fast scanner finds.
pub spec fn are_recorded32(samples: [Sample], start: Int, values: [i32]) -> Bool {
  every i in 0..values.size { is_recorded(samples, start + i, values[i]) }
}

pub spec fn Run.is_true_of(self, samples: [Sample]) -> Bool {
  are_recorded64(samples, @start, @values)
}

pub spec fn are_true_of(spans: [Span], samples: [Sample]) -> Bool {
  every span in spans { span.is_true_of(samples) }
}

pub spec fn Block.is_true_of(self, samples: [Sample]) -> Bool {
  match self {
    :samples(run) => run.is_true_of(samples)
    :spans(spans) => are_true_of(spans, samples)
  }
}

// Whether the spans go from `start` to `end` in order, with no tick left out or covered twice.
pub fn tile(spans: [Span], start: Tick, end: Tick) -> Bool {
  if spans.is_empty() { return start == end }
  spans[0].start == start
    and spans[spans.size - 1].end == end
    and (spans.size - 1).all_below(i => spans[i].end == spans[i + 1].start)
}

pub fn Span.layer(self) -> u8 { @detail?.layer else 1 }

// Where the span's block begins in the file, and where it ends. It has to have one.
pub fn Span.offset(self) -> Size { @link().offset }
pub fn Span.end_offset(self) -> Int { @link().offset + @link().size }

pub fn Span.link(self) -> Link { @detail else panic("only a span that has a block is loaded") }

pub fn Run.end(self) -> Tick { @start + @values.size }

pub fn Block.covers(self, start: Tick, end: Tick) -> Bool {
  match self {
    :samples(run) => run.start == start and run.end() == end
    :spans(spans) => tile(spans, start, end)
  }
}

pub fn Run.summary(self) -> Summary? {
  claim if result is some(found) { summarizes(found, @values) } else { @values.is_empty() }
  claim every samples: List<Sample> {
    if @is_true_of(samples) { is_exact(result, samples, @start, @end()) }
  }

  var total: Summary? = none
  for value in @values { total = combine(total, summary.of_sample(value)) }

  total
}

pub fn plain_summary_of32(values: [i32]) -> Summary? {
  claim every value in values { result is some(found) and found.min <= value <= found.max }
  claim every samples: List<Sample>, start: Tick {
    if are_recorded32(samples, start, values) {
      is_exact(result, samples, start, start + values.size)
    }
  }

  var total: Summary? = none
  for value in values { total = followed_by(total, value) }

  total
}

fn followed_by(earlier: Summary?, value: Int) -> Summary? {
  claim every samples: List<Sample>, start: Int, tick: Int {
    if start <= tick
        and is_exact(earlier, samples, start, tick)
        and is_recorded(samples, tick, value) {
      is_exact(result, samples, start, tick + 1)
    }
  } by {
    totals_split(samples, start, tick, tick + 1)
  }

  combine(earlier, summary.of_sample(value))
}

pub proof fn totals_split(samples: [Sample], start: Int, middle: Int, end: Int) {
  require start <= middle <= end
  claim samples.count(sample => sample.is_in(start, end))
    == samples.count(sample => sample.is_in(start, middle))
      + samples.count(sample => sample.is_in(middle, end))
  claim samples.sum(sample => if sample.is_in(start, end) { sample.value } else { 0 })
    == samples.sum(sample => if sample.is_in(start, middle) { sample.value } else { 0 })
      + samples.sum(sample => if sample.is_in(middle, end) { sample.value } else { 0 })
}

// The summary of some values is exact for the ticks that they were recorded on.
pub proof fn summary_is_exact(found: Summary, values: [Int], samples: [Sample], start: Int) {
  require summarizes(found, values) and are_recorded64(samples, start, values)
  claim is_exact(found, samples, start, start + values.size)

  recorded_totals(values, samples, start)
}

pub proof fn recorded_totals(values: [Int], samples: [Sample], start: Int) {
  require are_recorded64(samples, start, values)

  spec end = start + values.size
  claim samples.count(sample => sample.is_in(start, end)) == values.size
  claim samples.sum(sample => if sample.is_in(start, end) { sample.value } else { 0 })
    == values.sum()
  claim every sample in samples {
    if sample.is_in(start, end) { sample.value == values[sample.tick - start] }
  }

  if not values.is_empty() {
    recorded_totals(values[..values.size - 1], samples, start)
    totals_split(samples, start, end - 1, end)
  }
}

// The values have to be few enough for their sum to fit in an Int.
pub simd fn summary_of32(values: [i32]) -> Summary? {
  proved require values.size <= 1 << 31
  claim same as plain_summary_of32

  var low = i32.max_value(), high = i32.min_value(), sum = 0
  for i, value in values {
    invariant -(i << 31) <= sum <= i << 31
    invariant if plain_summary_of32.after(i).total is some(found) {
      found.count == i and found.min == low and found.max == high and found.sum == sum
    } else {
      i == 0 and low == i32.max_value() and high == i32.min_value()
    }

    (low, high) = (min(low, value), max(high, value))
    sum += value
  }

  if values.is_empty() { none } else { Summary { count: values.size, min: low, max: high, sum } }
}

pub fn summary_of(spans: [Span]) -> Summary? {
  claim every samples: List<Sample>, start: Tick, end: Tick {
    if tile(spans, start, end) and are_true_of(spans, samples) {
      is_exact(result, samples, start, end)
    }
  }

  var total: Summary? = none
  for i, span in spans {
    invariant every samples: List<Sample>, start: Tick, end: Tick {
      if tile(spans, start, end) and are_true_of(spans, samples) {
        reached = if i == 0 { start } else { spans[i - 1].end }
        start <= reached and is_exact(total, samples, start, reached)
      }
    }

    total = combine(total, span.summary)
  }

  total
}

pub fn Block.summary(self) -> Summary? {
  match self {
    :samples(run) => run.summary()
    :spans(spans) => summary_of(spans)
  }
}

// Returns the layer that summarizes this block.
pub fn Block.layer(self) -> Int {
  match self {
    :samples(_) => 1
    :spans(spans) => layer_above(spans)
  }
}

pub fn layer_above(spans: [Span]) -> Int {
  1 + Int(spans.max_by(span => span.layer())?.layer() else 1)
}
