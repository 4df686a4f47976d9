// Builds one channel's layers as its samples arrive.
//
// A block is written only once it's full, or a pause ends it. Whatever is left over stays in the
// Track, which is saved whole. So the end of a batch leaves no trace in the layers.
import bytes { Bytes }
import ./block_file { Writer }
import ./spans { Run, Span, are_recorded32, are_true_of, is_recorded, tile }
import ./summary { Sample, is_exact }
import ./timing { Tick }

// How many samples, or how many spans of the layer below, make a block. Readers accept any shape.
pub data Shape { block_samples: Int = 1024, block_spans: Int = 32 }
  where block_samples >= 1, block_spans >= 2

pub type Track {
  pub readonly start: Tick = 0,  // the tick of the first sample
  pub readonly top: List<Span> = [],  // the spans that aren't in a block, oldest and coarsest first
  pub readonly open: Run = Run { start: 0 },  // the samples that aren't in a block
}
  claim tile(@top, @start, @open.start)

pub Track is Bytes

// Whether the track agrees with `samples` on every tick before its end.
pub spec fn Track.is_true_of(self, samples: [Sample]) -> Bool {
  is_exact(none, samples, 0, @start) and are_true_of(@top, samples) and @open.is_true_of(samples)
}

// Whether `samples` is everything that the track has recorded.
pub spec fn Track.holds(self, samples: [Sample]) -> Bool {
  @is_true_of(samples) and every sample in samples { sample.tick < @end() }
}

pub fn Track.new() -> Track {
  claim result.end() == 0
  claim every samples: List<Sample> { result.is_true_of(samples) }

  Track {}
}

// Returns the tick of the next sample.
pub fn Track.end(self) -> Tick { @open.end() }

pub fn Track.is_empty(self) -> Bool { @start == @end() }

// Records a sample at the next tick.
pub fn Track.push(edit self, value: Int, edit out: Writer, shape: Shape = Shape {}) {
  claim if succeeds { @end() == old @end() + 1 }
  claim every samples: List<Sample> {
    if succeeds and (old self).is_true_of(samples) and is_recorded(samples, old @end(), value) {
      @is_true_of(samples) and wrote_truly(samples)
    }
  }

  @open.values.push(value)
  if @open.values.size >= shape.block_samples { @close_run(edit out, shape) }
}

// Like `push` for each of the values, but whole blocks of them go straight to the writer.
pub fn Track.push_all(edit self, values: [i32], edit out: Writer, shape: Shape = Shape {}) {
  claim @end() == old @end() + values.size
  claim every samples: List<Sample> {
    if (old self).is_true_of(samples) and are_recorded32(samples, old @end(), values) {
      @is_true_of(samples) and wrote_truly(samples)
    }
  }

  var done: Size = 0
  while done < values.size {
    invariant done <= values.size and @end() == old @end() + done
    invariant every samples: List<Sample> {
      if (old self).is_true_of(samples) and are_recorded32(samples, old @end(), values) {
        @is_true_of(samples) and wrote_truly(samples)
      }
    }

    part = values[done..].first_items(max(shape.block_samples - @open.values.size, 1))
    @push_part(part, edit out, shape)
    done += part.size
  }
}

// Pushes no more values than would fill the open run.
fn Track.push_part(edit self, values: [i32], edit out: Writer, shape: Shape) {
  proved require not values.is_empty()
  claim @end() == old @end() + values.size
  claim every samples: List<Sample> {
    if (old self).is_true_of(samples) and are_recorded32(samples, old @end(), values) {
      @is_true_of(samples) and wrote_truly(samples)
    }
  }

  if @open.values.is_empty() and values.size == shape.block_samples {
    @extend(out.add_samples(@end(), values), edit out, shape)
  } else {
    add_widened(edit @open.values, values)
    if @open.values.size >= shape.block_samples { @close_run(edit out, shape) }
  }
}

// Records that there are no samples from the track's end up to `tick`.
pub fn Track.pause_until(edit self, tick: Tick, edit out: Writer, shape: Shape = Shape {}) {
  require tick >= @end()
  claim if succeeds { @end() == tick }
  claim every samples: List<Sample> {
    if succeeds and (old self).is_true_of(samples) and is_exact(none, samples, old @end(), tick) {
      @is_true_of(samples) and wrote_truly(samples)
    }
  }

  if tick == @end() { return }
  if @is_empty() {
    self = Track { start: tick, open: Run { start: tick } }
    return
  }

  if not @open.values.is_empty() { @close_run(edit out, shape) }
  @extend(Span { start: @end(), end: tick, summary: none }, edit out, shape)
}

// Whether every block that this call has written agrees with `samples`.
pub spec fn wrote_truly(samples: [Sample]) -> Bool {
  (every Writer.add(_, block, _, _) returned _ { block.is_true_of(samples) })
    and every Writer.add_samples(_, start, values) returned _ {
      are_recorded32(samples, start, values)
    }
}

fn Track.close_run(edit self, edit out: Writer, shape: Shape) {
  proved require not @open.values.is_empty()
  claim @end() == old @end() and @open.values.is_empty()
  claim every samples: List<Sample> {
    if (old self).is_true_of(samples) { @is_true_of(samples) and wrote_truly(samples) }
  }

  span = if narrowed(@open.values) is some(values) {
    out.add_samples(@open.start, values)
  } else {
    out.add(:samples(@open), @open.start, @end())
  }

  @extend(span, edit out, shape)
}

simd fn add_widened(edit all: List<Int>, more: [i32]) {
  claim all.size == old all.size + more.size and all[..old all.size] == old all
  claim every i in 0..more.size { all[old all.size + i] == more[i] }

  for value in more { all.push(value) }
}

simd fn narrowed(values: [Int]) -> List<i32>? {
  claim if result is some(narrow) {
    narrow.size == values.size and every i in 0..values.size { narrow[i] == values[i] }
  }

  if values.count(value => i32.wrap(value) != value) > 0 { return none }
  values.map(value => i32.wrap(value))
}

// Adds a span in place of the open run. Then, like a counter that carries, it replaces each full
// block's worth of spans in one layer with a span in the next.
fn Track.extend(edit self, span: Span, edit out: Writer, shape: Shape) {
  proved require span.start == @open.start
  claim if succeeds { @end() == span.end and @open.values.is_empty() }
  claim every samples: List<Sample> {
    if succeeds and (old self).is_true_of(samples) and span.is_true_of(samples) {
      @is_true_of(samples) and wrote_truly(samples)
    }
  }

  @top.push(span)
  @open.values.clear()
  @open.start = span.end
  while @top.size >= shape.block_spans {
    invariant tile(@top, @start, @open.start)
    invariant every samples: List<Sample> {
      if (old self).is_true_of(samples) and span.is_true_of(samples) {
        are_true_of(@top, samples) and wrote_truly(samples)
      }
    }

    group = @top.last_items(shape.block_spans)
    (first, last) = (group[0], group[group.size - 1])
    if first.layer() != last.layer() { break }
    parent = out.add(:spans(copy group), first.start, last.end)
    @top.truncate(@top.size - shape.block_spans)
    @top.push(parent)
  }
}
