// Reads forward through a channel, using the coarsest summaries that fit.
import ./block_file { Reader }
import ./spans { Block, Run, Span, are_true_of, tile }
import ./summary { Sample, Summary, combine, is_exact }
import ./timing { Tick }
import ./track { Track }

const end_of_ticks = Int.max_value()

// `ahead` is a stack of spans that covers every tick from `position` on, with the nearest on top.
pub type Cursor { pub readonly position: Tick, ahead: List<Span> }
  claim is_stacked(@ahead, @position)

spec fn is_stacked(stack: [Span], position: Int) -> Bool {
  if stack.is_empty() { return position == end_of_ticks }
  stack[0].end == end_of_ticks
    and stack[stack.size - 1].start == position
    and every i in 1..stack.size { stack[i].end == stack[i - 1].start }
}

pub spec fn Cursor.is_true_of(self, samples: [Sample]) -> Bool { are_true_of(@ahead, samples) }

// Whether every block that this call has loaded agrees with `samples`.
pub spec fn loaded_truly(samples: [Sample]) -> Bool {
  every Reader.load(_, _) returned block { block.is_true_of(samples) }
}

// Returns a cursor at tick 0. The ticks before and after the track count as pauses.
pub fn Cursor.new(track: Track) -> Cursor {
  claim result.position == 0
  claim every samples: List<Sample> {
    if track.holds(samples) { result.is_true_of(samples) }
  }

  var ahead = List<Span>()
  stack_pause(edit ahead, track.end(), end_of_ticks)
  stack_samples(edit ahead, track.open)
  stack_spans(edit ahead, track.top, track.start, track.open.start)
  stack_pause(edit ahead, 0, track.start)
  Cursor { position: 0, ahead }
}

// Moves up to `end`, and returns the summary of the samples that it passed.
pub fn Cursor.read_to(edit self, end: Tick, blocks: Reader) -> Summary? {
  require end >= @position
  claim if succeeds { @position == end }
  claim every samples: List<Sample> {
    if succeeds and (old self).is_true_of(samples) and loaded_truly(samples) {
      is_exact(result, samples, old @position, end) and @is_true_of(samples)
    }
  }

  // A block is only read if `end` falls inside it. Otherwise its summary is enough.
  claim before Reader.load(_, span) { span.start < end < span.end }

  var total: Summary? = none
  while @position < end {
    invariant is_stacked(@ahead, @position) and old @position <= @position <= end

    // `total` is exact for the ticks that were passed, and the stack for those that remain.
    invariant every samples: List<Sample> {
      if (old self).is_true_of(samples) and loaded_truly(samples) {
        is_exact(total, samples, old @position, @position) and are_true_of(@ahead, samples)
      }
    }

    next = @ahead[@ahead.size - 1]
    if next.end > end {
      @split_next(end, blocks)
    } else {
      total = combine(total, next.summary)
      @position = next.end
      _ = @ahead.pop()
    }
  }

  total
}

// Moves up to `tick`, and returns whether there's a sample at it.
pub fn Cursor.has_sample_at(edit self, tick: Tick, blocks: Reader) -> Bool {
  require @position <= tick < end_of_ticks
  claim if succeeds { @position == tick }
  claim every samples: List<Sample> {
    if succeeds and (old self).is_true_of(samples) and loaded_truly(samples) {
      result == (any sample in samples { sample.tick == tick }) and @is_true_of(samples)
    }
  }

  _ = @read_to(tick, blocks)
  while @ahead[@ahead.size - 1].end > tick + 1 {
    invariant every samples: List<Sample> {
      if (old self).is_true_of(samples) and loaded_truly(samples) { @is_true_of(samples) }
    }

    @split_next(tick + 1, blocks)
  }

  @ahead[@ahead.size - 1].summary is not none
}

// Replaces the next span, which `edge` falls inside, with shorter ones.
fn Cursor.split_next(edit self, edge: Tick, blocks: Reader) {
  proved require @ahead.last() is some(span) and span.start < edge < span.end
  claim @position == old @position
  claim every samples: List<Sample> {
    if succeeds and (old self).is_true_of(samples) and loaded_truly(samples) {
      @is_true_of(samples)
    }
  }

  next = @ahead[@ahead.size - 1]
  if next.summary is none {
    _ = @ahead.pop()
    stack_pause(edit @ahead, edge, next.end)
    stack_pause(edit @ahead, next.start, edge)
    return
  }

  block = blocks.load(next)
  _ = @ahead.pop()
  match block {
    :samples(run) => stack_samples(edit @ahead, run)
    :spans(spans) => stack_spans(edit @ahead, spans, next.start, next.end)
  }
}

fn stack_pause(edit stack: List<Span>, start: Tick, end: Tick) {
  if start < end { stack.push(Span { start, end, summary: none }) }
}

fn stack_samples(edit stack: List<Span>, run: Run) {
  proved require is_stacked(stack, run.end())
  claim is_stacked(stack, run.start)
  claim every samples: List<Sample> {
    if are_true_of(old stack, samples) and run.is_true_of(samples) { are_true_of(stack, samples) }
  }

  for i, value in reverse run.values {
    invariant is_stacked(stack, run.start + i)

    tick = run.start + i
    stack.push(Span { start: tick, end: tick + 1, summary: summary.of_sample(value) })
  }
}

fn stack_spans(edit stack: List<Span>, spans: [Span], start: Tick, end: Tick) {
  proved require is_stacked(stack, end) and tile(spans, start, end)
  claim is_stacked(stack, start)
  claim every samples: List<Sample> {
    if are_true_of(old stack, samples) and are_true_of(spans, samples) {
      are_true_of(stack, samples)
    }
  }

  for i, span in reverse spans {
    invariant is_stacked(stack, if i < spans.size { spans[i].start } else { end })

    stack.push(span)
  }
}
