// Reads forward through a channel, using the coarsest summaries that fit.
import ./block_file { Reader, Window }
import ./limits { Limits }
import ./packed { Packed }
import ./spans { Run, Span, are_true_of, is_recorded, recorded_totals }
import ./summary { Sample, Summary, combine, is_exact }
import ./timing { Tick }
import ./track { Track }

// A promise that a cursor will stop at least once in every `ticks` ticks, all the way to `last`.
// That tells it which blocks it's going to need, so that it can read neighbors together.
pub data Stops { ticks: Int, last: Tick }

pub const unknown_stops = Stops { ticks: Int.max_value(), last: 0 }

// What lies ahead is the rest of `leaf`, then the spans of `ahead` from the last to the first, and
// then `open`. The cursor may be partway through a pause, but never through any other span.
pub type Cursor {
  pub readonly position: Tick = 0,
  leaf: Packed = Packed { start: 0, end: 0, packing: :unsigned8, at: 0 },
  window: Window,  // holds the leaf's samples
  ahead: List<Span>,
  open: Run,
  pub readonly stops: Stops,
}
  claim is_stacked(@ahead, max(@position, @leaf.end), @open.start) and @leaf.start <= @position
  claim every method { @stops == old @stops }

// Whether the spans, from the last to the first, cover the ticks from `from` up to `to`.
spec fn is_stacked(stack: [Span], from: Int, to: Int) -> Bool {
  if stack.is_empty() { return from >= to }
  top = stack[stack.size - 1]
  stack[0].end == to
    and (top.start == from or (top.summary is none and top.start < from < top.end))
    and every i in 1..stack.size { stack[i].end == stack[i - 1].start }
}

pub spec fn Cursor.is_true_of(self, samples: [Sample]) -> Bool {
  (@position >= @leaf.end or @leaf.is_true_of(@window.bytes, samples))
    and are_true_of(@ahead, samples)
    and @open.is_true_of(samples)
    and every sample in samples { sample.tick < @open.end() }
}

// Whether every block that this call has loaded agrees with `samples`.
pub spec fn loaded_truly(samples: [Sample]) -> Bool {
  every Reader.load_top(_, _, window, _) returned detail { detail.is_true_of(window, samples) }
}

// Returns a cursor at tick 0. The ticks before and after the track count as pauses.
pub fn Cursor.new(track: Track, stops: Stops = unknown_stops) -> Cursor {
  claim result.position == 0 and result.stops == stops
  claim every samples: List<Sample> {
    if track.holds(samples) { result.is_true_of(samples) }
  }

  var ahead = track.top.reversed()
  if track.start > 0 {
    ahead.push(Span { start: 0, end: track.start, summary: none })
  }

  Cursor { window: Window(), ahead, open: track.open, stops }
}

// Moves up to `end`, and returns the summary of the samples that it passed.
pub fn Cursor.read_to(edit self, end: Tick, blocks: Reader) -> Summary? {
  require end >= @position
  claim if succeeds { @position == end }
  claim every samples: List<Sample> {
    if succeeds and (old self).is_true_of(samples) and loaded_truly(samples) {
      is_exact(result, samples, old @position, end) and @is_true_of(samples)
    }
  }

  // A block is only loaded if `end` falls inside it. Otherwise its summary is enough.
  claim before Reader.load_top(_, stack, _, _) {
    stack.last() is some(span) and span.start < end < span.end
  }

  // Any that are read along with it are further on, and a promised stop falls inside each.
  claim before Reader.fetch(_, spans, _) {
    every span in spans {
      span.start < end < span.end or (end < span.start and (old @stops).fall_inside(span))
    }
  }

  var total: Summary? = none
  while @position < end {
    invariant old @position <= @position <= end

    // `total` is exact for the ticks that were passed, and the cursor for those that remain.
    invariant every samples: List<Sample> {
      if (old self).is_true_of(samples) and loaded_truly(samples) {
        is_exact(total, samples, old @position, @position) and @is_true_of(samples)
      }
    }

    if @position < @leaf.end {
      stop = min(end, @leaf.end)
      total = combine(total, @leaf.summary(@window.bytes, @position, stop))
      @position = stop
    } else if @ahead.last() is some(next) {
      if next.end <= end {
        total = combine(total, next.summary)
        @position = next.end
        _ = @ahead.pop()
      } else if next.summary is none {
        @position = end
      } else {
        @split_next(blocks)
      }
    } else if @position < @open.end() {
      @leaf = @window.hold(@open)
    } else {
      @position = end
    }
  }

  total
}

// Moves up to `tick`, and returns whether there's a sample at it.
pub fn Cursor.has_sample_at(edit self, tick: Tick, blocks: Reader) -> Bool {
  require @position <= tick < Int.max_value()
  claim if succeeds { @position == tick }
  claim every samples: List<Sample> {
    if succeeds and (old self).is_true_of(samples) and loaded_truly(samples) {
      result == (any sample in samples { sample.tick == tick }) and @is_true_of(samples)
    }
  } by {
    if @is_true_of(samples) {
      if tick < @leaf.end {
        prove is_recorded(samples, tick, @leaf.values(@window.bytes)[tick - @leaf.start])
      } else {
        if @ahead.last() is some(next) {
          prove next.is_true_of(samples)
        } else {
          if tick < @open.end() {
            prove is_recorded(samples, tick, @open.values[tick - @open.start])
          }
        }
      }
    }
  }

  claim before Reader.load_top(_, stack, _, _) {
    stack.last() is some(span) and span.start <= tick < span.end
  }

  claim before Reader.fetch(_, spans, _) {
    every span in spans {
      span.start <= tick < span.end or (old @stops).fall_inside(span)
    }
  }

  _ = @read_to(tick, blocks)
  while tick >= @leaf.end {
    invariant every samples: List<Sample> {
      if (old self).is_true_of(samples) and loaded_truly(samples) { @is_true_of(samples) }
    }

    next = @ahead.last() else return tick < @open.end()
    if next.summary is none { return false }
    if next.end == tick + 1 { return true }
    @split_next(blocks)
  }

  true
}

// Ticks that have no samples, or that all have one within the limits, or one tick that's beyond.
pub type Stretch = pause | within | beyond(value: Int)

pub spec fn Stretch.is_true_of(
  self,
  samples: [Sample],
  start: Int,
  end: Int,
  limits: Limits,
) -> Bool {
  match self {
    :pause => is_exact(none, samples, start, end)
    :within => samples.count(sample => sample.is_in(start, end)) == end - start
      and limits.catches_none(samples, start, end)
    :beyond(value) => limits.passed_by(value) > 0 and is_recorded(samples, start, value)
  }
}

// Whether a search up to `end` has a reason to load the span's block. One that has fewer samples
// than ticks only holds summaries, since raw samples are on consecutive ticks.
pub spec fn is_worth_opening(span: Span, end: Int, limits: Limits) -> Bool {
  found = span.summary else return false
  span.start < end < span.end
    or found.max > limits.above
    or found.min < limits.below
    or found.count < span.end - span.start
}

// Moves at least one tick toward `end`, and returns what it passed.
pub fn Cursor.next_stretch(edit self, end: Tick, limits: Limits, blocks: Reader) -> Stretch {
  require @position < end
  claim if succeeds { old @position < @position <= end }
  claim if succeeds and result is :beyond(_) { @position == old @position + 1 }
  claim every samples: List<Sample> {
    if succeeds and (old self).is_true_of(samples) and loaded_truly(samples) {
      result.is_true_of(samples, old @position, @position, limits) and @is_true_of(samples)
    }
  }

  claim before Reader.fetch(_, spans, _) {
    every span in spans {
      (span.start == old @position and is_worth_opening(span, end, limits))
        or (old @stops).fall_inside(span)
    }
  }

  while @position >= @leaf.end {
    invariant @position == old @position
    invariant every samples: List<Sample> {
      if (old self).is_true_of(samples) and loaded_truly(samples) { @is_true_of(samples) }
    }

    if @ahead.last() is some(next) {
      if next.summary is none and next.end > end {
        @position = end
        return :pause
      }

      if next.end <= end and as_one_stretch(next, limits) is some(stretch) {
        @position = next.end
        _ = @ahead.pop()
        return stretch
      }

      @split_next(blocks)
    } else if @position < @open.end() {
      @leaf = @window.hold(@open)
    } else {
      @position = end
      return :pause
    }
  }

  value = @leaf.value(@window.bytes, @position)
  if limits.is_beyond(value) {
    @position += 1
    return :beyond(value)
  }

  stop = @leaf.first_beyond(@window.bytes, @position + 1, min(end, @leaf.end), limits)
  proof values_are_within(@leaf, @window.bytes, @position, stop, limits)
  @position = stop
  :within
}

// Returns none if the span's summary doesn't tell enough. It never says where a pause lies.
fn as_one_stretch(span: Span, limits: Limits) -> Stretch? {
  claim every samples: List<Sample> {
    if span.is_true_of(samples) and result is some(stretch) {
      stretch.is_true_of(samples, span.start, span.end, limits)
    }
  }

  found = span.summary else return Stretch.pause
  if found.count < span.end - span.start { return none }
  if not limits.has_any_beyond(found) { return Stretch.within }
  if found.count == 1 { Stretch.beyond(found.min) } else { none }
}

// Replaces the next span with what its block holds.
fn Cursor.split_next(edit self, blocks: Reader) {
  proved require @position >= @leaf.end and @ahead.last()?.start == @position
  claim @position == old @position
  claim every samples: List<Sample> {
    if succeeds and (old self).is_true_of(samples) and loaded_truly(samples) {
      @is_true_of(samples)
    }
  }

  claim before Reader.fetch(_, spans, _) {
    next = (old @ahead)[(old @ahead).size - 1]
    every span in spans {
      span == next or (next.end <= span.start and (old @stops).fall_inside(span))
    }
  }

  proof stack_is_in_order(@ahead, @position, @open.start)
  stops = @stops
  detail = blocks.load_top(@ahead, edit @window, span => stops.fall_inside(span))
  _ = @ahead.pop()
  match detail {
    :samples(leaf) => @leaf = leaf
    :spans(spans) => for span in reverse spans { @ahead.push(span) }
  }
}

// Whether one is sure to, given that the cursor hasn't reached the span yet.
pub fn Stops.fall_inside(self, span: Span) -> Bool {
  span.start < @last and span.end - span.start > @ticks
}

proof fn stack_is_in_order(stack: [Span], from: Int, to: Int) {
  require is_stacked(stack, from, to)
  claim every i in 0..stack.size - 1 { stack[stack.size - 1].end <= stack[i].start }
}

proof fn values_are_within(leaf: Packed, buffer: [u8], start: Tick, end: Tick, limits: Limits) {
  require leaf.start <= start <= end <= leaf.end
  require every i in start - leaf.start..end - leaf.start {
    limits.below <= leaf.values(buffer)[i] <= limits.above
  }

  claim every samples: List<Sample> {
    if leaf.is_true_of(buffer, samples) { Stretch.within.is_true_of(samples, start, end, limits) }
  } by {
    if leaf.is_true_of(buffer, samples) {
      recorded_totals(leaf.values(buffer)[start - leaf.start..end - leaf.start], samples, start)
    }
  }
}
