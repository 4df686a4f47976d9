// Finds a channel's events, one at a time and in order of time.
import ./block_file { Reader }
import ./cursor { Cursor, Stretch, is_worth_opening, loaded_truly, unknown_stops }
import ./limits { Limits }
import ./spans { is_recorded, totals_split }
import ./summary { Sample }
import ./timing { Tick }
import ./track { Track }

// Samples that are beyond the limits, of which the first is at `start` and the last just before
// `end`.
pub data Event {
  start: Tick,
  end: Tick,
  count: Int,
  peak: Int,
  peak_tick: Tick,
  is_edge: Bool,  // whether a tick within its reach is in a pause or outside the range
}

// Whether the event's ends, count and peak are just what the samples say.
pub spec fn Event.is_true_of(self, samples: [Sample], limits: Limits) -> Bool {
  worst = limits.passed_by(@peak)
  (any sample in samples { limits.catches(sample, @start, @start + 1) })
    and (any sample in samples { limits.catches(sample, @end - 1, @end) })
    and @count == samples.count(sample => limits.catches(sample, @start, @end))
    and @start <= @peak_tick < @end
    and is_recorded(samples, @peak_tick, @peak)
    and worst > 0
    and every sample in samples {
      if sample.is_in(@start, @end) {
        limits.passed_by(sample.value) < worst
          or (limits.passed_by(sample.value) == worst and sample.tick >= @peak_tick)
      }
    }
}

// The ticks to search. Two samples at most `reach` ticks apart can be in one event.
pub data Scope { start: Tick, end: Tick, limits: Limits, reach: Int } where start <= end, reach >= 1

// Whether the event, and every tick within its reach, is in a part of the range that has as many
// samples as ticks. Then no sample that the search couldn't see would have joined it.
pub spec fn Event.is_whole(self, samples: [Sample], scope: Scope) -> Bool {
  any from: Int, to: Int {
    scope.start <= from <= @start - scope.reach
      and @end + scope.reach <= to <= scope.end
      and is_unbroken(samples, from, to)
  }
}

spec fn is_unbroken(samples: [Sample], from: Int, to: Int) -> Bool {
  samples.count(sample => sample.is_in(from, to)) == to - from
}

// What a search of the whole range came to. For proofs, it notes each event that was passed on.
pub data Totals { events: Int, samples: Int, found: ProofOnly<List<Event>> }

// Whether these are true events in order of time, with no sample that's beyond outside of them.
pub spec fn account_for(
  found: [Event],
  samples: [Sample],
  limits: Limits,
  start: Int,
  end: Int,
) -> Bool {
  (every event in found {
    start <= event.start < event.end <= end and event.is_true_of(samples, limits)
  })
    and (every j in 0..found.size {
      every i in 0..j { found[i].end <= found[j].start }
    })
    and every sample in samples {
      if limits.catches(sample, start, end) {
        any event in found { sample.is_in(event.start, event.end) }
      }
    }
}

pub fn each_event<E>(
  track: Track,
  scope: Scope,
  blocks: Reader,
  handle: fn(Event) fails E,
) -> Totals {
  claim if succeeds { result.events == result.found.size }
  claim every samples: List<Sample> {
    if succeeds and track.holds(samples) and loaded_truly(samples) {
      account_for(result.found, samples, scope.limits, scope.start, scope.end)
        and result.samples == samples.count(sample => sample.is_in(scope.start, scope.end))
        and every event in result.found { event.is_edge or event.is_whole(samples, scope) }
    }
  }

  // So the claims of these two cover all that's read.
  claim never uses files except [Search.new, Search.advance, handle]
  claim before Search.new(_, searched, _) { searched == scope }
  claim before Search.advance(search, _) { search.scope == scope }

  var search = Search(track, scope, blocks), events = 0
  var found: ProofOnly<List<Event>> = proof_only([])
  while search.next(blocks) is some(event) {
    invariant search.scope == scope and events == found.size
    invariant every samples: List<Sample> {
      if track.holds(samples) and loaded_truly(samples) {
        search.is_true_of(samples)
          and account_for(found, samples, scope.limits, scope.start, search.position())
          and every earlier in found { earlier.is_edge or earlier.is_whole(samples, scope) }
      }
    }

    handle(event)
    (events, found) = (events + 1, proof_only(found + [event]))
  }

  Totals { events, samples: search.sample_count, found }
}

// The harm that must never happen: a spike that's in no event or in two, or that's worse than its
// event's peak says. Nor do the events' counts add up to more samples than are beyond.
pub proof fn no_spike_is_hidden(found: [Event], samples: [Sample], scope: Scope) {
  spec limits = scope.limits

  require account_for(found, samples, scope.limits, scope.start, scope.end)

  claim every spike in samples {
    if scope.start <= spike.tick < scope.end and not limits.below <= spike.value <= limits.above {
      any i in 0..found.size {
        spike.is_in(found[i].start, found[i].end)
          and limits.passed_by(spike.value) <= limits.passed_by(found[i].peak)
          and every j in 0..found.size { j == i or not spike.is_in(found[j].start, found[j].end) }
      }
    }
  }

  claim found.sum(event => event.count)
    == samples.count(sample => limits.catches(sample, scope.start, scope.end))

  counts_add_up(found, samples, limits, scope.start, scope.end)
}

proof fn counts_add_up(found: [Event], samples: [Sample], limits: Limits, start: Int, end: Int) {
  require account_for(found, samples, limits, start, end)
  claim found.sum(event => event.count)
    == samples.count(sample => limits.catches(sample, start, end))

  if found.last() is some(last) {
    counts_add_up(found[..found.size - 1], samples, limits, start, last.start)
  }
}

type Search {
  scope: Scope,
  sample_count: Int = 0,  // how many it has passed
  cursor: Cursor,
  unbroken_from: Tick,  // the end of the last pause that it passed, or else the range's start
}
  claim @scope.start <= @unbroken_from <= @cursor.position <= @scope.end
    and @cursor.stops == unknown_stops
  claim every method { @scope == old @scope }

spec fn Search.position(self) -> Int { @cursor.position }

spec fn Search.is_true_of(self, samples: [Sample]) -> Bool {
  @cursor.is_true_of(samples)
    and @sample_count == samples.count(sample => sample.is_in(@scope.start, @position()))
    and is_unbroken(samples, @unbroken_from, @position())
}

fn Search.new(track: Track, scope: Scope, blocks: Reader) -> Search {
  claim if succeeds { result.scope == scope and result.position() == scope.start }
  claim every samples: List<Sample> {
    if succeeds and track.holds(samples) and loaded_truly(samples) { result.is_true_of(samples) }
  }

  claim before Reader.fetch(_, spans, _) {
    every span in spans { span.start < scope.start < span.end }
  }

  var cursor = Cursor(track)
  _ = cursor.read_to(scope.start, blocks)
  Search { scope, cursor, unbroken_from: scope.start }
}

fn Search.next(edit self, blocks: Reader) -> Event? {
  spec limits = old @scope.limits
  spec from = (old self).position()
  claim if succeeds {
    if result is some(event) {
      from <= event.start < event.end <= @position()
    } else {
      @position() == @scope.end
    }
  }

  // It passes no sample that's beyond, other than the event's.
  claim every samples: List<Sample> {
    if succeeds and (old self).is_true_of(samples) and loaded_truly(samples) {
      @is_true_of(samples)
        and if result is some(event) {
          event.is_true_of(samples, limits)
            and (event.is_edge or event.is_whole(samples, @scope))
            and limits.catches_none(samples, from, event.start)
            and limits.catches_none(samples, event.end, @position())
        } else {
          limits.catches_none(samples, from, @position())
        }
    }
  }

  while @cursor.position < @scope.end {
    invariant every samples: List<Sample> {
      if (old self).is_true_of(samples) and loaded_truly(samples) {
        @is_true_of(samples) and limits.catches_none(samples, from, @position())
      }
    }

    tick = @cursor.position
    if @advance(blocks) is :beyond(peak) {
      var event = Event.new(tick, peak, is_edge: tick - @unbroken_from < @scope.reach)
      @complete(edit event, blocks)
      return event
    }
  }

  none
}

// Adds to an event until a pause, the end of the range, or a tick that's out of reach.
fn Search.complete(edit self, edit event: Event, blocks: Reader) {
  proved require event.start < event.end == @position()
  spec limits = old @scope.limits
  claim if succeeds { old event.start == event.start < event.end <= @position() }
  claim if succeeds and not event.is_edge {
    not old event.is_edge
      and @unbroken_from == old @unbroken_from
      and event.end + @scope.reach <= @position()
  }

  claim every samples: List<Sample> {
    if succeeds
        and (old self).is_true_of(samples)
        and (old event).is_true_of(samples, limits)
        and loaded_truly(samples) {
      @is_true_of(samples)
        and event.is_true_of(samples, limits)
        and limits.catches_none(samples, event.end, @position())
    }
  }

  while @cursor.position < @scope.end and @cursor.position - event.end < @scope.reach {
    invariant every samples: List<Sample> {
      if (old self).is_true_of(samples)
          and (old event).is_true_of(samples, limits)
          and loaded_truly(samples) {
        @is_true_of(samples)
          and event.is_true_of(samples, limits)
          and limits.catches_none(samples, event.end, @position())
      }
    }

    tick = @cursor.position
    match @advance(blocks) {
      :beyond(value) => event.add(tick, value, @scope.limits)
      :within => {}
      :pause => {
        event.is_edge = true
        return
      }
    }
  }

  if @scope.end - event.end < @scope.reach { event.is_edge = true }
}

fn Search.advance(edit self, blocks: Reader) -> Stretch {
  proved require @position() < @scope.end
  spec from = (old self).position()
  claim if succeeds { from < @position() }
  claim if succeeds and result is :beyond(_) { @position() == from + 1 }
  claim if succeeds and result is not :pause { @unbroken_from == old @unbroken_from }
  claim every samples: List<Sample> {
    if succeeds and (old self).is_true_of(samples) and loaded_truly(samples) {
      @is_true_of(samples) and result.is_true_of(samples, from, @position(), @scope.limits)
    }
  } by {
    if succeeds {
      totals_split(samples, @scope.start, from, @position())
      totals_split(samples, old @unbroken_from, from, @position())
    }
  }

  // It only opens blocks that begin in the range, and that it has a reason to.
  claim before Reader.fetch(_, spans, _) {
    every span in spans {
      old @scope.start <= span.start < old @scope.end
        and is_worth_opening(span, old @scope.end, old @scope.limits)
    }
  }

  start = @cursor.position
  stretch = @cursor.next_stretch(@scope.end, @scope.limits, blocks)
  if stretch is :pause {
    @unbroken_from = @cursor.position
  } else {
    @sample_count += @cursor.position - start
  }

  stretch
}

// Returns an event of one sample.
fn Event.new(tick: Tick, value: Int, is_edge: Bool) -> Event {
  claim result.start == tick and result.end == tick + 1 and result.is_edge == is_edge
  claim every samples: List<Sample>, limits: Limits {
    if is_recorded(samples, tick, value) and limits.passed_by(value) > 0 {
      result.is_true_of(samples, limits)
    }
  }

  Event { start: tick, end: tick + 1, count: 1, peak: value, peak_tick: tick, is_edge }
}

fn Event.add(edit self, tick: Tick, value: Int, limits: Limits) {
  proved require @start < @end <= tick
  claim @start == old @start and @end == tick + 1 and @is_edge == old @is_edge
  claim every samples: List<Sample> {
    if (old self).is_true_of(samples, limits)
        and limits.catches_none(samples, old @end, tick)
        and is_recorded(samples, tick, value)
        and limits.passed_by(value) > 0 {
      @is_true_of(samples, limits)
    }
  }

  (@end, @count) = (tick + 1, @count + 1)
  if limits.excess(value) > limits.excess(@peak) { (@peak, @peak_tick) = (value, tick) }
}
