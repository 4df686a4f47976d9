// Finds a channel's events, one at a time and in order of time.
import ./block_file { Reader }
import ./cursor { Cursor }
import ./limits { Limits }
import ./timing { Tick }
import ./track { Track }

// Samples that are beyond the limits, of which the first is at `start` and the last just before
// `end`.
pub data Event {
  start: Tick,
  end: Tick,
  count: Int,
  peak: Int,
  peak_tick: Tick,
  is_edge: Bool,  // whether it borders on a pause or an end of the range
}

// The ticks to search. Two samples at most `reach` ticks apart can be in one event.
pub data Scope { start: Tick, end: Tick, limits: Limits, reach: Int } where start <= end, reach >= 1

pub type Search {
  pub readonly scope: Scope,
  pub readonly sample_count: Int = 0,  // how many it has passed
  cursor: Cursor,
  follows_sample: Bool = false,  // whether the tick before the cursor is in the range and has one
}

pub fn Search.new(track: Track, scope: Scope, blocks: Reader) -> Search {
  var cursor = Cursor(track)
  _ = cursor.read_to(scope.start, blocks)
  Search { scope, cursor }
}

pub fn Search.next(edit self, blocks: Reader) -> Event? {
  while @cursor.position < @scope.end {
    (tick, is_edge) = (@cursor.position, not @follows_sample)
    if @advance(blocks) is :beyond(peak) {
      var event = Event { start: tick, end: tick + 1, count: 1, peak, peak_tick: tick, is_edge }
      @complete(edit event, blocks)
      return event
    }
  }

  none
}

// Adds to an event until a pause, the end of the range, or a tick that's out of reach.
fn Search.complete(edit self, edit event: Event, blocks: Reader) {
  while @cursor.position < @scope.end and @cursor.position - event.end < @scope.reach {
    tick = @cursor.position
    match @advance(blocks) {
      :beyond(value) => event.add(tick, value, @scope.limits)
      :within => {}
      :pause => {
        if event.end == tick { event.is_edge = true }
        return
      }
    }
  }

  if event.end == @scope.end { event.is_edge = true }
}

fn Search.advance(edit self, blocks: Reader) -> cursor.Stretch {
  start = @cursor.position
  stretch = @cursor.next_stretch(@scope.end, @scope.limits, blocks)
  @follows_sample = stretch is not :pause
  if @follows_sample { @sample_count += @cursor.position - start }
  stretch
}

fn Event.add(edit self, tick: Tick, value: Int, limits: Limits) {
  (@end, @count) = (tick + 1, @count + 1)
  if limits.excess(value) > limits.excess(@peak) { (@peak, @peak_tick) = (value, tick) }
}
