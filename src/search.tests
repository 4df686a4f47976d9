import io
import system { FakeDisk }
import ./block_file { Damage }
import ./model { Found, Reading, events_in }
import ./track { Shape }
import ./track_helpers { record }

with Fs, Disk, FileInfo, FileControl = FakeDisk.new()

// Returns the events, and the number of samples in the range.
fn search_all(track: Track, scope: Scope, blocks: Reader) -> (List<Event>, Int) {
  var events = List<Event>()
  totals = each_event(track, scope, blocks, event => events.push(event))
  expect totals.events == events.size
  (events, totals.samples)
}

fn expect_model(values: [Int?], shape: Shape, scope: Scope) {
  var readings = List<Reading>()
  for tick, slot in values {
    if scope.start <= tick < scope.end and slot is some(value) {
      readings.push(Reading { tick, value })
    }
  }

  (track, blocks) = record(values, shape)
  (events, sample_count) = search_all(track, scope, blocks)
  expect sample_count == readings.size
  expect events.map(event => Found {
    first: event.start,
    last: event.end - 1,
    count: event.count,
    peak: Reading { tick: event.peak_tick, value: event.peak },
    is_edge: event.is_edge,
  }) == events_in(readings, scope.limits.below, scope.limits.above, ticks => ticks <= scope.reach)
}

type Small = Int where 1 <= it <= 4
type Ticks = Int where 0 <= it <= 40

test "a search finds the model's events" (
  values: List<Int?>,
  start: Ticks,
  length: Ticks,
  limits: Limits,
  reach: Small,
  block_samples: Small,
) {
  scope = Scope { start, end: start + length, limits, reach }
  expect_model(values, Shape { block_samples, block_spans: 2 }, scope)
}

test "a search finds the model's events in every short track of pauses, quiet samples and spikes" {
  slots: List<Int?> = [none, 0, 3, -4]
  (limits, shape) = (Limits { below: -3, above: 2 }, Shape { block_samples: 2, block_spans: 2 })
  (reach, (start, end)) = (each(1, 2, 3), each((0, 7), (1, 4)))
  for code in 0..1 << 10 {
    values = List.filled_by(5, i => slots[(code >> (2 * i)) & 3])
    expect_model(values, shape, Scope { start, end, limits, reach })
  }
}

// Mostly quiet, so that events are often far from a pause.
table Slot | value: Int? {
  pause    | none
  spike    | 9
  quiet    | 0
  calm     | 1
  still    | -1
}

test "an event is unmarked just if no spike in a pause or outside the range could have joined it" (
  slots: List<Slot>,
  start: Ticks,
  length: Ticks,
  reach: Small,
) {
  (limits, shape) = (Limits { below: -3, above: 2 }, Shape { block_samples: 2, block_spans: 2 })
  values = slots.map(slot => slot.value)
  (track, blocks) = record(values, shape)
  (events, _) = search_all(track, Scope { start, end: start + length, limits, reach }, blocks)

  // Every tick that the search couldn't see has a spike, even those before time 0.
  margin = 10
  filled = List.filled_by(start + length + 2 * margin, i => {
    tick = i - margin
    some(if start <= tick < min(start + length, values.size) { values[tick] else 9 } else { 9 })
  })

  (full_track, full_blocks) = record(filled, shape)
  (whole, _) =
    search_all(full_track, Scope { start: 0, end: filled.size, limits, reach }, full_blocks)
  for event in events {
    is_whole =
      whole.any(other => (other.start, other.end) == (event.start + margin, event.end + margin))
    expect event.is_edge == not is_whole
  }
}

// Four layers, with pauses of one tick and of three, and a few spikes of each sign.
fn deep_values() -> List<Int?> {
  List.filled_by(60, tick => {
    if tick % 23 < 3 or tick == 37 { none } else { some(tick * 37 % 101 - 50) }
  })
}

const deep_shape = Shape { block_samples: 3, block_spans: 2 }
const deep_limits = Limits { below: -40, above: 30 }

test "a search finds the model's events in every range of a deep track" {
  reach = each(1, 3, Int.max_value())
  for start in 0..=62 {
    for end in start..=62 {
      expect_model(deep_values(), deep_shape, Scope { start, end, limits: deep_limits, reach })
    }
  }
}

test "a changed byte never gives other events, and only matters in raw samples that are needed" {
  values = deep_values()
  (track, blocks) = record(values, deep_shape)
  scope = Scope { start: each(0, 7), end: each(50, 62), limits: deep_limits, reach: each(1, 9) }
  (intact, expected) = (io.read("blocks"), search_all(track, scope, blocks))
  var noticed = 0
  for at in 0..intact.size {
    var changed = copy intact
    changed[at] ^= 1
    io.save("blocks", changed)
    found = search_all(track, scope, Reader(io.open("blocks"))) catch Damage(damage) {
      (start, end) = (damage.span.start, damage.span.end)
      has_spike = values[start..end].any(slot => slot is some(value) and not -40 <= value <= 30)
      expect start < scope.end and scope.start < end
      expect damage.span.layer() > 1 or has_spike or start < scope.start or scope.end < end
      noticed += 1
      continue
    }

    expect found == expected
  }

  expect 0 < noticed < intact.size
}
