// A slow model of the spec, which keeps every sample in a list. It shares no code with the program.

// A channel's sample k is at k * seconds / samples.
pub table Instrument | rate: Str | samples: Int | seconds: Int {
  vibration          | "3000"    | 3000         | 1
  pressure           | "7/3"     | 7            | 3
  temperature        | "0.5"     | 1            | 2
}

pub table Length | count: Int {
  one            | 1
  few            | 5
  almost_a_block | 1023
  blocks         | 2100
}

// One line of input. Its values are a pattern that repeats.
pub data Burst { instrument: Instrument, pause: Pause, length: Length, pattern: Pattern }
pub type Pause = Int where 0 <= it <= 4
pub type Pattern = List<Int> where 1 <= it.size <= 3

pub data Recorded { instrument: Instrument, tick: Int, value: Int }

pub data Model { recorded: List<Recorded> = [] }

const second = 1_000_000_000

pub fn seconds_text(nanos: Int) -> Text { "{nanos / second}.{(nanos % second).zero_pad(9)}" }

pub fn Instrument.period(self) -> Int { @seconds * second / @samples }

// Records the burst, and returns its line of input.
pub fn Model.add(edit self, burst: Burst) -> Text {
  instrument = burst.instrument
  latest = @recorded.last_where(sample => sample.instrument == instrument)
  start = (latest?.tick else -1) + 1 + burst.pause

  var line = "{instrument.name} {instrument.rate}Hz"
  if burst.pause > 0 {
    line.add(" @{seconds_text(start * instrument.seconds * second / instrument.samples)}")
  }

  for i in 0..burst.length.count {
    value = burst.pattern[i % burst.pattern.size]
    @recorded.push(Recorded { instrument, tick: start + i, value })
    line.add(" {value}")
  }

  line + "\n"
}

// Returns the count, minimum, maximum and sum of the samples from `from` up to `to`.
pub fn Model.column(self, instrument: Instrument, from: Int, to: Int) -> Text {
  values = @recorded
    .filter(sample => {
      scaled_time = sample.tick * instrument.seconds * second
      sample.instrument == instrument
        and from * instrument.samples <= scaled_time < to * instrument.samples
    })
    .map(sample => sample.value)

  (some(low), some(high)) = (values.min(), values.max()) else return "0 - - -"
  "{values.size} {low} {high} {values.sum(value => i128(value))}"
}

pub data Reading { tick: Int, value: Int }

// An event, by the ticks of its first and last samples that are beyond.
pub data Found { first: Int, last: Int, count: Int, peak: Reading, is_edge: Bool }

fn Reading.past(self, below: Int, above: Int) -> i128 {
  max(i128(@value) - above, i128(below) - @value)
}

// Takes the samples in the range. `is_near` says whether so many ticks fit in the time to join.
pub fn events_in(
  readings: [Reading],
  below: Int,
  above: Int,
  is_near: fn(Int) -> Bool,
) -> List<Found> {
  ticks = Set.of(readings.map(reading => reading.tick))
  var groups = List<List<Reading>>()
  for reading in readings.filter(each => each.value > above or each.value < below) {
    is_joined = groups.last()?.last() is some(before)
      and (reading.tick == before.tick + 1 or is_near(reading.tick - before.tick))
      and (reading.tick - before.tick).all_below(i => ticks.has(before.tick + i))
    if is_joined { groups[groups.size - 1].push(reading) } else { groups.push([reading]) }
  }

  groups.map(group => {
    (first, last) = (group[0].tick, group[group.size - 1].tick)
    Found {
      first,
      last,
      count: group.size,
      peak: group.sorted_by(reading => (-reading.past(below, above), reading.tick))[0],
      is_edge: lacks_near(ticks, first, -1, is_near) or lacks_near(ticks, last, 1, is_near),
    }
  })
}

// Whether the next tick in this direction has no sample, or any other that's near.
fn lacks_near(ticks: Set<Int>, from: Int, direction: Int, is_near: fn(Int) -> Bool) -> Bool {
  var apart = 1
  while apart == 1 or is_near(apart) {
    if not ticks.has(from + direction * apart) { return true }
    apart += 1
  }

  false
}

// Returns the heading and the rows, for a channel that has `samples` ticks in `seconds`.
pub fn table_of(events: [Found], samples: Int, seconds: Int) -> Text {
  times = events.map(event => {
    [event.first, event.last + 1, event.peak.tick].map(
      tick => seconds_text(Int(i128(tick) * seconds * second / samples))
    )
  })

  var zeros = 0
  while zeros < 9 and times.all(row => row.all(time => time.ends_with("0".repeat(zeros + 1)))) {
    zeros += 1
  }

  var rows: List<List<Text>> = [["from", "to", "beyond", "peak", "at"]]
  for i, event in events {
    short = times[i].map(time => Text(time.first_bytes(time.size - zeros).trim_suffix(".")))
    rows.push([short[0], short[1], "{event.count}", "{event.peak.value}", short[2]])
  }

  widths = List.filled_by(5, k => rows.map(row => row[k].size).max() else 0)
  var text = ""
  for i, row in rows {
    text.add(List.filled_by(5, k => row[k].pad_start(widths[k])).join("  "))
    text.add(if i > 0 and events[i - 1].is_edge { "  edge\n" } else { "\n" })
  }

  text
}

// A search's options. Its times are in nanoseconds.
pub data Asked { from: Int, to: Int, below: Int, above: Int, join: Int, worst: Int? }

pub fn Asked.options(self) -> Text {
  times = "--from {seconds_text(@from)} --to {seconds_text(@to)} --join {seconds_text(@join)}"
  options = "{times} --below {@below} --above {@above}"
  if @worst is some(count) { "{options} --worst {count}" } else { options }
}

// Returns all that a search of one channel prints.
pub fn Model.listing(self, instrument: Instrument, asked: Asked) -> Text {
  (samples, period) = (instrument.samples, instrument.seconds * second)
  var ticks = Set<Int>()
  for tick in 0..=asked.to * samples / period {
    if asked.from * samples <= tick * period < asked.to * samples { _ = ticks.add(tick) }
  }

  readings = @recorded
    .filter(sample => sample.instrument == instrument and ticks.has(sample.tick))
    .map(sample => Reading { tick: sample.tick, value: sample.value })
  var events =
    events_in(readings, asked.below, asked.above, apart => apart * period <= asked.join * samples)

  counts = "{events.size.with_noun("event")} in {readings.size.with_noun("sample")}"
  missing = (ticks.size - readings.size).with_commas()
  title = "{instrument.name} at {instrument.rate} Hz: {counts}, {missing} missing\n"
  if asked.worst is some(count) {
    events.sort_by(event => (-event.peak.past(asked.below, asked.above), event.first))
    events.truncate(count)
  }

  if events.is_empty() { title } else { title + table_of(events, samples, instrument.seconds) }
}
