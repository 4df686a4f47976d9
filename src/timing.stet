// Times, sample rates, and the exact conversions between times and a channel's ticks.

pub const nanos_per_second = 1_000_000_000

// Nanoseconds since the recording's time 0.
pub type Time = Int where it >= 0

// A position on a channel's sample clock. Each tick has one sample, or none during a pause.
pub type Tick = Int where it >= 0

type Billionths = Decimal(9)

// Reads a number of seconds, such as 12.5.
pub fn parse_time(text: Str) -> Time? { Time.of((try Billionths.read(text)).units) }

pub fn time_text(time: Time) -> Text { billionths_text(time) }

// A Time as it's written on the command line.
pub data Seconds { time: Time }

pub Seconds is Shown {
  fn text(self) -> Text { time_text(@time) }
}

pub Seconds is FromText {
  misfit = "must be seconds from 0, to at most 9 places"
  fn read(text: Str) -> Seconds? { Seconds { time: try parse_time(text) } }
}

fn billionths_text(units: Int) -> Text { Billionths.units(units).text().without_trailing_zeros() }

// A fraction in lowest terms, so tick k is at exactly k * seconds / samples and nothing drifts.
// Times are whole nanoseconds, so they couldn't tell apart the ticks of a rate above 1 GHz.
pub data Rate { samples: Int, seconds: Int }
  where samples >= 1, seconds >= 1, samples <= i128(seconds) * nanos_per_second

// Reads a number of samples per second, such as 25600, 0.5 or 1/60.
pub fn parse_rate(text: Str) -> Rate? {
  (samples, seconds) = match text.cut('/') {
    (above, some(below)) => (try above.parse_digits(10), try below.parse_digits(10))
    (decimal, none) => ((try Billionths.read(decimal)).units, nanos_per_second)
  }

  if samples < 1 or seconds < 1 or samples > i128(seconds) * nanos_per_second { return none }
  common = samples.gcd(seconds)
  Rate { samples: samples / common, seconds: seconds / common }
}

pub fn Rate.text(self) -> Text {
  if nanos_per_second % @seconds != 0 { return "{@samples}/{@seconds}" }
  billionths_text(@samples * (nanos_per_second / @seconds))
}

// Whether the tick comes strictly before the time, with no rounding.
pub spec fn Rate.is_before(self, tick: Int, time: Int) -> Bool {
  tick * @seconds * 1_000_000_000 < time * @samples
}

// How long `samples` ticks take.
fn Rate.nanos(self) -> i128 { i128(@seconds) * nanos_per_second }

// Returns the first tick at or after the time, which is also the number of ticks before it.
pub fn Rate.first_tick_from(self, time: Time) -> Tick {
  claim every tick: Int { (tick < result) == @is_before(tick, time) }

  divide(i128(time) * @samples + @nanos() - 1, @nanos())
}

// Returns how many ticks apart two samples can be, and still be at most this long apart.
pub fn Rate.ticks_within(self, time: Time) -> Int {
  claim every ticks: Int {
    (ticks <= result) == (ticks * @seconds * 1_000_000_000 <= time * @samples)
  }

  divide(i128(time) * @samples, @nanos())
}

// Most times and rates are small enough for the processor's own division, which is much quicker.
inline fn divide(above: i128, below: i128) -> Int {
  if u64.of(above) is some(a) and u64.of(below) is some(b) {
    Int(a / b)
  } else {
    Int(above / below)
  }
}

// A tie goes to the later tick.
pub fn Rate.nearest_tick(self, time: Time) -> Tick {
  // The tick is at most half a period after the time, and less than that before it.
  spec period = @seconds * 1_000_000_000
  claim -period < 2 * (result * period - time * @samples) <= period

  Int((i128(time) * @samples + @nanos() / 2) / @nanos())
}

// Returns the last tick that still has a Time.
pub fn Rate.last_tick(self) -> Tick {
  claim every tick: Int {
    (tick <= result) == (tick * @seconds * 1_000_000_000 <= Int.max_value() * @samples)
  }

  Int(i128(Int.max_value()) * @samples / @nanos())
}

// Rounds down to a nanosecond, which is never as far back as the tick before.
pub fn Rate.time_of(self, tick: Tick) -> Time {
  require tick <= @last_tick()
  claim @first_tick_from(result) == tick

  Int(i128(tick) * @nanos() / @samples)
}

// The times from `from` up to, but not including, `to`.
pub data TimeRange { from: Time, to: Time } where from < to

// The times from `from` up to `to`, cut into columns whose widths differ by at most a nanosecond.
pub data Columns { from: Time, to: Time, count: Int } where 1 <= count <= to - from

// Returns the time at which the column with this index starts, and the one before it ends.
pub fn Columns.edge(self, index: Int) -> Time {
  require 0 <= index <= @count
  claim if index == 0 { result == @from }
  claim if index == @count { result == @to }

  @from + divide(i128(@to - @from) * index, @count)
}

// No column runs backward, so with `edge`'s claims each time in the range is in just one.
pub proof fn edges_are_in_order(columns: Columns, earlier: Int, later: Int) {
  require 0 <= earlier <= later <= columns.count
  claim columns.edge(earlier) <= columns.edge(later)
}

pub proof fn widths_are_even(columns: Columns, index: Int) {
  require 0 <= index < columns.count

  spec range = columns.to - columns.from
  claim range / columns.count
    <= columns.edge(index + 1) - columns.edge(index)
    <= range.ceil_div(columns.count)
}
