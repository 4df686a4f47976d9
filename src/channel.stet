// One instrument's samples, on a clock of its own.
import bytes { Bytes }
import ./block_file { Damage, Writer }
import ./spans { are_recorded32, are_recorded64, summary_of }
import ./summary { Sample, is_exact }
import ./timing { Rate, Tick, Time, time_text }
import ./track { Track, wrote_truly }

pub type Channel { pub readonly rate: Rate, pub readonly track: Track }
  // Every tick of the track has a Time, and so does its end.
  claim @track.end() <= @rate.last_tick()
  claim every method { @rate == old @rate }

pub Channel is Bytes

pub type TimeError = goes_back(last_sample: Time) | too_late

pub TimeError is Shown {
  fn text(self) -> LogLine {
    match self {
      :goes_back(last_sample) =>
        "the channel has samples up to {time_text(last_sample)} s, and can only grow after that"
      :too_late => "the samples go on past {time_text(Int.max_value())} s, the latest time"
    }
  }
}

// Damage, in the terms that a user knows.
pub data DamagedChannel { name: Text, rate: Rate, damage: Damage }

pub DamagedChannel is Shown {
  fn text(self) -> LogLine {
    span = @damage.span
    (from, to) = (time_text(@rate.time_of(span.start)), time_text(@rate.time_of(span.end)))
    place: LogLine = "in layer {span.layer()}, from {from} to {to} s"
    "channel {@name} is damaged {place}: {@damage.problem.message}"
  }
}

pub fn Channel.new(rate: Rate) -> Channel { Channel { rate, track: Track() } }

// Records the values on consecutive ticks from `start`, after a pause if that's past the end.
pub fn Channel.record(edit self, start: Tick, values: [Int], edit out: Writer) {
  require not values.is_empty()

  // Nothing that was recorded is ever overwritten.
  claim if start < old @track.end() { fails TimeError and self == old self }
  claim if succeeds { @track.end() == start + values.size }
  claim succeeds == (old @track.end() <= start and start + values.size <= @rate.last_tick())
  claim every samples: List<Sample> {
    if succeeds
        and resumes_at(old @track, start, samples)
        and are_recorded64(samples, start, values) {
      @track.is_true_of(samples) and wrote_truly(samples)
    }
  }

  @check_room(start, values.size)
  @track.pause_until(start, edit out)
  for i, value in values {
    invariant @track.end() == start + i

    @track.push(value, edit out)
  }
}

// Like `record` for 32-bit values, but faster.
pub fn Channel.record32(edit self, start: Tick, values: [i32], edit out: Writer) {
  require not values.is_empty()
  claim if start < old @track.end() { fails TimeError and self == old self }
  claim if succeeds { @track.end() == start + values.size }
  claim succeeds == (old @track.end() <= start and start + values.size <= @rate.last_tick())
  claim every samples: List<Sample> {
    if succeeds
        and resumes_at(old @track, start, samples)
        and are_recorded32(samples, start, values) {
      @track.is_true_of(samples) and wrote_truly(samples)
    }
  }

  @check_room(start, values.size)
  @track.pause_until(start, edit out)
  @track.push_all(values, edit out)
}

fn Channel.check_room(self, start: Tick, count: Size) {
  if start < @track.end() { fail TimeError.goes_back(@rate.time_of(@track.end() - 1)) }
  if count > @rate.last_tick() - start { fail TimeError.too_late }
}

// Whether `samples` has what's in the track, and then nothing until `start`.
pub spec fn resumes_at(before: Track, start: Tick, samples: [Sample]) -> Bool {
  before.is_true_of(samples) and is_exact(none, samples, before.end(), start)
}

// Returns the time of the first sample, and the time at which the next would be due.
pub fn Channel.extent(self) -> (Time, Time)? {
  claim if result is some((first, end)) {
    @rate.first_tick_from(first) == @track.start and @rate.first_tick_from(end) == @track.end()
  } else {
    @track.start == @track.end()
  }

  if @track.is_empty() { return none }
  (@rate.time_of(@track.start), @rate.time_of(@track.end()))
}

// Says, for example, "2,400 samples at 4 Hz, from 0 to 600 s".
pub fn Channel.description(self) -> Text {
  count = @track.open.values.size + (summary_of(@track.top)?.count else 0)
  amount = "{count.with_noun("sample")} at {@rate.text()} Hz"
  (from, to) = @extent() else return amount
  "{amount}, from {time_text(from)} to {time_text(to)} s"
}
