// A recording's channels, and the top of each one's layers. Every block is reached from here.
import bytes { Bytes }
import ./block_file { Writer }
import ./channel { Channel }
import ./input { Line }
import ./spans { are_recorded32, are_recorded64 }
import ./summary { Sample, is_exact }
import ./timing { Rate }
import ./track { wrote_truly }

// Names are printed as they are, so they can't hold anything that a terminal would act on.
pub type Name = Text where not it.char_list().any(c => c.is_unsafe_to_print())

pub data Catalog {
  channels: Map<Name, Channel> = Map(),
  block_bytes: Size = 0,  // where its last block ends in the block file
}

pub Catalog is Bytes { is_saved = true }

pub fn Catalog.has_samples(self) -> Bool {
  @channels.any((_, channel) => not channel.track.is_empty())
}

pub type ChannelError = bad_name(Text) | needs_rate(Text) | changed_rate(Text, Rate)

pub ChannelError is Shown {
  fn text(self) -> LogLine {
    match self {
      :bad_name(name) => "the name {name} has a character that can't be printed"
      :needs_rate(name) => "channel {name} is new, so it needs a rate such as 100Hz"
      :changed_rate(name, rate) => "channel {name} runs at {rate.text()} Hz, and that can't change"
    }
  }
}

// All that decides where a channel's next samples go. A channel that's unknown has no rate.
pub spec data Timeline { rate: Rate? = none, end: Int = 0 }

pub spec fn Catalog.timeline(self, name: Str) -> Timeline {
  channel = @channels.get(name) else return Timeline {}
  Timeline { rate: channel.rate, end: channel.track.end() }
}

// Returns the tick of the line's first sample.
pub spec fn Timeline.start_of(self, line: Line) -> Int {
  if line.time is some(time) and (@rate else line.rate) is some(rate) {
    rate.nearest_tick(time)
  } else {
    @end
  }
}

pub spec fn Timeline.accepts(self, line: Line, count: Int) -> Bool {
  rate = (@rate else line.rate) else return false
  start = @start_of(line)
  (@rate is not none or Name.of(line.channel) is not none)
    and (line.rate else rate) == rate
    and (count == 0 or (@end <= start and start + count <= rate.last_tick()))
}

pub spec fn Timeline.after(self, line: Line, count: Int) -> Timeline {
  Timeline {
    rate: @rate else line.rate,
    end: if count == 0 { @end } else { @start_of(line) + count },
  }
}

// Whether `samples` has nothing until the line's start, and then its values, and then `more`.
pub spec fn Timeline.leads_to(self, line: Line, more: [i32], samples: [Sample]) -> Bool {
  start = @start_of(line)
  line.values.size + more.size == 0
    or (is_exact(none, samples, @end, start)
      and are_recorded64(samples, start, line.values)
      and are_recorded32(samples, start + line.values.size, more))
}

// Whether the channel agrees with `samples` as far as it goes.
pub spec fn Catalog.is_true_of(self, name: Str, samples: [Sample]) -> Bool {
  if @channels.get(name) is some(channel) { channel.track.is_true_of(samples) }
}

// Adds the line's samples, and then `more`. With no time, they carry on from the channel's end.
pub fn Catalog.add_line(edit self, line: Line, edit out: Writer, more: [i32] = []) {
  spec before = (old self).timeline(line.channel)
  spec count = line.values.size + more.size
  claim succeeds == before.accepts(line, count)
  claim if succeeds { @timeline(line.channel) == before.after(line, count) }
  claim every samples: List<Sample> {
    if succeeds
        and (old self).is_true_of(line.channel, samples)
        and before.leads_to(line, more, samples) {
      @is_true_of(line.channel, samples) and wrote_truly(samples)
    }
  }

  // No other channel is touched.
  claim every other: Text {
    other == line.channel or @channels.get(other) == (old @channels).get(other)
  }

  position = @channels.position(line.channel) else @add_channel(line)
  edit channel = @channels.value_at(position)
  if line.rate is some(rate) and rate != channel.rate {
    fail ChannelError.changed_rate(line.channel, channel.rate)
  }

  if line.values.is_empty() and more.is_empty() { return }
  start = if line.time is some(time) {
    channel.rate.nearest_tick(time)
  } else {
    channel.track.end()
  }

  if not line.values.is_empty() { channel.record(start, line.values, edit out) }
  if not more.is_empty() { channel.record32(start + line.values.size, more, edit out) }
}

// Returns the channel's position.
fn Catalog.add_channel(edit self, line: Line) -> Int {
  name = Name.of(line.channel) else fail ChannelError.bad_name(line.channel)
  rate = line.rate else fail ChannelError.needs_rate(name)
  @channels.position_or_insert(name, Channel(rate))
}
