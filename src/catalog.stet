// A recording's channels, and the top of each one's layers. Every block is reached from here.
import bytes { Bytes }
import ./block_file { Writer }
import ./channel { Channel }
import ./input { Line }
import ./timing { Rate }

// Names are printed as they are, so they can't hold anything that a terminal would act on.
pub type Name = Text where not it.char_list().any(c => c.is_unsafe_to_print())

pub data Catalog {
  channels: Map<Name, Channel> = Map(),
  block_bytes: Size = 0,  // how much of the block file is in use
}

pub Catalog is Bytes { is_saved = true }

pub type ChannelError = bad_name(Text) | needs_rate(Text) | changed_rate(Text, Rate)

pub ChannelError is Shown {
  fn text(self) -> LogLine {
    match self {
      :bad_name(name) => "the name {name} has a character that can't be printed"
      :needs_rate(name) => "channel {name} is new, so it needs a rate such as 100Hz"
      :changed_rate(name, rate) => "channel {name} runs at {rate.text()} Hz, and that can't change"
    }
  }
}

// Adds the line's samples, and then `more`. With no time, they carry on from the channel's end.
pub fn Catalog.add_line(edit self, line: Line, edit out: Writer, more: [i32] = []) {
  position = @channels.position(line.channel) else @add_channel(line)
  edit channel = @channels.value_at(position)
  if line.rate is some(rate) and rate != channel.rate {
    fail ChannelError.changed_rate(line.channel, channel.rate)
  }

  if line.values.is_empty() and more.is_empty() { return }
  start = if line.time is some(time) {
    channel.rate.nearest_tick(time)
  } else {
    channel.track.end()
  }

  if not line.values.is_empty() { channel.record(start, line.values, edit out) }
  if not more.is_empty() { channel.record32(start + line.values.size, more, edit out) }
}

// Returns the channel's position.
fn Catalog.add_channel(edit self, line: Line) -> Int {
  name = Name.of(line.channel) else fail ChannelError.bad_name(line.channel)
  rate = line.rate else fail ChannelError.needs_rate(name)
  @channels.position_or_insert(name, Channel(rate))
}
