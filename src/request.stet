// What the user asks to see in an outline, and the defaults for what they leave out.
import cli
import ./catalog { Catalog }
import ./channel { Channel }
import ./timing { Columns, Seconds, Time, time_text }

const default_columns = 20

type ColumnCount = Int where it >= 1

pub data Request {
  channels: List<Text>,   // show only this channel
  from: Seconds?,         // where the range starts (default: the first sample)
  to: Seconds?,           // where it ends, not included (default: after the last sample)
  columns: ColumnCount?,  // how many columns to cut it into (default: 20)
}

pub Request is cli.Cli {
  channels as "-c --channel NAME"
  from as "--from SECONDS"
  to as "--to SECONDS"
  columns as "-n --columns N"
}

pub type RequestError =
  | unknown_channel(Text)
  | no_samples
  | empty_range(Time, Time)
  | too_narrow
  | crossed_limits

pub RequestError is Shown {
  fn text(self) -> LogLine {
    match self {
      :unknown_channel(name) => "there's no channel named {name}"
      :no_samples => "there are no samples to take a range from"
      :empty_range(from, to) => "the range from {time_text(from)} to {time_text(to)} s is empty"
      :too_narrow => "a column can't be narrower than a nanosecond"
      :crossed_limits => "--below can't be greater than --above"
    }
  }
}

pub fn Request.channels_in(self, catalog: Catalog) -> List<(Text, Channel)> {
  // Each channel is shown under its own name, and none that's wanted is left out.
  claim succeeds == every name in @channels { catalog.channels.has(name) }
  claim if succeeds {
    every shown in result { catalog.channels.get(shown.0) == shown.1 }
  }

  claim if succeeds and @channels.is_empty() {
    every name, _ in catalog.channels {
      any shown in result { shown.0 == name }
    }
  }

  claim if succeeds and not @channels.is_empty() { result.map(shown => shown.0) == @channels }

  if @channels.is_empty() {
    return catalog.channels.map((name, channel) => (Text(name), channel))
  }

  @channels.map(name => {
    (name, catalog.channels.get(name) else fail RequestError.unknown_channel(name))
  })
}

// The channels share their columns, so that their rows can be compared.
pub fn Request.columns_for(self, channels: [Channel]) -> Columns {
  // An end of the range that isn't given leaves out no channel's samples.
  claim every channel in channels {
    if succeeds and channel.extent() is some((first, end)) {
      (@from is not none or result.from <= first) and (@to is not none or end <= result.to)
    }
  }

  claim if succeeds and @from is some(wanted) { result.from == wanted.time }
  claim if succeeds and @to is some(wanted) { result.to == wanted.time }
  claim if succeeds and @columns is some(wanted) { result.count == wanted }

  extents = channels.filter_map(channel => channel.extent())
  from = @from?.time else extents.map(extent => extent.0).min() else fail RequestError.no_samples
  to = @to?.time else extents.map(extent => extent.1).max() else fail RequestError.no_samples
  if from >= to { fail RequestError.empty_range(from, to) }
  count = @columns else min(default_columns, to - from)
  if count > to - from { fail RequestError.too_narrow }
  Columns { from, to, count }
}
