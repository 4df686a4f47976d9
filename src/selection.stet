// The channels and the range that the user chooses for an outline or a search, and the defaults for
// what they leave out.
import ./catalog { Catalog }
import ./channel { Channel }
import ./timing { Seconds, Time, TimeRange, time_text }

pub data Selection { channels: [Text], from: Seconds?, to: Seconds? }

pub type SelectionError = unknown_channel(Text) | no_samples | empty_range(Time, Time)

pub SelectionError is Shown {
  fn text(self) -> LogLine {
    match self {
      :unknown_channel(name) => "there's no channel named {name}"
      :no_samples => "there are no samples to take a range from"
      :empty_range(from, to) => "the range from {time_text(from)} to {time_text(to)} s is empty"
    }
  }
}

pub fn Selection.channels_in(self, catalog: Catalog) -> List<(Text, Channel)> {
  // Each channel is shown under its own name, and none that's wanted is left out.
  claim succeeds == every name in @channels { catalog.channels.has(name) }
  claim if succeeds {
    every shown in result { catalog.channels.get(shown.0) == shown.1 }
  }

  claim if succeeds and @channels.is_empty() {
    every name, _ in catalog.channels {
      any shown in result { shown.0 == name }
    }
  }

  claim if succeeds and not @channels.is_empty() { result.map(shown => shown.0) == @channels }

  if @channels.is_empty() {
    return catalog.channels.map((name, channel) => (Text(name), channel))
  }

  @channels.map(name => {
    (name, catalog.channels.get(name) else fail SelectionError.unknown_channel(name))
  })
}

// Whether each end of the range is the one that was given, or else leaves out no channel's samples.
pub spec fn Selection.is_met_by(self, from: Time, to: Time, channels: [Channel]) -> Bool {
  (if @from is some(wanted) { from == wanted.time })
    and (if @to is some(wanted) { to == wanted.time })
    and every channel in channels {
      if channel.extent() is some((first, end)) {
        (@from is not none or from <= first) and (@to is not none or end <= to)
      }
    }
}

pub fn Selection.range_for(self, channels: [Channel]) -> TimeRange {
  claim if succeeds { @is_met_by(result.from, result.to, channels) }

  extents = channels.filter_map(channel => channel.extent())
  from = @from?.time else extents.map(extent => extent.0).min() else fail SelectionError.no_samples
  to = @to?.time else extents.map(extent => extent.1).max() else fail SelectionError.no_samples
  if from >= to { fail SelectionError.empty_range(from, to) }
  TimeRange { from, to }
}
