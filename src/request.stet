// What the user asks to see in an outline, and the defaults for what they leave out.
import cli
import ./channel { Channel }
import ./selection { Selection }
import ./timing { Columns, Seconds, TimeRange }

const default_columns = 20

type ColumnCount = Int where it >= 1

pub data Request {
  channels: List<Text>,   // show only this channel
  from: Seconds?,         // where the range starts (default: the first sample)
  to: Seconds?,           // where it ends, not included (default: after the last sample)
  columns: ColumnCount?,  // how many columns to cut it into (default: 20)
}

pub Request is cli.Cli {
  channels as "-c --channel NAME"
  from as "--from SECONDS"
  to as "--to SECONDS"
  columns as "-n --columns N"
}

pub table RequestError | message: LogLine {
  too_narrow           | "a column can't be narrower than a nanosecond"
}

pub fn Request.selection(self) -> Selection {
  claim result.channels == @channels and result.from == @from and result.to == @to

  Selection { channels: @channels, from: @from, to: @to }
}

// The channels share their columns, so that their rows can be compared.
pub fn Request.columns_for(self, channels: [Channel]) -> Columns {
  claim if succeeds { @selection().is_met_by(result.from, result.to, channels) }
  claim if succeeds and @columns is some(wanted) { result.count == wanted }

  TimeRange { from, to } = @selection().range_for(channels)
  count = @columns else min(default_columns, to - from)
  if count > to - from { fail RequestError.too_narrow }
  Columns { from, to, count }
}
