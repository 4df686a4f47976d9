// What the user asks to find.
import cli
import ./limits { Limits }
import ./listing { WorstCount }
import ./search { Scope }
import ./selection { Selection }
import ./timing { Rate, Seconds, TimeRange }

pub data Query {
  above: Int?,           // list the samples that are greater than this
  below: Int?,           // and those that are less than this
  join: Seconds?,        // put samples at most this far apart in one event (default: 0)
  worst: WorstCount?,    // list only the K events that are furthest past their limits
  from: Seconds?,        // where the range starts (default: the first sample)
  to: Seconds?,          // where it ends, not included (default: after the last sample)
  channels: List<Text>,  // search only this channel
} where above is not none or below is not none, "give --above, --below or both"

pub Query is cli.Cli {
  above as "--above N"
  below as "--below N"
  join as "--join SECONDS"
  worst as "--worst K"
  from as "--from SECONDS"
  to as "--to SECONDS"
  channels as "-c --channel NAME"
}

pub table QueryError | message: LogLine {
  crossed_limits     | "--below can't be greater than --above"
}

pub fn Query.limits(self) -> Limits {
  (below, above) = (@below else Limits {}.below, @above else Limits {}.above)
  if below > above { fail QueryError.crossed_limits }
  Limits { below, above }
}

pub fn Query.selection(self) -> Selection {
  Selection { channels: @channels, from: @from, to: @to }
}

// Puts the query in terms of one channel's ticks.
pub fn Query.scope(self, limits: Limits, range: TimeRange, rate: Rate) -> Scope {
  // It has just the ticks whose times are in the range.
  claim every tick: Int {
    (result.start <= tick < result.end)
      == (not rate.is_before(tick, range.from) and rate.is_before(tick, range.to))
  }

  Scope {
    start: rate.first_tick_from(range.from),
    end: rate.first_tick_from(range.to),
    limits,
    reach: max(rate.ticks_within(@join?.time else 0), 1),
  }
}
