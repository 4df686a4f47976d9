// Works out a channel's display columns, one at a time.
import ./block_file { Reader }
import ./channel { Channel }
import ./cursor { Cursor, Stops, loaded_truly }
import ./summary { Sample, Summary, is_exact }
import ./timing { Columns, Rate, Tick, Time }

pub data Column {
  from: Time,
  to: Time,
  summary: Summary?,
  missing: Int,  // the ticks that have no sample
  is_gap: Bool,  // whether all of the column is in a pause, and not just between two samples
}

pub type Outline {
  pub readonly rate: Rate,
  pub readonly columns: Columns,
  pub readonly done: Int,
  from: Time,  // where the next column starts
  start: Tick,
  cursor: Cursor,
  probe: Cursor,  // looks back at the latest tick, for a column that's too narrow to have one
}
  claim 0 <= @done <= @columns.count
  claim @from == @columns.edge(@done) and @start == @rate.first_tick_from(@from)

pub spec fn Outline.is_true_of(self, samples: [Sample]) -> Bool {
  @cursor.is_true_of(samples) and @probe.is_true_of(samples)
}

// Whether the column says just what the samples do.
pub spec fn Column.is_true_of(self, samples: [Sample], rate: Rate) -> Bool {
  start = rate.first_tick_from(@from)
  end = rate.first_tick_from(@to)
  is_exact(@summary, samples, start, end)
    and @missing == end - start - samples.count(sample => sample.is_in(start, end))
    and @is_gap == every sample in samples { not sample.is_in(min(start, end - 1), end) }
}

// Begins at the column `first`, for a caller who'll go on at least as far as `end`.
pub fn Outline.new(channel: Channel, columns: Columns, first: Int, end: Int) -> Outline {
  require 0 <= first <= end <= columns.count
  claim result.rate == channel.rate and result.columns == columns and result.done == first
  claim every samples: List<Sample> {
    if channel.track.holds(samples) { result.is_true_of(samples) }
  }

  rate = channel.rate
  widest = (columns.to - columns.from).ceil_div(columns.count)
  stops = Stops {
    ticks: rate.first_tick_from(widest),
    last: rate.first_tick_from(columns.edge(end)),
  }

  Outline {
    rate,
    columns,
    done: first,
    from: columns.edge(first),
    start: rate.first_tick_from(columns.edge(first)),
    cursor: Cursor(channel.track, stops),
    probe: Cursor(channel.track),
  }
}

pub fn Outline.next(edit self, blocks: Reader) -> Column? {
  claim @rate == old @rate and @columns == old @columns
  claim if succeeds { (result is none) == (old @done == @columns.count) }
  claim if succeeds and result is some(column) {
    @done == old @done + 1
      and column.from == @columns.edge(old @done)
      and column.to == @columns.edge(@done)
  }

  claim every samples: List<Sample> {
    if succeeds and (old self).is_true_of(samples) and loaded_truly(samples) {
      @is_true_of(samples) and if result is some(column) { column.is_true_of(samples, @rate) }
    }
  }

  // A column that has ticks only reads the blocks that one of its edges falls inside.
  claim before Reader.load_top(_, stack, _, _) {
    span = stack[stack.size - 1]
    first = (old @rate).first_tick_from((old @columns).edge(old @done))
    last = (old @rate).first_tick_from((old @columns).edge(old @done + 1))
    first == last or span.start < first < span.end or span.start < last < span.end
  }

  if @done == @columns.count { return none }
  (from, to) = (@from, @columns.edge(@done + 1))
  (start, end) = (@start, @rate.first_tick_from(to))

  // Only the first column has anything to skip.
  if @cursor.position != start { _ = @cursor.read_to(start, blocks) }
  summary = @cursor.read_to(end, blocks)
  is_gap = if start < end { summary is none } else { not @probe.has_sample_at(end - 1, blocks) }
  (@done, @from, @start) = (@done + 1, to, end)
  Column { from, to, summary, missing: end - start - (summary?.count else 0), is_gap }
}
