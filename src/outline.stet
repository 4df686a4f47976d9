// Works out a channel's display columns, one at a time.
import ./block_file { Reader }
import ./channel { Channel }
import ./cursor { Cursor, Stops, loaded_truly, unknown_stops }
import ./spans { Span }
import ./summary { Sample, Summary, is_exact }
import ./timing { Columns, Rate, Tick, Time, edges_are_in_order, widths_are_even }

pub data Column {
  from: Time,
  to: Time,
  summary: Summary?,
  missing: Int,  // the ticks that have no sample
  is_gap: Bool,  // whether all of the column is in a pause, and not just between two samples
}

pub type Outline {
  pub readonly rate: Rate,
  pub readonly columns: Columns,
  pub readonly done: Int,
  from: Time,  // where the next column starts
  start: Tick,
  cursor: Cursor,
  probe: Cursor,  // looks back at the latest tick, for a column that's too narrow to have one
}
  claim 0 <= @done <= @columns.count
  claim @from == @columns.edge(@done) and @start == @rate.first_tick_from(@from)
  claim keeps_promise(@cursor.stops, @columns, @rate) and @probe.stops == unknown_stops

// The first tick of the column with this index, or the one after the last column.
pub spec fn edge_tick(columns: Columns, rate: Rate, index: Int) -> Int {
  rate.first_tick_from(columns.edge(index.clamp(0, columns.count)))
}

// Whether the span has ticks on both sides of an edge.
pub spec fn has_edge_inside(span: Span, columns: Columns, rate: Rate) -> Bool {
  any index in 0..=columns.count { span.start < edge_tick(columns, rate, index) < span.end }
}

// Whether stopping at each edge is stopping as often and as far as was promised.
spec fn keeps_promise(stops: Stops, columns: Columns, rate: Rate) -> Bool {
  stops.last <= edge_tick(columns, rate, columns.count) and every index in 0..columns.count {
    edge_tick(columns, rate, index + 1) - edge_tick(columns, rate, index) <= stops.ticks
  }
}

pub spec fn Outline.is_true_of(self, samples: [Sample]) -> Bool {
  @cursor.is_true_of(samples) and @probe.is_true_of(samples)
}

// Whether the column says just what the samples do.
pub spec fn Column.is_true_of(self, samples: [Sample], rate: Rate) -> Bool {
  start = rate.first_tick_from(@from)
  end = rate.first_tick_from(@to)
  is_exact(@summary, samples, start, end)
    and @missing == end - start - samples.count(sample => sample.is_in(start, end))
    and @is_gap == every sample in samples { not sample.is_in(min(start, end - 1), end) }
}

// Whether these have the times of consecutive columns, beginning with the one at index `first`.
pub spec fn are_columns_from(first: Int, found: [Column], columns: Columns) -> Bool {
  0 <= first <= columns.count - found.size and every i in 0..found.size {
    found[i].from == columns.edge(first + i) and found[i].to == columns.edge(first + i + 1)
  }
}

pub spec fn are_consecutive(found: [Column]) -> Bool {
  every i in 1..found.size { found[i].from == found[i - 1].to }
}

// Begins at the column `first`, for a caller who'll go on at least as far as `end`.
pub fn Outline.new(channel: Channel, columns: Columns, first: Int, end: Int) -> Outline {
  require 0 <= first <= end <= columns.count
  claim result.rate == channel.rate and result.columns == columns and result.done == first
  claim every samples: List<Sample> {
    if channel.track.holds(samples) { result.is_true_of(samples) }
  }

  rate = channel.rate
  widest = (columns.to - columns.from).ceil_div(columns.count)
  stops = Stops {
    ticks: rate.first_tick_from(widest),
    last: rate.first_tick_from(columns.edge(end)),
  }

  proof ticks_are_in_order(rate, columns.edge(end), columns.to)
  prove every index in 0..columns.count {
    edge_tick(columns, rate, index + 1) - edge_tick(columns, rate, index) <= stops.ticks
  } by {
    widths_are_even(columns, index)
    ticks_in_width(rate, columns.edge(index), columns.edge(index + 1), widest)
  }

  Outline {
    rate,
    columns,
    done: first,
    from: columns.edge(first),
    start: rate.first_tick_from(columns.edge(first)),
    cursor: Cursor(channel.track, stops),
    probe: Cursor(channel.track),
  }
}

pub fn Outline.next(edit self, blocks: Reader) -> Column? {
  claim @rate == old @rate and @columns == old @columns
  claim if succeeds { (result is none) == (old @done == @columns.count) }
  claim if succeeds and result is some(column) {
    @done == old @done + 1
      and column.from == @columns.edge(old @done)
      and column.to == @columns.edge(@done)
  }

  claim every samples: List<Sample> {
    if succeeds and (old self).is_true_of(samples) and loaded_truly(samples) {
      @is_true_of(samples) and if result is some(column) { column.is_true_of(samples, @rate) }
    }
  }

  // A column only opens the blocks that one of its edges falls inside. If it has no tick, it also
  // opens those that end at its edge, since they have the tick before.
  spec first = edge_tick(old @columns, old @rate, old @done)
  spec last = edge_tick(old @columns, old @rate, old @done + 1)
  claim before Reader.load_top(_, stack, _, _) {
    span = stack[stack.size - 1]
    span.start < first < span.end or span.start < last < span.end or first == last == span.end
  }

  // All that's read ahead is blocks that other edges fall inside.
  claim before Reader.fetch(_, spans, _) {
    every span in spans {
      has_edge_inside(span, old @columns, old @rate) or first == last == span.end
    }
  }

  claim never uses files except [Reader.load_top]

  if @done == @columns.count { return none }
  (from, to) = (@from, @columns.edge(@done + 1))
  (start, end) = (@start, @rate.first_tick_from(to))

  proof promised_spans_have_edges(@cursor.stops, @columns, @rate, @done)

  // Only the first column has anything to skip.
  if @cursor.position != start { _ = @cursor.read_to(start, blocks) }
  summary = @cursor.read_to(end, blocks)
  is_gap = if start < end { summary is none } else { not @probe.has_sample_at(end - 1, blocks) }
  (@done, @from, @start) = (@done + 1, to, end)
  Column { from, to, summary, missing: end - start - (summary?.count else 0), is_gap }
}

// The harm that must never happen. A sample in the range, however brief a spike, is in just one of
// a table's columns, lies between that one's minimum and maximum, and isn't marked as a gap.
pub proof fn no_spike_is_lost(
  table: [Column],
  columns: Columns,
  rate: Rate,
  samples: [Sample],
  spike: Sample,
) {
  require table.size == columns.count and are_columns_from(0, table, columns)
  require every column in table { column.is_true_of(samples, rate) }
  require samples.has(spike)
  require not rate.is_before(spike.tick, columns.from) and rate.is_before(spike.tick, columns.to)
  claim any column in table {
    column.covers(spike, rate)
      and not column.is_gap
      and column.summary is some(found)
      and found.min <= spike.value <= found.max
  }

  claim every j in 0..table.size {
    every i in 0..j {
      not (table[i].covers(spike, rate) and table[j].covers(spike, rate))
    }
  }

  prove every n in 0..table.size + 1 {
    not rate.is_before(spike.tick, columns.edge(n))
      or any i in 0..n { table[i].covers(spike, rate) }
  }

  prove every j in 0..table.size {
    every i in 0..j {
      not (table[i].covers(spike, rate) and table[j].covers(spike, rate))
    }
  } by {
    edges_are_in_order(columns, i + 1, j)
  }
}

// Whether the sample's time is in the column, with no rounding.
pub spec fn Column.covers(self, sample: Sample, rate: Rate) -> Bool {
  not rate.is_before(sample.tick, @from) and rate.is_before(sample.tick, @to)
}

proof fn ticks_are_in_order(rate: Rate, earlier: Time, later: Time) {
  require earlier <= later
  claim rate.first_tick_from(earlier) <= rate.first_tick_from(later)
}

proof fn ticks_in_width(rate: Rate, from: Time, to: Time, width: Time) {
  require to - from <= width
  claim rate.first_tick_from(to) - rate.first_tick_from(from) <= rate.first_tick_from(width)
}

proof fn promised_spans_have_edges(stops: Stops, columns: Columns, rate: Rate, index: Int) {
  require keeps_promise(stops, columns, rate) and 0 <= index <= columns.count
  claim every span: Span {
    if edge_tick(columns, rate, index) <= span.start and stops.fall_inside(span) {
      has_edge_inside(span, columns, rate)
    }
  }

  decreases columns.count - index

  if index < columns.count { promised_spans_have_edges(stops, columns, rate, index + 1) }
}
