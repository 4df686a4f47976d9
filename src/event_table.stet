// Lines up events as the rows of a table.
import ./cells { Places, Range, TimeCell, fraction_width, places_with }
import ./digits
import ./search { Event }
import ./timing { Rate, Time, nanos_per_second }

const titles: List<Text> = ["from", "to", "beyond", "peak", "at"]

// What every row needs to know about the others, to line up with them.
pub type EventExtremes {
  rate: Rate,
  places: Places = 0,
  start: Int = 0,
  end: Int = 0,
  count: Int = 0,
  peaks: Range = Range {},
  peak_tick: Int = 0,
}

pub fn EventExtremes.new(rate: Rate) -> EventExtremes { EventExtremes { rate } }

pub fn EventExtremes.add(edit self, event: Event) {
  (@start, @end) = (max(@start, event.start), max(@end, event.end))
  (@count, @peak_tick) = (max(@count, event.count), max(@peak_tick, event.peak_tick))
  @peaks.add(event.peak, event.peak)
  if @places == 9 { return }
  for tick in [event.start, event.end, event.peak_tick] {
    @places = places_with(@places, @rate.time_of(tick))
  }
}

fn EventExtremes.time_width(self, tick: Int) -> Int {
  "{@rate.time_of(tick) / nanos_per_second}".size + fraction_width(@places)
}

// `ends` has the place in a row at which each column ends.
pub type Table { rate: Rate, places: Places, ends: [Int; 5] }

pub fn Table.new(extremes: EventExtremes) -> Table {
  widths = [
    extremes.time_width(extremes.start),
    extremes.time_width(extremes.end),
    "{extremes.count}".size,
    extremes.peaks.width(),
    extremes.time_width(extremes.peak_tick),
  ]

  var ends = [0; 5]
  for i, title in titles {
    ends[i] = (if i == 0 { 0 } else { ends[i - 1] + 2 }) + max(widths[i], title.size)
  }

  Table { rate: extremes.rate, places: extremes.places, ends }
}

pub fn Table.heading(self) -> Text {
  var line = ""
  for i, title in titles { line.add(title.pad_start(@ends[i] - line.size)) }
  "{line}\n"
}

// Cells are written from left to right on a blank, and each may spill this many spaces after it.
const spill_bytes = 8

pub fn Table.add_row(self, event: Event, edit out: List<u8>) {
  at = out.size
  out.grow_by(@ends[4] + spill_bytes, ' ')
  edit row = out[at..]
  @put_time(edit row, @ends[0], @rate.time_of(event.start))
  @put_time(edit row, @ends[1], @rate.time_of(event.end))
  digits.put_small(edit row, @ends[2], event.count)
  digits.put(edit row, @ends[3], event.peak)
  @put_time(edit row, @ends[4], @rate.time_of(event.peak_tick))
  out.truncate(at + @ends[4])
  out.extend(if event.is_edge { "  edge\n" } else { "\n" })
}

fn Table.put_time(self, edit row: [u8], end: Int, time: Time) {
  TimeCell(time, @places).put(edit row, end, @places)
}
