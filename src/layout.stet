// Lines up an outline's columns as the rows of a table.
import ./digits
import ./outline { Column }
import ./timing { Columns, Time, nanos_per_second }

const bar_width = 24
const number_titles: List<Text> = ["samples", "missing", "min", "max", "sum"]

// The least and the greatest of some numbers. One of the two is the longest to write.
data Range { low: Int = Int.max_value(), high: Int = Int.min_value() }

fn Range.add(edit self, low: Int, high: Int) { (@low, @high) = (min(@low, low), max(@high, high)) }

fn Range.width(self) -> Int {
  if @low > @high { 0 } else { max("{@low}".size, "{@high}".size) }
}

// What every row needs to know about the others, to line up with them.
pub type Extremes {
  count: Int = 0,
  missing: Int = 0,
  mins: Range = Range {},
  maxes: Range = Range {},
  least_sum: i128 = 0,
  greatest_sum: i128 = 0,
}

pub fn Extremes.new() -> Extremes { Extremes {} }

pub fn Extremes.add(edit self, column: Column) {
  @missing = max(@missing, column.missing)
  found = column.summary else return
  @count = max(@count, found.count)
  @mins.add(found.min, found.min)
  @maxes.add(found.max, found.max)
  (@least_sum, @greatest_sum) = (min(@least_sum, found.sum), max(@greatest_sum, found.sum))
}

// Returns how many decimal places it takes to write every edge exactly.
pub fn places_for(columns: Columns) -> Places {
  var places: Places = 0, unit = nanos_per_second
  for index in 0..=columns.count {
    time = columns.edge(index)
    while time % unit != 0 { (places, unit) = (places + 1, unit / 10) }
    if places == 9 { break }
  }

  places
}

pub type Places = Int where 0 <= it <= 9

pub type Layout { places: Places, time_width: Int, number_widths: [Int; 5], scale: Range }

pub fn Layout.new(extremes: Extremes, places: Places, last: Time) -> Layout {
  var number_widths: [Int; 5] = [
    "{extremes.count}".size,
    "{extremes.missing}".size,
    extremes.mins.width(),
    extremes.maxes.width(),
    max("{extremes.least_sum}".size, "{extremes.greatest_sum}".size),
  ]

  for i, title in number_titles { number_widths[i] = max(number_widths[i], title.size) }
  Layout {
    places,
    time_width: max("from".size, time_cell(last, places).trim_start().size),
    number_widths,
    scale: Range { low: extremes.mins.low, high: extremes.maxes.high },
  }
}

pub fn Layout.heading(self) -> Text {
  var line = "{"from".pad_start(@time_width)}  {"to".pad_start(@time_width)}"
  for i, title in number_titles { line.add("  {title.pad_start(@number_widths[i])}") }
  if @scale.low > @scale.high { "{line}\n" } else { "{line}  {@scale.low} to {@scale.high}\n" }
}

// A row is put together from right to left, since writing a cell may blank the bytes before it.
// This is the room for that before the first cell, and the size of a time with its padding.
const margin = 32

// With the margin, the longest row has 2 times of 20 bytes, 4 numbers of 20, a sum of 40, 14 spaces
// between cells, the bar in its frame, and " part gap\n".
const row_bytes = 256

// Adds a row for each of some consecutive columns.
pub fn Layout.add_rows(self, columns: [Column], edit out: List<u8>) {
  from_end = margin + @time_width
  to_end = from_end + 2 + @time_width
  var ends = [0; 5]
  for i in 0..5 {
    ends[i] = (if i == 0 { to_end } else { ends[i - 1] }) + 2 + @number_widths[i]
  }

  bar_start = ends[4] + "  |".size
  note_start = bar_start + bar_width + "|".size

  var from = time_cell((columns.first() else return).from, @places)
  for column in columns {
    var row = [u8(' '); row_bytes]
    if column.summary is some(found) {
      (left, right) = (@scale.bar_position(found.min), @scale.bar_position(found.max))
      row[bar_start + left..][..bar_width].copy_from(
        bars[bar_width - 1 - right + left..][..bar_width]
      )
      digits.put_wide(edit row, ends[4], found.sum)
      digits.put(edit row, ends[3], found.max)
      digits.put(edit row, ends[2], found.min)
    } else {
      for i in 2..5 { row[ends[i] - 1] = '-' }
    }

    digits.put(edit row, ends[1], column.missing)
    digits.put(edit row, ends[0], column.summary?.count else 0)
    to = time_cell(column.to, @places)
    row[to_end - margin..][..margin].copy_from(to)
    row[from_end - margin..][..margin].copy_from(from)
    from = to

    (row[bar_start - 1], row[note_start - 1]) = ('|', '|')
    note_size = if column.is_gap {
      " gap".size
    } else if column.missing > 0 {
      " part gap".size
    } else {
      0
    }

    row[note_start..][..9].copy_from(if column.is_gap { " gap     " } else { " part gap" })
    row[note_start + note_size] = '\n'
    out.extend(row[margin..note_start + note_size + 1])
  }
}

// Any bar, and the blank after it, is a slice of this.
const bars: List<u8> = concat(["#".repeat(bar_width), " ".repeat(bar_width)])

inline fn Range.bar_position(self, value: Int) -> Int {
  if @low == @high { return bar_width / 2 }
  if @high.checked_sub(@low) is some(size) and size < 1 << 27 {
    return u32(value - @low) * (bar_width - 1) / u32(size)
  }

  Int((i128(value) - @low) * (bar_width - 1) / (i128(@high) - @low))
}

// Returns the time in seconds, with spaces before it.
inline fn time_cell(time: Time, places: Places) -> [u8; margin] {
  var cell = [u8(' '); margin + 9]
  point = if places == 0 { margin } else { margin - 1 - places }
  nanos = time % nanos_per_second
  cell[point] = '.'
  cell[point + 1] = '0' + u8(nanos / 100_000_000)
  if places > 1 { digits.put_eight(edit cell, point + 10, nanos % 100_000_000) }
  digits.put(edit cell, point, time / nanos_per_second)

  var shown = [u8(0); margin]
  shown.copy_from(cell[..margin])
  shown
}
