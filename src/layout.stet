// Lines up an outline's columns as the rows of a table.
import ./cells { Places, Range, TimeCell, fraction_width, places_with }
import ./digits
import ./outline { Column, are_consecutive }
import ./timing { Columns, Time, nanos_per_second }

const bar_width = 24
const number_titles: List<Text> = ["samples", "missing", "min", "max", "sum"]

// What every row needs to know about the others, to line up with them.
pub type ColumnExtremes {
  count: Int = 0,
  missing: Int = 0,
  mins: Range = Range {},
  maxes: Range = Range {},
  least_sum: i128 = 0,
  greatest_sum: i128 = 0,
}

pub fn ColumnExtremes.new() -> ColumnExtremes { ColumnExtremes {} }

pub fn ColumnExtremes.add(edit self, column: Column) {
  @missing = max(@missing, column.missing)
  found = column.summary else return
  @count = max(@count, found.count)
  @mins.add(found.min, found.min)
  @maxes.add(found.max, found.max)
  (@least_sum, @greatest_sum) = (min(@least_sum, found.sum), max(@greatest_sum, found.sum))
}

// Returns how many decimal places it takes to write every edge exactly.
pub fn places_for(columns: Columns) -> Places {
  var places: Places = 0
  for index in 0..=columns.count {
    places = places_with(places, columns.edge(index))
    if places == 9 { break }
  }

  places
}

pub type Layout { places: Places, time_width: Int, number_widths: [Int; 5], scale: Range }

pub fn Layout.new(extremes: ColumnExtremes, places: Places, last: Time) -> Layout {
  var number_widths: [Int; 5] = [
    "{extremes.count}".size,
    "{extremes.missing}".size,
    extremes.mins.width(),
    extremes.maxes.width(),
    max("{extremes.least_sum}".size, "{extremes.greatest_sum}".size),
  ]

  for i, title in number_titles { number_widths[i] = max(number_widths[i], title.size) }
  Layout {
    places,
    time_width: max("from".size, "{last / nanos_per_second}".size + fraction_width(places)),
    number_widths,
    scale: Range { low: extremes.mins.low, high: extremes.maxes.high },
  }
}

pub fn Layout.heading(self) -> Text {
  var line = "{"from".pad_start(@time_width)}  {"to".pad_start(@time_width)}"
  for i, title in number_titles { line.add("  {title.pad_start(@number_widths[i])}") }
  if @scale.low > @scale.high { "{line}\n" } else { "{line}  {@scale.low} to {@scale.high}\n" }
}

// Adds a row for each of some consecutive columns.
//
// Cells are written from left to right on a blank, a whole word at a time, so each may spill spaces
// over those to come.
pub fn Layout.add_rows(self, columns: [Column], edit out: List<u8>) {
  proved require are_consecutive(columns)

  (from_end, to_end): (CellEnd, CellEnd) = (@time_width, 2 * @time_width + 2)
  var ends: [CellEnd; 5] = [0; 5]
  for i in 0..5 {
    ends[i] = (if i == 0 { to_end } else { ends[i - 1] }) + 2 + @number_widths[i]
  }

  bar_start = ends[4] + "  |".size
  bar_end = bar_start + bar_width

  var at = out.size, from = TimeCell((columns.first() else return).from, @places)
  out.grow_by(columns.size * (bar_end + part_gap_ending.size) + max_row_bytes, ' ')
  for column in columns {
    edit row = out[at..][..max_row_bytes]
    to = TimeCell(column.to, @places)
    from.put(edit row, from_end, @places)
    to.put(edit row, to_end, @places)
    digits.put_small(edit row, ends[0], column.summary?.count else 0)
    digits.put_small(edit row, ends[1], column.missing)
    if column.summary is some(found) {
      digits.put(edit row, ends[2], found.min)
      digits.put(edit row, ends[3], found.max)
      digits.put_wide(edit row, ends[4], found.sum)
      (left, right) = (bar_offset(found.min, @scale), bar_offset(found.max, @scale))
      bar = bars[bar_width - 1 - right + left..][..bar_width]
      row[bar_start + left..][..bar_width].copy_from(bar)
    } else {
      for i in 2..5 { row[ends[i] - 1] = '-' }
    }

    row[bar_start - 1] = '|'
    at += if column.is_gap {
      end_row(edit row, bar_end, "| gap\n")
    } else if column.missing > 0 {
      end_row(edit row, bar_end, part_gap_ending)
    } else {
      end_row(edit row, bar_end, "|\n")
    }

    from = to
  }

  out.truncate(at)
}

// Two times of 20 bytes, four numbers of 20 and a sum of 40, with two spaces between each two.
type CellEnd = Int where 0 <= it <= 172

// This has room after the last cell for the bar, and for all that may spill from it.
const max_row_bytes = 256

const part_gap_ending = "| part gap\n"

// Returns the row's size.
inline fn end_row(edit row: [u8], at: Int, ending: [u8]) -> Int {
  row[at..][..ending.size].copy_from(ending)
  at + ending.size
}

// Any bar, and the blank after it, is a slice of this.
const bars: List<u8> = concat(["#".repeat(bar_width), " ".repeat(bar_width)])

inline fn bar_offset(value: Int, scale: Range) -> Int {
  if scale.low == scale.high { return bar_width / 2 }
  if scale.high.checked_sub(scale.low) is some(size) and size < 1 << 27 {
    return u32(value - scale.low) * (bar_width - 1) / u32(size)
  }

  Int((i128(value) - scale.low) * (bar_width - 1) / (i128(scale.high) - scale.low))
}
