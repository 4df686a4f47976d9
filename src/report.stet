// Prints a channel's outline as a table, with a row for each display column.
import ./block_file { Reader }
import ./channel { Channel }
import ./outline { Column, Outline }
import ./summary { Summary, combine }
import ./timing { Columns, Time, time_text }

const bar_width = 24
const number_titles: List<Text> = ["samples", "missing", "min", "max", "sum"]

// What every row needs to know about the others, to line up with them.
type Layout { places: Int, time_width: Int, number_widths: List<Int>, total: Summary? }

// The outline is worked out twice, first to measure it, so that any number of columns fits in
// memory. That also finds a damaged block before any of the channel is printed.
pub fn print<E>(
  name: Str,
  channel: Channel,
  columns: Columns,
  blocks: Reader,
  add: fn([u8]) fails E,
) {
  layout = measure(channel, columns, blocks)
  add("{name} at {channel.rate.text()} Hz\n{layout.heading()}\n")
  var outline = Outline(channel, columns)
  while outline.next(blocks) is some(column) { add("{layout.row(column)}\n") }
}

fn measure(channel: Channel, columns: Columns, blocks: Reader) -> Layout {
  var places = places_in(columns.from), total: Summary? = none
  var number_widths = number_titles.map(title => Int(title.size))
  var outline = Outline(channel, columns)
  while outline.next(blocks) is some(column) {
    places = max(places, places_in(column.to))
    total = combine(total, column.summary)
    for i, cell in number_cells(column) { number_widths[i] = max(number_widths[i], cell.size) }
  }

  time_width = max("from".size, time_cell(columns.to, places).size)
  Layout { places, time_width, number_widths, total }
}

fn places_in(time: Time) -> Int { time_text(time).cut('.').1?.size else 0 }

fn time_cell(time: Time, places: Int) -> Text {
  text = time_text(time)
  (whole, fraction) = text.cut('.')
  if places == 0 { whole } else { "{whole}.{(fraction else "").pad_end(places, '0')}" }
}

fn number_cells(column: Column) -> List<Text> {
  found = column.summary else return ["0", "{column.missing}", "-", "-", "-"]
  ["{found.count}", "{column.missing}", "{found.min}", "{found.max}", "{found.sum}"]
}

fn Layout.line_up(self, from: Str, to: Str, numbers: [Text]) -> Text {
  var line = "{from.pad_start(@time_width)}  {to.pad_start(@time_width)}"
  for i, cell in numbers { line.add("  {cell.pad_start(@number_widths[i])}") }
  line
}

fn Layout.heading(self) -> Text {
  titles = @line_up("from", "to", number_titles)
  if @total is some(scale) { "{titles}  {scale.min} to {scale.max}" } else { titles }
}

fn Layout.row(self, column: Column) -> Text {
  (from, to) = (time_cell(column.from, @places), time_cell(column.to, @places))
  note = if column.is_gap { " gap" } else if column.missing > 0 { " part gap" } else { "" }
  "{@line_up(from, to, number_cells(column))}  |{bar(column.summary, @total)}|{note}"
}

// Draws the column's minimum to its maximum, on the scale of the whole outline.
fn bar(column: Summary?, total: Summary?) -> Text {
  (some(found), some(scale)) = (column, total) else return " ".repeat(bar_width)
  (left, right) = (bar_position(found.min, scale), bar_position(found.max, scale))
  "#".repeat(right - left + 1).pad_start(right + 1).pad_end(bar_width)
}

fn bar_position(value: Int, scale: Summary) -> Int {
  if scale.min == scale.max { return bar_width / 2 }
  Int((i128(value) - scale.min) * (bar_width - 1) / (i128(scale.max) - scale.min))
}

expect time_cell(1_500_000_000, 3) == "1.500" and time_cell(2_000_000_000, 0) == "2"
expect time_cell(2_000_000_000, 1) == "2.0"

test "a bar is always visible, and stays in its frame" (column: Summary, other: Summary) {
  scale = Summary { ..column, min: min(column.min, other.min), max: max(column.max, other.max) }
  expect bar(column, scale).size == bar_width and bar(column, scale).has('#')
}
