// Compares the table with a plain version, which makes each cell as a Text and pads it.
import ./summary { Summary, combine }
import ./timing { time_text }

type PlainLayout { places: Int, time_width: Int, number_widths: List<Int>, total: Summary? }

fn plain_table(columns: [Column]) -> Text {
  var places = places_in(columns[0].from), total: Summary? = none
  var number_widths = number_titles.map(title => Int(title.size))
  for column in columns {
    places = max(places, places_in(column.to))
    total = combine(total, column.summary)
    for i, cell in number_cells(column) { number_widths[i] = max(number_widths[i], cell.size) }
  }

  time_width = max("from".size, plain_time_cell(columns[columns.size - 1].to, places).size)
  plain = PlainLayout { places, time_width, number_widths, total }
  "{plain.heading()}\n" + columns.map(column => "{plain.row(column)}\n").join("")
}

fn places_in(time: Time) -> Int { time_text(time).cut('.').1?.size else 0 }

fn plain_time_cell(time: Time, places: Int) -> Text {
  text = time_text(time)
  (whole, fraction) = text.cut('.')
  if places == 0 { whole } else { "{whole}.{(fraction else "").pad_end(places, '0')}" }
}

fn number_cells(column: Column) -> List<Text> {
  found = column.summary else return ["0", "{column.missing}", "-", "-", "-"]
  ["{found.count}", "{column.missing}", "{found.min}", "{found.max}", "{found.sum}"]
}

fn PlainLayout.line_up(self, from: Str, to: Str, numbers: [Text]) -> Text {
  var line = "{from.pad_start(@time_width)}  {to.pad_start(@time_width)}"
  for i, cell in numbers { line.add("  {cell.pad_start(@number_widths[i])}") }
  line
}

fn PlainLayout.heading(self) -> Text {
  titles = @line_up("from", "to", number_titles)
  if @total is some(scale) { "{titles}  {scale.min} to {scale.max}" } else { titles }
}

fn PlainLayout.row(self, column: Column) -> Text {
  (from, to) = (plain_time_cell(column.from, @places), plain_time_cell(column.to, @places))
  note = if column.is_gap { " gap" } else if column.missing > 0 { " part gap" } else { "" }
  "{@line_up(from, to, number_cells(column))}  |{bar(column.summary, @total)}|{note}"
}

// Draws the column's minimum to its maximum, on the scale of the whole outline.
fn bar(column: Summary?, total: Summary?) -> Text {
  (some(found), some(scale)) = (column, total) else return " ".repeat(bar_width)
  (left, right) = (bar_position(found.min, scale), bar_position(found.max, scale))
  "#".repeat(right - left + 1).pad_start(right + 1).pad_end(bar_width)
}

fn bar_position(value: Int, scale: Summary) -> Int {
  if scale.min == scale.max { return bar_width / 2 }
  Int((i128(value) - scale.min) * (bar_width - 1) / (i128(scale.max) - scale.min))
}

fn table_of(edges: Columns, columns: [Column]) -> Text {
  var extremes = ColumnExtremes()
  for column in columns { extremes.add(column) }
  layout = Layout(extremes, places_for(edges), edges.to)
  var text = layout.heading().into_bytes()
  layout.add_rows(columns, edit text)
  text.utf8_lossy()
}

// Each number is shifted down, so that cells of every width come up.
data Cells { low: Int, high: Int, count: Size, missing: Size, shift: Shift, is_empty: Bool }
type Shift = Int where 0 <= it < 64
type Rows = List<Cells> where 1 <= it.size <= 6

fn Cells.column(self, from: Time, to: Time) -> Column {
  (low, high) = (min(@low, @high) >> @shift, max(@low, @high) >> @shift)
  (count, missing) = ((@count >> @shift) + 1, @missing >> @shift)
  found = Summary { count, min: low, max: high, sum: i128(count) * low }
  summary = if @is_empty { none } else { found }
  Column { from, to, summary, missing, is_gap: @is_empty and low < 0 }
}

test "a table is just what the plain version prints" (
  rows: Rows,
  from: u32,
  width: u16,
  zeros: u8,
) {
  unit = 10.pow(zeros % 10)
  start = Int(from) * unit
  edges = Columns { from: start, to: start + (Int(width) + rows.size) * unit, count: rows.size }
  columns = List.filled_by(rows.size, i => rows[i].column(edges.edge(i), edges.edge(i + 1)))
  expect table_of(edges, columns) == plain_table(columns)
}

test "the longest row fits" {
  (from, to, count) = (Int.max_value() - 1, Int.max_value(), Int.max_value())
  found = Summary { count, min: Int.min_value(), max: -count, sum: -(i128(count) << 63) }
  columns: List<Column> = [Column { from, to, summary: found, missing: count, is_gap: false }]
  expect table_of(Columns { from, to, count: 1 }, columns) == plain_table(columns)
}

test "a bar is always visible, and stays in its frame" (column: Summary, other: Summary) {
  columns = [(0, column), (1, other)].map(((from, summary)) => {
    Column { from, to: from + 1, summary, missing: 0, is_gap: false }
  })

  text = table_of(Columns { from: 0, to: 2, count: 2 }, columns)
  expect text.lines()[1].split('|').get(1) is some(drawn)
    and drawn.size == bar_width
    and drawn.has('#')
}
