// Joins the parts of an outline into tables, and prints them.
import io
import ./cells { Places, write_bytes }
import ./channel { Channel }
import ./layout { ColumnExtremes, Layout }
import ./outline { Column, are_columns_from, are_consecutive }
import ./plan { Part, Place }
import ./timing { Columns }

// A part, and the columns that were worked out for it.
pub type Worked { pub readonly part: Part, columns: Columns, pub readonly found: List<Column> }
  claim @part.end == @part.start.column + @found.size
  claim are_columns_from(@part.start.column, @found, @columns)

pub fn Worked.new(part: Part, columns: Columns, take found: List<Column>) -> Worked {
  proved require part.end == part.start.column + found.size
  proved require are_columns_from(part.start.column, found, columns)

  Worked { part, columns, found }
}

pub type Printer {
  place: Place,  // where the next part has to start
  columns: Columns,
  places: Places,
  extremes: ColumnExtremes = ColumnExtremes(),
  kept: List<List<Column>> = [],
  output: TableText = TableText {},
}
  // Each channel before this one has had its table, with a row for each column, in order.
  claim @output.tables.size == @place.channel
  claim every table in @output.tables { is_whole(table, @columns) }

  // This one has had its columns so far, unless they're only being measured.
  claim are_columns_from(0, @taken(), @columns)
  claim @taken().size == if @place.pass is :measure { 0 } else { @place.column }
  claim every part in @kept { are_consecutive(part) }

// The columns of this table that have been printed, and then those that are waiting.
spec fn Printer.taken(self) -> [Column] { @output.rows + @kept.flat_map(part => part) }

spec fn is_whole(table: [Column], columns: Columns) -> Bool {
  table.size == columns.count and are_columns_from(0, table, columns)
}

pub fn Printer.new(start: Place, columns: Columns) -> Printer {
  require start.channel == 0 and start.column == 0

  Printer { place: start, columns, places: layout.places_for(columns) }
}

// A proof can't tell what order the cores hand parts over in, so that's checked here.
pub fn Printer.add(edit self, take worked: Worked, channels: [(Text, Channel)]) {
  require worked.part.start == @place and worked.columns == @columns
  claim @place == worked.part.place_after(@columns.count) and @columns == old @columns

  // The rows are those of the columns that it's given, and no others.
  claim if worked.part.start.pass is not :measure {
    if worked.part.end == @columns.count {
      @output.tables == old @output.tables + [(old self).taken() + worked.found]
    } else {
      @output.tables == old @output.tables and @taken() == (old self).taken() + worked.found
    }
  }

  claim never uses Layout.add_rows except [TableText.add_rows]

  Worked { part, found, .. } = take worked
  pass = part.start.pass
  is_last = part.end == @columns.count
  if pass is not :print {
    for column in found { @extremes.add(column) }
  }

  if pass is not :measure { @kept.push(found) }
  @place = part.place_after(@columns.count)
  if pass is not :print and not is_last { return }

  layout = Layout(@extremes, @places, @columns.to)
  if pass is not :print {
    (name, channel) = channels[part.start.channel]
    @output.text.extend("{name} at {channel.rate.text()} Hz\n{layout.heading()}")
  }

  @output.add_parts(@kept, layout)
  @kept.clear()
  if is_last and pass is not :measure {
    @extremes = ColumnExtremes()
    @output.end_table(part.start.channel == channels.size - 1)
  }

  @output.flush()
}

// Every channel has had its whole table.
pub fn Printer.finish(self, channel_count: Int) {
  require @place.channel == channel_count
  claim @output.tables.size == channel_count
  claim every table in @output.tables { is_whole(table, @columns) }
}

const rows_at_once = 128

// The text that's waiting to be printed. For proofs, it notes each column that's given a row.
type TableText {
  text: List<u8> = [],
  failure: io.Error? = none,  // waits for `flush`, so that a Printer is never left partway
  rows: ProofOnly<List<Column>> = proof_only([]),
  tables: ProofOnly<List<List<Column>>> = proof_only([]),
}

fn TableText.add_parts(edit self, parts: [List<Column>], layout: Layout) {
  proved require every part in parts { are_consecutive(part) }
  claim @rows == old @rows + parts.flat_map(part => part) and @tables == old @tables

  for part in parts {
    spec before = @rows
    var at: Size = 0
    while at < part.size {
      invariant at <= part.size and @rows == before + part[..at] and @tables == old @tables

      rows = part[at..].first_items(rows_at_once)
      @add_rows(rows, layout)
      at += rows.size
    }
  }
}

fn TableText.add_rows(edit self, rows: [Column], layout: Layout) {
  proved require are_consecutive(rows)
  claim @rows == old @rows + rows and @tables == old @tables
  claim Layout.add_rows.calls.size == 1
  claim before Layout.add_rows(_, given, _) { given == rows }

  layout.add_rows(rows, edit @text)
  @rows = proof_only(@rows + rows)
  if @text.size >= write_bytes { @write() }
}

fn TableText.end_table(edit self, is_last: Bool) {
  if not is_last { @text.push('\n') }
  @tables = proof_only(@tables + [@rows])
  @rows = proof_only([])
}

fn TableText.write(edit self) {
  claim @rows == old @rows and @tables == old @tables

  if @failure is none {
    io.with_stdout(add => add(@text)) catch e { @failure = e }
  }

  @text.clear()
}

fn TableText.flush(edit self) {
  claim @rows == old @rows and @tables == old @tables

  @write()
  if @failure is some(error) { fail error }
}
