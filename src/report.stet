// Prints a channel's outline as a table, with a row for each display column.
import ./block_file { Reader }
import ./channel { Channel }
import ./layout { Extremes, Layout }
import ./outline { Column, Outline }
import ./timing { Columns }

const max_kept_columns = 1 << 14
const rows_at_once = 256

// The outline is measured before any of it is printed, which also finds a damaged block in time. If
// it's too long to keep, it's then worked out again, so that any number of columns fits in memory.
pub fn print<E>(
  name: Str,
  channel: Channel,
  columns: Columns,
  blocks: Reader,
  add: fn([u8]) fails E,
) {
  is_kept = columns.count <= max_kept_columns
  var extremes = Extremes(), kept = List<Column>(), outline = Outline(channel, columns)
  while outline.next(blocks) is some(column) {
    extremes.add(column)
    if is_kept { kept.push(column) }
  }

  table = Layout(extremes, layout.places_for(columns), columns.to)
  add("{name} at {channel.rate.text()} Hz\n{table.heading()}")
  if not is_kept {
    outline = Outline(channel, columns)
    while outline.next(blocks) is some(column) {
      if kept.size == max_kept_columns {
        print_rows(table, kept, add)
        kept.clear()
      }

      kept.push(column)
    }
  }

  print_rows(table, kept, add)
}

fn print_rows<E>(table: Layout, columns: [Column], add: fn([u8]) fails E) {
  var text = List<u8>()
  for batch in columns.chunks(rows_at_once) {
    text.clear()
    table.add_rows(batch, edit text)
    add(text)
  }
}
