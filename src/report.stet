// Prints each channel's outline as a table, with a row for each display column.
//
// A table is measured before any of it is printed, which also finds a damaged block in time. If
// it's too long to keep, it's then worked out again, so that any number of columns fits in memory.
import cores
import io
import ./block_file { Damage, Reader }
import ./channel { Channel, DamagedChannel }
import ./layout { Extremes, Layout, Places }
import ./outline { Column, Outline }
import ./recording { Recording }
import ./timing { Columns }
import ./track { Shape }

// Tests pass smaller sizes.
pub data Sizes {
  max_kept_columns: Int = 1 << 14,
  shared_part_columns: Int = 128,  // how many columns a core works out at a time
  min_shared_reads: Int = 1500,    // an outline of fewer blocks isn't worth starting threads for
} where max_kept_columns >= 1, shared_part_columns >= 1

pub fn print(
  saved: Recording,
  channels: [(Text, Channel)],
  columns: Columns,
  sizes: Sizes = Sizes {},
) {
  var printer = Printer { places: layout.places_for(columns) }
  is_shared =
    channels.sum(((_, channel)) => i128(likely_reads(channel, columns))) >= sizes.min_shared_reads
  var plan = Plan {
    channel_count: channels.size,
    column_count: columns.count,
    part_columns: if is_shared { sizes.shared_part_columns } else { sizes.max_kept_columns },
    pass: if columns.count <= sizes.max_kept_columns { :keep } else { :measure },
  }

  if not is_shared {
    while plan.next() is some(part) {
      printer.add(part, work_out(part, channels, columns, saved.blocks), channels, columns)
    }

    return
  }

  _ = cores.fold_stream(
    plan,
    Plan.next,
    :in_order,
    printer,
    part => (part, saved.with_own_reader(blocks => work_out(part, channels, columns, blocks))),
    (edit shared, take done) => shared.add(done.0, done.1, channels, columns),
  )
}

// There's a block for each edge, unless the edges are closer together than that.
fn likely_reads(channel: Channel, columns: Columns) -> Int {
  start = max(channel.rate.first_tick_from(columns.from), channel.track.start)
  end = min(channel.rate.first_tick_from(columns.to), channel.track.end())
  min(max(end - start, 0) / Shape {}.block_samples, columns.count)
}

// A table takes one pass that keeps its columns, or one that measures them and one that prints.
type Pass = keep | measure | print

// One channel's columns, from `first` up to `end`.
data Part { channel: Int, pass: Pass, first: Int, end: Int }

// The parts that are still to do.
type Plan {
  channel_count: Int,
  column_count: Int,
  part_columns: Int,
  pass: Pass,
  channel: Int = 0,
  first: Int = 0,
}

fn Plan.next(edit self) -> Part? {
  if @channel == @channel_count { return none }
  end = @first + min(@part_columns, @column_count - @first)
  part = Part { channel: @channel, pass: @pass, first: @first, end }
  @first = end % @column_count
  if @first == 0 {
    (@pass, @channel) = match @pass {
      :keep => (Pass.keep, @channel + 1)
      :measure => (Pass.print, @channel)
      :print => (Pass.measure, @channel + 1)
    }
  }

  part
}

fn work_out(
  part: Part,
  channels: [(Text, Channel)],
  columns: Columns,
  blocks: Reader,
) -> List<Column> {
  (name, channel) = channels[part.channel]
  var outline = Outline(channel, columns, part.first, part.end)
  List.filled_by(
    part.end - part.first,
    _ => outline.next(blocks) else panic("it has more columns"),
  ) catch Damage(damage) {
    fail DamagedChannel { name, rate: channel.rate, damage }
  }
}

// What's known so far of the table that's being made.
type Printer {
  places: Places,
  extremes: Extremes = Extremes(),
  kept: List<List<Column>> = [],
  text: List<u8> = [],
}

const rows_at_once = 128
const write_bytes = 1 << 15

fn Printer.add(
  edit self,
  part: Part,
  take found: List<Column>,
  channels: [(Text, Channel)],
  columns: Columns,
) {
  if part.pass is not :print {
    for column in found { @extremes.add(column) }
  }

  if part.pass is not :measure { @kept.push(found) }
  is_last = part.end == columns.count
  if part.pass is not :print and not is_last { return }

  table = Layout(@extremes, @places, columns.to)
  io.with_stdout(add => {
    if part.pass is not :print {
      (name, channel) = channels[part.channel]
      @text.extend("{name} at {channel.rate.text()} Hz\n{table.heading()}")
    }

    for each_part in @kept {
      for rows in each_part.chunks(rows_at_once) {
        table.add_rows(rows, edit @text)
        if @text.size >= write_bytes {
          add(@text)
          @text.clear()
        }
      }
    }

    if is_last and part.pass is not :measure {
      @extremes = Extremes()
      if part.channel < channels.size - 1 { @text.push('\n') }
    }

    add(@text)
  })

  @text.clear()
  @kept.clear()
}
