// Prints each channel's outline as a table, with a row for each display column.
//
// A table is measured before any of it is printed, which also finds a damaged block in time. If
// it's too long to keep, it's then worked out again, so that any number of columns fits in memory.
import cores
import ./block_file { Damage, Reader }
import ./channel { Channel, DamagedChannel }
import ./cursor { loaded_truly }
import ./outline { Column, Outline, are_columns_from }
import ./plan { Part, Place, Plan }
import ./printer { Printer, Worked }
import ./recording { Recording }
import ./summary { Sample }
import ./timing { Columns }
import ./track { Shape }

// Tests pass smaller sizes.
pub data ReportSizes {
  max_kept_columns: Int = 1 << 14,
  shared_part_columns: Int = 128,  // how many columns a core works out at a time
  min_shared_reads: Int = 1500,    // an outline of fewer blocks isn't worth starting threads for
} where max_kept_columns >= 1, shared_part_columns >= 1

pub fn print(
  saved: Recording,
  channels: [(Text, Channel)],
  columns: Columns,
  sizes: ReportSizes = ReportSizes {},
) {
  claim if succeeds { Printer.finish(channel_count: channels.size) returned _ }
  claim never uses files except [work_out, Recording.with_own_reader]

  is_shared =
    channels.sum(((_, channel)) => i128(likely_reads(channel, columns))) >= sizes.min_shared_reads
  part_columns = if is_shared { sizes.shared_part_columns } else { sizes.max_kept_columns }
  start = Place {
    channel: 0,
    pass: if columns.count <= sizes.max_kept_columns { :keep } else { :measure },
    column: 0,
  }

  var plan = Plan(start, channels.size, columns.count, part_columns)
  var printer = Printer(start, columns)
  if is_shared {
    (printer, _) = cores.fold_stream(
      plan,
      Plan.next,
      :in_order,
      printer,
      part => saved.with_own_reader(blocks => work_out(part, channels, columns, blocks)),
      (edit shared, take worked) => shared.add(worked, channels),
    )
  } else {
    while plan.next() is some(part) {
      printer.add(work_out(part, channels, columns, saved.blocks), channels)
    }
  }

  printer.finish(channels.size)
}

// There's a block for each edge, unless the edges are closer together than that.
fn likely_reads(channel: Channel, columns: Columns) -> Int {
  start = max(channel.rate.first_tick_from(columns.from), channel.track.start)
  end = min(channel.rate.first_tick_from(columns.to), channel.track.end())
  min(max(end - start, 0) / Shape {}.block_samples, columns.count)
}

fn work_out(part: Part, channels: [(Text, Channel)], columns: Columns, blocks: Reader) -> Worked {
  require 0 <= part.start.channel < channels.size
  claim if succeeds { result.part == part }

  spec wanted = channels[part.start.channel].1
  claim every samples: List<Sample> {
    if succeeds and wanted.track.holds(samples) and loaded_truly(samples) {
      every column in result.found { column.is_true_of(samples, wanted.rate) }
    }
  }

  // So `Outline.next`'s claims cover all that's read.
  claim never uses files except [Outline.next]
  claim before Outline.next(reading, _) {
    reading.columns == columns and reading.rate == wanted.rate
  }

  (name, channel) = channels[part.start.channel]
  first = part.start.column
  var outline = Outline(channel, columns, first, part.end), found = List<Column>()
  found.reserve(part.end - first)
  while outline.done < part.end {
    invariant outline.done == first + found.size <= part.end
      and are_columns_from(first, found, columns)
    invariant every samples: List<Sample> {
      if channel.track.holds(samples) and loaded_truly(samples) {
        outline.is_true_of(samples)
          and every column in found { column.is_true_of(samples, channel.rate) }
      }
    }

    column = outline.next(blocks) catch Damage(damage) {
      fail DamagedChannel { name, rate: channel.rate, damage }
    }

    found.push(column else panic("it has more columns"))
  }

  Worked(part, columns, found)
}
