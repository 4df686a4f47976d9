import io
import system { FakeDisk }
import ./block_file { Writer }

with Fs, Disk, FileInfo, FileControl = FakeDisk.new()

const second = 1_000_000_000

// Outlines a 1 Hz channel that has zeros at 1, 2 and 3 s, and then 8 and -5 at 6 and 7 s.
fn outline_of(from: Time, to: Time, count: Int) -> List<Column> {
  var channel = Channel(Rate { samples: 1, seconds: 1 })
  var out = Writer(0)
  channel.record(1, [0, 0, 0], edit out)
  channel.record(6, [8, -5], edit out)
  out.flush(io.open_to_write("blocks"))

  blocks = Reader(io.open("blocks"))
  var outline = Outline(channel, Columns { from, to, count }, 0, count), columns = List<Column>()
  while outline.next(blocks) is some(column) { columns.push(column) }
  columns
}

// Draws a column with samples as #, a gap as _, and one that's between samples as a dot.
fn sketch(columns: [Column]) -> Text {
  columns.map(c => if c.is_gap { "_" } else if c.summary is none { "." } else { "#" }).join("")
}

test "a pause is a gap, and recorded zeros aren't" {
  expect sketch(outline_of(0, 10 * second, 10)) == "_###__##__"
}

test "zoomed in, a pause differs from the wait for the next sample" {
  expect sketch(outline_of(0, 9 * second, 18)) == "__#.#.#.____#.#.__"
  expect sketch(outline_of(3 * second + 1, 4 * second, 2)) == ".."
  expect sketch(outline_of(4 * second + 1, 5 * second, 2)) == "__"
}

test "a pause inside a column is counted, and adds no zeros" {
  expect outline_of(4 * second, 7 * second, 1) == [
    Column {
      from: 4 * second,
      to: 7 * second,
      summary: Summary { count: 1, min: 8, max: 8, sum: 8 },
      missing: 2,
      is_gap: false,
    },
  ]
}

test "a sample on an edge is in the later column" {
  expect outline_of(6 * second, 8 * second, 2).map(c => c.summary?.max) == [8, -5]
  expect outline_of(6 * second + 1, 7 * second + 1, 1)[0].summary?.max == -5
}

test "no sample is lost or counted twice, however the time is cut up" (count: u8, extra: u32) {
  columns = outline_of(0, 8 * second + extra, 1 + Int(count))
  expect columns.sum(column => column.summary?.count else 0) == 5
}

test "the range may be all the time there is" {
  expect sketch(outline_of(0, Int.max_value(), 3)) == "#__"
}
