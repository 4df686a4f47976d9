import io
import system { FakeDisk }
import ./block_file { Writer }
import ./change
import ./ingest
import ./recording

with Fs, Disk, FileInfo, FileControl = FakeDisk.new()

const second = 1_000_000_000

// Outlines a 1 Hz channel that has zeros at 1, 2 and 3 s, and then 8 and -5 at 6 and 7 s.
fn outline_of(from: Time, to: Time, count: Int) -> List<Column> {
  var channel = Channel(Rate { samples: 1, seconds: 1 })
  var out = Writer(0)
  channel.record(1, [0, 0, 0], edit out)
  channel.record(6, [8, -5], edit out)
  out.flush(io.open_to_write("blocks"))

  blocks = Reader(io.open("blocks"))
  var outline = Outline(channel, Columns { from, to, count }, 0, count), columns = List<Column>()
  while outline.next(blocks) is some(column) { columns.push(column) }
  columns
}

// Draws a column with samples as #, a gap as _, and one that's between samples as a dot.
fn sketch(columns: [Column]) -> Text {
  columns.map(c => if c.is_gap { "_" } else if c.summary is none { "." } else { "#" }).join("")
}

test "a pause is a gap, and recorded zeros aren't" {
  expect sketch(outline_of(0, 10 * second, 10)) == "_###__##__"
}

test "zoomed in, a pause differs from the wait for the next sample" {
  expect sketch(outline_of(0, 9 * second, 18)) == "__#.#.#.____#.#.__"
  expect sketch(outline_of(3 * second + 1, 4 * second, 2)) == ".."
  expect sketch(outline_of(4 * second + 1, 5 * second, 2)) == "__"
}

test "a pause inside a column is counted, and adds no zeros" {
  expect outline_of(4 * second, 7 * second, 1) == [
    Column {
      from: 4 * second,
      to: 7 * second,
      summary: Summary { count: 1, min: 8, max: 8, sum: 8 },
      missing: 2,
      is_gap: false,
    },
  ]
}

test "a sample on an edge is in the later column" {
  expect outline_of(6 * second, 8 * second, 2).map(c => c.summary?.max) == [8, -5]
  expect outline_of(6 * second + 1, 7 * second + 1, 1)[0].summary?.max == -5
}

test "no sample is lost or counted twice, however the time is cut up" (count: u8, extra: u32) {
  columns = outline_of(0, 8 * second + extra, 1 + Int(count))
  expect columns.sum(column => column.summary?.count else 0) == 5
}

test "the range may be all the time there is" {
  expect sketch(outline_of(0, Int.max_value(), 3)) == "#__"
}

// A claim whose premises nothing could meet would be true of any code. So this takes a real
// recording, and checks that the premises hold for its samples, and not for others.

// Each burst needs another packing, and there's a pause before it.
fn bursts_of_each_packing() -> List<Sample> {
  peaks = [200, -100, 60_000, -30_000, 1 << 31, -(1 << 20), 1 << 40, -(1 << 40)]
  List.filled_by(7 * peaks.size, i => Sample {
    tick: 2 + i + i / 7 * 3,
    value: peaks[i / 7] / (1 + i % 7),
  })
}

fn imported(samples: [Sample]) -> (Channel, Reader) {
  io.save("input", samples.map(sample => "a 1Hz @{sample.tick} {sample.value}\n").join(""))
  change.begin_import("run").commit(ingest.open("input"))
  saved = recording.open("run")
  (saved.catalog.channels.get("a") else panic("it was imported"), saved.blocks)
}

// Works out every column. It's told whether the samples are the channel's own.
fn outline_all(
  channel: Channel,
  blocks: Reader,
  count: Int,
  samples: [Sample],
  are_its_own: Bool,
) -> List<Column> {
  tested claim succeeds and channel.track.holds(samples) and loaded_truly(samples) == are_its_own
  tested claim succeeds
    and result.all(column => column.is_true_of(samples, channel.rate)) == are_its_own

  var outline = Outline(channel, Columns { from: 0, to: 141 * second, count }, 0, count)
  List.filled_by(count, _ => outline.next(blocks) else panic("it has more columns"))
}

test "a real recording meets the premises of an exact outline" {
  // With its pauses, this has enough blocks to fill one in the layer above.
  samples =
    bursts_of_each_packing() + List.filled_by(40, i => Sample { tick: 90 + i + i / 4, value: i })
  (channel, blocks) = imported(samples)
  expect channel.track.top[0].layer() == 2 and not channel.track.open.values.is_empty()
  for count in [47, 300] { _ = outline_all(channel, blocks, count, samples, true) }

  // No summary shows that two samples have changed places, but their block does.
  for first in 0..56 by 7 {
    var swapped = copy samples
    (swapped[first].value, swapped[first + 1].value) =
      (samples[first + 1].value, samples[first].value)
    _ = outline_all(channel, blocks, 141, swapped, false)
  }
}
