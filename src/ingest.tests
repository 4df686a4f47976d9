import system { FakeDisk }
import ./tail { NoTail }

with Fs, Disk, FileInfo, FileControl = FakeDisk.new(), Room = NoTail()

fn line_of(start: Str, count: Int) -> Text {
  "{start}{List.filled_by(count, i => " {i * 37 % 1001 - 500}").join("")}\n"
}

fn long_input() -> Text {
  line_of("a 9Hz", 1500) + line_of("b 2Hz @4", 30) + line_of("# b", 50) + line_of("a @900", 1100)
}

// Returns the catalog and the block file.
fn result_of(take source: Source, pace: Pace) -> (Catalog, List<u8>) {
  io.save("blocks", "")
  catalog = add_lines(source, Catalog {}, io.open_to_write("blocks"), 0, pace)
  (catalog, io.read("blocks"))
}

const small_pieces = Pace { piece_bytes: 400, sync_bytes: 1000, workers: 3 }

test "in whatever order the cores run, they write what one stream does" {
  io.save("input", long_input())
  expected = result_of(:stream(io.reader("input")), Pace {})
  expect expected.0.block_bytes == expected.1.size > 0
  simulate(only: [], () => { expect result_of(open("input"), small_pieces) == expected })
}

test "the cores write what one stream does for a few lines, which leave time to try more orders" {
  io.save("input", "a 1Hz 1\na @3 2\na @5 3 4\n")
  expected = result_of(:stream(io.reader("input")), Pace {})
  bytewise = Pace { piece_bytes: 1, sync_bytes: 1, workers: 3 }
  simulate(only: [], () => { expect result_of(open("input"), bytewise) == expected })
}

test "the first bad line stops every core" {
  io.save("input", long_input() + "b 1 x\n" + line_of("a", 500) + "c 1\n" + line_of("a", 500))
  simulate(only: [], () => {
    expect result_of(open("input"), small_pieces) fails BadLine { number: 5, .. }
  })
}

test "a file that's cut off is refused on many cores too" {
  io.save("input", long_input().trim_end())
  expect result_of(open("input"), small_pieces) fails BadLine { number: 4, .. }
}

test "a file that becomes shorter isn't taken for a whole one" {
  io.save("input", long_input())
  Disk.read_at_yielding.answer_next(:ok(0))
  expect result_of(open("input"), small_pieces) fails io.Error { reason: :busy, .. }
}

test "a sync that fails along the way fails the batch" {
  io.save("input", long_input())
  io.save("blocks", "")
  blocks = io.open_to_write("blocks")
  Disk.sync.answer_next(:failed(:full))
  expect add_lines(open("input"), Catalog {}, blocks, 0, small_pieces) fails io.Error {
    reason: :full,
    ..,
  }
}

test "a sync that fails while a stream is read fails the batch" {
  io.save("input", line_of("a 9Hz", 1100) + "# {"-".repeat(1 << 18)}\n")
  io.save("blocks", "")
  (lines, blocks) = (io.reader("input"), io.open_to_write("blocks"))
  Disk.sync_yielding.answer_next(:failed(:full))
  expect add_lines(:stream(lines), Catalog {}, blocks, 0, small_pieces) fails io.Error {
    reason: :full,
    ..,
  }
}
