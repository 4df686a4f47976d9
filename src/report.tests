import io
import system { FakeDisk, FakeStdout }
import ./change
import ./ingest

with Fs, Disk, FileInfo, FileControl = FakeDisk.new(), Stdout, Console = FakeStdout.new()

fn import_two_channels() {
  samples = List.filled_by(1100, i => " {i * 37 % 1001 - 500}").join("")
  io.save("input", "slow 0.1Hz 4 5\nslow @40 6\nfast 100Hz{samples}\nfast @30{samples}\n")
  change.begin_import("run").commit(ingest.open("input"))
}

// Returns what's printed, and then the damage if there's any.
fn printed(count: Int, sizes: ReportSizes) -> Text {
  saved = recording.open("run")
  channels = saved.catalog.channels.map((name, channel) => (Text(name), channel))
  before = Stdout.out.size
  print(
    saved,
    channels,
    Columns { from: 0, to: 50_000_000_000, count },
    sizes,
  ) catch DamagedChannel(e) {
    return "{Stdout.out[before..].utf8_lossy()}{e}"
  }

  Stdout.out[before..].utf8_lossy()
}

type Small = Int where 1 <= it <= 12

test "however an outline is cut into parts and shared out, it prints the same" (
  count: Small,
  max_kept_columns: Small,
  shared_part_columns: Small,
  is_shared: Bool,
  is_damaged: Bool,
) {
  import_two_channels()
  if is_damaged {
    var blocks = io.read("run/overview.blocks")
    blocks[blocks.size - 1] ^= 1
    io.save("run/overview.blocks", blocks)
  }

  min_shared_reads = if is_shared { 0 } else { 1000 }
  sizes = ReportSizes { max_kept_columns, shared_part_columns, min_shared_reads }
  expect printed(count, sizes) == printed(count, ReportSizes {})
}

test "whichever core finds damage, only the channels before it are printed" {
  import_two_channels()
  intact = printed(9, ReportSizes {})
  var blocks = io.read("run/overview.blocks")
  for at in [100, blocks.size - 1] { blocks[at] ^= 1 }
  io.save("run/overview.blocks", blocks)

  damage = "channel fast is damaged in layer 1, from 0 to 10.24 s: its block fails its checksum"
  simulate(only: [], () => {
    expect printed(9, ReportSizes { shared_part_columns: 2, min_shared_reads: 0 })
      == intact.cut_text("fast at").0 + damage
  })
}

test "output that's lost partway through a table fails the outline" {
  import_two_channels()
  Stdout.lost = true
  expect printed(each(3, 600), ReportSizes {}) fails io.Error { .. }
}
