import system { FakeDisk }
import ./timing

with Fs, Disk, FileInfo, FileControl = FakeDisk.new()

fn import_line(values: List<Int>) {
  var change = begin_import("run")
  change.add_line(Line { channel: "a", rate: timing.parse_rate("10"), values })
  change.commit()
}

test "an import reads back" {
  import_line(List.filled(2500, 7))
  saved = open("run")
  expect saved.catalog.channels.get("a")?.track.end() == 2500
  expect saved.catalog.block_bytes == io.read("run/overview.blocks").size
}

test "a change drops what an unfinished run left" {
  import_line(List.filled(2500, 7))
  clean = io.read("run/overview.blocks")
  io.save("run/overview.blocks", clean + "left over".bytes)
  begin_append("run").commit()
  expect io.read("run/overview.blocks") == clean
}

test "any change to a catalog is noticed" {
  import_line(List.filled(1030, 7))
  intact = io.read("run/overview.catalog")
  for at in 0..intact.size {
    var flipped = copy intact
    flipped[at] ^= 0x10
    expect decode_catalog(flipped) is none
    expect decode_catalog(intact[..at]) is none
  }
}
