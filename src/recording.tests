import system { FakeDisk }
import ./change { begin_replace, import_line, lines_of }

with Fs, Disk, FileInfo, FileControl = FakeDisk.new()

test "a core's own reader is of the same file, even if another has taken its name" {
  import_line(List.filled(1030, 7))
  saved = open("run")
  io.save("run/overview.blocks", "another file")
  span = saved.catalog.channels.get("a")?.track.top[0] else panic("it was imported")
  expect saved.with_own_reader(blocks => blocks.load(span).summary()) == span.summary
}

test "a core still reads a file that has lost its name" {
  import_line(List.filled(1030, 7))
  saved = open("run")
  io.remove("run/overview.blocks")
  span = saved.catalog.channels.get("a")?.track.top[0] else panic("it was imported")
  expect saved.with_own_reader(blocks => blocks.load(span).summary()) == span.summary
}

test "a recording that's open is still read whole once it has been replaced" {
  import_line(List.filled(1030, 7))
  saved = open("run")
  begin_replace("run").commit(lines_of("a 10Hz{" 8".repeat(1030)}"))
  span = saved.catalog.channels.get("a")?.track.top[0] else panic("it was imported")
  expect saved.with_own_reader(blocks => blocks.load(span).summary())?.max == 7
}
