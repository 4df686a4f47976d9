import system { FakeDisk }

with Fs, Disk, FileInfo, FileControl = FakeDisk.new()

fn lines_of(text: Str) -> Source {
  io.save("input", text)
  ingest.open("input")
}

fn import_line(values: List<Int>) {
  begin_import("run").commit(lines_of("a 10Hz{values.map(value => " {value}").join("")}"))
}

test "an import reads back" {
  import_line(List.filled(2500, 7))
  saved = open("run")
  expect saved.catalog.channels.get("a")?.track.end() == 2500
  expect saved.catalog.block_bytes == io.read("run/overview.blocks").size
}

test "a change drops what an unfinished run left" {
  import_line(List.filled(2500, 7))
  clean = io.read("run/overview.blocks")
  io.save("run/overview.blocks", clean + "left over".bytes)
  begin_append("run").commit(lines_of(""))
  expect io.read("run/overview.blocks") == clean
}

test "any change to a catalog is noticed" {
  import_line(List.filled(1030, 7))
  intact = io.read("run/overview.catalog")
  for at in 0..intact.size {
    var flipped = copy intact
    flipped[at] ^= 0x10
    expect decode_catalog(flipped) is none
    expect decode_catalog(intact[..at]) is none
  }
}

test "a core's own reader is of the same file, even if another has taken its name" {
  import_line(List.filled(1030, 7))
  saved = open("run")
  io.save("run/overview.blocks", "another file")
  span = saved.catalog.channels.get("a")?.track.top[0] else panic("it was imported")
  expect saved.with_own_reader(blocks => blocks.load(span).summary()) == span.summary
}

test "a core still reads a file that has lost its name" {
  import_line(List.filled(1030, 7))
  saved = open("run")
  io.remove("run/overview.blocks")
  span = saved.catalog.channels.get("a")?.track.top[0] else panic("it was imported")
  expect saved.with_own_reader(blocks => blocks.load(span).summary()) == span.summary
}

test "real lines meet the premises of the proof about batches" {
  texts = ["a 2Hz 1 2", "b 1Hz @3", "a", "a @4.1 5"]
  additions = texts.map(text => Addition {
    line: input.parse_start(text) else panic("it isn't blank"),
    more: [7],
  })

  pairs = [(0, 1), (1, 2), (2, 7), (3, 7), (8, 5), (9, 7)]
  samples = pairs.map(((tick, value)) => Sample { tick, value })
  claim are_accepted(additions) and give(additions, "a", samples)
  claim not give(additions, "a", samples[1..]) and not give(additions, "b", samples)

  whole = add_in_batches(additions, [])
  expect add_in_batches(additions, [1, 2, 3]).channels == whole.channels
  claim whole.channels.get("a") is some(channel) and channel.track.holds(samples)
}
