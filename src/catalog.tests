import ./channel { TimeError }
import ./spans { Run }

fn catalog_of(text: Str) -> Catalog {
  var catalog = Catalog {}, out = Writer(0)
  for each_line in text.lines() {
    if input.parse_line(each_line) is some(line) { catalog.add_line(line, edit out) }
  }

  catalog
}

test "each channel keeps its own clock" {
  catalog = catalog_of("fast 10Hz 1 2\nslow 0.5Hz @4 7\nfast 3\nidle 1Hz")
  expect catalog.channels.get("fast")?.track.open == Run { start: 0, values: [1, 2, 3] }
  expect catalog.channels.get("fast")?.extent() == (0, 300_000_000)
  expect catalog.channels.get("slow")?.extent() == (4_000_000_000, 6_000_000_000)
  expect catalog.channels.get("idle") is some(idle) and idle.extent() is none
}

test "a time with a little jitter, or the same rate again, makes no pause" {
  expect catalog_of("a 1Hz 5\na @0.99 6\na 2/2Hz @2.01 7") == catalog_of("a 1Hz 5 6 7")
}

test "a channel can't go back, change its rate or run past the latest time" {
  expect catalog_of("a 1Hz 5 6\na @1.4 7") fails TimeError.goes_back(1_000_000_000)
  expect catalog_of("a 1Hz @9 5\na @2 7") fails TimeError.goes_back(9_000_000_000)
  expect catalog_of("a 1Hz\na 2Hz") fails ChannelError.changed_rate("a", _)
  expect catalog_of("a 1Hz @9223372035 1").channels.size == 1
  expect catalog_of("a 1Hz @9223372035 1 2") fails TimeError.too_late
  expect catalog_of("a 1Hz @9223372036.8 1") fails TimeError.too_late
}

test "a new channel needs a rate and a printable name" {
  expect catalog_of("a 1 2") fails ChannelError.needs_rate("a")
  expect catalog_of("\u{1b}c 1Hz") fails ChannelError.bad_name(_)
  expect catalog_of("Öldruck 1Hz").channels.has("Öldruck")
}
