import system { FakeDisk }
import ./spans { Run }
import ./summary { Summary }

with Fs, Disk, FileInfo, FileControl = FakeDisk.new()

fn three_samples() -> Block { :samples(Run { start: 10, values: [3, -8, 4] }) }

fn save_three_samples() -> Span {
  var writer = Writer(0)
  span = writer.add(three_samples(), 10, 13)
  writer.flush(io.open_to_write("blocks"))
  span
}

fn load(span: Span) -> Block { Reader(io.open("blocks")).load(span) }

test "blocks read back, and each is one layer above what it holds" {
  low = save_three_samples()
  var writer = Writer(io.read("blocks").size)
  high = writer.add(:spans([low]), 10, 13)
  writer.flush(io.open_to_write("blocks"))

  expect load(low) == three_samples() and load(high) == :spans([low])
  expect low.layer() == 1 and high.layer() == 2
  expect high.summary == Summary { count: 3, min: -8, max: 4, sum: -1 }
}

test "a changed byte is noticed" (position: u8, flipped: u8) {
  span = save_three_samples()
  var saved = io.read("blocks")
  saved[Int(position) % saved.size] ^= max(flipped, 1)
  io.save("blocks", saved)
  expect load(span) fails Damage { problem: :bad_checksum, .. }
}

test "a file that was cut short is noticed" {
  span = save_three_samples()
  io.save("blocks", io.read("blocks")[1..])
  expect load(span) fails Damage { problem: :missing, .. }
}

test "an intact block has to match its span" {
  span = save_three_samples()
  some(link) = span.detail else panic("it was saved")
  expect load(Span { ..span, end: 14 }) fails Damage { problem: :wrong_block, .. }
  expect load(Span { ..span, detail: Link { ..link, layer: 2 } }) fails Damage {
    problem: :wrong_block,
    ..,
  }

  expect load(Span {
    ..span,
    summary: Summary { count: 3, min: -8, max: 4, sum: 0 },
  }) fails Damage { problem: :wrong_summary, .. }

  expect load(Span { ..span, detail: Link { ..link, size: 0, checksum: 0 } }) fails Damage {
    problem: :unreadable,
    ..,
  }
}
