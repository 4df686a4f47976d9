import system { FakeDisk }
import ./spans { Run }
import ./summary { Summary }

with Fs, Disk, FileInfo, FileControl = FakeDisk.new()

fn three_samples() -> Block { :samples(Run { start: 10, values: [3, -8, 4] }) }

fn save_three_samples() -> Span {
  var writer = Writer(0)
  span = writer.add(three_samples(), 10, 13)
  writer.flush(io.open_to_write("blocks"))
  span
}

// Loads the block the plain way, and checks that the fast way agrees, even on what's damaged.
fn load(span: Span) -> Block {
  blocks = Reader(io.open("blocks"))
  var window = Window()
  block = blocks.load(span) catch Damage(damage) {
    expect blocks.load_top([span], edit window, _ => true) fails Damage {
      problem: damage.problem,
      ..,
    }

    fail damage
  }

  match blocks.load_top([span], edit window, _ => true) {
    :samples(found) => expect found.summary(window.bytes, span.start, span.end) == block.summary()
    :spans(spans) => expect block == :spans(spans)
  }

  block
}

test "blocks read back, and each is one layer above what it holds" {
  low = save_three_samples()
  var writer = Writer(io.read("blocks").size)
  high = writer.add(:spans([low]), 10, 13)
  writer.flush(io.open_to_write("blocks"))

  expect load(low) == three_samples() and load(high) == :spans([low])
  expect low.layer() == 1 and high.layer() == 2
  expect high.summary == Summary { count: 3, min: -8, max: 4, sum: -1 }
}

test "a changed byte is noticed" (position: u8, flipped: u8) {
  span = save_three_samples()
  var saved = io.read("blocks")
  saved[Int(position) % saved.size] ^= max(flipped, 1)
  io.save("blocks", saved)
  expect load(span) fails Damage { problem: :bad_checksum, .. }
}

test "a file that was cut short is noticed" {
  span = save_three_samples()
  io.save("blocks", io.read("blocks")[1..])
  expect load(span) fails Damage { problem: :missing, .. }
}

test "an intact block of samples has to match its span" {
  span = save_three_samples()
  some(link) = span.detail else panic("it was saved")
  expect load(Span { ..span, end: 14 }) fails Damage { problem: :wrong_block, .. }
  expect load(Span { ..span, detail: Link { ..link, layer: 2 } }) fails Damage {
    problem: :wrong_block,
    ..,
  }

  expect load(Span {
    ..span,
    summary: Summary { count: 3, min: -8, max: 4, sum: 0 },
  }) fails Damage { problem: :wrong_summary, .. }

  expect load(Span { ..span, detail: Link { ..link, size: 0, checksum: 0 } }) fails Damage {
    problem: :unreadable,
    ..,
  }
}

test "an intact block of spans has to match the span above it" {
  low = save_three_samples()
  var writer = Writer(io.read("blocks").size)
  high = writer.add(:spans([low]), 10, 13)
  writer.flush(io.open_to_write("blocks"))
  some(link) = high.detail else panic("it was saved")

  expect load(Span { ..high, start: 9 }) fails Damage { problem: :wrong_block, .. }
  expect load(Span { ..high, detail: Link { ..link, layer: each(1, 3) } }) fails Damage {
    problem: :wrong_block,
    ..,
  }

  expect load(Span { ..high, summary: summary.of_sample(3) }) fails Damage {
    problem: :wrong_summary,
    ..,
  }
}

test "a forged sample that's too large for an Int isn't read as a negative one" {
  var saved = bytes.encode(Block.samples(Run { start: 0, values: [Int.max_value()] }))
  saved[saved.size - 1] = 0xff
  io.save("blocks", saved)
  detail = Link { layer: 1, offset: 0, size: saved.size, checksum: crc.crc32c(0, saved) }
  expect load(Span { start: 0, end: 1, summary: summary.of_sample(-1), detail }) fails Damage {
    problem: :unreadable,
    ..,
  }
}

test "a block is still read if the one that's fetched with it was cut short" {
  var writer = Writer(0), window = Window()
  first = writer.add(three_samples(), 10, 13)
  second = writer.add_samples(13, [1, 2])
  writer.flush(io.open_to_write("blocks"))
  io.open_to_write("blocks").resize(writer.end() - 1)

  blocks = Reader(io.open("blocks"))
  :samples(found) = blocks.load_top([second, first], edit window, _ => true) else panic("it's raw")
  expect [10, 11, 12].map(tick => found.summary(window.bytes, tick, tick + 1).sum) == [3, -8, 4]
  expect blocks.load_top([second], edit window, _ => true) fails Damage { problem: :missing, .. }
}

test "one read fetches only as many blocks as fit in its limit" {
  (block_count, fitting) = (5, 4)
  size = read_ahead_bytes / fitting
  stack = List.filled_by(block_count, i => Span {
    start: i,
    end: i + 1,
    summary: summary.of_sample(0),
    detail: Link { layer: 1, offset: i * size, size, checksum: 0 },
  })

  expect first_to_fetch(stack.reversed(), _ => true) == block_count - fitting
}
