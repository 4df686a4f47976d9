fn sample(tick: Tick, value: Int) -> Span {
  Span { start: tick, end: tick + 1, summary: summary.of_sample(value) }
}

fn pause(start: Tick, end: Tick) -> Span { Span { start, end, summary: none } }

expect Run { start: 7, values: [3, -8, 4] }.summary()
  == Summary { count: 3, min: -8, max: 4, sum: -1 }

expect Run { start: 7 }.summary() is none

expect summary_of([sample(0, 5), pause(1, 900), sample(900, 7)])
  == Summary { count: 2, min: 5, max: 7, sum: 12 }

test "spans tile a range only if they leave nothing out and don't overlap" {
  expect tile([sample(2, 0), pause(3, 9)], 2, 9)
  expect tile([], 4, 4)
  expect not tile([], 4, 5)
  expect not tile([sample(2, 0), pause(3, 9)], 1, 9)
  expect not tile([sample(2, 0), pause(3, 9)], 2, 10)
  expect not tile([sample(2, 0), pause(4, 9)], 2, 9)
  expect not tile([sample(2, 0), pause(2, 9)], 2, 9)
}

test "a block reads back as it was written" (block: Block) {
  expect bytes.try_decode<Block>(bytes.encode(block)) == block
}
