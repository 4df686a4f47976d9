import ./summary { Summary }

const pairs = Shape { block_samples: 2, block_spans: 2 }

fn Track.layers(self) -> List<(Int, Int, Int)> {
  @top.map(span => (Int(span.layer()), Int(span.start), Int(span.end)))
}

test "full blocks carry into longer and longer spans" {
  var track = Track(), out = Writer(0)
  for value in 0..15 { track.push(value, edit out, pairs) }

  expect track.layers() == [(3, 0, 8), (2, 8, 12), (1, 12, 14)]
  expect track.top[0].summary == Summary { count: 8, min: 0, max: 7, sum: 28 }
  expect track.open == Run { start: 14, values: [14] }
}

test "a pause of any length is one span, with no summary" {
  var track = Track(), out = Writer(0)
  track.push(5, edit out)
  track.pause_until(1 << 60, edit out)
  track.push(6, edit out)

  expect track.layers() == [(1, 0, 1), (1, 1, 1 << 60)]
  expect track.top[1].summary is none
}

test "a late first sample moves the start, and a pause of no ticks changes nothing" {
  var track = Track(), out = Writer(0)
  track.pause_until(100, edit out)
  track.push(5, edit out)
  track.pause_until(101, edit out)

  expect track == Track { start: 100, open: Run { start: 100, values: [5] } }
}

type Small = Int where 1 <= it <= 4

test "pushing many samples at once is the same as pushing each" (
  bursts: List<(Bool, List<i32>)>,
  block_samples: Small,
) {
  shape = Shape { block_samples, block_spans: 2 }
  var fast = Track(), fast_out = Writer(0), plain = Track(), plain_out = Writer(0)
  for (pauses, values) in bursts {
    fast.pause_until(fast.end() + Int(pauses), edit fast_out, shape)
    plain.pause_until(plain.end() + Int(pauses), edit plain_out, shape)
    fast.push_all(values, edit fast_out, shape)
    for value in values { plain.push(value, edit plain_out, shape) }
  }

  // The spans have each block's place and checksum.
  expect fast == plain and fast_out.end() == plain_out.end()
}
