// The plain version is `bytes.try_decode`.
import bytes
import ./spans { Block }

fn has_narrow_sum(span: Span) -> Bool { Int.of(span.summary?.sum else 0) is not none }

test "a block reads back, unless it's empty or has a huge sum" (spans: List<Span>) {
  is_usual = not spans.is_empty() and spans.all(has_narrow_sum)
  expect decode(bytes.encode(Block.spans(spans))) == if is_usual { some(spans) } else { none }
}

test "whatever byte is changed, nothing is read that the plain version wouldn't read" {
  link = Link { layer: 1, offset: 70_000, size: 24, checksum: 0xffff_ffff }
  spans: List<Span> = [
    Span {
      start: 23,
      end: 300,
      summary: Summary { count: 2, min: -3, max: 4, sum: -25 },
      detail: link,
    },
    Span { start: 300, end: 1 << 62, summary: none },
    Span { start: 1 << 62, end: (1 << 62) + 1, summary: summary.of_sample(Int.min_value()) },
  ]

  intact = bytes.encode(Block.spans(spans))
  expect decode(intact) == spans
  for at in 0..intact.size {
    expect decode(intact[..at]) is none
    var changed = copy intact
    for byte in 0..256 {
      changed[at] = u8(byte)
      if decode(changed) is some(found) {
        expect bytes.try_decode<Block>(changed) == Block.spans(found)
      }
    }
  }
}
