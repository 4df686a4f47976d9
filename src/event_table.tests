import ./model { Found, Reading, table_of }

fn text_of(events: [Event], rate: Rate) -> Text {
  var extremes = EventExtremes(rate)
  for event in events { extremes.add(event) }
  table = Table(extremes)
  var rows = List<u8>()
  for event in events { table.add_row(event, edit rows) }
  table.heading() + rows.utf8_lossy()
}

test "each column of times has its own width, and they all have the same places" {
  events = [
    Event { start: 4, end: 8, count: 3, peak: -70, peak_tick: 6, is_edge: false },
    Event { start: 396, end: 400, count: 1_234_567, peak: 51, peak_tick: 396, is_edge: true },
  ]

  expect text_of(events, Rate { samples: 4, seconds: 1 }) == """
    from     to   beyond  peak    at
     1.0    2.0        3   -70   1.5
    99.0  100.0  1234567    51  99.0  edge

    """
}

type Events = List<Event> where it.size >= 1

test "any events give the model's table" (drawn: Events) {
  rate = each(
    Rate { samples: 1, seconds: 1 },
    Rate { samples: 1, seconds: 60 },
    Rate { samples: 7, seconds: 3 },
    Rate { samples: 1000, seconds: 1 },
    Rate { samples: 25_600, seconds: 1 },
    Rate { samples: 1_000_000_000, seconds: 1 },
  )

  // A channel has no ticks that are too late to have a time, and an event has samples.
  last = rate.last_tick()
  events = drawn.map(event => Event {
    ..event,
    start: min(event.start, last),
    end: min(event.end, last),
    count: max(event.count, 1),
    peak_tick: min(event.peak_tick, last),
  })

  found = events.map(event => Found {
    first: event.start,
    last: event.end - 1,
    count: event.count,
    peak: Reading { tick: event.peak_tick, value: event.peak },
    is_edge: event.is_edge,
  })

  expect text_of(events, rate) == table_of(found, rate.samples, rate.seconds)
}
