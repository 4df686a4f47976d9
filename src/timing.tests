const audio = Rate { samples: 44_100, seconds: 1 }
const every_minute = Rate { samples: 1, seconds: 60 }

expect parse_time("12.5") == 12_500_000_000
expect parse_time("9223372036.854775807") == Int.max_value()
expect time_text(12_500_000_000) == "12.5" and time_text(0) == "0" and time_text(1) == "0.000000001"

test "a time is never rounded, negative or too large" {
  expect parse_time(each("", "-1", "1s", "0.0000000001", "9223372036.854775808")) is none
}

expect parse_rate("44100") == audio
expect parse_rate("2/120") == every_minute
expect parse_rate("0.5") == parse_rate("1/2")

test "a rate is above 0 and at most 1 GHz" {
  expect parse_rate(each("", "0", "-5", "1/0", "0/1", "1.5/2", "1000000001")) is none
}

test "a rate prints as it would be written" {
  text = each("44100", "0.5", "1/60", "1000000000", "1/9223372036854775807")
  expect parse_rate(text)?.text() == text
}

test "an hour of a rate that isn't a whole number of nanoseconds doesn't drift" {
  hour = 3600 * nanos_per_second
  expect audio.first_tick_from(hour) == 158_760_000
  expect audio.first_tick_from(hour + 1) == 158_760_001
  expect audio.time_of(158_760_000) == hour
}

test "a time goes to the nearest tick, and a tie to the later one" {
  expect every_minute.nearest_tick(29_999_999_999) == 0
  expect every_minute.nearest_tick(30_000_000_000) == 1
  expect audio.nearest_tick(23_000) == 1
}

test "a time that's a nanosecond short of a number of ticks doesn't reach that far" {
  expect every_minute.ticks_within(120_000_000_000) == 2
  expect every_minute.ticks_within(119_999_999_999) == 1
  expect audio.ticks_within(22_675) == 0 and audio.ticks_within(22_676) == 1
}

test "a tick's time leads back to that tick" (rate: Rate, wanted: Tick) {
  tick = min(wanted, rate.last_tick())
  expect rate.first_tick_from(rate.time_of(tick)) == tick
}

test "every time has its ticks" (rate: Rate, time: Time) {
  expect 0 <= rate.first_tick_from(time) - rate.nearest_tick(time) <= 1
}

test "columns share out what doesn't divide evenly" {
  columns = Columns { from: 100, to: 110, count: 3 }
  expect [0, 1, 2, 3].map(index => Int(columns.edge(index))) == [100, 103, 106, 110]
}
