// The plain version is `words` and `to_int`, which `input` uses.
import random

// Checks every stretch that's found, and returns how many samples they have.
fn checked_count(text: [u8]) -> Int {
  var scanner = Scanner(), reached = 0
  scanner.scan(text)
  for stretch in scanner.stretches {
    expect reached <= stretch.from and text[stretch.from].is_space() and text[stretch.to].is_space()
    part = text[stretch.from..stretch.to]
    expect not part.has('\n')
    expect part.words().map(word => word.to_int())
      == scanner.samples_in(stretch).map(value => some(Int(value)))
    reached = stretch.to
  }

  scanner.stretches.sum(stretch => stretch.count)
}

fn line_of(count: Int, max_digits: Int, seed: u64) -> List<u8> {
  var rng = random.new(seed), line = "vibration"
  for _ in 0..count {
    line.add(
      " {if rng.below(3) == 0 { "-" } else { "" }}{rng.below(10.pow(1 + rng.below(max_digits)))}"
    )
  }

  "{line}\n".into_bytes()
}

type Digits = Int where 1 <= it <= 9

test "every sample of a line is found" (count: u8, max_digits: Digits, seed: u64) {
  expect checked_count(line_of(min_samples + Int(count), max_digits, seed))
    == min_samples + Int(count)
}

test "a line can have many batches of words" {
  count = spare_values + 2 * batch_words
  expect checked_count(line_of(count, each(1, 2, 5, 7, 8), 1)) == count
}

test "the shortest stretch is found after prose and short lines" {
  before = each("", "# some words\n", "b 1\nb 2\n", "b 1 2 3 4 5 6 7\n")
  expect checked_count("{before}a {each("", "-", "+")}1 2 3 4 5 6 7 8\n") == min_samples
}

const odd_bytes = " \t\r\n-+#.09/:@\u{0}"

test "whatever is changed in a line, a stretch says just what its text does" (
  max_digits: Digits,
  seed: u64,
  changes: List<(u8, u8, Bool)>,
) {
  var line = line_of(120, max_digits, seed)
  for (at, byte, is_odd) in changes {
    line[at % line.size] = if is_odd { odd_bytes[byte % odd_bytes.size] } else { byte }
    _ = checked_count(line)
  }
}

test "an odd word is noticed at each place in a window" {
  (word, is_sample) = each(
    ("-", false),
    ("--1", false),
    ("1-", false),
    ("1-2", false),
    ("2147483648", false),
    ("1.5", false),
    (" 7", true),
    ("+7", true),
    ("-0", true),
    ("99999999", true),
    ("-9999999", true),
    ("-99999999", true),
    ("123456789", true),
    ("-2147483648", true),
    ("0000000000000000000001", true),
  )

  for shift in 0..2 * stride {
    before = " 11".repeat(shift % 2) + " 1".repeat(10 + shift / 2)
    expect checked_count("vibration{before} {word}{" 5".repeat(60)}\n")
      == before.count(" ") + Int(is_sample) + 60
  }
}

test "a sample that the text may have cut short is left out" {
  name = each("", "vibration")
  for count in 20..80 {
    expect checked_count(name + " 12".repeat(count)) == count - 1
  }
}

test "usual text is read by windows" {
  line = line_of(700, each(1, 5, 7), 1)
  var values = List<i32>.filled(line.size, 0), words = Scanner().words
  start = Progress { at: "vibration".size, count: 0 }
  expect read_windows(line, start, edit values, edit words).at + window_bytes >= line.size
}
