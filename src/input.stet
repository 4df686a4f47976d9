// Parses the text that samples are imported from. Each line is NAME [RATEHz] [@TIME] [SAMPLE...].
import ./timing { Rate, Time }

pub data Line { channel: Str, rate: Rate? = none, time: Time? = none, values: List<Int> = [] }

pub type SyntaxError =
  | not_utf8
  | lone_return
  | no_newline
  | hash_in_name
  | hash_in_word(Text)
  | bad_rate(Text)
  | bad_time(Text)
  | bad_sample(Text)
  | lone_time

pub SyntaxError is Shown {
  fn text(self) -> LogLine {
    match self {
      :not_utf8 => "this isn't UTF-8 text"
      :lone_return => "lines have to end with LF or CR LF, and not with CR alone"
      :no_newline => "this line has no newline, and may have been cut off"
      :hash_in_name => "a name can't have a #, since that starts a comment"
      :hash_in_word(word) => "a # has to be a word by itself to start a comment, unlike {word}"
      :bad_rate(word) => "expected a rate such as 100Hz, 0.5Hz or 1/60Hz, up to 1 GHz, not {word}"
      :bad_time(word) => "expected seconds from 0, to at most 9 places, such as @12.5, not {word}"
      :bad_sample(word) => "expected a sample, which is a 64-bit integer, not {word}"
      :lone_time => "a time needs a sample after it"
    }
  }
}

// Returns none for a line that's blank, or only a comment.
pub fn parse_line(bytes: [u8]) -> Line? {
  line = try parse_start(bytes)
  if line.time is not none and line.values.is_empty() { fail SyntaxError.lone_time }
  line
}

// Parses the first words of a line, whose samples may all be still to come.
pub fn parse_start(bytes: [u8]) -> Line? {
  (text, hash_word) = cut_at_hash_word(from_first_word(bytes))
  var words = text.words()
  channel = words.next() else {
    if hash_word is some(word) and not word.starts_with("#") { fail SyntaxError.hash_in_name }
    return none
  }

  var line = Line { channel }, next = words.next()

  if next is some(word) and word.strip_suffix("Hz") is some(number) {
    line.rate = timing.parse_rate(number) else fail SyntaxError.bad_rate(word)
    next = words.next()
  }

  if next is some(word) and word.strip_prefix("@") is some(number) {
    line.time = timing.parse_time(number) else fail SyntaxError.bad_time(word)
    next = words.next()
  }

  while next is some(word) {
    line.values.push(parse_sample(word))
    next = words.next()
  }

  check_comment_start(hash_word)
  line
}

// Parses more words of a line that has had a sample already.
pub fn parse_rest(channel: Str, bytes: [u8]) -> Line {
  (text, hash_word) = cut_at_hash_word(bytes)
  values = text.words().map(word => parse_sample(word))
  check_comment_start(hash_word)
  Line { channel, values }
}

// Says what's wrong with a last line that no LF follows.
pub fn unended_error(bytes: [u8]) -> SyntaxError {
  if has_lone_return(bytes) { :lone_return } else { :no_newline }
}

// What follows a CR was meant as another line, even in a comment.
fn has_lone_return(bytes: [u8]) -> Bool { bytes.trim_end().has('\r') }

// A file may begin with a byte-order mark, so once files are joined any line may have some.
fn from_first_word(bytes: [u8]) -> [u8] {
  var rest = bytes.trim_start()
  while rest.strip_prefix("\u{feff}") is some(later) { rest = later.trim_start() }
  rest
}

// Returns the text before the first word that has a #, and that word.
fn cut_at_hash_word(bytes: [u8]) -> (Str, [u8]?) {
  if has_lone_return(bytes) { fail SyntaxError.lone_return }
  text = bytes.cut('#').0.utf8() else fail SyntaxError.not_utf8
  if text.size == bytes.size { return (text, none) }
  start = (text.bytes.find_last_where(byte => byte.is_space()) else -1) + 1
  (text[..start], bytes[start..].words().first())
}

// After a line's first word, only a # by itself starts a comment.
fn check_comment_start(hash_word: [u8]?) {
  if hash_word is some(word) and word != "#" { fail SyntaxError.hash_in_word(word.utf8_lossy()) }
}

fn parse_sample(word: Str) -> Int { word.to_int() else fail SyntaxError.bad_sample(word) }

expect parse_line("oil 1/60Hz @1.5 20 -3 +4") == Line {
  channel: "oil",
  rate: Rate { samples: 1, seconds: 60 },
  time: 1_500_000_000,
  values: [20, -3, 4],
}

expect parse_line("oil 2Hz") == Line { channel: "oil", rate: Rate { samples: 2, seconds: 1 } }
expect parse_line(" oil\t7  8 # warming up") == Line { channel: "oil", values: [7, 8] }

test "blank lines and comments are skipped" {
  expect parse_line(each("", " \t", "# 1 2", "#N/A 1 2", "\u{feff} #note")) is none
}

test "what follows a # needn't be UTF-8, whether that's a comment or a mistake" {
  expect parse_line(concat(["oil 7 # ", [0xff]])) == Line { channel: "oil", values: [7] }
  expect parse_line(concat(["oil#", [0xff]])) fails SyntaxError.hash_in_name
  expect parse_line(concat(["oil 7 #", [0xff]])) fails SyntaxError.hash_in_word("#\u{fffd}")
}

test "a mistake is refused, and never read as some other number" {
  expect parse_line("oil 0Hz") fails SyntaxError.bad_rate("0Hz")
  expect parse_line("oil @-1 5") fails SyntaxError.bad_time("@-1")
  expect parse_line("oil @3") fails SyntaxError.lone_time
  expect parse_line([0xff]) fails SyntaxError.not_utf8

  word = each("1.5", "1,2", "1e3", "NaN", "9223372036854775808", "@4", "2Hz")
  expect parse_line("oil 1 {word}") fails SyntaxError.bad_sample(word)
}

test "samples read back as they were written" (values: List<Int>) {
  text = values.map(value => " {value}").join("")
  expect parse_line("oil{text}") == Line { channel: "oil", values }
}
