// Compares a batch that's cut into pieces with the plain version, which adds one line at a time.
import random

type Outcome = added(Catalog, block_bytes: Int) | refused(Text)

fn plain_outcome(text: [u8]) -> Outcome {
  var catalog = Catalog {}, out = Writer(0)
  for index, each_line in text.split_inclusive('\n').list() {
    if not each_line.ends_with("\n") {
      return :refused("{index + 1}: {input.unended_error(each_line)}")
    }

    {
      if input.parse_line(each_line[..each_line.size - 1]) is some(line) {
        catalog.add_line(line, edit out)
      }
    } catch e {
      message: LogLine = match e {
        SyntaxError(cause) => "{cause}"
        ChannelError(cause) => "{cause}"
        TimeError(cause) => "{cause}"
      }

      return :refused("{index + 1}: {message}")
    }
  }

  :added(catalog, out.end())
}

fn outcome(batches: [List<u8>], piece_bytes: Int) -> Outcome {
  var catalog = Catalog {}, scanner = Scanner(), out = Writer(0), earlier_lines = 0
  for text in batches {
    var batch = Batch(catalog)
    catalog = {
      for piece in text.chunks(piece_bytes) {
        scanner.scan(piece)
        batch.add(piece, scanner, edit out)
      }

      batch.finish()
    } catch bad {
      return :refused("{earlier_lines + bad.number}: {bad.message}")
    }

    earlier_lines += text.count(byte => byte == '\n')
  }

  :added(catalog, out.end())
}

// Lines are mostly right, so that a batch gets some way before it's refused.
const starts: List<Text> = [
  "a 10Hz", "a 10Hz", "a 10Hz @TIME", "b 1/3Hz", " b\t1/3Hz @TIME", "7 1Hz", " 7 1Hz 5", "# a",
]

const odd_starts: List<Text> = [
  "",
  " ",
  "a",
  "c",
  "a 2Hz",
  "a 0Hz",
  "a 10Hz @0",
  "a 10Hz @x",
  "a 1Hz @9223372030",
  "\u{1b} 1Hz",
  "\u{feff}a 10Hz",
  "a#",
]

const words: List<Text> = ["+4", "9223372036854775807", "-2147483649", "\t8", "\u{c}", "# é"]

const odd_words: List<List<u8>> = [
  ['x'],
  ['-'],
  ['\r'],
  ['@', '5'],
  ['1', 'H', 'z'],
  [0xff],
  ['1', '#', 0xff],
  ['#', 'N', '/', 'A'],
  ['#', ' ', 0xff],
]

fn any_input(line_count: Int, seed: u64) -> List<u8> {
  var rng = random.new(seed), text = List<u8>()
  if rng.below(4) == 0 { text.extend("\u{feff}") }
  for number in 0..line_count {
    choices = if rng.below(10) == 0 { odd_starts } else { starts }
    text.extend(choices[rng.below(choices.size)].replace("TIME", "{number * 100_000}"))
    for _ in 0..rng.below(4) {
      for _ in 0..[0, 3, 9, 40, 40, 700][rng.below(6)] { text.extend(" {rng.below(4000) - 2000}") }
      if rng.below(3) == 0 { text.extend(" {words[rng.below(words.size)]}") }
      if rng.below(25) == 0 {
        text.extend(concat([" ", odd_words[rng.below(odd_words.size)]]))
      }
    }

    if number < line_count - 1 or rng.below(2) == 0 {
      text.extend(["\n", "\r\n", " \n"][rng.below(3)])
    }
  }

  text
}

type LineCount = Int where 1 <= it <= 8
type PieceBytes = Int where 1 <= it <= 5000

test "however a batch is cut, it has the same blocks or the same mistake" (
  line_count: LineCount,
  seed: u64,
  piece_bytes: PieceBytes,
) {
  text = any_input(line_count, seed)
  expect outcome([text], piece_bytes) == plain_outcome(text)
}

test "each start of a line, and each pair of mistakes, is handled as in a whole line" {
  (run, last_word, piece_bytes) = (" 1 2 3 4 5 6 7 8 9", each(u8(0xff), '6'), each(30, 1000))
  for start in starts + odd_starts {
    for word in odd_words + [['5'], ['#']] {
      text = concat(["a 10Hz 1\n{start}{run} ", word, run, " ", [last_word], run, "\n"])
      expect outcome([text], piece_bytes) == plain_outcome(text)
    }
  }
}

// Makes the files that an editor or a logger might, some of which are empty.
fn any_files(seed: u64) -> List<List<u8>> {
  var rng = random.new(seed)
  List.filled_by(3, _ => {
    text = any_input(rng.below(3), u64(rng.below(1 << 30)))
    if text is [] { text } else { concat([text, "\n"]) }
  })
}

test "whatever their text, batches have the same blocks or the same mistake when they're joined" (
  seed: u64,
  piece_bytes: PieceBytes,
) {
  files = any_files(seed)
  expect outcome([files.flatten()], piece_bytes) == outcome(files, piece_bytes)
}

table Ending | text: Str | is_allowed: Bool {
  lf         | "\n"      | true
  cr_lf      | "\r\n"    | true
  cr_cr_lf   | "\r\r\n"  | true
  lf_cr      | "\n\r"    | true
  cr         | "\r"      | false
}

table Label | text: Str | is_allowed: Bool {
  word      | "t"       | true
  number    | "7"       | true
  with_hash | "t#2"     | false
}

// A line of samples, as its writer meant it.
data Meant { label: Label, count: SampleCount, has_comment: Bool, ending: Ending }
type SampleCount = Int where 1 <= it <= 20
type Script = List<Meant> where it.size <= 4

test "a batch records just the samples that its writer meant, or else it's refused" (
  script: Script,
  piece_bytes: PieceBytes,
) {
  var text = "t 1Hz\n7 1Hz\n", meant = Map<Text, List<Int>>()
  for line in script {
    values = List.filled_by(line.count, i => 3 * i - 5)
    meant.get_or_insert(line.label.text, []).extend(values)
    text.add("{line.label.text} {values.map(value => "{value}").join(" ")}")
    text.add("{if line.has_comment { " # 1 2" } else { "" }}{line.ending.text}")
  }

  match outcome([text.into_bytes()], piece_bytes) {
    :added(catalog, _) => {
      for name, values in meant {
        expect catalog.channels.get(name)?.track.open.values == values
      }

      for name, channel in catalog.channels { expect meant.has(name) or channel.track.is_empty() }
    }
    :refused(_) => expect script.last()?.ending == Ending.lf_cr
      or script.any(line => not (line.label.is_allowed and line.ending.is_allowed))
  }
}

type Log = List<(SampleCount, Bool, Bool)> where 1 <= it.size <= 3

test "wherever its writer stops, a batch records whole lines or is refused" (
  log: Log,
  piece_bytes: PieceBytes,
) {
  var written = "", meant = List<Int>()
  for index, (count, has_comment, has_return) in log {
    values = List.filled_by(count, i => 12340 * (i - 2))
    line = "p 1Hz{values.map(value => " {value}").join("")}"
      + (if has_comment { " # 1 2" } else { "" })
      + (if has_return { "\r\n" } else { "\n" })

    for size in 1..line.size {
      :refused(message) = outcome([concat([written, line[..size]])], piece_bytes) else {
        panic("{line[..size]} was accepted")
      }

      expect message.starts_with("{index + 1}: ")
    }

    written.add(line)
    meant.extend(values)
    :added(catalog, _) = outcome([concat([written])], piece_bytes) else panic("it was refused")
    expect catalog.channels.get("p")?.track.open.values == meant
  }
}

table Mark | text: Str {
  hash     | "#"
  digit    | "3"
  letters  | "N/A"
  rate     | "Hz"
  time     | "@"
}

table Space | text: Str {
  space     | " "
  tab       | "\t"
  form_feed | "\u{c}"
}

// Some samples, and then a word that has a # between these marks.
data Phrase { count: PhraseSamples, space: Space, before: Marks, after: Marks }
type PhraseSamples = Int where 0 <= it <= 20
type Marks = List<Mark> where it.size <= 2
type Phrases = List<Phrase> where 1 <= it.size <= 3

fn Phrase.word(self) -> Text {
  (@before + [Mark.hash] + @after).map(mark => Text(mark.text)).join("")
}

test "only a # by itself hides the rest of a line, and any other is named" (
  phrases: Phrases,
  piece_bytes: PieceBytes,
) {
  var text = "p 1Hz"
  for phrase in phrases {
    text.add("{" 7".repeat(phrase.count)}{phrase.space.text}{phrase.word()}{phrase.space.text}")
  }

  first = phrases[0]
  match outcome([concat([text.trim_end(), "\np 6\n"])], piece_bytes) {
    :added(catalog, _) => {
      expect first.word() == "#"
      expect catalog.channels.get("p")?.track.open.values == List.filled(first.count, 7) + [6]
    }
    :refused(message) => {
      expect first.word() != "#"
      expect message.starts_with("1: ") and message.ends_with(" \"{first.word()}\"")
    }
  }
}
