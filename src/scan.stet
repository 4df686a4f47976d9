// Finds the long stretches of plain samples in a piece of text, and parses them quickly.
//
// It knows nothing of lines or comments, so pieces can be scanned in any order. Whatever it passes
// over, such as a sample that doesn't fit in 32 bits, is left to `input`.
import masks

part proofs/scan_words

// A stretch has to be worth the call that adds it to its channel.
const min_samples = 8

const blank = ascii_set(" \t")
const digit = ascii_set("0123456789")

// The text from `from` to `to` is nothing but `count` samples, with white space on both sides.
// They're in the Scanner from `first` on.
pub data Stretch { from: Size, to: Size, first: Size, count: Size }

pub type Scanner {
  pub readonly stretches: List<Stretch> = [],
  values: List<i32> = [],
  words: Words = [0; max_words * word_bytes],  // scratch space
}

pub fn Scanner.new() -> Scanner { Scanner {} }

pub fn Scanner.samples_in(self, stretch: Stretch) -> [i32] {
  @values[stretch.first..][..stretch.count]
}

// How far a scan has got in the text, and how many samples it has kept.
data Progress { at: Size, count: Size }

// Replaces the stretches with those of this text.
pub fn Scanner.scan(edit self, text: [u8]) {
  @stretches.clear()
  @values.reserve_exact(max(text.size / 2 + spare_values - @values.size, 0))

  var at: Size = 0, first: Size = 0
  while next_start(text, at) is some(from) {
    end = read_samples(text, Progress { at: from, count: first }, edit @values, edit @words)
    if end.count - first >= min_samples {
      @stretches.push(Stretch { from, to: end.at, first, count: end.count - first })
      first = end.count
    }

    at = text.skip(end.at, blank)
  }
}

// Returns the next blank that a stretch could begin at, passing over prose and short lines.
fn next_start(text: [u8], start: Size) -> Size? {
  var at: Size = start
  loop {
    at += max((try text[at..].find_in(digit)) - " -".size, 0)
    at += try text[at..].find_in(blank)
    shortest = try text.slice(at, at + " 0".size * min_samples)
    line_end = shortest.find_last('\n') else return at
    at += line_end
  }
}

// The list of values grows as it's used, since most text needs less than half of the most room.
const spare_values = 2048

// Reads samples from the blank at `start`, and stops just after the last of them.
fn read_samples(
  text: [u8],
  start: Progress,
  edit values: List<i32>,
  edit words: Words,
) -> Progress {
  var done = start
  loop {
    done = read_windows(text, done, edit values, edit words)
    values.grow_to(done.count + spare_values, 0)

    // The room has run out, or something unusual is near. Go one sample at a time until it's
    // passed.
    resume_at = done.at + 2 * window_bytes
    while done.at < resume_at {
      (value, end) = sample_after(text, done.at) else return done
      values[done.count] = value
      done = Progress { at: end, count: done.count + 1 }
    }
  }
}

// Returns the sample that follows the blanks at `at`, and where it ends.
fn sample_after(text: [u8], at: Size) -> (i32, Size)? {
  start = text.skip(at, blank)
  sign = try text.get(start)
  end = text.skip(start + Int(sign == '-' or sign == '+'), digit)
  if start == at or not (try text.get(end)).is_space() { return none }
  (try i32.of(try text[start..end].to_int()), end)
}

// Text is read in windows that overlap. Each has the whole of any sample of up to eight bytes that
// follows a space in its first `stride` bytes.
const window_bytes = 64
const stride = 55
const own_bytes: u64 = (1 << stride) - 1

// Returns a bit for each space, if the window is all samples of up to eight bytes with one space
// between them. What its first and last bytes are next to is checked in the windows on either side.
inline fn spaces_in(window: [u8; window_bytes]) -> u64? {
  spaces = masks.bitmask_x64(k => window[k] == ' ')
  minuses = masks.bitmask_x64(k => window[k] == '-')
  digits = masks.bitmask_x64(k => window[k] -% '0' < 10)

  // A bit of this is set if there's a space at its byte or in the next eight, but for the last
  // eight bits, which the rotations spoil.
  var near_space = spaces | spaces.rotate_right(1)
  near_space |= near_space.rotate_right(2)
  near_space |= near_space.rotate_right(4)
  near_space |= near_space.rotate_right(1)

  // Only a digit comes before a space, and only a space before a minus.
  misplaced = (~digits & (spaces >> 1)) | (~spaces & (minuses >> 1))
  others = ~(digits | spaces | minuses)
  if (others | misplaced | (~near_space <<% 8)) != 0 { return none }
  spaces
}

inline fn window_at(text: [u8], at: Size) -> [u8; window_bytes] {
  require at + window_bytes <= text.size

  var window = [u8(0); window_bytes]
  for k in 0..window_bytes { window[k] = text[at + k] }
  window
}

// Returns the progress after the windows before `at`, whose last sample may run on past there.
fn after_windows(text: [u8], start: Progress, at: Size, count: Size) -> Progress {
  if at == start.at { start } else { Progress { at: at + text[at..].find_or_end(' '), count } }
}

// A sample's word is the eight bytes of text that end with its last digit.
const word_bytes = 8

// Words are gathered until there are this many, and then turned into values a row at a time.
const batch_words = 256
const row_words = 8

// A window's words are gathered in groups, since their exact number is hard to predict.
const group_words = 12
const max_window_words = 3 * group_words
const max_words = batch_words + max_window_words + row_words

type Words = [u8; max_words * word_bytes]

// Reads windows for as long as they're usual.
simd fn read_windows(
  text: [u8],
  start: Progress,
  edit values: [i32],
  edit words: Words,
) -> Progress {
  if start.at < word_bytes or text.get(start.at) != ' ' { return start }
  var at: Size = start.at, count: Size = start.count
  while count + max_words <= values.size {
    found = gather_words(text, edit at, edit words)
    if found == 0 { break }

    // What's written past the last sample is nonsense, which the next batch writes over.
    edit room = values[count..][..max_words]
    for first in 0..found by row_words { put_row(words, first, edit room) }
    count += found
  }

  after_windows(text, start, at, count)
}

// Moves past a batch of usual windows, and returns how many samples they have.
inline fn gather_words(text: [u8], edit at: Size, edit words: Words) -> Size {
  var count: Size = 0
  while count < batch_words and at + window_bytes <= text.size {
    near = text[at - word_bytes..][..word_bytes + window_bytes]
    spaces = spaces_in(window_at(near, word_bytes)) else break
    found = (spaces & own_bytes).count_ones()
    edit room = words[word_bytes * count..][..word_bytes * max_window_words]
    var ends = spaces
    gather_group(near, edit ends, 0, edit room)
    if found > group_words {
      gather_group(near, edit ends, group_words, edit room)
      if found > 2 * group_words { gather_group(near, edit ends, 2 * group_words, edit room) }
    }

    count += found
    at += stride
  }

  count
}

// The lowest of `spaces` is the one before sample number `first`. `near` begins a word before the
// window, so a space's place in the window is where the word before it is in `near`.
inline fn gather_group(near: [u8], edit spaces: u64, first: Size, edit words: [u8]) {
  for k in 0..group_words {
    spaces = masks.clear_first_set_bit(spaces)
    words.store_le64(word_bytes * (first + k), near.load_le64(masks.first_set_bit(spaces)))
  }
}

// Works out the samples in a row of words.
inline fn put_row(words: Words, first: Size, edit values: [i32]) {
  require first + row_words <= max_words, values.size == max_words
  claim every i in 0..max_words {
    values[i]
      == if first <= i < first + row_words {
        value_of_word(word_at(words, i))
      } else {
        (old values)[i]
      }
  }

  // The last digit goes in the lowest byte.
  var row = [u64(0); row_words], stops = [u64(0); row_words], digits = [u8(0); 64]
  for k in 0..row_words { row[k] = words.load_be64(word_bytes * (first + k)) }

  // A stop is the lowest bit of the byte before the first digit. Only digits have bit 4 set.
  for k in 0..row_words {
    others = (~row[k] & 0x1010_1010_1010_1010) >> 4
    stops[k] = others & (0 -% others)
  }

  prove every k in 0..row_words {
    row[k] == word_at(words, first + k).swap_bytes() and stops[k] == stop_of(row[k])
  }

  for k in 0..row_words {
    invariant every j in 0..k { digits.load_le64(word_bytes * j) == digits_of(row[j]) }

    digits.store_le64(word_bytes * k, row[k] & 0x0f0f_0f0f_0f0f_0f0f & (stops[k] -% 1))
  }

  fours = in_fours(digits)

  // A minus has its lowest bit set, and a space doesn't.
  for k in 0..row_words {
    halves = fours.load_le64(word_bytes * k)
    size = Int(halves & 0xffff_ffff) + 10_000 * Int(halves >> 32)
    proof fours_make_number(digits, fours, k)
    values[first + k] = i32.wrap(if (row[k] & stops[k]) != 0 { -size } else { size })
  }
}

// Replaces each four digits, which have the lowest first, with their number.
inline fn in_fours(digits: [u8; 64]) -> [u8; 64] {
  claim every k in 0..16 { result.load_le32(4 * k) == four_digits_at(digits, 4 * k) }

  var twos = [i16(0); 32], fours = [u8(0); 64]
  for k in 0..32 { twos[k] = i16(digits[2 * k]) + 10 * i16(digits[2 * k + 1]) }
  for k in 0..16 {
    invariant every j in 0..k { fours.load_le32(4 * j) == four_digits_at(digits, 4 * j) }

    fours.store_le32(4 * k, u32.wrap(i32(twos[2 * k]) + 100 * i32(twos[2 * k + 1])))
  }

  fours
}
