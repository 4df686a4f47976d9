// Finds the long stretches of plain samples in a piece of text, and parses them quickly.
//
// It knows nothing of lines or comments, so pieces can be scanned in any order. Whatever it passes
// over, such as a sample that doesn't fit in 32 bits, is left to `input`.
import masks

part proofs/scan_windows, proofs/scan_words

// A stretch has to be worth the call that adds it to its channel.
const min_samples = 8

const blank = ascii_set(" \t")
const digit = ascii_set("0123456789")

// The text from `from` to `to` is nothing but `count` samples, with white space on both sides.
// They're in the Scanner from `first` on.
pub data Stretch { from: Size, to: Size, first: Size, count: Size }

// Whether the text from `from` to `to` is within a line, has white space on both sides, and has
// just these values, as `words` and `to_int` read it.
pub spec fn spells(text: [u8], from: Int, to: Int, values: [i32]) -> Bool {
  opaque

  if not 0 <= from <= to < text.size { return false }
  words = text[from..to].word_list()
  text[from].is_space()
    and text[to].is_space()
    and not text[from..to].has('\n')
    and words.size == values.size
    and every i in 0..values.size { parsed_int(words[i]) == values[i] }
}

pub type Scanner {
  pub readonly stretches: List<Stretch> = [],
  values: List<i32> = [],
  words: Words = [0; max_words * word_bytes],  // scratch space
}

pub fn Scanner.new() -> Scanner { Scanner {} }

// Whether the stretches are in order, and each has just the samples that its text does.
pub spec fn Scanner.has_scanned(self, text: [u8]) -> Bool {
  (every stretch in @stretches {
    stretch.first + stretch.count <= @values.size
      and spells(
        text,
        stretch.from,
        stretch.to,
        @values[stretch.first..stretch.first + stretch.count],
      )
  }) and every i in 1..@stretches.size { @stretches[i - 1].to <= @stretches[i].from }
}

pub fn Scanner.samples_in(self, stretch: Stretch) -> [i32] {
  @values[stretch.first..][..stretch.count]
}

// How far a scan has got in the text, and how many samples it has kept.
data Progress { at: Size, count: Size }

// Replaces the stretches with those of this text.
pub fn Scanner.scan(edit self, text: [u8]) {
  claim @has_scanned(text)

  @stretches.clear()
  @values.reserve_exact(max(text.size / 2 + spare_values - @values.size, 0))

  var at: Size = 0, first: Size = 0
  while next_start(text, at) is some(from) {
    invariant every stretch in @stretches {
      stretch.to <= at and stretch.first + stretch.count <= first
    }

    end = read_samples(text, Progress { at: from, count: first }, edit @values, edit @words)

    if end.count - first >= min_samples {
      @stretches.push(Stretch { from, to: end.at, first, count: end.count - first })
      first = end.count
    }

    at = text.skip(end.at, blank)
  }
}

// Returns the next blank that a stretch could begin at, passing over prose and short lines.
fn next_start(text: [u8], start: Size) -> Size? {
  claim if result is some(from) { start <= from < text.size and blank.has(text[from]) }

  var at: Size = start
  loop {
    at += max((try text[at..].find_in(digit)) - " -".size, 0)
    at += try text[at..].find_in(blank)
    shortest = try text.slice(at, at + " 0".size * min_samples)
    line_end = shortest.find_last('\n') else return at
    at += line_end
  }
}

// Whether the text from `start` to `end` has been added to the values, after those that were kept.
spec fn has_read(text: [u8], start: Progress, end: Progress, before: [i32], after: [i32]) -> Bool {
  start.count <= before.size
    and start.count <= end.count <= after.size
    and after[..start.count] == before[..start.count]
    and start.at <= end.at < text.size
    and text[end.at].is_space()
    and spells(text, start.at, end.at, after[start.count..end.count])
}

// The list of values grows as it's used, since most text needs less than half of the most room.
const spare_values = 2048

// Reads samples from the blank at `start`, and stops just after the last of them.
fn read_samples(
  text: [u8],
  start: Progress,
  edit values: List<i32>,
  edit words: Words,
) -> Progress {
  proved require start.count <= values.size and spells(text, start.at, start.at, [])
  claim has_read(text, start, result, old values, values)

  var done = start
  loop {
    invariant has_read(text, start, done, old values, values)

    spec (middle, kept) = (done, values)
    done = read_windows(text, done, edit values, edit words)
    values.grow_to(done.count + spare_values, 0)
    proof has_read_both(text, start, middle, done, old values, kept, values)

    // The room has run out, or something unusual is near. Go one sample at a time until it's
    // passed.
    resume_at = done.at + 2 * window_bytes
    while done.at < resume_at {
      (value, end) = sample_after(text, done.at) else return done
      spec (last, earlier) = (done, values)
      values[done.count] = value
      done = Progress { at: end, count: done.count + 1 }
      proof has_read_both(text, start, last, done, old values, earlier, values)
    }
  }
}

// Returns the sample that follows the blanks at `at`, and where it ends.
fn sample_after(text: [u8], at: Size) -> (i32, Size)? {
  claim if result is some((value, end)) { spells(text, at, end, [value]) }

  start = text.skip(at, blank)
  sign = try text.get(start)
  end = text.skip(start + Int(sign == '-' or sign == '+'), digit)
  if start == at or not (try text.get(end)).is_space() { return none }
  value = try i32.of(try text[start..end].to_int())
  (value, end)
}

// Text is read in windows that overlap. Each has the whole of any sample of up to eight bytes that
// follows a space in its first `stride` bytes.
const window_bytes = 64
const stride = 55
const own_bytes: u64 = (1 << stride) - 1

// Returns a bit for each space, if the window is all samples of up to eight bytes with one space
// between them. What its first and last bytes are next to is checked in the windows on either side.
inline fn spaces_in(window: [u8; window_bytes]) -> u64? {
  claim if result is some(spaces) { is_usual(window, spaces) }

  spaces = masks.bitmask_x64(k => window[k] == ' ')
  minuses = masks.bitmask_x64(k => window[k] == '-')
  digits = masks.bitmask_x64(k => window[k] -% '0' < 10)

  // A bit of this is set if there's a space at its byte or in the next eight, but for the last
  // eight bits, which the rotations spoil.
  var near_space = spaces | spaces.rotate_right(1)
  near_space |= near_space.rotate_right(2)
  near_space |= near_space.rotate_right(4)
  near_space |= near_space.rotate_right(1)

  // Only a digit comes before a space, and only a space before a minus.
  misplaced = (~digits & (spaces >> 1)) | (~spaces & (minuses >> 1))
  others = ~(digits | spaces | minuses)
  if (others | misplaced | (~near_space <<% 8)) != 0 { return none }
  prove every k in 0..64 {
    has_bit(spaces, k) or has_bit(minuses, k) or has_bit(digits, k)
  } by bits

  prove every k in 1..64 { not has_bit(spaces, k) or has_bit(digits, k - 1) } by bits
  prove every k in 1..64 { not has_bit(minuses, k) or has_bit(spaces, k - 1) } by bits

  // Any nine bytes have a space, so no sample is longer than a word.
  prove every k in 0..56 { (spaces >> k) & 0x1ff != 0 } by bits
  spaces
}

inline fn window_at(text: [u8], at: Size) -> [u8; window_bytes] {
  require at + window_bytes <= text.size
  claim result == text[at..at + window_bytes]

  var window = [u8(0); window_bytes]
  for k in 0..window_bytes { window[k] = text[at + k] }
  window
}

// Returns the progress after the windows before `at`, whose last sample may run on past there.
fn after_windows(text: [u8], start: Progress, at: Size, count: Size) -> Progress {
  if at == start.at { start } else { Progress { at: at + text[at..].find_or_end(' '), count } }
}

// A sample's word is the eight bytes of text that end with its last digit.
const word_bytes = 8

// Words are gathered until there are this many, and then turned into values a row at a time.
const batch_words = 256
const row_words = 8

// A window's words are gathered in groups, since their exact number is hard to predict.
const group_words = 12
const max_window_words = 3 * group_words
const max_words = batch_words + max_window_words + row_words

type Words = [u8; max_words * word_bytes]

// Reads windows for as long as they're usual.
simd fn read_windows(
  text: [u8],
  start: Progress,
  edit values: [i32],
  edit words: Words,
) -> Progress {
  proved require start.count <= values.size and spells(text, start.at, start.at, [])
  claim has_read(text, start, result, old values, values)

  if start.at < word_bytes or text.get(start.at) != ' ' { return start }
  var at: Size = start.at, count: Size = start.count
  while count + max_words <= values.size {
    // These bounds are why the slices below are in range.
    invariant start.at <= at <= text.size and start.count <= count <= values.size

    // Windows can end partway through a sample, so what's been read goes on to the next space.
    invariant spells(text, start.at, space_from(text, at), values[start.count..count])

    spec (from, before) = (space_from(text, at), values)
    found = gather_words(text, edit at, edit words)
    if found == 0 { break }

    // What's written past the last sample is nonsense, which the next batch writes over.
    put_rows(words, found, edit values[count..][..max_words])
    proof spells_both(
      text,
      start.at,
      from,
      space_from(text, at),
      before[start.count..count],
      values_of(words, 0, found),
    )
    count += found
  }

  after_windows(text, start, at, count)
}

inline fn put_rows(words: Words, count: Size, edit values: [i32]) {
  require values.size == max_words
  proved require count + row_words <= max_words
  claim values[..count] == values_of(words, 0, count)

  var first: Size = 0
  while first < count {
    put_row(words, first, edit values)
    first += row_words
  }
}

// Moves past a batch of usual windows, and returns how many samples they have.
inline fn gather_words(text: [u8], edit at: Size, edit words: Words) -> Size {
  proved require word_bytes <= at <= text.size and space_from(text, at) < text.size
  spec from = space_from(text, old at)
  claim old at <= at <= text.size
    and (at == old at) == (result == 0)
    and result + row_words <= max_words
  claim space_from(text, at) < text.size
  claim spells(text, from, space_from(text, at), values_of(words, 0, result))

  var count: Size = 0
  while count < batch_words and at + window_bytes <= text.size {
    near = text[at - word_bytes..][..word_bytes + window_bytes]
    spaces = spaces_in(window_at(near, word_bytes)) else break
    spec before = words
    found =
      gather_window(near, spaces, edit words[word_bytes * count..][..word_bytes * max_window_words])
    proof batch_grows(text, from, at, spaces, before, words, count, found)
    count += found
    at += stride
  }

  count
}

// Gathers the word of each sample that follows one of the window's own spaces, and counts them.
inline fn gather_window(near: [u8], spaces: u64, edit words: [u8]) -> Size {
  require near.size == word_bytes + window_bytes, words.size == word_bytes * max_window_words
  claim result == (spaces & own_bytes).count_ones()
  claim has_gathered(near, spaces, words, min(result, max_window_words))

  found = (spaces & own_bytes).count_ones()
  var ends = spaces
  gather_group(near, edit ends, 0, edit words, proof_only(spaces))
  if found > group_words {
    gather_group(near, edit ends, group_words, edit words, proof_only(spaces))
    if found > 2 * group_words {
      gather_group(near, edit ends, 2 * group_words, edit words, proof_only(spaces))
    }
  }

  found
}

// The lowest of `spaces` is the one before sample number `first`. `near` begins a word before the
// window, so a space's place in the window is where the word before it is in `near`.
inline fn gather_group(
  near: [u8],
  edit spaces: u64,
  first: Size,
  edit words: [u8],
  all: ProofOnly<u64>,
) {
  proved require spaces == without_first(all, first) and has_gathered(near, all, words, first)
  claim spaces == without_first(all, first + group_words)
  claim has_gathered(near, all, words, first + group_words)

  for k in 0..group_words {
    invariant spaces == without_first(all, first + k) and has_gathered(near, all, words, first + k)

    spaces = masks.clear_first_set_bit(spaces)
    words.store_le64(word_bytes * (first + k), near.load_le64(masks.first_set_bit(spaces)))
  }
}

// Works out the samples in a row of words.
inline fn put_row(words: Words, first: Size, edit values: [i32]) {
  require first + row_words <= max_words, values.size == max_words
  claim every i in 0..max_words {
    values[i]
      == if first <= i < first + row_words {
        value_of_word(word_at(words, i))
      } else {
        (old values)[i]
      }
  }

  // The last digit goes in the lowest byte.
  var row = [u64(0); row_words], stops = [u64(0); row_words], digits = [u8(0); 64]
  for k in 0..row_words { row[k] = words.load_be64(word_bytes * (first + k)) }

  // A stop is the lowest bit of the byte before the first digit. Only digits have bit 4 set.
  for k in 0..row_words {
    others = (~row[k] & 0x1010_1010_1010_1010) >> 4
    stops[k] = others & (0 -% others)
  }

  prove every k in 0..row_words {
    row[k] == word_at(words, first + k).swap_bytes() and stops[k] == stop_of(row[k])
  }

  for k in 0..row_words {
    invariant every j in 0..k { digits.load_le64(word_bytes * j) == digits_of(row[j]) }

    digits.store_le64(word_bytes * k, row[k] & 0x0f0f_0f0f_0f0f_0f0f & (stops[k] -% 1))
  }

  fours = in_fours(digits)

  // A minus has its lowest bit set, and a space doesn't.
  for k in 0..row_words {
    halves = fours.load_le64(word_bytes * k)
    size = Int(halves & 0xffff_ffff) + 10_000 * Int(halves >> 32)
    proof fours_make_number(digits, fours, k)
    values[first + k] = i32.wrap(if (row[k] & stops[k]) != 0 { -size } else { size })
  }
}

// Replaces each four digits, which have the lowest first, with their number.
inline fn in_fours(digits: [u8; 64]) -> [u8; 64] {
  claim every k in 0..16 { result.load_le32(4 * k) == four_digits_at(digits, 4 * k) }

  var twos = [i16(0); 32], fours = [u8(0); 64]
  for k in 0..32 { twos[k] = i16(digits[2 * k]) + 10 * i16(digits[2 * k + 1]) }
  for k in 0..16 {
    fours.store_le32(4 * k, u32.wrap(i32(twos[2 * k]) + 100 * i32(twos[2 * k + 1])))
  }

  fours
}
