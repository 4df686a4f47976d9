// Finds the long stretches of plain samples in a piece of text, and parses them quickly.
//
// It knows nothing of lines or comments, so pieces can be scanned in any order. Whatever it passes
// over, such as a sample that doesn't fit in 32 bits, is left to `input`.
import chip { VectorWidth }
import masks
import cpu/simd
import cpu/simd512

// A stretch has to be worth the call that adds it to its channel.
const min_samples = 8

const blank = ascii_set(" \t")
const digit = ascii_set("0123456789")

// The text from `from` to `to` is nothing but `count` samples, with white space on both sides.
// They're in the Scanner from `first` on.
pub data Stretch { from: Size, to: Size, first: Size, count: Size }

pub type Scanner {
  width: VectorWidth,
  pub readonly stretches: List<Stretch> = [],
  values: List<i32> = [],
}

pub fn Scanner.new(width: VectorWidth) -> Scanner { Scanner { width } }

pub fn Scanner.samples_in(self, stretch: Stretch) -> [i32] {
  @values[stretch.first..][..stretch.count]
}

// How far a scan has got in the text, and how many samples it has kept.
data Progress { at: Size, count: Size }

// Replaces the stretches with those of this text.
pub fn Scanner.scan(edit self, text: [u8]) {
  @stretches.clear()
  @values.reserve_exact(max(text.size / 2 + spare_values - @values.size, 0))

  var at: Size = 0, first: Size = 0
  while text[at..].find_in(blank) is some(skipped) {
    from = at + skipped
    end = read_samples(text, Progress { at: from, count: first }, edit @values, @width)
    if end.count - first >= min_samples {
      @stretches.push(Stretch { from, to: end.at, first, count: end.count - first })
      first = end.count
    }

    at = text.skip(end.at, blank)
  }
}

// The list of values grows as it's used, since most text needs less than half of the most room.
const spare_values = 2048

// Reads samples from the blank at `start`, and stops just after the last of them.
fn read_samples(
  text: [u8],
  start: Progress,
  edit values: List<i32>,
  width: VectorWidth,
) -> Progress {
  var done = start
  loop {
    done = if width is :bytes64 {
      read_by_vectors(text, done, edit values)
    } else {
      read_by_words(text, done, edit values)
    }

    values.grow_to(done.count + spare_values, 0)

    // The room has run out, or something unusual is near. Go one sample at a time until it's
    // passed.
    resume_at = done.at + 2 * window_bytes
    while done.at < resume_at {
      (value, end) = sample_after(text, done.at) else return done
      values[done.count] = value
      done = Progress { at: end, count: done.count + 1 }
    }
  }
}

// Returns the sample that follows the blanks at `at`, and where it ends.
fn sample_after(text: [u8], at: Size) -> (i32, Size)? {
  start = text.skip(at, blank)
  sign = try text.get(start)
  end = text.skip(start + Int(sign == '-' or sign == '+'), digit)
  if start == at or not (try text.get(end)).is_space() { return none }
  (try i32.of(try text[start..end].to_int()), end)
}

// Text is read in windows that overlap. Each has the whole of any sample of up to eight bytes that
// follows a space in its first `stride` bytes.
const window_bytes = 64
const stride = 55
const own_bytes: u64 = (1 << stride) - 1

// Each has a bit for each byte of a window.
data Marks { spaces: u64, minuses: u64 }

// Returns none unless the window is all samples of up to eight bytes, with one space between them.
// What its first and last bytes are next to is checked in the windows on either side.
inline fn marks_in(window: [u8; window_bytes]) -> Marks? {
  spaces = masks.bitmask_x64(k => window[k] == ' ')
  minuses = masks.bitmask_x64(k => window[k] == '-')
  digits = masks.bitmask_x64(k => window[k] -% '0' < 10)

  // A bit of this is set if there's a space at its byte or in the next eight, but for the last
  // eight bits, which the rotations spoil.
  var near_space = spaces | spaces.rotate_right(1)
  near_space |= near_space.rotate_right(2)
  near_space |= near_space.rotate_right(4)
  near_space |= near_space.rotate_right(1)

  // Only a digit comes before a space, and only a space before a minus.
  misplaced = (~digits & (spaces >> 1)) | (~spaces & (minuses >> 1))
  others = ~(digits | spaces | minuses)
  if (others | misplaced | (~near_space <<% 8)) != 0 { return none }
  Marks { spaces, minuses }
}

inline fn window_at(text: [u8], at: Size) -> [u8; window_bytes] {
  require at + window_bytes <= text.size

  var window = [u8(0); window_bytes]
  for k in 0..window_bytes { window[k] = text[at + k] }
  window
}

// Returns the progress after the windows before `at`, whose last sample may run on past there.
fn after_windows(text: [u8], start: Progress, at: Size, count: Size) -> Progress {
  if at == start.at { start } else { Progress { at: at + text[at..].find_or_end(' '), count } }
}

// Reads windows for as long as they're usual, and works out 16 samples at once with AVX-512.
simd fn read_by_vectors(text: [u8], start: Progress, edit values: [i32]) -> Progress {
  if start.at == 0 or text.get(start.at) != ' ' { return start }
  var at: Size = start.at, count: Size = start.count
  while at + window_bytes <= text.size and count + 32 <= values.size {
    invariant at > 0

    window = window_at(text, at)
    marks = marks_in(window) else break
    pairs = digit_pairs(window_at(text, at - 1), window)
    places = simd512.compress_u8x64(lanes(k => k), marks.spaces)
    negatives = simd.extract_bits(marks.minuses >> 1, marks.spaces)
    found = (marks.spaces & own_bytes).count_ones()

    // What's written past the last sample is nonsense, which the next window writes over.
    edit room = values[count..count + 32]
    put_sixteen(pairs, places, negatives, 0, edit room)
    if found > 16 { put_sixteen(pairs, places, negatives, 16, edit room) }
    count += found
    at += stride
  }

  after_windows(text, start, at, count)
}

inline fn lanes(value_at: fn(masks.Lane64) -> Int) -> [u8; 64] {
  var row = [u8(0); 64]
  for k in 0..64 { row[k] = u8(value_at(k)) }
  row
}

// Ten times each digit, by the low six bits of its character. A space and a minus have 0.
const tens: [u8; 64] = lanes(k => if k is 48..=57 { 10 * (k - 48) } else { 0 })

// Returns the number that each digit makes with the byte before it, and 0 for any other byte.
inline fn digit_pairs(earlier: [u8; 64], window: [u8; 64]) -> [u8; 64] {
  var pairs = [u8(0); 64]
  for k in 0..64 {
    (ten, one) = (tens[earlier[k] & 63], window[k] -% '0')
    pairs[k] = if one < 10 { ten + one } else { 0 }
  }

  pairs
}

// `places` lists the window's spaces. Each sample from number `first` on gets four lanes, which
// pick its last four pairs of digits. Where it has fewer, they pick the space before it.
inline fn put_sixteen(
  pairs: [u8; 64],
  places: [u8; 64],
  negatives: u64,
  first: Int,
  edit values: [i32],
) {
  require 0 <= first <= 16, values.size == 32

  before = simd512.permute_u8x64(places, lanes(k => first + k / 4))
  after = simd512.permute_u8x64(places, lanes(k => first + k / 4 + 1))
  back = lanes(k => 7 - 2 * (k % 4))
  var picks = [u8(0); 64], weights = [i8(0); 64], sizes = [i32(0); 16]
  for k in 0..64 { picks[k] = max(after[k].saturating_sub(back[k]), before[k]) }
  for k in 0..64 {
    weights[k] = if k % 2 == 0 { 100 } else { 1 }
  }

  fours = simd512.mul_add_pairs_u8x64(simd512.permute_u8x64(pairs, picks), weights)
  for k in 0..16 {
    sizes[k] = i32(fours[2 * k]) * 10_000 + i32(fours[2 * k + 1])
  }

  signs = u16.wrap(negatives >> first)
  for k in 0..16 {
    values[first + k] = if ((signs >> k) & 1) != 0 { -sizes[k] } else { sizes[k] }
  }
}

// Like `read_by_vectors` for other processors, with each sample's digits in one 64-bit word.
simd fn read_by_words(text: [u8], start: Progress, edit values: [i32]) -> Progress {
  if text.get(start.at) != ' ' { return start }
  var at: Size = start.at, count: Size = start.count
  while at + window_bytes <= text.size and count + 32 <= values.size {
    marks = marks_in(window_at(text, at)) else break
    found = (marks.spaces & own_bytes).count_ones()
    var spaces = marks.spaces
    for edit value in values[count..count + found] {
      from = masks.first_set_bit(spaces) + 1
      spaces = masks.clear_first_set_bit(spaces)
      value = sample_in(text.load_le64(at + from), masks.first_set_bit(spaces) - from)
    }

    count += found
    at += stride
  }

  after_windows(text, start, at, count)
}

// Returns the sample that's in the word's lowest `size` bytes.
inline fn sample_in(word: u64, size: Int) -> i32 {
  require 1 <= size <= 8

  // Each multiplication joins neighbors, and what spills out of the word isn't wanted.
  is_negative = (word & 0xff) == '-'
  ones = ((word & 0x0f0f_0f0f_0f0f_0f0f) ^ (u64(is_negative) * ('-' & 0x0f))) <<% (64 - 8 * size)
  twos = ((ones *% (10 * 0x100 + 1)) >> 8) & 0x00ff_00ff_00ff_00ff
  four = ((twos *% (100 * 0x1_0000 + 1)) >> 16) & 0x0000_ffff_0000_ffff
  number = Int((four *% (10_000 * 0x1_0000_0000 + 1)) >> 32)
  sign = -Int(is_negative)
  i32((number ^ sign) - sign)
}
