// Why the words that are gathered from windows are those of the text's samples, in order.
part of scan

proof fn spells_one(text: [u8], from: Int, start: Int, to: Int, value: i32) {
  require 0 <= from < start <= to < text.size and text[to].is_space()
  require every i in from..start { blank.has(text[i]) }
  require parsed_int(text[start..to]) == value
  claim spells(text, from, to, [value])
}

proof fn spells_both(text: [u8], from: Int, middle: Int, to: Int, first: [i32], second: [i32]) {
  require spells(text, from, middle, first) and spells(text, middle, to, second)
  claim spells(text, from, to, first + second)

  words_join(text[from..middle], text[middle..to])
}

proof fn has_read_both(
  text: [u8],
  start: Progress,
  middle: Progress,
  end: Progress,
  before: [i32],
  between: [i32],
  after: [i32],
) {
  require has_read(text, start, middle, before, between)
    and has_read(text, middle, end, between, after)
  claim has_read(text, start, end, before, after)

  (first, second) = (between[start.count..middle.count], after[middle.count..end.count])
  spells_both(text, start.at, middle.at, end.at, first, second)
}

proof fn words_join(a: [u8], b: [u8]) {
  require b.size == 0 or b[0].is_space()
  claim (a + b).word_list() == a.word_list() + b.word_list()
  decreases a.size

  start = a.word_start(0)
  if start < a.size {
    end = a.word_end(start + 1)
    words_join(a[end..], b)
  }
}

// The first space from `at` on, or the text's size.
spec fn space_from(text: [u8], at: Int) -> Int {
  require 0 <= at <= text.size
  claim at <= result <= text.size and (result == text.size or text[result] == ' ')
  claim every i in at..result { text[i] != ' ' }

  at + text[at..].find_or_end(' ')
}

spec fn is_usual(window: [u8], spaces: u64) -> Bool {
  window.size == window_bytes
    and (every k in 0..64 { has_bit(spaces, k) == (window[k] == ' ') })
    and (every k in 0..64 {
      window[k] == ' ' or window[k] == '-' or '0' <= window[k] <= '9'
    })
    and (every k in 1..64 { window[k] != ' ' or '0' <= window[k - 1] <= '9' })
    and (every k in 1..64 { window[k] != '-' or window[k - 1] == ' ' })
    and every k in 0..56 { (spaces >> k) & 0x1ff != 0 }
}

spec fn without_first(mask: u64, count: Int) -> u64 {
  if count <= 0 { mask } else { masks.clear_first_set_bit(without_first(mask, count - 1)) }
}

// Where the space with this index is in its window.
spec fn place_of(spaces: u64, index: Int) -> Int {
  claim 0 <= result <= 64

  masks.first_set_bit(without_first(spaces, index))
}

// Whether each of the first `count` words is the one that ends at the space after its own.
spec fn has_gathered(near: [u8], spaces: u64, words: [u8], count: Int) -> Bool {
  near.size == word_bytes + window_bytes
    and every i in 0..count { word_at(words, i) == near.load_le64(place_of(spaces, i + 1)) }
}

spec fn values_of(words: [u8], first: Int, count: Int) -> [i32] {
  claim result.size == max(count, 0)
  claim every i in 0..count { result[i] == value_of_word(word_at(words, first + i)) }

  range_list(0, count).map(i => value_of_word(word_at(words, first + i)))
}

// Whether `rest` is the spaces from `place` on, and there's one there.
spec fn is_rest(rest: u64, spaces: u64, place: Int) -> Bool {
  0 <= place < 64 and has_bit(spaces, place) and rest == (spaces >> place) <<% place
}

proof fn first_space(spaces: u64) {
  require spaces & 0x1ff != 0

  spec place = masks.first_set_bit(spaces)
  claim place <= 8 and is_rest(spaces, spaces, place) by bits
  claim every k in 0..64 { k >= place or not has_bit(spaces, k) } by bits
}

proof fn next_space(rest: u64, spaces: u64, place: Int) {
  require is_rest(rest, spaces, place) and place < stride and (spaces >> (place + 1)) & 0x1ff != 0

  spec later = masks.clear_first_set_bit(rest)
  spec next = masks.first_set_bit(later)
  claim place < next <= place + 9 and is_rest(later, spaces, next) by bits
  claim every k in 0..64 { k <= place or k >= next or not has_bit(spaces, k) } by bits
}

proof fn own_spaces_left(rest: u64) {
  claim (masks.first_set_bit(rest) < stride) == ((rest & own_bytes).count_ones() > 0) by bits
  claim if masks.first_set_bit(rest) < stride {
    (masks.clear_first_set_bit(rest) & own_bytes).count_ones()
      == (rest & own_bytes).count_ones() - 1
  } by bits
}

// What's so once `done` of a window's own spaces have been passed.
proof fn spaces_passed(window: [u8], spaces: u64, done: Int) {
  spec found = (spaces & own_bytes).count_ones()

  require is_usual(window, spaces) and 0 <= done <= found

  spec (rest, place) = (without_first(spaces, done), place_of(spaces, done))
  claim is_rest(rest, spaces, place) and 2 * done <= place
  claim (rest & own_bytes).count_ones() == found - done and (place < stride) == (done < found)
  claim every k in stride..place { window[k] != ' ' }

  decreases done

  own_spaces_left(rest)
  if done == 0 {
    prove (spaces >> 0) & 0x1ff != 0
    first_space(spaces)
  } else {
    spaces_passed(window, spaces, done - 1)
    own_spaces_left(without_first(spaces, done - 1))
    next_space(without_first(spaces, done - 1), spaces, place_of(spaces, done - 1))
  }
}

// What lies between two spaces of a usual window is one sample.
proof fn sample_between(text: [u8], at: Int, spaces: u64, index: Int) {
  require word_bytes <= at <= text.size - window_bytes
    and is_usual(text[at..at + window_bytes], spaces)
  require 0 <= index < (spaces & own_bytes).count_ones()

  spec (from, to) = (at + place_of(spaces, index), at + place_of(spaces, index + 1))
  claim spells(text, from, to, [value_of_word(text.load_le64(to - 8))])

  window = text[at..at + window_bytes]
  spaces_passed(window, spaces, index)
  next_space(without_first(spaces, index), spaces, from - at)
  prove from < to <= from + 9
    and to < at + 64
    and window[from - at] == ' '
    and window[to - at] == ' '
  prove every k in from - at + 1..to - at { window[k] != ' ' }
  prove every k in from - at + 2..to - at { '0' <= window[k] <= '9' }
  prove every i in from + 2..to { text[i] == window[i - at] }
  word_has_value(text, from, to - from - 1 - Int(text[from + 1] == '-'), to)
  spells_one(text, from, from + 1, to, value_of_word(text.load_le64(to - 8)))
}

proof fn window_spells(text: [u8], at: Int, spaces: u64, values: [i32]) {
  require word_bytes <= at <= text.size - window_bytes
    and is_usual(text[at..at + window_bytes], spaces)
  require values.size <= (spaces & own_bytes).count_ones()
  require every i in 0..values.size {
    values[i] == value_of_word(text.load_le64(at + place_of(spaces, i + 1) - 8))
  }

  spec (from, to) = (at + place_of(spaces, 0), at + place_of(spaces, values.size))
  claim spells(text, from, to, values)

  decreases values.size

  last = values.size - 1
  if values.size == 0 {
    spaces_passed(text[at..at + window_bytes], spaces, 0)
  } else {
    window_spells(text, at, spaces, values[..last])
    sample_between(text, at, spaces, last)
    spells_both(text, from, at + place_of(spaces, last), to, values[..last], [values[last]])
  }
}

// A window's samples run from its first space to the next window's.
proof fn windows_meet(text: [u8], at: Int, spaces: u64) {
  require 0 <= at <= text.size - window_bytes and is_usual(text[at..at + window_bytes], spaces)

  spec found = (spaces & own_bytes).count_ones()
  claim 1 <= found < 32 and place_of(spaces, found) < window_bytes
  claim space_from(text, at) == at + place_of(spaces, 0)
  claim space_from(text, at + stride) == at + place_of(spaces, found)

  window = text[at..at + window_bytes]
  spaces_passed(window, spaces, 0)
  spaces_passed(window, spaces, found)
  first_space(spaces)
}

proof fn batch_grows(
  text: [u8],
  from: Int,
  at: Int,
  spaces: u64,
  before: [u8],
  after: [u8],
  count: Int,
  found: Int,
) {
  require word_bytes <= at <= text.size - window_bytes
    and is_usual(text[at..at + window_bytes], spaces)
  require found == (spaces & own_bytes).count_ones()
  require 0 <= count
    and word_bytes * (count + max_window_words) <= after.size
    and before.size == after.size
  require spells(text, from, space_from(text, at), values_of(before, 0, count))
  require after[..word_bytes * count] == before[..word_bytes * count]

  spec near = text[at - word_bytes..at + window_bytes]
  spec room = after[word_bytes * count..word_bytes * (count + max_window_words)]

  require has_gathered(near, spaces, room, min(found, max_window_words))

  claim 1 <= found < 32 and space_from(text, at + stride) < text.size
  claim spells(text, from, space_from(text, at + stride), values_of(after, 0, count + found))

  windows_meet(text, at, spaces)
  (earlier, added) = (values_of(before, 0, count), values_of(after, count, found))
  prove every i in 0..found { word_at(after, count + i) == word_at(room, i) }
  prove every i in 0..found {
    word_at(room, i) == text.load_le64(at + place_of(spaces, i + 1) - 8)
  }

  window_spells(text, at, spaces, added)
  prove values_of(after, 0, count + found) == earlier + added
  spells_both(text, from, space_from(text, at), space_from(text, at + stride), earlier, added)
}
