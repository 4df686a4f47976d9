// What an outline's tables and a search's have in common.
import ./digits
import ./timing { Time, nanos_per_second }

// A table's text is written out whenever this much of it is waiting.
pub const write_bytes = 1 << 15

// The least and the greatest of some numbers. One of the two is the longest to write.
pub data Range { low: Int = Int.max_value(), high: Int = Int.min_value() }

pub fn Range.add(edit self, low: Int, high: Int) {
  (@low, @high) = (min(@low, low), max(@high, high))
}

pub fn Range.width(self) -> Int {
  if @low > @high { 0 } else { max("{@low}".size, "{@high}".size) }
}

// How many decimal places a table gives its times.
pub type Places = Int where 0 <= it <= 9

// The nanoseconds that a time's last digit stands for, by its number of decimal places.
const last_digit_nanos: List<Int> = List.filled_by(10, places => 10.pow(9 - places))

// Returns how many it takes to write this time exactly, as well as those that took `least`.
pub inline fn places_with(least: Places, time: Time) -> Places {
  var places = least
  while time % last_digit_nanos[places] != 0 { places += 1 }
  places
}

// Includes the decimal point.
pub fn fraction_width(places: Places) -> Int {
  if places == 0 { 0 } else { 1 + places }
}

// A time's whole seconds, and the characters of its nine decimal places.
pub data TimeCell { seconds: Int, tenths: u8, rest: u64 }

pub inline fn TimeCell.new(time: Time, places: Places) -> TimeCell {
  nanos = time % nanos_per_second
  TimeCell {
    seconds: time / nanos_per_second,
    tenths: '0' + u8(nanos / 100_000_000),
    rest: digits.first_digits(nanos % 100_000_000, max(places - 1, 0)),
  }
}

pub inline fn TimeCell.put(self, edit row: [u8], end: Int, places: Places) {
  point = end - fraction_width(places)
  _ = digits.put_natural(edit row, point, u64(@seconds))
  if places == 0 { return }
  edit fraction = row[point..point + 10]
  (fraction[0], fraction[1]) = ('.', @tenths)
  fraction.store_le64(2, @rest)
}
