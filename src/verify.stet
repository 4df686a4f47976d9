// Checks every layer of a channel against the one below it, down to the raw samples.
import ./block_file { Damage, Reader, Window }
import ./spans { Span }
import ./track { Track }

// Returns the damage in order of time. What lies below a damaged block can't be reached, but the
// rest is still checked.
pub fn find_damage(track: Track, blocks: Reader) -> List<Damage> {
  var found = List<Damage>(), unchecked = track.top.reversed(), window = Window()
  while unchecked.last() is some(span) {
    var below = List<Span>()
    if span.detail is not none {
      {
        if blocks.load_top(unchecked, edit window, _ => true) is :spans(spans) { below = spans }
      } catch Damage(damage) {
        found.push(damage)
      }
    }

    _ = unchecked.pop()
    for later in reverse below { unchecked.push(later) }
  }

  found
}
