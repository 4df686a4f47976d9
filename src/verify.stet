// Checks every layer of a channel against the one below it, down to the raw samples.
import ./block_file { Damage, Reader }
import ./track { Track }

// Returns the damage in order of time. What lies below a damaged block can't be reached, but the
// rest is still checked.
pub fn find_damage(track: Track, blocks: Reader) -> List<Damage> {
  var found = List<Damage>(), unchecked = track.top.reversed()
  while unchecked.pop() is some(span) {
    if span.detail is none { continue }
    block = blocks.load(span) catch Damage(damage) {
      found.push(damage)
      continue
    }

    if block is :spans(below) { unchecked.append(below.reversed()) }
  }

  found
}
