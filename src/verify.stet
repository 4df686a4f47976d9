// Checks every layer of a channel against the one below it, down to the raw samples.
import cores
import ./block_file { Damage, Reader, Window }
import ./recording { Recording }
import ./spans { Span }
import ./track { Track }

// A span in this layer has about a million samples, which is a core's work at a time.
const shared_layer: u8 = 3

// Returns the damage in order of time. What lies below a damaged block can't be reached, but the
// rest is still checked.
pub fn find_damage(track: Track, saved: Recording, layer: u8 = shared_layer) -> List<Damage> {
  parts = spans_down_to(layer, track.top, saved.blocks)
  if parts.count(span => span.layer() >= layer) < 2 { return damage_below(track.top, saved.blocks) }
  cores.map(parts, span => saved.with_own_reader(blocks => damage_below([span], blocks))).flatten()
}

// Replaces each span above the layer with those below it. One whose block is damaged is kept, for
// its check to report.
fn spans_down_to(layer: u8, spans: [Span], blocks: Reader) -> List<Span> {
  spans.flat_map(span => {
    block = if span.layer() > layer {
      blocks.load(span) catch Damage(_) { none }
    } else {
      none
    }

    if block is some(:spans(below)) { spans_down_to(layer, below, blocks) } else { [span] }
  })
}

fn damage_below(spans: [Span], blocks: Reader) -> List<Damage> {
  var found = List<Damage>(), unchecked = spans.reversed(), window = Window()
  while unchecked.last() is some(span) {
    var below = List<Span>()
    if span.detail is not none {
      {
        if blocks.load_top(unchecked, edit window, _ => true) is :spans(held) { below = held }
      } catch Damage(damage) {
        found.push(damage)
      }
    }

    _ = unchecked.pop()
    for later in reverse below { unchecked.push(later) }
  }

  found
}
